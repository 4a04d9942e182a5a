// Draws the juggler on her back, with each object where it is at some moment of a routine. Time is
// in beats, and she kicks on the whole numbers.
import math { pi, tau }
import extra/tui { Frame, Style }
import ./arcs { Flight }
import ./dots { Dots, Point }
import ./look
import ./routine { Foot, Prop, Routine, foot_on }

// The cells that she needs, with an object on each foot.
pub const width = 19
pub const height = 6

// An object comes down this long before its beat, and she bends her knee to kick it again.
const dwell = 0.35

// These are in dots. Places are measured from the floor under her hips.
const stride = 7.0
const leg_length = 15.0
const knee_bend = 4.0
const prop_size = 8.0
const hips = Point { x: 0.0, y: 3.0 }
const wings = Point { x: 40.0, y: leg_length }

// On a stage that's lower than this, throws go out of sight, which is clearer than squashing them.
const least_headroom = 40.0

const trail_dots = 8
const trail_spacing = 0.12

// Where an object is, and how far it has turned, in radians.
data Pose { center: Point, angle: F64 }

pub fn draw(edit frame: Frame, routine: Routine, time: F64) {
  var picture = Dots.new(frame)
  origin = Point { x: (picture.width() / 2.0).floor() + 5.0, y: 0.0 }
  for line in juggler(routine, time) {
    picture.path(line.map(point => point.plus(origin)), look.plain)
  }

  headroom = max(picture.height() - leg_length - prop_size - 3.0, least_headroom)
  for prop in Prop.all {
    for back in 1..=trail_dots {
      earlier = pose(routine, prop, time - F64(back) * trail_spacing, headroom)
      if earlier.center.y > leg_length + prop_size {
        picture.plot(earlier.center.plus(origin), Style { color: look.color_of(prop), dim: true })
      }
    }
  }

  for prop in Prop.all {
    now = pose(routine, prop, time, headroom)
    for line in outline(prop) {
      points = line.map(point => turned(point, now.angle).plus(now.center).plus(origin))
      picture.path(points, Style { color: look.color_of(prop), bold: true })
    }
  }

  picture.paint(edit frame)
}

fn pose(routine: Routine, prop: Prop, time: F64, headroom: F64) -> Pose {
  flights = arcs.flights(routine)
  flight = flights.last_where(flight => flight.prop == prop and F64(flight.from) <= time)
  if flight is none and prop is :table { return Pose { center: wings, angle: 0.0 } }
  if flight is some(current) and time < F64(current.to) - dwell {
    return pose_in_flight(routine, current, time, headroom)
  }

  Pose { center: perch(routine, prop, flight?.to else prop.first_landing, time), angle: 0.0 }
}

fn pose_in_flight(routine: Routine, flight: Flight, time: F64, headroom: F64) -> Pose {
  progress = (time - F64(flight.from)) / (F64(flight.to - flight.from) - dwell)
  from = if flight.from < 0 {
    wings
  } else {
    perch(routine, flight.prop, flight.from, F64(flight.from))
  }

  to = perch(routine, flight.prop, flight.to, F64(flight.to))

  // A throw to the same foot swings outward, so that it makes a loop and not a line.
  swing = if from.x == to.x { from.x * (pi * progress).sin() } else { 0.0 }
  lift = Point { x: swing, y: flight.altitude(progress) * headroom }
  turns = if flight.prop is :ball { 0 } else { (flight.to - flight.from + 1) / 4 }
  Pose { center: from.toward(to, progress).plus(lift), angle: tau * F64(turns) * progress }
}

// Where an object sits after landing on this beat. When the cards run out she keeps what lands, so
// objects that end on the same foot pile up.
fn perch(routine: Routine, prop: Prop, beat: Int, time: F64) -> Point {
  below = Prop.all.count(other => {
    other != prop and routine.due(other) < beat and foot_on(routine.due(other)) == foot_on(beat)
  })

  sole(routine, foot_on(beat), time).plus(Point { x: 0.0, y: prop_size * (F64(below) + 0.5) })
}

fn sole(routine: Routine, foot: Foot, time: F64) -> Point {
  beat = time.ceil().to_int() else panic("the time is a number")
  is_kicking = foot_on(beat) == foot and routine.steps.get(beat)?.prop is not none
  wait = F64(beat) - time
  dip = if is_kicking and wait < dwell { knee_bend * (pi * wait / dwell).sin() } else { 0.0 }
  Point { x: if foot is :left { -stride } else { stride }, y: leg_length - dip }
}

fn juggler(routine: Routine, time: F64) -> List<List<Point>> {
  var lines: List<List<Point>> = [
    moved(circle(3.0), Point { x: -20.0, y: 3.0 }),         // her head
    points_at([(-17, 2), (-8, 2), (0, 3)]),                 // her back
    points_at([(-15, 2), (-11, 0), (-6, 0)]),               // an arm, braced on the floor
    points_at([(-3, 0), (0, 2), (3, 2), (3, 0), (-3, 0)]),  // the cushion under her hips
  ]

  for foot in Foot.all {
    heel = sole(routine, foot, time)
    knee = hips.toward(heel, 0.5).plus(Point { x: heel.y - leg_length - 1.0, y: 0.0 })
    lines.push([hips, knee, heel])
    lines.push(moved(points_at([(-3, 0), (1, 0)]), heel))
  }

  lines
}

// The lines of an object, around its center.
fn outline(prop: Prop) -> List<List<Point>> {
  match prop {
    :ball => List.filled_by(7, ring => circle(F64(ring) / 2.0))
    :barrel => [
      points_at([(-5, -2), (-2, -3), (2, -3), (5, -2), (5, 2), (2, 3), (-2, 3), (-5, 2), (-5, -2)]),
      points_at([(-2, -3), (-2, 3)]),
      points_at([(2, -3), (2, 3)]),
    ]
    :table => [points_at([(-6, -3), (6, -3)]), points_at([(-4, 3), (-4, -2), (4, -2), (4, 3)])]
  }
}

fn circle(radius: F64) -> List<Point> {
  List.filled_by(13, at => turned(Point { x: radius, y: 0.0 }, tau * F64(at) / 12.0))
}

fn points_at(places: [(Int, Int)]) -> List<Point> {
  places.map(((x, y)) => Point { x: F64(x), y: F64(y) })
}

fn moved(points: [Point], offset: Point) -> List<Point> { points.map(point => point.plus(offset)) }

fn turned(point: Point, angle: F64) -> Point {
  (sin, cos) = (angle.sin(), angle.cos())
  Point { x: point.x * cos - point.y * sin, y: point.x * sin + point.y * cos }
}
