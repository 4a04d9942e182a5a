// Draws each throw as an arc above the strip, from the beat of its card to the beat it lands on.
import extra/tui { Frame, Style }
import ./dots { Dots, Point }
import ./look
import ./routine { Card, Prop, Routine, highest_card }
import ./strip { Window }

pub data Flight { prop: Prop, from: Int, to: Int }

// The table is in the air as the curtain rises, at the top of a flight.
const entrance = Flight {
  prop: :table,
  from: -Prop.table.first_landing,
  to: Prop.table.first_landing,
}

// Every flight of a routine, from the earliest.
pub fn flights(routine: Routine) -> List<Flight> {
  var all: List<Flight> = [entrance]
  for beat, step in routine.steps {
    if step.prop is some(prop) { all.push(Flight { prop, from: beat, to: beat + step.card }) }
  }

  all
}

// The height at this point of the flight, from 0 to 1, where the highest card peaks at 1. A true
// peak would go by the square of the card, which would make the low throws too flat to see.
pub fn Flight.altitude(self, progress: F64) -> F64 {
  peak = (F64(@to - @from) / F64(highest_card)).pow(0.75)
  4.0 * progress * (1.0 - progress) * peak
}

// Enough straight pieces to make the longest arc look smooth.
const pieces = 24

// In dots. On a tall screen, arcs that used all of the room would be spikes.
const highest_arc = 48.0

// Draws the routine's arcs, and a dotted one for the card that's about to be laid.
pub fn draw_plan(edit frame: Frame, routine: Routine, picked: Card?, window: Window) {
  var picture = Dots.new(frame)
  for flight in flights(routine) {
    style = Style { color: look.color_of(flight.prop), dim: flight.to < routine.beat() }
    picture.path(curve(flight, 1.0, window, picture.height()), style)
  }

  if picked is some(card) and routine.on_foot() is some(prop) {
    flight = Flight { prop, from: routine.beat(), to: routine.beat() + card }
    for at in 0..=2 * card + 2 {
      point = place(flight, F64(at) / F64(2 * card + 2), window, picture.height())
      picture.plot(point, Style { color: look.color_of(prop), bold: true })
    }
  }

  picture.paint(edit frame)
}

// Draws the arcs as far as they've been flown at this time, with each object's mark at its tip.
pub fn draw_replay(edit frame: Frame, routine: Routine, time: F64, window: Window) {
  var picture = Dots.new(frame), tips = List<(Prop, Point)>()
  for flight in flights(routine) {
    progress = min((time - F64(flight.from)) / F64(flight.to - flight.from), 1.0)
    style = Style { color: look.color_of(flight.prop), dim: progress == 1.0 }
    picture.path(curve(flight, progress, window, picture.height()), style)
    if progress < 1.0 {
      tips.push((flight.prop, place(flight, progress, window, picture.height())))
    }
  }

  picture.paint(edit frame)
  for (prop, tip) in tips {
    (column, row) = picture.cell_at(tip) else continue
    frame.put(column, row, look.mark_of(prop), Style { color: look.color_of(prop), bold: true })
  }
}

fn curve(flight: Flight, progress: F64, window: Window, height: F64) -> List<Point> {
  List.filled_by(pieces + 1, at => place(flight, progress * F64(at) / F64(pieces), window, height))
}

fn place(flight: Flight, progress: F64, window: Window, height: F64) -> Point {
  (from, to) = (middle_of(flight.from, window), middle_of(flight.to, window))
  Point {
    x: from + (to - from) * progress,
    y: flight.altitude(progress) * min(height - 1.0, highest_arc),
  }
}

// The dot above a beat's card.
fn middle_of(beat: Int, window: Window) -> F64 { F64((window.column(beat) + 1) * dots.per_column) }
