import ./helpers { routine_from, routine_of }

const headroom = 40.0

fn distance(a: Point, b: Point) -> F64 { max((a.x - b.x).abs(), (a.y - b.y).abs()) }

test "on each beat, the object that's kicked is on that beat's foot" (choices: List<u8>) {
  laid = routine_from(choices.first_items(36))
  for beat, step in laid.steps {
    prop = step.prop else continue
    expected = Point { x: if beat % 2 == 0 { -7.0 } else { 7.0 }, y: 19.0 }
    expect distance(pose(laid, prop, F64(beat), headroom).center, expected) < 0.001
  }
}

test "no object jumps, or falls below her knees" (choices: List<u8>, prop: Prop) {
  laid = routine_from(choices.first_items(10))
  var before = pose(laid, prop, -1.0, headroom).center
  for moment in -50..50 * (laid.beat() + 10) {
    now = pose(laid, prop, F64(moment) / 50.0, headroom).center
    expect distance(before, now) < 2.0 and now.y >= 14.9
    before = now
  }
}

test "objects that end on the same foot pile up in the order that they land" {
  laid = routine_of("534")
  heights = Prop.all.map(prop => pose(laid, prop, 10.0, headroom).center.y)
  expect heights == [19.0, 19.0, 27.0]
}
