import ./helpers { routine_of }

// The columns of the bottom row that have any dots.
fn feet_of_arcs(laid: Str, picked: Card? = none) -> List<Int> {
  var frame = Frame.new((80, 30))
  draw_plan(edit frame, routine_of(laid), picked, Window.around(0, 80))
  bottom = frame.text().split('\n').get(29) else panic("the frame has 30 rows")
  var columns = List<Int>()
  for column, character in bottom.char_list() {
    if character != ' ' { columns.push(column) }
  }

  columns
}

test "an arc joins the beat of its card to the beat that it lands on" {
  window = Window.around(0, 80)
  (first, tenth) = (window.column(0) + 1, window.column(9) + 1)
  expect not feet_of_arcs("").has(first) and not feet_of_arcs("").has(tenth)
  expect feet_of_arcs("9").has(first) and feet_of_arcs("9").has(tenth)
  expect feet_of_arcs("", picked: 9).has(tenth)
}

test "a rest has no flight" {
  expect flights(routine_of("5340"))[1..] == [
    Flight { prop: :barrel, from: 0, to: 5 },
    Flight { prop: :ball, from: 1, to: 4 },
    Flight { prop: :table, from: 2, to: 6 },
  ]
}
