import ./helpers { act_of }

test "tricks that don't fit share a line, so the points still add up" {
  laid = "53405340" + "5550055500" + "999000000999000000" + "34413441"
  act = act_of(laid.size, laid, laid: laid)
  var session = ui.Session.new((80, height))
  text = session.render((edit provider) => with ui.View = edit provider { draw(act) }).text()
  shown = text.lines().filter_map(line => line.cut_last('+').1?.trim().to_int())
  expect text.contains("2 earlier tricks") and shown.sum() == Score.of(act).total()
}
