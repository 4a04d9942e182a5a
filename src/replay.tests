import ./helpers { act_of }

fn short_replay() -> Replay { Replay.of(act_of(8, "534", laid: "534")) }

test "it shows one card after another, and ends a beat after the last landing" {
  var playing = short_replay(), shown = List<Int>()
  while playing.is_running() {
    shown.push_unique(playing.so_far().routine.beat())
    playing.advance()
  }

  expect shown == [0, 1, 2, 3] and playing.time() == 7.0 and playing.so_far() == playing.act
  playing.toggle()
  expect playing == short_replay()
}

test "a step pauses on a whole beat, and stops at the ends" {
  var playing = short_replay()
  for _ in 0..ticks_per_beat + 5 { playing.advance() }
  playing.step_back()
  playing.advance()
  expect playing.time() == 0.0
  for _ in 0..20 { playing.step_back() }
  expect playing.time() == -1.0
  for _ in 0..20 { playing.step_forward() }
  expect playing.time() == 7.0 and playing.is_over()
}
