// Plays an act back, from a beat before the first kick until the last object has landed.
import ./act { Act }
import ./routine { Prop }

pub const tick_length = 40ms

const ticks_per_beat = 12
const first_tick = -ticks_per_beat

pub type Replay {
  pub readonly act: Act,
  pub readonly is_paused: Bool = false,
  tick: Int = first_tick,
}

pub fn Replay.of(take act: Act) -> Replay { Replay { act } }

// In beats.
pub fn Replay.time(self) -> F64 { F64(@tick) / F64(ticks_per_beat) }

// The latest beat that has come.
pub fn Replay.beat(self) -> Int { @tick.floor_div(ticks_per_beat) }

fn Replay.last_tick(self) -> Int {
  last_landing = Prop.all.map(prop => @act.routine.due(prop)).max() else panic("there are objects")
  (last_landing + 1) * ticks_per_beat
}

pub fn Replay.is_over(self) -> Bool { @tick >= @last_tick() }

pub fn Replay.is_running(self) -> Bool { not @is_paused and not @is_over() }

// The act as far as the audience has seen it.
pub fn Replay.so_far(self) -> Act {
  var seen = copy @act
  while seen.routine.beat() > max(@beat() + 1, 0) { seen.take_back() }
  seen
}

pub fn Replay.advance(edit self) {
  if @is_running() { @tick += 1 }
}

// Pauses or carries on, or starts again if it's over.
pub fn Replay.toggle(edit self) {
  if @is_over() { (@tick, @is_paused) = (first_tick, false) } else { @is_paused = not @is_paused }
}

pub fn Replay.step_forward(edit self) { @pause_on(@beat() + 1) }

pub fn Replay.step_back(edit self) { @pause_on((@tick - 1).floor_div(ticks_per_beat)) }

fn Replay.pause_on(edit self, beat: Int) {
  @tick = (beat * ticks_per_beat).clamp(first_tick, @last_tick())
  @is_paused = true
}
