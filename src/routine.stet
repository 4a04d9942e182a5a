// The juggling itself: which object lands when, and which throws are safe. Beats count from 0 here,
// and from 1 on the screen.

pub const highest_card = 9
pub const long_flight = 4

// How many beats a throw stays aloft. A 0 is a rest, for a beat on which nothing lands.
pub type Card = Int where 0 <= it <= highest_card

pub table Prop | first_landing: Size {
  barrel       | 0
  ball         | 1
  table        | 2
}

pub type Foot = left | right

pub fn foot_on(beat: Int) -> Foot {
  if beat.floor_mod(2) == 0 { :left } else { :right }
}

// One beat of the strip. `prop` is what was kicked, which is none for a rest.
pub data Step { card: Card, prop: Prop? }

// Why a card isn't safe.
pub type Hazard = nothing_to_kick | drop | too_short | same_foot | collision(Prop)

pub type Routine { pub readonly steps: List<Step> = [], landings: [Size; 3] }
  // Every object is on a foot or due to land, and no two are due on the same beat.
  claim every prop: Prop { @due(prop) >= @steps.size }
  claim every a: Prop, b: Prop { a == b or @due(a) != @due(b) }
  // From the start, each object has been kicked exactly when it came down.
  claim every prop: Prop { is_aloft(@steps, prop, -1, prop.first_landing, @due(prop)) }
  claim every beat, step in @steps {
    if step.prop is some(prop) { is_aloft(@steps, prop, beat, beat + step.card, @due(prop)) }
  }
  claim every beat, step in @steps { suits(step.prop, beat, step.card) }

// Nobody touches `prop` between these beats. Then it's kicked, or else that's the beat it's due on.
spec fn is_aloft(steps: [Step], prop: Prop, from: Int, to: Int, due: Int) -> Bool {
  from < to
    and (every beat, step in steps {
      if from < beat < to { step.prop != prop }
    })
    and if 0 <= to < steps.size { steps[to].prop == prop } else { to == due }
}

// What each object asks of a throw, in the words of the rules.
pub spec fn suits(kicked: Prop?, beat: Int, card: Int) -> Bool {
  match kicked {
    none => card == 0
    some(:ball) => card >= 1
    some(:table) => card >= 4
    some(:barrel) => (beat + card) % 2 != beat % 2
  }
}

pub spec fn is_safe(routine: Routine, card: Int) -> Bool {
  beat = routine.steps.size
  suits(routine.on_foot(), beat, card)
    and (card == 0 or every prop: Prop { routine.due(prop) != beat + card })
}

pub fn Routine.new() -> Routine {
  claim result.steps.is_empty()

  Routine {
    landings: [Prop.barrel.first_landing, Prop.ball.first_landing, Prop.table.first_landing],
  }
}

// The beat that the next card goes on.
pub fn Routine.beat(self) -> Size { @steps.size }

pub fn Routine.cards(self) -> List<Card> { @steps.map(step => step.card) }

pub fn Routine.due(self, prop: Prop) -> Size { @landings[Int(prop)] }

// How many beats each object has until it lands. Routines that agree in this allow the same throws.
pub fn Routine.position(self) -> List<Int> { Prop.all.map(prop => @due(prop) - @beat()) }

pub fn Routine.due_on(self, beat: Int) -> Prop? {
  claim every prop: Prop { (result == prop) == (@due(prop) == beat) }

  for prop in Prop.all {
    if @due(prop) == beat { return prop }
  }

  none
}

// The object that the next card would throw.
pub fn Routine.on_foot(self) -> Prop? { @due_on(@beat()) }

pub fn Routine.hazard(self, card: Card) -> Hazard? {
  claim (result is none) == is_safe(self, card)

  prop = @on_foot() else return if card == 0 { none } else { :nothing_to_kick }
  if card == 0 { return :drop }
  if prop is :table and card < long_flight { return :too_short }
  if prop is :barrel and foot_on(@beat() + card) == foot_on(@beat()) { return :same_foot }
  :collision(try @due_on(@beat() + card))
}

pub fn Routine.lay(edit self, card: Card) {
  claim succeeds == is_safe(old self, card)
  claim if succeeds {
    @steps == old @steps + [Step { card, prop: (old self).on_foot() }]
  }

  claim if fails { self == old self }

  if @hazard(card) is some(hazard) { fail hazard }
  prop = @on_foot()
  if prop is some(kicked) { @landings[Int(kicked)] = @beat() + card }
  @steps.push(Step { card, prop })
}

// Takes back the last card, if there is one.
pub fn Routine.take_back(edit self) {
  claim @steps == (old @steps)[..max((old @steps).size - 1, 0)]

  step = @steps.pop() else return
  if step.prop is some(prop) { @landings[Int(prop)] = @steps.size }
}

// No two throws of a routine have ever come down on the same beat.
pub proof fn throws_never_collide(routine: Routine, first: Size, second: Size) {
  require first < second < routine.steps.size
  require routine.steps[first].card > 0, routine.steps[second].card > 0
  claim first + routine.steps[first].card != second + routine.steps[second].card
}

// The juggler is never left with no safe throw.
pub proof fn some_card_is_safe(routine: Routine) {
  claim is_safe(routine, 0) or is_safe(routine, 5) or is_safe(routine, 7) or is_safe(routine, 9)
}
