// One show as it's being played, and the moves that the player can make in it. This module knows
// nothing about the screen or the scrapbook.
import ./act { Act, Refusal, follows, is_playable }
import ./attempt { Attempt, Bow, Hint }
import ./coach { Advice, Warning, advise, ready_ways }
import ./dealer
import ./repertoire { Billing }
import ./replay { Replay }
import ./routine { Card }
import ./score { Score }
import ./ways { Way }

pub const hint_price = 5

// The answer to the player's last key, when it changed nothing.
pub type Notice = refused(Card, Refusal) | no_way | ready(Advice) | nothing_to_hint

// Whose routine is replayed after the curtain.
pub type Side = house | player

pub type Scene = rules | cards | performance(Replay) | curtain | encore(Side, Billing, Replay)

// An act that's over, with its deal. The book keeps only its `Bow`, from which it's made again.
pub data EndedAct { billing: Billing, act: Act, house: Act, hints_bought: Size }

pub fn EndedAct.points(self) -> Int { @points_for(@act) }

// The player's points for this much of the act.
pub fn EndedAct.points_for(self, part: Act) -> Int { points_after_hints(part, @hints_bought) }

pub fn EndedAct.house_points(self) -> Int { Score.of(@house).total() }

fn EndedAct.bow(self) -> Bow {
  Bow { cards: @act.routine.cards(), hints_bought: @hints_bought }
}

fn points_after_hints(act: Act, hints_bought: Size) -> Int {
  Score.of(act).total() - hint_price * hints_bought
}

pub type Show {
  pub readonly number: u32,
  pub readonly scene: Scene = :cards,
  pub readonly ended_acts: List<EndedAct> = [],
  pub readonly billing: Billing,
  pub readonly act: Act,
  pub readonly house: Act,
  pub readonly notice: Notice? = none,
  cursor: Card = 0,
  hints: List<Hint> = [],  // those bought in this act
}

pub fn Show.new(number: u32) -> Show { Show.opening(number, :matinee, []) }

fn Show.opening(number: u32, billing: Billing, take ended_acts: List<EndedAct>) -> Show {
  deal = dealer.deal_in_show(number, billing)
  Show { number, ended_acts, billing, act: deal.act, house: deal.house }
}

fn Show.is_over(self) -> Bool { @ended_acts.size >= Billing.all.size }

pub fn Show.attempt(self) -> Attempt {
  bows = @ended_acts.map(ended => ended.bow())
  if @is_over() { return Attempt { bows } }
  Attempt { bows, cards: @act.routine.cards(), hints: @hints }
}

// Deals the show and lays the attempt's cards again, which ends at the cards or at the curtain.
// Returns none if the attempt couldn't have been played.
pub fn Show.resume(number: u32, attempt: Attempt) -> Show? {
  // Going on changes no card, and forgets no hint.
  claim if result is some(show) { show.number == number and show.attempt() == attempt }

  var show = Show.new(number)
  for at, bow in attempt.bows {
    invariant show.number == number
      and show.ended_acts.map(ended => ended.bow()) == attempt.bows[..at]
    invariant show.is_over() or show.act.routine.steps.is_empty()

    if show.is_over() { return none }
    show.act = try show.act.after(bow.cards)
    show.end_act(bow.hints_bought)
  }

  if show.is_over() and not (attempt.cards.is_empty() and attempt.hints.is_empty()) { return none }
  if not attempt.hints.all(hint => is_sound(hint, show.act)) { return none }
  show.act = try show.act.after(attempt.cards)
  show.hints = attempt.hints
  show
}

// The hint's route can be laid from the first beat of `dealt`, and meets one of its requests.
fn is_sound(hint: Hint, dealt: Act) -> Bool {
  later = dealt.after(hint.route.cards) else return false
  hint.asked_on < hint.route.cards.size
    and dealt.requests.has(hint.route.request)
    and Score.of(later).has(hint.route.request)
}

// The card that Enter would lay: the first safe one from the cursor on, or else the highest.
pub fn Show.picked(self) -> Card? {
  claim if result is some(card) { is_playable(@act, card) }

  safe = @act.safe_cards()
  safe.first_where(card => card >= @cursor) else safe.last()
}

// Moves the cursor this many safe cards to the right, going round at the ends.
pub fn Show.move_pick(edit self, steps: Int) {
  safe = @act.safe_cards()
  picked = @picked() else return
  at = safe.find(picked) else panic("the picked card is safe")
  @cursor = safe[(at + steps).floor_mod(safe.size)]
  @notice = none
}

pub fn Show.lay(edit self, card: Card) {
  claim if is_playable(old @act, card) { follows(old @act, [card], @act) } else { @act == old @act }

  @notice = none
  @act.lay(card) catch refusal { @notice = :refused(card, refusal) }
}

pub fn Show.take_back(edit self) {
  @notice = none
  if @act.routine.steps.last() is some(step) { @cursor = step.card }
  @act.take_back()
}

pub fn Show.points(self) -> Int { @points_for(@act) }

// The player's points for this much of their act.
pub fn Show.points_for(self, part: Act) -> Int { points_after_hints(part, @hints.size) }

// The points of the acts that are over.
pub fn Show.total(self) -> Int { @ended_acts.sum(ended => ended.points()) }

pub fn Show.house_total(self) -> Int { @ended_acts.sum(ended => ended.house_points()) }

// What's left to lay of a hint that the routine has followed so far.
fn Show.hint(self) -> Advice? {
  laid = @act.routine.cards()
  hint = try @hints.last_where(hint => {
    hint.asked_on <= laid.size < hint.route.cards.size and hint.route.cards[..laid.size] == laid
  })

  way = Way { request: hint.route.request, cards: hint.route.cards[laid.size..] }
  Advice { way, warning: hint.warning }
}

// The advice that's on the screen, whether it was free or bought.
pub fn Show.advice(self) -> Advice? {
  notice = @notice else return @hint()
  if notice is :ready(free) { free } else { none }
}

fn Show.route_of(self, way: Way) -> Way {
  Way { request: way.request, cards: @act.routine.cards() + way.cards }
}

spec fn has_bought(show: Show, way: Way) -> Bool {
  show.hints.any(hint => hint.route == show.route_of(way))
}

// The player pays only if this shows them something new.
pub fn Show.ask_for_hint(edit self) {
  claim @act == old @act
  claim if (old self).points() returns before and @points() returns after {
    before - after
      == if @hint() is some(hint) and not has_bought(old self, hint.way) { 5 } else { 0 }
  }

  @notice = none
  if @hint() is not none { return }
  match advise(@act) {
    some(free) if ready_ways(@act).has(free.way) => @notice = :ready(free)
    some(Advice { way, warning }) =>
      @keep(Hint { route: @route_of(way), asked_on: @act.routine.beat(), warning })
    none => @notice = if score.open_requests(@act).is_empty() { :nothing_to_hint } else { :no_way }
  }
}

// After an undo, the coach may choose a route that was bought on a later beat. That's still one
// hint.
fn Show.keep(edit self, take hint: Hint) {
  match @hints.find_where(bought => bought.route == hint.route) {
    some(at) => @hints[at] = hint
    none => @hints.push(hint)
  }
}

pub fn Show.perform(edit self) {
  @notice = none
  @scene = :performance(Replay.of(@act))
}

// Applies `control` to the replay that's on the screen, if there is one.
pub fn Show.control_replay(edit self, control: fn(edit Replay)) {
  match edit @scene {
    :performance(playing) | :encore(_, _, playing) => control(edit playing)
    :rules | :cards | :curtain => {}
  }
}

pub fn Show.open_rules(edit self) { @scene = :rules }

// Leaves the rules or a replay.
pub fn Show.go_back(edit self) {
  @scene = if @is_over() { :curtain } else { :cards }
}

// Keeps the points of the act that's being performed, and deals the next one if there is one.
pub fn Show.take_bow(edit self) {
  if @scene is :performance(_) { @end_act(@hints.size) }
}

fn Show.end_act(edit self, hints_bought: Size) {
  @ended_acts.push(EndedAct { billing: @billing, act: @act, house: @house, hints_bought })
  match Billing.all.get(@ended_acts.size) {
    some(next) => self = Show.opening(@number, next, @ended_acts)
    none => @scene = :curtain
  }
}

// A house routine gives away its act's answer, so it can't be seen until the show is over.
pub fn Show.watch(edit self, side: Side, billing: Billing) {
  if @scene is not :curtain { return }
  ended = @ended_acts[Int(billing)]
  act = match side {
    :house => ended.house
    :player => ended.act
  }

  @scene = :encore(side, billing, Replay.of(act))
}
