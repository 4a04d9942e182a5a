// Settles whether every open request can still be met, by looking for cards that meet them all.
import ./act { Act, Hand, has_as_many, with_cards }
import ./routine { Card, highest_card }
import ./score { is_performed }
import ./trick { Trick }
import ./ways { passage_of }

// The cards to lay next. It's unsettled if the search ran out of positions to try.
pub type Plan = found(List<Card>) | impossible | unsettled

// These cards can be laid, and then every request has been met.
pub spec fn meets_all(act: Act, cards: [Card]) -> Bool {
  with_cards(act, cards) is not none
    and every request in act.requests { is_performed(act.routine.cards() + cards, request) }
}

// Returns the fewest cards that begin with `opening` and meet every request. Each position that it
// tries comes off `budget`, if there is one.
pub fn plan(act: Act, opening: [Card], edit budget: Size?) -> Plan {
  // This rests on the checks below. That it misses no plan is only tested.
  claim if result is :found(cards) { opening.is_prefix_of(cards) and meets_all(act, cards) }

  start = act.after(opening) else return :impossible
  outcome = search(start, edit budget)
  :found(rest) = outcome else return outcome
  cards = opening + rest
  finished = act.after(cards) else panic("the plan can't be laid")
  if not score.open_requests(finished).is_empty() { panic("the plan leaves a request open") }
  :found(cards)
}

// A line of play to follow up, which can't have met every request in fewer than `least_beats`.
data Lead { act: Act, progress: Progress, least_beats: Int }

// Of two leads that may finish as soon, the one that's further along goes first.
fn goes_first(lead: Lead, other: Lead) -> Bool {
  (lead.least_beats, -lead.act.routine.beat()) < (other.least_beats, -other.act.routine.beat())
}

// An A* search that lays one card at a time.
fn search(act: Act, edit budget: Size?) -> Plan {
  var goals = Goals.of(score.open_requests(act)), leads = Heap<Lead>()
  var visits = Map<(List<Int>, Progress), List<Stock>>()
  leads.push(
    Lead { act, progress: goals.progress(act.routine.cards()), least_beats: 0 },
    goes_first,
  )
  while leads.pop(goes_first) is some(lead) {
    if lead.progress.open.is_empty() {
      return :found(lead.act.routine.cards()[act.routine.beat()..])
    }

    // A second route to a position is worth following only if it leaves a beat or a card that each
    // earlier route spent.
    left = Stock.left_in(lead.act)
    edit earlier = visits.get_or_insert((lead.act.routine.position(), copy lead.progress), [])
    if earlier.any(stock => stock.covers(left)) { continue }
    earlier.push(left)

    if budget is some(positions) {
      if positions == 0 { return :unsettled }
      budget = positions - 1
    }

    for card in lead.act.safe_cards() {
      progress = goals.advance(lead.progress, [card])
      needed = goals.least_needed(progress)
      if not left.covers(needed.plus([card])) { continue }
      next = lead.act.after([card]) else panic("a safe card was refused")
      least_beats = next.routine.beat() + needed.beats
      leads.push(Lead { act: next, progress, least_beats }, goes_first)
    }
  }

  :impossible
}

// The shortest passage of a request, begun on one of its cards.
data Run { request: Trick, cards: List<Card> }

// Every run that would meet a request, and the answers that `least_needed` has given.
type Goals { runs: List<Run>, needs: Map<Progress, Stock> = Map() }

// All that the cards laid so far mean for the requests. `open` has the indexes of the runs whose
// request isn't met, and `begun` is the longest end of the strip that one of those starts with.
data Progress { open: List<Size>, begun: List<Card> }

fn Goals.of(requests: [Trick]) -> Goals {
  runs = requests.flat_map(request => {
    List.filled_by(request.cards.size, start => Run { request, cards: passage_of(request, start) })
  })

  Goals { runs }
}

fn Goals.progress(self, laid: [Card]) -> Progress {
  @advance(Progress { open: List.filled_by(@runs.size, at => at), begun: [] }, laid)
}

fn Goals.advance(self, progress: Progress, cards: [Card]) -> Progress {
  laid = progress.begun + cards
  done = progress.open.filter(at => has_run(laid, @runs[at].cards))
  open = progress.open.filter(at => done.all(other => @runs[other].request != @runs[at].request))
  longest = open.map(at => overlap(laid, @runs[at].cards)).max() else 0
  Progress { open, begun: laid.last_items(longest) }
}

// Meeting the open requests takes at least this many beats, and this many of each card. It lays
// their runs in every order, overlapping all that they can, as if any throw were safe.
fn Goals.least_needed(edit self, progress: Progress) -> Stock {
  if @needs.get(progress) is some(known) { return known }

  var least: Stock? = none
  for at in progress.open {
    run = copy @runs[at].cards
    rest = run[overlap(progress.begun, run)..]
    needed = @least_needed(@advance(progress, rest)).plus(rest)
    least = if least is some(other) { needed.least_of_each(other) } else { needed }
  }

  answer = least else Stock {}
  @needs[progress] = answer
  answer
}

fn has_run(laid: [Card], run: [Card]) -> Bool {
  for end in run.size..=laid.size {
    if laid[..end].ends_with(run) { return true }
  }

  false
}

// How many of the run's first cards are the last that were laid.
fn overlap(laid: [Card], run: [Card]) -> Size {
  for size in reverse 1..=min(laid.size, run.size) {
    if laid.ends_with(run[..size]) { return size }
  }

  0
}

// Beats and cards, either those that are left or those that are needed. A rest takes only a beat.
data Stock { beats: Size = 0, cards: Hand = [0; highest_card + 1] }

fn Stock.left_in(act: Act) -> Stock {
  var left = Stock { beats: act.beats - act.routine.beat() }
  for card in 0..=highest_card {
    if act.held(card) is some(held) { left.cards[card] = held }
  }

  left
}

fn Stock.plus(self, cards: [Card]) -> Stock {
  var more = Stock { ..self, beats: @beats + cards.size }
  for card in cards {
    if card > 0 { more.cards[card] += 1 }
  }

  more
}

fn Stock.least_of_each(self, other: Stock) -> Stock {
  var least = Stock { beats: min(@beats, other.beats) }
  for card, count in @cards { least.cards[card] = min(count, other.cards[card]) }
  least
}

fn Stock.covers(self, other: Stock) -> Bool {
  @beats >= other.beats and has_as_many(@cards, other.cards)
}
