// Draws the strip of beats: a row for each foot, the beats' numbers, and the passages that score.
import extra/tui { Frame, Style }
import ./act { Act }
import ./look
import ./routine { Prop, foot_on, highest_card }
import ./score { Award, Score }

pub const height = 5
pub const beat_width = 3
pub const margin = 6

const number_row = 2
const passage_rows = [3, 4]
const end_mark = "┤end"

// The beats that fit on the screen, from `first` up to `end`.
pub data Window { first: Int, end: Int }

// Scrolls only as far as it must to show where any throw from `beat` would land. If the screen is
// too narrow for that, `beat` itself stays in sight.
pub fn Window.around(beat: Int, columns: Size) -> Window {
  size = max((columns - margin) / beat_width, 1)
  first = (beat + highest_card + 1 - size).clamp(0, max(beat, 0))
  Window { first, end: first + size }
}

// The leftmost column of a beat.
pub fn Window.column(self, beat: Int) -> Int { margin + (beat - @first) * beat_width }

pub fn draw(edit frame: Frame, act: Act, window: Window) {
  // With no room for one whole beat, its number would be cut into another's.
  if frame.columns < margin + beat_width { return }

  for beat in window.first..window.end {
    (text, style) = slot(act, beat)
    frame.put(window.column(beat), Int(foot_on(beat)), text, style)
    if beat < act.beats {
      number_style = if beat == act.routine.beat() { look.strong } else { look.faint }
      frame.put(window.column(beat), number_row, "{beat + 1}".pad_start(2), number_style)
    }
  }

  // The mark is wider than a beat, so its beat can be in sight when it doesn't fit.
  end_column = window.column(act.beats)
  if margin <= end_column <= frame.columns - end_mark.char_count() {
    frame.put(end_column, number_row, end_mark, look.faint)
  }

  draw_passages(edit frame, Score.of(act).awards, window)

  // The margin goes last, to cover any passage that has scrolled into it.
  for row, title in ["left", "right", "beat", "", ""] {
    frame.put(0, row, title.pad_end(margin), look.faint)
  }
}

// What a beat shows: the card laid on it, or else the object that's booked to land there.
fn slot(act: Act, beat: Int) -> (Text, Style) {
  if act.routine.steps.get(beat) is some(step) {
    prop = step.prop else return (" 0 ", look.faint)
    return ("{look.mark_of(prop)}{step.card} ", Style { color: look.color_of(prop), bold: true })
  }

  is_next = beat == act.routine.beat() and not act.is_full()
  match act.routine.due_on(beat) {
    some(prop) if is_next => ("[{look.mark_of(prop)}]", Style { ..landing_style(prop), bold: true })
    some(prop) => ("({look.mark_of(prop)})", landing_style(prop))
    none if is_next => ("[ ]", look.strong)
    none => (if beat < act.beats { " · " } else { "" }, look.faint)
  }
}

fn landing_style(prop: Prop) -> Style { Style { color: look.color_of(prop) } }

// Each passage goes on the first row that has room for it, or else over the one that ends soonest.
fn lanes_of(awards: [Award]) -> List<List<Award>> {
  var lanes = List.filled(passage_rows.size, List<Award>()), ends = [0; passage_rows.size]
  for award in awards {
    lane = ends.find_where(end => end <= award.passage.start)
      else ends.find_min_by(end => end)
      else panic("there are rows for passages")
    ends[lane] = award.passage.end
    lanes[lane].push(award)
  }

  lanes
}

fn draw_passages(edit frame: Frame, awards: [Award], window: Window) {
  for lane, placed in lanes_of(awards) {
    for at, award in placed {
      passage = award.passage
      column = window.column(passage.start)

      // Part of a name would read as another trick, so it's shown whole or not at all.
      named = "└ {passage.trick} "
      cut_at = window.column(min(placed.get(at + 1)?.passage.start else window.end, window.end))
      title = if column >= margin and column + named.char_count() <= cut_at { named } else { "└" }

      width = (passage.end - passage.start) * beat_width - 1
      bracket = "{title}{"─".repeat(width - title.char_count() - 1)}┘"
      style = if award.is_requested { look.success } else { look.plain }
      frame.put(column, passage_rows[lane], bracket, style)
    }
  }
}
