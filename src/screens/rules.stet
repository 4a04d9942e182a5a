// The page that explains the game. It has to fit in 80 columns and 22 rows, under its title.
import extra/term_ui as ui
import extra/tui { Key, Style }
import ../keys { key_line }
import ../look
import ../routine { Prop, long_flight }
import ../score { full_strip_bonus, request_bonus }
import ../show { Show }

pub fn present(edit show: Show) {
  draw()
  key_line("Enter play")
  for key in [Key.enter, :escape, :char(' '), :char('?')] {
    if ui.is_pressed(key) { show.go_back() }
  }
}

fn draw() {
  ui.column(height: :fill, gap: 1, padding: (2, 1), () => {
    ui.text(
      "She lies on her back and kicks on every beat: left, right, left. You lay a card on each "
        + "beat, and its number says how many beats that object stays aloft. No two objects may "
        + "land on the same beat. When nothing lands, she rests, and you lay a 0."
    )

    ui.column(() => {
      prop_line(:barrel, "must change feet, so it needs an odd card.")
      prop_line(:table, "needs a long flight, of {long_flight} or more.")
      prop_line(:ball, "takes anything.")
    })

    ui.text(
      "Lay a pattern twice running, as in 5340 5340, and it's a trick. It's the same trick "
        + "wherever it starts, so 3405 3405 does as well. Each trick scores once: the cards of "
        + "its best passage, added up. One that the audience calls for earns {request_bonus} more, "
        + "and a full strip earns {full_strip_bonus}."
    )

    ui.text(
      "Only safe cards are lit. Some tricks need a few throws to lead into them, so try cards "
        + "and undo them until a request says \"ready\". Every request can be met with the cards "
        + "that you're dealt. The house has done it, so try to beat its score."
    )
  })
}

fn prop_line(prop: Prop, rule: Str) {
  ui.label("{look.mark_of(prop)} The {prop.name} {rule}", style: Style {
    color: look.color_of(prop),
  })
}
