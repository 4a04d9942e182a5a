// Reads things off the text of a screen, for the tests in this folder.

pub fn has_all(screen: Str, texts: [Str]) -> Bool { texts.all(text => screen.contains(text)) }

// The cards on the strip, which has a row for each foot.
pub fn strip_of(screen: Str) -> Text {
  [left, right] = ["left ", "right "].map(foot => {
    row = screen.lines().first_where(line => line.starts_with(foot)) else panic("it has no strip")
    row.bytes.filter(byte => byte.is_digit())
  }) else panic("she has two feet")

  List
    .filled_by(left.size + right.size, at => if at % 2 == 0 { left[at / 2] } else { right[at / 2] })
    .utf8_lossy()
}

// The cards that the screen gives after `label`, for each line that has it.
pub fn offers(screen: Str, label: Str) -> List<Text> {
  screen.lines().filter_map(line => {
    rest = try line.cut_text(label).1
    copy (try rest.words().first()).trim_suffix(".")
  })
}

pub fn advised(screen: Str) -> Text? { offers(screen, ", lay ").first() }

pub const not_all = "The requests can't all be met from here."
pub const may_cost = "may cost another request."

pub fn has_warning(screen: Str) -> Bool { screen.contains(not_all) or screen.contains(may_cost) }

// The list's line for each show, with one space between words.
pub fn listed(screen: Str) -> List<Text> {
  screen.lines()
    .filter(line => line.contains("best") or line.contains(" against "))
    .map(line => line.words().list().join(" "))
    .filter(line => not line.starts_with("Show") and not line.contains("q quit"))
}

// The numbers in the list, with a mark on the chosen one, as in "12 >43 42".
pub fn numbers_listed(screen: Str) -> Text {
  listed(screen).map(line => copy line.replace("> ", ">").cut(' ').0).join(" ")
}
