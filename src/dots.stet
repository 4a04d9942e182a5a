// Draws lines and curves in Braille characters, each of which is two dots wide and four tall.
import extra/tui { Frame, Style }

pub const per_column = 2
pub const per_row = 4

// A place in dots, from the bottom left, with y going up.
pub data Point { x: F64, y: F64 }

pub fn Point.plus(self, other: Point) -> Point { Point { x: @x + other.x, y: @y + other.y } }

// The point that's this share of the way to `other`.
pub fn Point.toward(self, other: Point, share: F64) -> Point {
  Point { x: @x + (other.x - @x) * share, y: @y + (other.y - @y) * share }
}

const blank_braille = 0x2800

// The bit for each dot of a character, by its row from the top and its column.
const dot_bits: [[u32; per_column]; per_row] = [[1, 8], [2, 16], [4, 32], [64, 128]]

data Cell { bits: u32, style: Style }

// A character has only one style, so it takes that of the last dot drawn in it.
pub type Dots { columns: Size, rows: Size, cells: Map<(Int, Int), Cell> = Map() }

pub fn Dots.new(frame: Frame) -> Dots { Dots { columns: frame.columns, rows: frame.rows } }

pub fn Dots.width(self) -> F64 { F64(@columns * per_column) }
pub fn Dots.height(self) -> F64 { F64(@rows * per_row) }

// The nearest dot, counted from the top left, or none if the point is off the picture.
fn Dots.dot_at(self, point: Point) -> (Int, Int)? {
  if @columns == 0 or @rows == 0 { return none }
  x = try point.x.round().to_int(0, @columns * per_column - 1)
  y = try point.y.round().to_int(0, @rows * per_row - 1)
  (x, @rows * per_row - 1 - y)
}

// The column and row of the character that covers this point.
pub fn Dots.cell_at(self, point: Point) -> (Int, Int)? {
  (x, from_top) = try @dot_at(point)
  (x / per_column, from_top / per_row)
}

// A dot that's off the picture is left out.
pub fn Dots.plot(edit self, point: Point, style: Style) {
  (x, from_top) = @dot_at(point) else return
  edit cell = @cells.get_or_insert((x / per_column, from_top / per_row), Cell { bits: 0, style })
  cell = Cell { bits: cell.bits | dot_bits[from_top % per_row][x % per_column], style }
}

// Joins the points with straight lines.
pub fn Dots.path(edit self, points: [Point], style: Style) {
  for at in 1..points.size {
    (from, to) = (points[at - 1], points[at])
    length = max((to.x - from.x).abs(), (to.y - from.y).abs())
    steps = max(length.ceil().to_int() else panic("a line has a length"), 1)
    for step in 0..=steps { @plot(from.toward(to, F64(step) / F64(steps)), style) }
  }
}

pub fn Dots.paint(self, edit frame: Frame) {
  for (column, row), cell in @cells {
    character = Char.of(blank_braille + cell.bits) else panic("every set of dots has a character")
    frame.put(column, row, "{character}", cell.style)
  }
}

test "a line is drawn from the bottom left, and clipped at the edges" {
  var frame = Frame.new((2, 1)), dots = Dots.new(frame)
  dots.path([Point { x: -2.0, y: -2.0 }, Point { x: 9.0, y: 9.0 }], Style {})
  dots.paint(edit frame)
  expect frame.text().trim() == "⡠⠊"
}
