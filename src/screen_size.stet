// How much room the game needs.
import ./board
import ./hand
import ./stage
import ./strip

// Every screen is drawn for this size.
pub const full_columns = 80
pub const full_rows = 24

// The card table with no arcs, counting the top line and the line of keys.
const least_rows = board.height + strip.height + stage.height + 2

pub fn is_small(columns: Size, rows: Size) -> Bool { columns < full_columns or rows < full_rows }

// A smaller screen may hide the hand, or the question about a drop.
pub fn has_room(columns: Size, rows: Size) -> Bool { columns >= hand.width and rows >= least_rows }
