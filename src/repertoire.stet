// The acts of a show, and the tricks that their audiences know by name.
import ./routine { Card }
import ./trick { Trick }

pub table Billing | title: Str          | beats: Size | request_count: Size {
  matinee         | "The Matinee"       | 16          | 1
  evening         | "The Evening House" | 24          | 2
  gala            | "The Gala"          | 36          | 3
}

data Entry { billing: Billing, pattern: List<Card>, name: Text }

// Most patterns can't be juggled with a barrel and a table. Each of these can, at least twice
// round.
const entries: List<Entry> = [
  Entry { billing: :matinee, pattern: [6, 3, 0], name: "Staircase" },
  Entry { billing: :matinee, pattern: [6, 0, 3], name: "Cellar Door" },
  Entry { billing: :matinee, pattern: [9, 0, 0], name: "Three Moons" },
  Entry { billing: :matinee, pattern: [5, 3, 4, 0], name: "Market Day" },
  Entry { billing: :matinee, pattern: [5, 3, 0, 4], name: "Wobbly Leg" },
  Entry { billing: :matinee, pattern: [4, 4, 1, 3], name: "Cooper's Waltz" },
  Entry { billing: :evening, pattern: [3, 1], name: "Drizzle" },
  Entry { billing: :evening, pattern: [7, 1, 1], name: "Drum Roll" },
  Entry { billing: :evening, pattern: [7, 4, 0, 1], name: "Windmill" },
  Entry { billing: :evening, pattern: [7, 0, 4, 1], name: "Tipsy Waiter" },
  Entry { billing: :evening, pattern: [7, 0, 0, 5], name: "Long Wait" },
  Entry { billing: :evening, pattern: [8, 0, 1, 3], name: "Chandelier" },
  Entry { billing: :evening, pattern: [8, 1, 3, 0], name: "Steeple" },
  Entry { billing: :gala, pattern: [5, 1], name: "Shower" },
  Entry { billing: :gala, pattern: [5, 5, 5, 0, 0], name: "Flash" },
  Entry { billing: :gala, pattern: [5, 5, 0, 5, 0], name: "Snake" },
  Entry { billing: :gala, pattern: [5, 2, 5, 1, 2], name: "Cradle" },
  Entry { billing: :gala, pattern: [5, 3, 1, 3, 3], name: "Hiccup" },
  Entry { billing: :gala, pattern: [6, 4, 1, 1, 3], name: "Moving Day" },
  Entry { billing: :gala, pattern: [7, 5, 3, 0, 0], name: "Waterfall" },
]

// The tricks that this audience may ask for.
pub fn Billing.favorites(self) -> List<Trick> {
  entries.filter(entry => entry.billing == self).map(entry => Trick.of(entry.pattern))
}

pub fn name_of(trick: Trick) -> Text? {
  entries.first_where(entry => Trick.of(entry.pattern) == trick)?.name
}

test "a trick has its name wherever it starts" {
  expect name_of(Trick.of([0, 6, 3])) == "Staircase"
  expect name_of(Trick.of([2, 0])) is none
}
