// The turns at a scarf's two edges, written as `0,1`, or as `2` if they're the same.
import ./yarn { max_count }

// The stitches' worth of yarn that's spent between two rows, and doesn't show.
pub type Turn = Int where 0 <= it <= max_count

// The turns after the first row and after the second, which then alternate.
pub data Turns { first: Turn, second: Turn }

pub fn Turns.both(turn: Turn) -> Turns { Turns { first: turn, second: turn } }

// Returns the turn that follows a row, where the first row is 0.
pub fn Turns.after(self, row: Int) -> Turn {
  if row % 2 == 0 { @first } else { @second }
}

pub Turns is Shown {
  fn text(self) -> Text {
    if @first == @second { "{@first}" } else { "{@first},{@second}" }
  }
}

pub Turns is FromText {
  misfit = "must be 0 to 1000000, or two such whole numbers, as in 0,1"

  fn read(text: Str) -> Turns? {
    (before, after) = text.cut(',')
    first = try Turn.of(try before.to_int())
    second = try Turn.of(try (after else before).to_int())
    Turns { first, second }
  }
}

expect Turns.read("0,1000000") == Turns { first: 0, second: 1_000_000 }
expect Turns.read("2") == Turns { first: 2, second: 2 }

test "turns are refused unless they're one or two whole numbers within bounds" {
  expect Turns.read(each("", ",", "1,", ",1", "0,1,2", "0, 1", "0.5", "half")) is none
  expect Turns.read(each("-1", "-1,0", "0,-1", "1000001,0", "0,1000001")) is none
}
