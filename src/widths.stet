// A range of row widths, written as `20-40`, or as `28` for just one.
import ./yarn { Count }

pub data Widths { narrowest: Count, widest: Count } where narrowest <= widest

pub Widths is Shown {
  fn text(self) -> Text { "{@narrowest}-{@widest}" }
}

pub Widths is FromText {
  misfit = "must be a range such as 20-40 or one width, from 1 to 1,000,000"

  fn read(text: Str) -> Widths? {
    (first, last) = text.cut('-')
    narrowest = try Count.of(try first.to_int())
    widest = try Count.of(try (last else first).to_int())
    if narrowest <= widest { Widths { narrowest, widest } } else { none }
  }
}

expect Widths.read("20-40") == Widths { narrowest: 20, widest: 40 }
expect Widths.read("28") == Widths { narrowest: 28, widest: 28 }

test "a range is refused if it's backward, incomplete or out of bounds" {
  expect Widths.read(each("", "40-20", "20-", "-20", "0-5", "1-1000001", "1-2-3", "wide")) is none
}
