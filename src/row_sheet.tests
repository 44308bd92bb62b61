import ./helpers { turns_of, yarn_of }

// Returns the lines below the heading.
fn rows_of(colors: Str, width: Count, turns: Str, rows: Count) -> List<Text> {
  dyed = yarn_of(colors)
  var sheet = List<u8>()
  write_rows(Scarf { yarn: dyed, width, turns: turns_of(turns) }, rows, line => sheet.extend(line))
  sheet.utf8_lossy().lines()[1..].map(line => "{line}")
}

test "a color that goes on across the end of the sequence is one entry" {
  expect rows_of("red:1 blue:1 red:3", 6, "1,2", 1) == ["Row 1: 1 red, 1 blue, 4 red"]
  expect rows_of("red:2 white:3 blue:4 red:2", 7, "3,3", 5) == [
    "Row 1: 2 red, 3 white, 2 blue; turn with 2 blue, 1 red",
    "Row 2: 3 red, 3 white, 1 blue; turn with 3 blue",
    "Row 3: 4 red, 3 white; turn with 3 blue",
    "Row 4: 1 blue, 4 red, 2 white; turn with 1 white, 2 blue",
    "Row 5: 2 blue, 4 red, 1 white",
  ]
}

test "a turn that uses no yarn lists none, and the last row has no turn" {
  expect rows_of("red:6 blue:5", 5, "1,0", 3)
    == ["Row 1: 5 red; turn with 1 red", "Row 2: 5 blue; turn", "Row 3: 5 red"]
}

test "a color that has two names is one entry, by its first" {
  expect rows_of("rust=#f00:1 red:2 blue:1 #f00:1", 5, "4", 2)
    == ["Row 1: 3 rust, 1 blue, 1 rust; turn with 3 rust, 1 blue", "Row 2: 4 rust, 1 blue"]
}
