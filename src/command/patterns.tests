// What each width's pattern is called, and the verdict on them.
import server/scenarios { run_command }
import ../main { printed_findings, with_tool }
import ../model { PlainYarn }
import ../samples { Sample }
import ../turns { Turns }

test "each pattern is named, with diamonds first, then stripes and then speckle" with scenarios {
  model = PlainYarn(Sample { before: [], red: 6, white: 6, after: [(:blue, 6)] })
  with_tool(() => {
    var kinds = List<Text>(), names = Set<Text>()
    for cells in printed_findings("red:6 white:6 blue:6 -w 5-19") {
      width = cells[0].to_int() else panic("not a width")
      shift = model.shift(width, Turns.both(1))
      name = match model.pattern(width, shift) {
        :diamonds => "diamonds"
        :zigzag => "stripes, zigzag"
        :upright => "stripes, upright"
        :across => "stripes, across"
        :speckle => "speckle"
      }

      expect (cells[1], cells[2].to_int()) == (name, shift)
      kinds.push(name.cut(',').0)
      names.add(name)
    }

    expect names.size == 5
    expect kinds.chunks_by(kind => kind).map(group => "{group.size} {group[0]}")
      == ["2 diamonds", "6 stripes", "7 speckle"]

    // Stripes across survive anything, so they're the best of the stripes.
    expect names.keys()[1] == "stripes, across"
  })
}

test "long colors that stack or creep sideways aren't stripes across" with scenarios {
  with_tool(() => {
    // One side of this scarf is red and the other blue, until the first error.
    halves = printed_findings("red:5 blue:10 red:5 -w 9")[0]
    expect halves[1] == "stripes, upright" and halves[4] != "100%"
    expect printed_findings("red:30 blue:31 -w 30")[0][1] == "stripes, zigzag"

    // These rows are each one color, but that too only lasts until the first error.
    bars = printed_findings("red:10 blue:10 -w 9")[0]
    expect bars[1] == "stripes, across" and bars[4] != "100%"
  })
}

test "the verdict says so if there are no diamonds" with scenarios {
  with_tool(() => {
    // These are stripes across, a zigzag, upright stripes and speckle.
    expect run_command("red:6 white:6 blue:6 -w {each(5, 7, 8, 12)}").stdout
      .ends_with("None of these widths makes diamonds.\n")
    expect run_command("red:6 blue:6 -w 8").stdout
      .ends_with("None of these widths makes diamonds.\n")
  })
}

test "README.md's zigzag keeps that name, though its swatch shows diamonds" with scenarios {
  with_tool(() => {
    expect printed_findings("teal:5 gold:10 teal:9 gold:12 -w 15 --turn 2")
      == [["15", "stripes, zigzag", "-2", "36", "30%", "91.5%"]]
  })
}
