// The command lines that are refused, and some that come close.
import server/scenarios { CommandResult, read_file_bytes, run_command }
import ../main { with_tool }

fn refusal(message: Str) -> CommandResult {
  CommandResult { exit_code: 2, stderr: "argyle: {message}\n" }
}

test "a bad option is explained" with scenarios {
  with_tool(() => {
    expect run_command("red:6 blue:6") == refusal("--widths is needed (see --help)")
    expect run_command("red:3 blue:3 -w 5 -o a --turn {each("-1", "0,1,2", "1,", "0,1000001")}")
      == refusal("--turn must be 0 to 1000000, or two such whole numbers, as in 0,1 (see --help)")
    expect run_command("red:3 blue:3 -w 5 -o a --stitch granny")
      == refusal("--stitch has to be one of plain, moss (see --help)")
    expect read_file_bytes("a/width-5.ppm") is none
  })
}

test "a mistake in the yarn is explained" with scenarios {
  with_tool(() => {
    expect run_command("-w 9 red:6 blue")
      == refusal("blue: write a color and its stitches, as in red:6")
    expect run_command("-w 9 red:6") == refusal("the yarn needs at least two different colors")
    expect run_command("gray:3 grey:3 -w 5")
      == refusal("the yarn needs at least two different colors")
    expect run_command("navy:4 white:2 Navy=#123:4 -w 9")
      == refusal("Navy=#123:4: that name already stands for another color")
  })
}

// Here and below, an option comes before the colors. `run_command` reads its text as a shell would,
// and so would take a leading `sky=blue:6` for an environment variable.
test "a name of her own can't share its code with another name" with scenarios {
  with_tool(() => {
    expect run_command("-w 12 --written sky=blue:6 white:6 denim=blue:6 white:6")
      == refusal("sky and denim have the same code. Use one name, or different codes")
    expect run_command("-w 10 denim=#00F:3 white:2 blue:3 gold:2")
      == refusal("denim and blue have the same code. Use one name, or different codes")
  })
}

test "one name twice, two CSS names, or a name and its bare code are one color" with scenarios {
  with_tool(() => {
    colors = "sky=blue:6 gray:6 Sky=#00f:6 grey:6 #0000ff:6 gray:6"
    expect run_command("-w 12 --written --rows 3 {colors}").stdout.lines().last_items(3) == [
      "Row 1: 6 sky, 6 gray; turn with 1 sky",
      "Row 2: 5 sky, 6 gray, 1 sky; turn with 1 sky",
      "Row 3: 4 sky, 6 gray, 2 sky",
    ]
  })
}
