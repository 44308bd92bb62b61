// Whole answers, byte for byte, so that a change which should alter nothing can be seen not to.
import crc { crc32 }
import server/scenarios { CommandResult, read_file, run_command, write_file }
import ../main { saved, with_tool }

const every_pattern: Str = embed "../../test/golden/every_pattern.txt"
const zigzag: Str = embed "../../test/golden/zigzag.txt"
const turns_differ: Str = embed "../../test/golden/turns_differ.txt"
const one_row: Str = embed "../../test/golden/one_row.txt"
const best_two: Str = embed "../../test/golden/best_two.txt"
const readme: Str = embed "../../README.md"

test "README.md's first example prints just what's shown" with scenarios {
  (_, some(rest)) = readme.cut_text("\n    $ tmp/main ") else panic("README.md has no example")
  lines = rest.lines()
  end = lines[1..].find_where(line => not line.is_empty() and not line.starts_with("    "))
    else panic("the example doesn't end")
  stdout = lines[1..end].map(line => "{line.trim_prefix("    ")}\n").join("")
  with_tool(() => {
    expect run_command(lines[0]) == CommandResult { exit_code: 0, stdout }
  })
}

test "the tables and the shortened rows are printed word for word" with scenarios {
  (command, stdout) = each(
    ("red:6 white:6 blue:6 -w 5-19", every_pattern),
    ("teal:5 gold:10 teal:9 gold:12 -w 15 --turn 2", zigzag),
    ("red:4 blue:1 red:4 gold:1 -w 4 --written --rows 9 --one-repeat", turns_differ),
    ("red:9 blue:1 -w 1 --written --rows 5 --one-repeat", one_row),
  )
  with_tool(() => {
    expect run_command(command) == CommandResult { exit_code: 0, stdout }
  })
}

test "the best two widths are saved byte for byte" with scenarios {
  with_tool(() => {
    options = "-w 27-31 --seed 7 --best 2 --uneven 50 --rows 6 -o a/b"
    expect run_command("navy:12 wheat:6 firebrick:12 {options}")
      == CommandResult { exit_code: 0, stdout: best_two }
    for (name, checksum) in [
      ("width-27.ppm", 0x4796c395),
      ("width-27-uneven.ppm", 0x0e2f8371),
      ("width-27-checkpoints.txt", 0x9a050b7d),
      ("width-28.ppm", 0x58b86507),
      ("width-28-uneven.ppm", 0x3d37d2e6),
      ("width-28-checkpoints.txt", 0xbe6a8928),
    ] {
      expect crc32(0, saved("a/b/{name}")) == checksum
    }
  })
}

test "a save that fails partway gives just its error, and doesn't report old rows" with scenarios {
  with_tool(() => {
    write_file("scarf/width-28-rows.txt", "old rows\n")
    write_file("scarf/width-28-checkpoints.txt/mine.txt", "in the way\n")
    stderr = "argyle: \"scarf/width-28-checkpoints.txt\": it's a folder\n"
    expect run_command("navy:12 wheat:6 firebrick:12 -w 28 --rows 2 -o scarf")
      == CommandResult { exit_code: 1, stderr }

    // The swatches come before the checkpoints, and these two rows have no error in them.
    for name in ["width-28.ppm", "width-28-uneven.ppm"] {
      expect crc32(0, saved("scarf/{name}")) == 0x1daabd41
    }

    expect read_file("scarf/width-28-rows.txt") == "old rows\n"
    expect read_file("scarf/width-28-checkpoints.txt/mine.txt") == "in the way\n"
  })
}
