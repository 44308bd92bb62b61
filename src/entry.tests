test "a color is a CSS name, a code, or a name that was defined earlier" {
  cream = colors.rgb(0xf5, 0xec, 0xd7)
  expect read_runs(["navy:6", "crème=#f5ecd7:4", "#f00:1", "crème:2"]) == [
    Run { name: "navy", color: colors.rgb(0, 0, 128), stitches: 6 },
    Run { name: "crème", color: cream, stitches: 4 },
    Run { name: "#f00", color: colors.rgb(255, 0, 0), stitches: 1 },
    Run { name: "crème", color: cream, stitches: 2 },
  ]
}

fn problem_after_red(word: Str) -> Problem? {
  _ = read_runs(["red:3", word]) catch invalid { return invalid.problem }
  none
}

test problem_after_red {
  "blue"           => :no_count
  "blue:"          => :bad_count
  "blue:0"         => :bad_count
  "blue:2.5"       => :bad_count
  "blue:1000001"   => :bad_count
  "=blue:2"        => :bad_name
  "a b=blue:2"     => :bad_name
  "cream:2"        => :unknown_color
  "transparent:2"  => :see_through
  "#0000fffe:2"    => :see_through
  "sky-2=blue:2"   => none
  "red=#800:2"     => :name_taken
  "Red=#800:2"     => :name_taken
  "\u{300}=blue:2" => :bad_name
  "red=#f00:2"     => none
}

test "a name keeps its color when it's typed with a capital" {
  expect read_runs(["navy=#123:4", "Navy:4"])[1].color == colors.rgb(0x11, 0x22, 0x33)
}

test "a name keeps its color however its accent is typed" {
  expect read_runs(["crème=red:4", "cre\u{300}me:4"])[1].color == colors.rgb(255, 0, 0)
}

test "a name can be in a script that writes its vowels as marks" {
  expect read_runs(["{each("लाल", "สีแดง")}=red:4"])[0].color == colors.rgb(255, 0, 0)
}
