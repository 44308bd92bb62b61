test "a color is a CSS name, a code, or a name that was defined earlier" {
  cream = colors.rgb(0xf5, 0xec, 0xd7)
  expect read_runs(["navy:6", "crème=#f5ecd7:4", "#f00:1", "crème:2"]) == [
    Run { name: "navy", color: colors.rgb(0, 0, 128), stitches: 6 },
    Run { name: "crème", color: cream, stitches: 4 },
    Run { name: "#f00", color: colors.rgb(255, 0, 0), stitches: 1 },
    Run { name: "crème", color: cream, stitches: 2 },
  ]
}

fn problem_after_red(word: Str) -> Problem? {
  _ = read_runs(["red:3", word]) catch :bad_word(_, problem) { return problem }
  none
}

test problem_after_red {
  "blue"           => :no_count
  "blue:"          => :bad_count
  "blue:0"         => :bad_count
  "blue:2.5"       => :bad_count
  "blue:1000001"   => :bad_count
  "=blue:2"        => :bad_name
  "a b=blue:2"     => :bad_name
  "cream:2"        => :unknown_color
  "transparent:2"  => :see_through
  "#0000fffe:2"    => :see_through
  "sky-2=blue:2"   => none
  "red=#800:2"     => :name_taken
  "Red=#800:2"     => :name_taken
  "\u{300}=blue:2" => :bad_name
  "red=#f00:2"     => none
}

test "a name keeps its color when it's typed with a capital" {
  expect read_runs(["navy=#123:4", "Navy:4"])[1].color == colors.rgb(0x11, 0x22, 0x33)
}

test "a name keeps its color however its accent is typed" {
  expect read_runs(["crème=red:4", "cre\u{300}me:4"])[1].color == colors.rgb(255, 0, 0)
}

test "a name can be in a script that writes its vowels as marks" {
  expect read_runs(["{each("लाल", "สีแดง")}=red:4"])[0].color == colors.rgb(255, 0, 0)
}

// Ways to enter a color, each with the name that it has for her and the code that it stands for.
table Spelling     | word: Str          | called: Str? | is_own: Bool | code: Str {
  own              | "sea=aqua:1"       | "sea"        | true         | "#0ff"
  own_with_capital | "Sea=#0FF:1"       | "sea"        | true         | "#0ff"
  second_own       | "ice=cyan:1"       | "ice"        | true         | "#0ff"
  css_made_own     | "aqua=#0ff:1"      | "aqua"       | true         | "#0ff"
  own_nearby       | "mint=#00fffe:1"   | "mint"       | true         | "#00fffe"
  css              | "aqua:1"           | "aqua"       | false        | "#0ff"
  second_css       | "cyan:1"           | "cyan"       | false        | "#0ff"
  bare_hex         | "#00ffff:1"        | none         | false        | "#0ff"
  bare_rgb         | "rgb(0,255,255):1" | none         | false        | "#0ff"
}

fn is_refused(words: [Text]) -> Bool {
  _ = read_runs(words) catch :shared_code(_, _) { return true }
  false
}

test "a yarn is refused just when a name of her own shares its code with a different name" {
  spellings = [each(Spelling.all), each(Spelling.all), each(Spelling.all)]
  has_clash = spellings.any(
    own => own.is_own and spellings.any(other => {
      other.code == own.code and other.called is not none and other.called != own.called
    })
  )

  expect is_refused(spellings.map(spelling => "{spelling.word}")) == has_clash
}
