// Yarns and scarves for the tests of every module.
import colors { Color }
import ./entry
import ./scarf { Scarf }
import ./turns { Turns }
import ./yarn { Count, Run, Yarn }

pub fn yarn_of(text: Str) -> Yarn { Yarn(entry.read_runs(text.words().map(word => "{word}"))) }

pub fn turns_of(text: Str) -> Turns { Turns.read(text) else panic("not turns: {text}") }

// The colors and the turns are as they're typed on the command line. The scarf is passed on, since
// it borrows its yarn and so can't be returned.
pub fn with_scarf<R: Owned>(colors: Str, width: Count, turns: Str, look: fn(Scarf) -> R) -> R {
  dyed = yarn_of(colors)
  look(Scarf { yarn: dyed, width, turns: turns_of(turns) })
}

// With only three colors, generated yarns often repeat one, or begin and end with the same one.
pub table Dye | color: Color {
  red         | colors.rgb(255, 0, 0)
  white       | colors.rgb(255, 255, 255)
  blue        | colors.rgb(0, 0, 255)
}

pub type Length = Int where 1 <= it <= 9
pub type Extra = List<(Dye, Length)> where it.size <= 2

// A yarn that's easy to generate. It always has a red run and a white one.
pub data Sample { before: Extra, red: Length, white: Length, after: Extra }

pub fn Sample.runs(self) -> List<(Dye, Length)> {
  @before + [(:red, @red), (:white, @white)] + @after
}

pub fn Sample.size(self) -> Int { @runs().sum(((_, stitches)) => stitches) }

// Returns the yarn as it's typed on the command line.
pub fn Sample.typed(self) -> Text {
  @runs().map(((dye, stitches)) => "{dye.name}:{stitches}").join(" ")
}

pub fn Sample.yarn(self) -> Yarn {
  Yarn(@runs().map(((dye, stitches)) => Run { name: dye.name, color: dye.color, stitches }))
}

pub type Width = Int where 1 <= it <= 40
pub type Rows = Int where 1 <= it <= 150
pub type SmallTurns = Turns where it.first <= 4 and it.second <= 4

// Generated scarves seldom repeat before their yarn does, as many of these do.
pub fn for_each_tiny_scarf(check: fn(Sample, Count, Turns)) {
  sample = Sample {
    before: [],
    red: each(1..=3),
    white: each(1..=2),
    after: [(each(:red, :blue), 1)],
  }

  for width in 1..=4 {
    for first in 0..=4 {
      for second in 0..=4 { check(sample, width, Turns { first, second }) }
    }
  }
}
