// Reads a yarn as the crocheter types it, such as `navy:6 cream=#f5ecd7:4 red:6 cream:4`.
import colors { Color }
import unicode
import ./yarn { Count, Run, max_count }

pub data Invalid { word: Text, problem: Problem }

pub table Problem | message: Str {
  no_count        | "write a color and its stitches, as in red:6"
  bad_count       | "a color lasts from 1 to {max_count.with_commas()} stitches"
  bad_name        | "a name is made of letters, digits and dashes"
  unknown_color   | "unknown color. Use a CSS name, or name your own, as in cream=#f5ecd7:4"
  see_through     | "a color can't be see-through"
  name_taken      | "that name already stands for another color"
}

// A name that she gave with `=`, and a different name that has the same code.
pub data SharedCode { own_name: Text, other_name: Text }

pub fn SharedCode.message(self) -> Text {
  "{@own_name} and {@other_name} have the same code. Use one name, or different codes"
}

pub fn read_runs(words: [Text]) -> List<Run> {
  // The rest of the program tells colors apart by their codes. So a name that she gave with `=`
  // never shares its code with a different name.
  claim if succeeds {
    result.size == words.size and every index, own in result {
      every other in result {
        if words[index].has('=') and is_name(other.name) and other.color == own.color {
          unicode.name_key(other.name) == unicode.name_key(own.name)
        }
      }
    }
  }

  var runs = List<Run>(), named = Map<Text, Color>()
  var own_names = Map<u32, Text>()  // The first name that she gave to each code.
  for done, word in words {
    // Each code that she has named so far is in `own_names`.
    invariant runs.size == done and every index, own in runs {
      if words[index].has('=') { is_name(own.name) and own_names.has(own.color.rgba) }
    }

    run = read_run(word, named) catch problem { fail Invalid { word, problem } }
    named[unicode.name_key(run.name)] = run.color
    if word.has('=') { _ = own_names.get_or_insert(run.color.rgba, run.name) }
    runs.push(run)
  }

  for run in runs {
    own_name = own_names.get(run.color.rgba) else continue
    if is_name(run.name) and unicode.name_key(run.name) != unicode.name_key(own_name) {
      fail SharedCode { own_name, other_name: run.name }
    }
  }

  runs
}

fn read_run(word: Str, named: Map<Text, Color>) -> Run {
  (dye, some(digits)) = word.cut_last(':') else fail Problem.no_count
  number = digits.to_int() else fail Problem.bad_count
  stitches = Count.of(number) else fail Problem.bad_count

  (name, definition) = dye.cut('=')
  known = named.get(unicode.name_key(name))
  color = match definition {
    some(text) => {
      if not is_name(name) { fail Problem.bad_name }
      read_color(text)
    }
    none => known else read_color(name)
  }

  if known is some(other) and other != color { fail Problem.name_taken }
  Run { name, color, stitches }
}

fn is_name(name: Str) -> Bool {
  bare = name.char_list().filter(char => not is_mark(char))
  not bare.is_empty()
    and bare.all(char => unicode.is_letter(char) or char.is_digit() or char == '-')
}

// Whether it's an accent or a vowel sign that belongs to the letter before it.
fn is_mark(char: Char) -> Bool { unicode.category(char) is :nonspacing_mark | :spacing_mark }

fn read_color(text: Str) -> Color {
  color = colors.parse(text) else fail Problem.unknown_color
  if color.alpha() != 255 { fail Problem.see_through }
  color
}
