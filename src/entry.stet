// Reads a yarn as the crocheter types it, such as `navy:6 cream=#f5ecd7:4 red:6 cream:4`.
import colors { Color }
import unicode
import ./yarn { Count, Run, max_count }

pub data Invalid { word: Text, problem: Problem }

pub table Problem | message: Str {
  no_count        | "write a color and its stitches, as in red:6"
  bad_count       | "a color lasts from 1 to {max_count.with_commas()} stitches"
  bad_name        | "a name is made of letters, digits and dashes"
  unknown_color   | "unknown color. Use a CSS name, or name your own, as in cream=#f5ecd7:4"
  see_through     | "a color can't be see-through"
  name_taken      | "that name already stands for another color"
}

pub fn read_runs(words: [Text]) -> List<Run> {
  // The rest of the program tells colors apart by their codes. So a name that she gave with `=`
  // never shares its code with a different name.
  claim if succeeds {
    result.size == words.size and every index, own in result {
      every other in result {
        if words[index].has('=') and is_name(other.name) and other.color == own.color {
          unicode.name_key(other.name) == unicode.name_key(own.name)
        }
      }
    }
  }

  var runs = List<Run>(), named = Map<Text, Color>()
  for word in words {
    run = read_run(word, named) catch problem { fail Invalid { word, problem } }
    named[unicode.name_key(run.name)] = run.color
    runs.push(run)
  }

  runs
}

fn read_run(word: Str, named: Map<Text, Color>) -> Run {
  (dye, some(digits)) = word.cut_last(':') else fail Problem.no_count
  number = digits.to_int() else fail Problem.bad_count
  stitches = Count.of(number) else fail Problem.bad_count

  (name, definition) = dye.cut('=')
  known = named.get(unicode.name_key(name))
  color = match definition {
    some(text) => {
      if not is_name(name) { fail Problem.bad_name }
      read_color(text)
    }
    none => known else read_color(name)
  }

  if known is some(other) and other != color { fail Problem.name_taken }
  Run { name, color, stitches }
}

fn is_name(name: Str) -> Bool {
  bare = name.char_list().filter(char => not is_mark(char))
  not bare.is_empty()
    and bare.all(char => unicode.is_letter(char) or char.is_digit() or char == '-')
}

// Whether it's an accent or a vowel sign that belongs to the letter before it.
fn is_mark(char: Char) -> Bool { unicode.category(char) is :nonspacing_mark | :spacing_mark }

fn read_color(text: Str) -> Color {
  color = colors.parse(text) else fail Problem.unknown_color
  if color.alpha() != 255 { fail Problem.see_through }
  color
}
