// Reads a yarn as the crocheter types it, such as `navy:6 cream=#f5ecd7:4 red:6 cream:4`.
import colors { Color }
import unicode
import ./yarn { Count, Run, max_count }

pub type Mistake =
  | bad_word(word: Text, problem: Problem)
  | shared_code(own_name: Text, other_name: Text)

pub fn Mistake.message(self) -> Text {
  match self {
    :bad_word(word, problem) => "{word}: {problem.message}"
    :shared_code(own_name, other_name) =>
      "{own_name} and {other_name} have the same code. Use one name, or different codes"
  }
}

pub table Problem | message: Str {
  no_count        | "write a color and its stitches, as in red:6"
  bad_count       | "a color lasts from 1 to {max_count.with_commas()} stitches"
  bad_name        | "a name is made of letters, digits and dashes"
  unknown_color   | "unknown color. Use a CSS name, or name your own, as in cream=#f5ecd7:4"
  see_through     | "a color can't be see-through"
  name_taken      | "that name already stands for another color"
}

// A word that has been read, and whether she gave its color a name of her own, with `=`.
type Entry { run: Run, is_own_name: Bool }
  claim if @is_own_name { is_name(@run.name) }

pub fn read_runs(words: [Text]) -> List<Run> {
  // The rest of the program tells colors apart by their codes. So a name that she gave with `=`
  // never shares its code with a different name.
  claim if succeeds {
    result.size == words.size and every index, own in result {
      every other in result {
        if words[index].has('=') and is_name(other.name) and other.color == own.color {
          unicode.name_key(other.name) == unicode.name_key(own.name)
        }
      }
    }
  }

  entries = read_entries(words)
  refuse_shared_codes(entries)
  entries.map(entry => entry.run)
}

fn read_entries(words: [Text]) -> List<Entry> {
  claim if succeeds {
    result.size == words.size and every index, entry in result {
      if words[index].has('=') { entry.is_own_name }
    }
  }

  var entries = List<Entry>(), named = Map<Text, Color>()
  for word in words {
    entry = read_entry(word, named) catch problem { fail Mistake.bad_word(word, problem) }
    named[unicode.name_key(entry.run.name)] = entry.run.color
    entries.push(entry)
  }

  entries
}

fn read_entry(word: Str, named: Map<Text, Color>) -> Entry {
  (dye, some(digits)) = word.cut_last(':') else fail Problem.no_count
  number = digits.to_int() else fail Problem.bad_count
  stitches = Count.of(number) else fail Problem.bad_count

  (name, definition) = dye.cut('=')
  known = named.get(unicode.name_key(name))
  color = match definition {
    some(text) => {
      if not is_name(name) { fail Problem.bad_name }
      read_color(text)
    }
    none => known else read_color(name)
  }

  if known is some(other) and other != color { fail Problem.name_taken }
  Entry { run: Run { name, color, stitches }, is_own_name: definition is not none }
}

fn refuse_shared_codes(entries: [Entry]) {
  claim if succeeds {
    every own in entries {
      every other in entries {
        if own.is_own_name and is_name(other.run.name) and other.run.color == own.run.color {
          unicode.name_key(other.run.name) == unicode.name_key(own.run.name)
        }
      }
    }
  }

  var own_names = Map<u32, Text>()  // The first name that she gave to each code.
  for done, entry in entries {
    invariant every own in entries[..done] {
      if own.is_own_name { own_names.has(own.run.color.rgba) }
    }

    if entry.is_own_name {
      _ = own_names.get_or_insert(entry.run.color.rgba, entry.run.name)
    }
  }

  for entry in entries {
    own_name = own_names.get(entry.run.color.rgba) else continue
    name = entry.run.name
    if is_name(name) and unicode.name_key(name) != unicode.name_key(own_name) {
      fail Mistake.shared_code(own_name, name)
    }
  }
}

fn is_name(name: Str) -> Bool {
  bare = name.char_list().filter(char => not is_mark(char))
  not bare.is_empty()
    and bare.all(char => unicode.is_letter(char) or char.is_digit() or char == '-')
}

// Whether it's an accent or a vowel sign that belongs to the letter before it.
fn is_mark(char: Char) -> Bool { unicode.category(char) is :nonspacing_mark | :spacing_mark }

fn read_color(text: Str) -> Color {
  color = colors.parse(text) else fail Problem.unknown_color
  if color.alpha() != 255 { fail Problem.see_through }
  color
}
