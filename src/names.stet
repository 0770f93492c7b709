// The names of players and rooms.
import unicode

pub const max_length = 20

// Returns the name in its one spelling, so that "ann" and "ANN" are both Ann. Everyone sees a name,
// so it has only letters, digits and their marks, and can't pass for a message or control a
// terminal.
pub fn parse(word: Str) -> Text? {
  name = spell(word)
  letters = name.char_list()
  if not (1 <= letters.size <= max_length and letters.all(is_allowed)) or is_mark(letters[0]) {
    return none
  }

  // A few odd runs of marks are spelled differently when they're typed back, so they couldn't be
  // called.
  if spell(name) == name { name } else { none }
}

fn spell(word: Str) -> Text {
  // Folding the case turns İ into an i with a second dot, and a Greek final ς into σ.
  letters = unicode.name_key(word).replace("i\u{307}", "i").char_list()
  var name = ""
  for at, letter in letters {
    if at == 0 {
      name.push_char(unicode.title_char(letter))
    } else {
      name.push_char(if letter == 'σ' and at == letters.size - 1 { 'ς' } else { letter })
    }
  }

  name
}

// True of an accent or a vowel sign that's a character of its own.
fn is_mark(c: Char) -> Bool { unicode.category(c) is :nonspacing_mark | :spacing_mark }

fn is_allowed(c: Char) -> Bool {
  (unicode.is_letter(c) or unicode.is_digit(c) or is_mark(c))
    and not unicode.is_default_ignorable(c)
}

expect parse("aNN") == "Ann"
expect parse("ZOE\u{308}") == "Zoë"
expect parse("4B") == "4b"
expect parse("a".repeat(20)) is not none
expect parse(each("", "a".repeat(21), "a:b", "a\u{1b}[2J", "a\rb", "\u{3164}")) is none
expect parse(each("\u{301}a", "a\u{34f}", "a\u{fe0f}", "a" + "\u{316}".repeat(20))) is none

// Lists names as a sentence would.
pub fn listed(names: [Text]) -> Text {
  last = names.last() else return "nobody"
  if names.size == 1 { last } else { "{names[..names.size - 1].join(", ")} and {last}" }
}

expect listed([]) == "nobody"
expect listed(["Ann"]) == "Ann"
expect listed(["Ann", "Bo", "Cy"]) == "Ann, Bo and Cy"
