// The names of players and rooms.
import unicode

pub const max_length = 20

// Returns the name in its one spelling, so that "ann" and "ANN" are both Ann. Everyone sees a name,
// so it has only letters and digits, and can't pass for a message or control a terminal.
pub fn parse(word: Str) -> Text? {
  letters = unicode.name_key(word).char_list()
  if not (1 <= letters.size <= max_length and letters.all(is_allowed)) { return none }

  var name = ""
  for at, letter in letters {
    name.push_char(if at == 0 { unicode.title_char(letter) } else { letter })
  }

  name
}

fn is_allowed(c: Char) -> Bool {
  (unicode.is_letter(c) or c.is_digit()) and not unicode.is_default_ignorable(c)
}

expect parse("aNN") == "Ann"
expect parse("ZOE\u{308}") == "Zoë"
expect parse("4B") == "4b"
expect parse("a".repeat(20)) is not none
expect parse(each("", "a".repeat(21), "a:b", "a\u{1b}[2J", "a\rb", "\u{3164}")) is none

// Lists names as a sentence would.
pub fn listed(names: [Text]) -> Text {
  last = names.last() else return "nobody"
  if names.size == 1 { last } else { "{names[..names.size - 1].join(", ")} and {last}" }
}

expect listed([]) == "nobody"
expect listed(["Ann"]) == "Ann"
expect listed(["Ann", "Bo", "Cy"]) == "Ann, Bo and Cy"
