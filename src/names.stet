// The names of players and rooms.
import unicode

pub const max_length = 20
const left_to_right_mark = "\u{200e}"

// Returns the name in its one spelling, so that "ann" and "ANN" are both Ann. Everyone sees a name,
// so it has only letters, digits and their marks, and can't pass for a message or control a
// terminal.
pub fn parse(word: Str) -> Text? {
  name = spell(word)
  letters = name.char_list()
  if not (1 <= letters.size <= max_length and letters.all(is_allowed)) or is_mark(letters[0]) {
    return none
  }

  // A few odd runs of marks are spelled differently when they're typed back, so they couldn't be
  // called.
  if spell(name) == name { name } else { none }
}

fn spell(word: Str) -> Text {
  // Folding the case turns İ into an i with a second dot, and a Greek final ς into σ.
  letters = unicode.name_key(word).replace("i\u{307}", "i").char_list()
  var name = ""
  for at, letter in letters {
    if at == 0 {
      name.push_char(unicode.title_char(letter))
    } else {
      name.push_char(if letter == 'σ' and at == letters.size - 1 { 'ς' } else { letter })
    }
  }

  name
}

// True of an accent or a vowel sign that's a character of its own.
fn is_mark(c: Char) -> Bool { unicode.category(c) is :nonspacing_mark | :spacing_mark }

fn is_allowed(c: Char) -> Bool {
  (unicode.is_letter(c) or unicode.is_digit(c) or is_mark(c))
    and not unicode.is_default_ignorable(c)
}

expect parse("aNN") == "Ann"
expect parse("ZOE\u{308}") == "Zoë"
expect parse("4B") == "4b"
expect parse("a".repeat(20)) is not none
expect parse(each("", "a".repeat(21), "a:b", "a\u{1b}[2J", "a\rb", "\u{3164}")) is none
expect parse(each("\u{301}a", "a\u{34f}", "a\u{fe0f}", "a" + "\u{316}".repeat(20))) is none

// Lists names as a sentence would.
pub fn listed(names: [Text]) -> Text {
  last = names.last() else return "nobody"
  if names.size == 1 { last } else { "{names[..names.size - 1].join(", ")} and {last}" }
}

expect listed([]) == "nobody"
expect listed(["Ann"]) == "Ann"
expect listed(["Ann", "Bo", "Cy"]) == "Ann, Bo and Cy"

// Puts a left-to-right mark on each side of any name in `text` that could make a terminal reorder
// its line. The game's own words are ASCII, and never touch a name, so such a word is a whole name.
pub fn with_direction_marks(take text: Text) -> Text {
  if text.is_ascii() or not text.chars.any(can_reorder) { return text }

  var marked = "", rest: Str = text
  while rest != "" {
    (gap, from_word) = unicode.split_prefix_where(rest, c => not is_allowed(c))
    (word, after) = unicode.split_prefix_where(from_word, is_allowed)
    edge: Str = if word.chars.any(can_reorder) { left_to_right_mark } else { "" }
    marked.add("{gap}{edge}{word}{edge}")
    rest = after
  }

  marked
}

// A name that's pasted brings its marks along.
pub fn without_direction_marks(line: Str) -> Text { line.replace(left_to_right_mark, "") }

// True of a letter or digit in the blocks that Unicode keeps for right-to-left scripts.
fn can_reorder(c: Char) -> Bool {
  match Int(c) {
    0x6f0..=0x6f9 => false  // Persian digits are laid out as 0 to 9 are.
    0x590..=0x8ff | 0xfb1d..=0xfdff | 0xfe70..=0xfeff | 0x10800..=0x10fff | 0x1e800..=0x1efff =>
      unicode.is_letter(c) or unicode.is_digit(c)
    else => false
  }
}
