import ./command

test "people can play under their own names" {
  name = each("अनिल", "குமார்", "น้ำ", "مُحَمَّد", "Ọ̀ṣun", "Νίκος", "ሰላም", "١٢")
  expect parse(name) == unicode.nfc(name)
}

test "a Turkish dotted I is the same letter as i" {
  expect parse(each("İpek", "İPEK", "ipek")) == "Ipek"
  expect parse("ALİ") == "Ali"
}

// The characters of these general categories that can be seen.
fn visible(categories: [unicode.Category]) -> List<Char> {
  var found = List<Char>()
  for code in 0..0x110000 {
    c = Char.of(u32(code)) else continue
    if categories.has(unicode.category(c)) and not unicode.is_default_ignorable(c) { found.push(c) }
  }

  found
}

// A pupil whom the substitute couldn't call could never be exposed.
fn can_be_called(name: Str) -> Bool { command.parse("call {name}") == :move(:call(:named(name))) }

test "any letter or digit can be in a name, which the substitute can call as it's shown" {
  category = each(
    unicode.Category.uppercase_letter, :lowercase_letter, :titlecase_letter, :modifier_letter,
    :other_letter, :decimal_number,
  )
  for c in visible([category]) {
    for word in ["{c}a", "a{c}"] { expect parse(word) is some(name) and can_be_called(name) }
  }
}

test "a letter can have any accent or vowel sign, and no name with one escapes being called" {
  for mark in visible([:nonspacing_mark, :spacing_mark]) {
    for letter in ["a", "A", "क", "ς"] { expect parse("{letter}{mark}") is not none }
    for letter in ["a", "A", "क", "ς", "i", "I", "ı", "İ", "ß", "ᾳ", "ǆ", "4"] {
      for word in ["{letter}{mark}", "a{letter}{mark}", "{letter}{mark}\u{307}"] {
        if parse(word) is some(name) { expect can_be_called(name) }
      }
    }
  }
}
