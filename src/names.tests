import ./command

test "people can play under their own names" {
  name = each("अनिल", "குமார்", "น้ำ", "مُحَمَّد", "Ọ̀ṣun", "Νίκος", "ሰላም", "١٢")
  expect parse(name) == unicode.nfc(name)
}

test "a Turkish dotted I is the same letter as i" {
  expect parse(each("İpek", "İPEK", "ipek")) == "Ipek"
  expect parse("ALİ") == "Ali"
}

// The characters of these general categories that can be seen.
fn visible(categories: [unicode.Category]) -> List<Char> {
  var found = List<Char>()
  for code in 0..0x110000 {
    c = Char.of(u32(code)) else continue
    if categories.has(unicode.category(c)) and not unicode.is_default_ignorable(c) { found.push(c) }
  }

  found
}

// A pupil whom the substitute couldn't call could never be exposed.
fn can_be_called(name: Str) -> Bool { command.parse("call {name}") == :move(:call(:named(name))) }

test "any letter or digit can be in a name, which the substitute can call as it's shown" {
  category = each(
    unicode.Category.uppercase_letter, :lowercase_letter, :titlecase_letter, :modifier_letter,
    :other_letter, :decimal_number,
  )
  for c in visible([category]) {
    for word in ["{c}a", "a{c}"] { expect parse(word) is some(name) and can_be_called(name) }
  }
}

test "a letter can have any accent or vowel sign, and no name with one escapes being called" {
  for mark in visible([:nonspacing_mark, :spacing_mark]) {
    for letter in ["a", "A", "क", "ς"] { expect parse("{letter}{mark}") is not none }
    for letter in ["a", "A", "क", "ς", "i", "I", "ı", "İ", "ß", "ᾳ", "ǆ", "4"] {
      for word in ["{letter}{mark}", "a{letter}{mark}", "{letter}{mark}\u{307}"] {
        if parse(word) is some(name) { expect can_be_called(name) }
      }
    }
  }
}

const right_to_left_scripts = """
  Adlm Arab Armi Avst Chrs Cprt Elym Gara Hatr Hebr Hung Khar Lydi Mand Mani Mend Merc Mero Narb
  Nbat Nkoo Orkh Ougr Palm Phli Phlp Phnx Prti Rohg Samr Sarb Sidt Sogd Sogo Syrc Thaa Yezi
  """

test "a name gets marks just when it has a letter or digit of a right-to-left script" {
  category = each(
    unicode.Category.uppercase_letter, :lowercase_letter, :titlecase_letter, :modifier_letter,
    :other_letter, :decimal_number, :nonspacing_mark, :spacing_mark,
  )
  for c in visible([category]) {
    // Several of those scripts share the tatweel, so it belongs to none.
    is_in_script = right_to_left_scripts.contains(unicode.script(c).label) or c == '\u{640}'
    is_persian_digit = c is '\u{6f0}'..='\u{6f9}'
    edge = if is_in_script and not is_mark(c) and not is_persian_digit { "\u{200e}" } else { "" }
    expect with_direction_marks("(#2 A{c}1, #3 Zoë)") == "(#2 {edge}A{c}1{edge}, #3 Zoë)"
    expect with_direction_marks("\u{5d3}{c}") == "\u{200e}\u{5d3}{c}\u{200e}"
  }
}
