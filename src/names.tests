test "people can play under their own names" {
  name = each("अनिल", "குமார்", "น้ำ", "مُحَمَّد", "Ọ̀ṣun", "Νίκος", "ሰላም", "١٢")
  expect parse(name) == unicode.nfc(name)
}

test "a Turkish dotted I is the same letter as i" {
  expect parse(each("İpek", "İPEK", "ipek")) == "Ipek"
  expect parse("ALİ") == "Ali"
}
