test "a word can be typed in either case, with spaces round it" {
  expect parse(each("darns", "Darns", " DARNS ")) == "DARNS"
}

test "nothing but five plain letters is a word" {
  expect parse(each("", "sock", "socked", "s0cks", "so ck", "café", "naïve", "SOCK[", "SOCK@"))
    is none
}

test "every entry in the list is a word, is there once, and can be found" {
  expect common.all(word => parse(word) == word and is_common(word))
  expect Set.of(common).size == common.size
}

test "other words aren't found, wherever they'd come" {
  expect not is_common(each("AAAAA", "MOOLY", "ZZZZZ", "SOCK", ""))
}
