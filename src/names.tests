test "case, spaces, dashes and full-width letters don't make a different name" {
  expect key(each("IR64", "ir 64", " IR-64 ", "I.R. 64", "IR–64", "ＩＲ６４")) == "ir64"
  expect key("Dee-geo-woo-gen") == key("dee geo woo gen")
}

test "selections that differ only in where their numbers break are different" {
  expect key("IR8-1-23") != key("IR8-12-3")
  expect key("IR8-1-23") == key("ir 8 1 - 23")
}

test "a name can't be blank, or look like a pedigree or a cross number" {
  expect check(each("", " ", "-")) fails :blank
  expect check("IR\x1b8") fails :unprintable
  expect check(each("A/B", "A\u{ff0f}B", "A*2", "A,B", "?", "#3", " #3")) fails :reserved(_)
  check(each("Selection #3", "93-11", "コシヒカリ"))
}

test "a cross number has the same key however it's typed" (number: u64) {
  expect key(each("#{number}", " # {number} ", "＃{number}")) == "#{number}"
}
