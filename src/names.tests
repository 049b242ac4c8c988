test "case, spaces, dashes and full-width letters don't make a different name" {
  expect key(each("IR64", "ir 64", " IR-64 ", "I.R. 64", "IR–64", "ＩＲ６４")) == "ir64"
  expect key("Dee-geo-woo-gen") == key("dee geo woo gen")
}

test "selections that differ only in where their numbers break are different" {
  expect key("IR8-1-23") != key("IR8-12-3")
  expect key("IR8-1-23") == key("ir 8 1 - 23")
}

test "a name can't be blank, or look like a pedigree or a cross number" {
  expect check(each("", " ", "-")) fails :blank
  expect check("IR\x1b8") fails :unprintable
  expect check(each("A/B", "A\u{ff0f}B", "A*2", "A,B", "?", "#3", " #3")) fails :reserved(_)
  check(each("Selection #3", "93-11", "コシヒカリ"))
}

test "a cross number has the same key however it's typed" (number: u64) {
  expect key(each("#{number}", " # {number} ", "＃{number}")) == "#{number}"
}

// Returns every character that has this property in Unicode's tables.
fn chars_that_are(property: Str) -> List<Char> {
  ranges = unicode.property_ranges(property) else panic("Unicode has {property}")
  var chars = List<Char>()
  for range in ranges.chunks(2) {
    for code in range[0]..=range[1] {
      chars.push(Char.of(u32(code)) else panic("no surrogate is {property}"))
    }
  }

  chars
}

test "no invisible character makes a different name, or a name by itself" {
  for char in chars_that_are("Default_Ignorable_Code_Point") {
    expect key("{char}Me{char}\u{301}{char}6{char}4{char}") == key("Mé64")
    expect check("{char}") fails :blank
  }
}

test "every dash and space is a break, which only counts between digits" {
  for char in chars_that_are(each("Dash", "White_Space")) {
    expect key("{char}IR{char}8{char}1{char}") == key("IR8-1")
  }
}

test "a break between two digits counts in every script" {
  for digit in chars_that_are("Decimal_Number") {
    expect key("S{digit}-{digit}{digit}") != key("S{digit}{digit}-{digit}")
    expect key("S {digit} {digit}") == key("S{digit}-{digit}")
  }
}

test "only one spelling of a number or a selection's name is its own" {
  expect is_numbered(each("#1", "#10-20", "#1-B", "#1-B-B-7"))
  expect not is_numbered(
    each("", "#", "1", "#B", "#01", "#1-", "#1-b", "#1B", "#1--2", "#1-0", " #1")
  )
}
