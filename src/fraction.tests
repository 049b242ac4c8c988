fn of(numerator: u64, halvings: Size) -> Fraction {
  Fraction.new(Nat.from_u64(numerator), halvings)
}

test "fractions are written in their lowest terms" {
  expect of(12, 5).exact() == "3/8" and of(0, 9).exact() == "0" and of(8, 3).exact() == "1"
  expect of(1, 70).exact() == "1/1180591620717411303424"
}

test "a percentage is rounded, but not to nothing or to the whole" {
  expect of(1, 4).percent() == "6.3%" and of(1, 5).percent() == "3.1%"
  expect of(1, 11).percent() == "<0.1%" and of(2047, 11).percent() == ">99.9%"
  expect Fraction.zero().percent() == "0.0%" and Fraction.one().percent() == "100.0%"
}

test "arithmetic agrees with whole numbers of 256ths" (a: u8, b: u8) {
  expect of(a, 8).add(of(b, 8)) == of(u64(a) + b, 8)
  expect of(a, 8).half() == of(a, 9)
  expect of(a, 8).is_above(of(b, 8)) == (a > b)
  expect of(a, 8).out_of(256) == a
}
