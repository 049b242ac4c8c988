import ./families { crossed, pair_in }
import ./register { Line }

fn as_text(rows: [Row]) -> Text {
  rows.map(row => copy row.map(run => run.text).join("").trim_end()).join("\n")
}

test "a cross's record has its tag, pedigree, shared ancestry, founders and family trees" {
  var register = crossed("A B, A #1")
  expect as_text(of_plant(register, register.resolve("#2"))) == """
    Field tag
    Cross #2  BC1F1  2027-01-07
    Seed:   A
    Pollen: #1
    A*2/B

    Backcross 1 to A.
    Pedigree         A*2/B
    Shared ancestry  50.0% (1/2)  coefficient of parentage
                     50.0% (1/2) through A

    Founders' expected contributions
    A                 75.0% ███████████████      3/4
    B                 25.0% █████                1/4
    Unknown ancestry   0.0%                      0
    Total            100.0% ████████████████████ 1

    Seed parent's family tree
    A  founder

    Pollen parent's family tree
    #1
    ├♀ A  founder
    └♂ B  founder
    """
}

test "an F1 that both parents come from isn't counted as inbred" {
  register = crossed("A B, #1 C, #1 D")
  expect as_text(of_pairing(register, pair_in(register, "#2", "#3"), none))
    .contains("12.5% (1/8) through #1")
}

test "unknown ancestry has a row of its own, and qualifies the shared ancestry" {
  var register = crossed("")
  stray = register.add_line(Line { name: "Stray" }, :bred(register.resolve("B"), none))
  text = as_text(of_pairing(register, Pair { seed: 0, pollen: stray }, none))
  expect text.contains("Unknown ancestry  25.0% █████                1/4")
  expect text.contains("Shared ancestry  none") and text.contains("It may be more")
  expect as_text(of_plant(register, stray)).contains("Unknown ancestry  50.0%")
}

test "the notices name the earlier crosses, and a withdrawn cross has no tag" {
  var register = crossed("A B, B A, A B, #1 C")
  register.set_withdrawn(register.resolve("#3"), true)
  expect notices(register, pair_in(register, "A", "B"), none) == [
    "Repeat: same parents as #1, #3 (withdrawn).",
    "Reversed pairing of #2. It's a cross of its own.",
  ]
  expect notices(register, pair_in(register, "#4", "B"), none)
    == ["Cross back to an ancestor: #4 ← #1 ← B."]
  expect tag.text(register, register.resolve("#3")) is none
}
