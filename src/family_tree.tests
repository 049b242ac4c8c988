import ./families { crossed }
import ./register { Line }

fn drawn(register: Register, name: Str) -> List<Text> {
  draw(register, register.resolve(name)).map(row => "{row.branch}{row.name} {row.note}".trim_end())
}

test "a tree shows each parent's role, what's unknown, and a repeated ancestor once" {
  var register = crossed("A B")
  selection = register.add_line(Line { name: "S" }, :selected(register.resolve("#1")))
  half = register.add_line(Line { name: "H" }, :bred(none, register.resolve("#1")))
  _ = register.add_line(Line { name: "L" }, :bred(selection, half))
  expect drawn(register, "L").join("\n") == """
    L
    ├♀ S
    │  └─ from #1
    │     ├♀ A founder
    │     └♂ B founder
    └♂ H
       ├♀ ? unknown
       └♂ #1 see above
    """
}

test "a deep, inbred tree has every cross's parents once, and stays narrow" {
  var crosses = "A B, C D"
  for number in 1..=98 { crosses.add(", #{number + 1} #{number}") }
  rows = drawn(crossed(crosses), "#100")
  expect rows.count(row => row.contains("♀")) == 100 and rows.count(row => row.contains("♂")) == 100
  expect rows.has("#88 continued") and rows.all(row => row.char_count() < 60)
}
