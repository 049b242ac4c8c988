import ./families { crossed }

// A and B are the plants 0 and 1, and the cross #1 is 4.
const origins: List<Origin> = [
  :founder,
  :bred(0, 4),
  :bred(4, 0),
  :bred(1, 1),
  :bred(1, none),
  :bred(none, 1),
  :bred(none, none),
  :selected(4),
]

test "a correction in which nothing is typed changes nothing" {
  var register = crossed("A B")
  line = Line { name: "IR8", nicknames: ["Miracle Rice", "IR8-288-3"] }
  id = register.add_line(line, each(origins))
  register.set_withdrawn(id, each(false, true))
  before = copy register
  expect LineForm.to_correct(before, id, line).apply(edit register) == id
  expect register.plants == before.plants and register.lineage.origins == before.lineage.origins
}

test "each parent is recorded in its role, and only the chosen kind of ancestry is read" {
  var register = crossed("A B")
  (ancestry, expected) =
    each<(Ancestry, Origin)>((:bred, :bred(1, 4)), (:selected, :selected(2)), (:founder, :founder))
  form = LineForm {
    correcting: each<Id?>(none, 3),
    name: "IR8",
    ancestry,
    seed: "b",
    pollen: "# 1",
    source: "C",
  }

  id = form.apply(edit register)
  expect id == (form.correcting else 5) and register.find("IR8") == id
  expect register.origin(id) == expected
}
