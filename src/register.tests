import ./families { day }

fn with_ir8() -> Register {
  var register = Register.new()
  _ = register.add_line(Line { name: "IR8", nicknames: ["Miracle Rice", "IR8-288-3"] }, :founder)
  register
}

test "a nickname finds its line, but a part of one doesn't" {
  expect with_ir8().find(each("ir 8", "miracle rice")) == 0
  expect with_ir8().find(each("miracle", "")) is none
}

test "a name that's taken is refused, and nothing is added" {
  var register = with_ir8()
  expect register.add_line(
    Line { name: "IR5", nicknames: ["miracle-rice"] },
    :founder,
  ) fails :name_taken("miracle-rice", "IR8")
  expect register.plants.size == 1 and register.find("IR5") is none
}

test "a search lists each line once, the newest first" {
  var register = with_ir8()
  _ = register.add_line(Line { name: "IR5" }, :founder)
  expect register.search(each("", "ir")) == [1, 0]
  expect register.search("RICE") == [0] and register.search("Peta").is_empty()
}

test "a correction keeps the names that it repeats, and frees the others" {
  var register = with_ir8()
  register.correct_line(0, Line { name: "IR8-288-3", nicknames: ["IR8"] }, :founder)
  expect register.find("IR8") == 0 and register.find("Miracle Rice") is none
  expect register.add_line(Line { name: "Miracle Rice" }, :founder) == 1
}

test "a correction that would make a loop changes nothing, not even the name" {
  var register = with_ir8()
  ir24 = register.add_line(Line { name: "IR24" }, :bred(0, none))
  expect register.correct_line(0, Line { name: "Peta" }, :selected(ir24)) fails :own_ancestor([
    "IR8", "IR24", "IR8",
  ])
  expect register.find("IR8") == 0 and register.find("Peta") is none
}

// Peta is 0, and TN1 is 1.
fn with_two_lines() -> Register {
  var register = Register.new()
  for name in ["Peta", "TN1"] { _ = register.add_line(Line { name }, :founder) }
  register
}

test "a repeat and a reversed pairing each get a number of their own" {
  var register = with_two_lines()
  for seed in [0, 0, 1] { _ = register.add_cross(Pair { seed, pollen: 1 - seed }, day) }
  expect register.origin(register.resolve("#2")) == :bred(0, 1)
  expect register.origin(register.resolve("# 3")) == :bred(1, 0)
}

test "a withdrawn cross keeps its number, and can't be a new parent" {
  var register = with_two_lines()
  first = register.add_cross(Pair { seed: 0, pollen: 1 }, day)
  backcross = register.add_cross(Pair { seed: first, pollen: 1 }, day)
  register.set_withdrawn(first, true)
  register.set_withdrawn(backcross, true)
  expect register.add_cross(Pair { seed: 0, pollen: first }, day) fails :withdrawn("#1")
  register.correct_cross(backcross, Pair { seed: 1, pollen: first }, day)
  next = register.add_cross(Pair { seed: 0, pollen: 1 }, day)
  expect register.name(next) == "#3"
}

test "a cross needs two different parents, and neither can descend from it" {
  var register = with_two_lines()
  expect register.add_cross(Pair { seed: 1, pollen: 1 }, day) fails :same_parent("TN1")
  first = register.add_cross(Pair { seed: 0, pollen: 1 }, day)
  second = register.add_cross(Pair { seed: first, pollen: 1 }, day)
  expect register.correct_cross(first, Pair { seed: 0, pollen: second }, day) fails :own_ancestor([
    "#1", "#2", "#1",
  ])
}

test "a cross can't be restored without both of its parents" {
  plants = with_two_lines().plants + [Plant { kind: :cross(Cross { number: 1, date: day }) }]
  given: NamedOrigin = each(:founder, :selected("TN1"), :bred("TN1", none), :bred(none, "TN1"))
  expect Register.restore(plants, [:founder, :founder, given], 1) fails :parent_missing("#1")
}

test "a correction can't take another line's name, or a cross's number" {
  var register = with_two_lines()
  _ = register.add_cross(Pair { seed: 0, pollen: 1 }, day)
  before = copy register
  expect register.correct_line(
    0,
    Line { name: "Peta", nicknames: ["tn-1"] },
    :founder,
  ) fails :name_taken("tn-1", "TN1")
  expect register.correct_line(0, Line { name: each("#1", "＃2") }, :founder) fails :bad_name(
    :reserved(_)
  )
  expect register.plants == before.plants and register.find("TN1") == 1
}

test "a selection that's numbered in Bengali digits isn't taken for another" {
  var register = Register.new()
  _ = register.add_line(Line { name: "ধান১-২৩" }, :founder)
  expect register.find("ধান১২-৩") is none
  expect register.add_line(Line { name: "ধান১২-৩" }, :founder) == 1
}

// #1 is 2.
fn with_cross() -> Register {
  var register = with_two_lines()
  _ = register.add_cross(Pair { seed: 0, pollen: 1 }, day)
  register
}

test "a selection is named after its source, and is found by the usual spelling rules" {
  var register = with_cross()
  bulk = register.add_selection(2, none)
  from_bulk = register.add_selection(bulk, 7)
  sister = register.add_selection(register.add_selection(2, 2), 1)
  other = register.add_selection(2, 21)
  expect [bulk, from_bulk, sister, other].map(id => register.name(id))
    == ["#1-B", "#1-B-7", "#1-2-1", "#1-21"]
  expect register.find(each("#1-b-7", "#1B7", "＃1 b.7")) == from_bulk
  expect register.find("#1 2 1") == sister and register.find("#121") is none
  expect register.last_number == 1
}

test "a source has one bulk and one plant of each number, even if they're withdrawn" {
  var register = with_cross()
  number = each<Number?>(none, 1)
  register.set_withdrawn(register.add_selection(2, number), each(false, true))
  expect register.add_selection(2, number) fails :selected_twice(_)
}

test "a line or a withdrawn plant isn't a source, but a withdrawn plant's selections are" {
  var register = with_cross()
  plant = register.add_selection(2, 1)
  register.set_withdrawn(2, true)
  expect register.add_selection(0, 1) fails :line_as_source("Peta")
  expect register.add_selection(2, 2) fails :withdrawn_source("#1")
  expect register.add_selection(plant, 1) == 4
}
