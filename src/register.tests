fn with_ir8() -> Register {
  var register = Register.new()
  _ = register.add_line(Line { name: "IR8", nicknames: ["Miracle Rice", "IR8-288-3"] }, :founder)
  register
}

test "a nickname finds its line, but a part of one doesn't" {
  expect with_ir8().find(each("ir 8", "miracle rice")) == 0
  expect with_ir8().find(each("miracle", "")) is none
}

test "a name that's taken is refused, and nothing is added" {
  var register = with_ir8()
  expect register.add_line(
    Line { name: "IR5", nicknames: ["miracle-rice"] },
    :founder,
  ) fails :name_taken("miracle-rice", "IR8")
  expect register.plants.size == 1 and register.find("IR5") is none
}

test "a search lists each line once, the newest first" {
  var register = with_ir8()
  _ = register.add_line(Line { name: "IR5" }, :founder)
  expect register.search(each("", "ir")) == [1, 0]
  expect register.search("RICE") == [0] and register.search("Peta").is_empty()
}

test "a correction keeps the names that it repeats, and frees the others" {
  var register = with_ir8()
  register.correct_line(0, Line { name: "IR8-288-3", nicknames: ["IR8"] }, :founder)
  expect register.find("IR8") == 0 and register.find("Miracle Rice") is none
  expect register.add_line(Line { name: "Miracle Rice" }, :founder) == 1
}

test "a correction that would make a loop changes nothing, not even the name" {
  var register = with_ir8()
  ir24 = register.add_line(Line { name: "IR24" }, :bred(0, none))
  expect register.correct_line(0, Line { name: "Peta" }, :selected(ir24)) fails :own_ancestor([
    "IR8", "IR24", "IR8",
  ])
  expect register.find("IR8") == 0 and register.find("Peta") is none
}
