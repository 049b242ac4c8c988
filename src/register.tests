fn with_ir8() -> Register {
  var register = Register.new()
  _ = register.add_line(Line { name: "IR8", nicknames: ["Miracle Rice", "IR8-288-3"] })
  register
}

test "a nickname finds its line, but a part of one doesn't" {
  expect with_ir8().find(each("ir 8", "miracle rice")) == 0
  expect with_ir8().find(each("miracle", "")) is none
}

test "a name that's taken is refused, and nothing is added" {
  var register = with_ir8()
  expect register.add_line(Line { name: "IR5", nicknames: ["miracle-rice"] }) fails :name_taken(
    "miracle-rice",
    "IR8",
  )
  expect register.plants.size == 1 and register.find("IR5") is none
}

test "a search lists each line once, the newest first" {
  var register = with_ir8()
  _ = register.add_line(Line { name: "IR5" })
  expect register.search(each("", "ir")) == [1, 0]
  expect register.search("RICE") == [0] and register.search("Peta").is_empty()
}
