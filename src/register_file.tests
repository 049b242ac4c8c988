import ./breeding { Work, carry_out }
import ./families { day }
import ./register { Pair }

const example = """
  \{"last_number":7,"plants":[
  \{"type":"line","name":"IR8","nicknames":["Miracle Rice"],"seed":"Peta"},
  \{"type":"founder","name":"Peta"},
  \{"type":"cross","number":2,"date":"2027-01-07","seed":"miracle rice","pollen":"Peta"},
  \{"type":"cross","number":5,"date":"2027-01-07","seed":"#2","pollen":"Peta","withdrawn":true},
  \{"type":"selection","name":"S1","from":"#5"}
  ]}
  """

test "a file may name a parent before its row, and numbering goes on from the last one issued" {
  var loaded = decode(example)
  expect loaded.lineage.origins
    == [:bred(1, none), :founder, :bred(0, 1), :bred(2, 1), :selected(3)]
  expect loaded.plants[3].is_withdrawn
  id = loaded.add_cross(Pair { seed: 0, pollen: 4 }, day)
  expect loaded.name(id) == "#8"
}

fn reason_after(from: Str, to: Str) -> Text {
  _ = decode(example.replace(from, to)) catch invalid { return invalid.reason }
  "accepted"
}

test "a file that breaks a rule is refused" {
  expect reason_after(`"seed":"Peta"`, `"seed":"S1"`)
    == "A plant can't be its own ancestor: IR8 ← S1 ← #5 ← #2 ← IR8."
  expect reason_after(`"number":5`, `"number":2`) == "#2 is out of order, or hasn't been issued."
  expect reason_after(`:7,`, `:4,`) == "#5 is out of order, or hasn't been issued."
  expect reason_after("S1", "ir-8") == `"ir-8" already stands for IR8.`
  expect reason_after(`"from":"#5"`, `"from":"#6"`) == `"#6" isn't in the collection.`
  expect reason_after("miracle rice", "Peta").starts_with("Both parents are Peta.")
  expect reason_after("S1", "#9").contains("can't be a name")
  expect reason_after("withdrawn", "withdrown").starts_with(`"plants[3].*": isn't known`)
}

const with_selections = example.replace(
  "\n]}",
  """
    ,
    \{"type":"plant","from":"#2-B","number":7,"nicknames":["Tall One"]},
    \{"type":"bulk","from":"#2","withdrawn":true},
    \{"type":"plant","from":"#2-B-7","number":1},
    \{"type":"selection","name":"Asha","from":"tall one"}
    ]}
    """,
)

test "a file may have plants and bulks, before or after their sources" {
  loaded = decode(with_selections)
  expect [5, 6, 7].map(id => loaded.name(Id(id))) == ["#2-B-7", "#2-B", "#2-B-7-1"]
  expect loaded.lineage.origins[5..] == [:selected(6), :selected(2), :selected(5), :selected(5)]
  expect loaded.plants[6].is_withdrawn
}

fn reason_with(row: Str) -> Text {
  _ = decode(with_selections.replace("\n]}", ",{row}]}")) catch invalid { return invalid.reason }
  "accepted"
}

test "a file is refused if a selection is there twice, or its source is missing or is a line" {
  expect reason_with(`{"type":"plant","from":"#2-B","number":7}`)
    == "#2-B-7 is already in the collection."
  expect reason_with(`{"type":"bulk","from":"#2"}`) == "#2 already has its bulk, #2-B."
  expect reason_with(`{"type":"bulk","from":"#2-1"}`) == `"#2-1" isn't in the collection.`
  expect reason_with(`{"type":"plant","from":"#","number":8}`) == `"#" isn't in the collection.`
  expect reason_with(`{"type":"bulk","from":"Asha"}`).starts_with("Asha is a named line")
  expect reason_with(`{"type":"bulk","from":"Tall One"}`).ends_with(`"Tall One" as #2-B-7.`)
  expect reason_with(`{"type":"bulk","from":"#2-b"}`)
    == "A selection's source goes by its own name, so write \"#2-b\" as #2-B."
  expect reason_with(`{"type":"bulk","from":"#5","nicknames":["peta"]}`)
    == `"peta" already stands for Peta.`
  expect reason_with(`{"type":"plant","from":"#5","number":0}`).contains("number")
}

test "a damaged file is read or refused, with no panic" (position: u16, new_byte: u8?) {
  var contents = copy with_selections.bytes
  at = Int(position) % contents.size
  if new_byte is some(byte) { contents[at] = byte } else { contents.truncate(at) }
  _ = decode(contents) catch _ { return }
}

test "after any edits, the register reads back, and each name finds its own line" (
  work: List<Work>,
) {
  var edited = decode(example)
  carry_out(edit edited, work, [
    :cross,
    :nicknamed_line,
    :release,
    :plant_of_any_number,
    :bulk,
    :correct_any,
    :withdraw,
  ])
  loaded = decode(encode(edited))
  expect loaded.plants == edited.plants and loaded.lineage.origins == edited.lineage.origins
  expect loaded.last_number == edited.last_number
  for id, plant in edited.plants {
    expect edited.find(edited.name(id)) == id
    expect plant.nicknames().all(name => edited.find(name) == id)
  }
}

test "any date that can be typed reads back" (year: u16, month: u8, of_month: u8) {
  typed =
    "{(year % 10_000).zero_pad(4)}-{(month % 12 + 1).zero_pad(2)}-{(of_month % 31 + 1).zero_pad(2)}"
  date = Date.parse(each(typed, "0000-01-01", "9999-12-31")) else return
  var edited = decode(example)
  _ = edited.add_cross(Pair { seed: 0, pollen: 1 }, date)
  expect decode(encode(edited)).plants == edited.plants
}

// This is only about time: it runs into the test's limit if each row's ancestors are searched.
test "a large file that lists its lines before its crosses loads in time" {
  cycles = 40_000
  var lines = `{"type":"founder","name":"A"},{"type":"founder","name":"S0"}`, crosses = ""
  for n in 1..=cycles {
    lines.add(",\{\"type\":\"selection\",\"name\":\"S{n}\",\"from\":\"#{n}\"}")
    crosses.add(",\{\"type\":\"cross\",\"number\":{n},\"date\":\"{day}\",")
    crosses.add("\"seed\":\"S{n - 1}\",\"pollen\":\"A\"}")
  }

  loaded = decode("\{\"last_number\":{cycles},\"plants\":[{lines}{crosses}]}")
  expect loaded.origin(loaded.resolve("S{cycles}")) == :selected(loaded.resolve("#{cycles}"))
}
