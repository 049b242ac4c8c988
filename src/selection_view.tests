// Selecting and correcting plants and bulks, and what their records say.
import io
import ./desk { Desk, has_rows }
import ./samples { collection, disk_with }
import ./typing { clear, escape, page_down }

with Fs, Disk, FileInfo, FileControl = disk_with(collection)

fn with_f3_sisters() -> Desk {
  var desk = Desk.new()
  expect desk.select("#1", "3").contains("3 plants, #1-1 to #1-3, generation F2")
  expect desk.select("#1-2", "2").contains("2 plants, #1-2-1 and #1-2-2, generation F3")
  expect desk.select("#1", "1").contains("1 plant, #1-4, generation F2")
  desk
}

test "plants are numbered under their source, and each has a record that outlasts a restart" {
  _ = with_f3_sisters()
  var desk = Desk.new()
  for name in ["#1-1", "#1-2", "#1-3", "#1-4"] {
    screen = desk.record(name)
    expect screen.contains("Selection {name} F2") and screen.contains("Inbreeding 56.3% (9/16)")
  }

  for name in ["#1-2-1", "#1-2-2"] {
    screen = desk.record(name)
    expect screen.contains("Selection {name} F3") and screen.contains("Inbreeding 78.1% (25/32)")
    expect screen.contains("Dee-geo-woo-gen 37.5%") and screen.contains("Unknown ancestry 25.0%")
    expect ["Cina", "Latisail", "Tsai-yuan-chung"].all(
      founder => screen.contains("{founder} 12.5%")
    )
  }

  expect desk.record("#1").contains("Selections 4, listed below")
  listed = desk.press(page_down.repeat(3))
  expect ["#1-1", "#1-2", "#1-3", "#1-4"].all(name => listed.contains("│ {name} "))
  expect not listed.contains("#1-2-1")
  expect desk.press(typing.start_cross + typing.cross("IR8", "TN1")).contains("Cross #3")
}

test "a numbered plant is partly inbred, and a line that's released from it fully" {
  var desk = with_f3_sisters()
  expect desk.shares("#1-1", "#1-2", "9/16") and desk.shares("#1-2-1", "#1-2-2", "25/32")
  expect desk.shares("#1-2-1", "#1-1", "9/16")
  _ = desk.release("Asha", "#1-2")
  _ = desk.release("A1", "Asha")
  expect desk.shares("Asha", "#1-2-1", "25/32") and desk.shares("Asha", "A1", "1")
  desk.go_to("Asha")
  expect desk.press(each("s", "\rs")).contains("Asha is a named line")
}

test "two sisters' shared ancestry is split among the three main ancestors and the rest" {
  var desk = Desk.new()
  _ = desk.cross("#1", "#2")
  _ = desk.select("#3", "2")
  expect has_rows(desk.compare("#3-1", "#3-2"), [
    "Shared ancestry 62.5% (5/8) coefficient of parentage",
    "50.0% (1/2) through #3",
    "6.3% (1/16) through Taichung Native 1",
    "3.1% (1/32) through Dee-geo-woo-gen",
    "the rest through 1 other ancestor",
  ])
}

test "a source has one bulk, and each use of it takes a different plant" {
  var desk = Desk.new()
  expect desk.select("#1", each("b", " B", "Bulk")).contains("Bulk #1-B, generation F2")
  expect desk.record("#1-B").contains("Bulk #1-B F2")
  desk.go_to("#1")
  expect desk.press("sb\r").contains("#1 already has its bulk, #1-B.")
  expect desk.select("#1-B", "2").contains("#1-B-1 and #1-B-2, generation F3")
  expect desk.shares("#1-B-1", "#1-B-2", "9/16") and desk.shares("#1-B", "#1-B-1", "9/16")
  expect desk.select("#1-B-1", "2").contains("#1-B-1-1 and #1-B-1-2, generation F4")
  expect desk.shares("#1-B-1-1", "#1-B-1-2", "57/64")
  expect desk.compare("#1-b-2", "IR5").contains("✓ #1-B-2 (selected from #1-B)")
  expect desk.record("#1-b-2").contains("Selection #1-B-2 F3")
}

test "backcrosses, dates and loops look through selections, and generations follow corrections" {
  var desk = Desk.new()
  _ = desk.select("#1", "2")
  expect desk.shares("#1-2", "IR8", "9/16")
  expect desk.press("\t2026-09-13\r").contains("before its ancestor #1 of 2026-09-14")
  screen = desk.press("n{clear}\ry")
  expect screen.contains("Cross #3 BC1F1") and screen.contains("│ IR8/Jaya//IR8 ")
  expect desk.select("#3", "1").contains("#3-1, generation BC1F2")
  expect desk.cross("#3-1", "IR8").contains("Cross #4 BC2F1")

  desk.go_to("#1")
  expect desk.press("c{clear}#3-1\r\r").contains("its own ancestor: #1 ← #3-1 ← #3 ← #1-2 ← #1.")
  expect desk.correct_pollen("#3", "IR5").contains("Cross #3 F1")
  expect desk.tags().has("Selection #3-1  F2\nFrom:   #3\nIR8/Jaya//IR5")
}

test "a withdrawn plant has no tag and keeps its number, and its selections can still be used" {
  var desk = Desk.new()
  _ = desk.select("#1", "3")
  _ = desk.select("#1-3", "1")
  expect desk.record("#1-3").contains("Field tag") and not desk.press("w").contains("Field tag")
  expect desk.tags().size == 3
  expect desk.press("s").contains("#1-3 has been withdrawn, so it can't be a source.")
  expect desk.compare("#1-3", "IR5").contains("#1-3 has been withdrawn, so it can't be a parent.")
  expect desk.cross("#1-3-1", "IR5").contains("Cross #3")
  expect desk.select("#1-3-1", "1").contains("#1-3-1-1")
  expect desk.select("#1", "1").contains("#1-4")
  desk.go_to("#1-3")
  expect desk.press("\rw").contains("Selection #1-3 F2")
}

test "a withdrawn plant isn't a source of numbered selections, but a line can be released from it" {
  var desk = Desk.new()
  _ = desk.select("#1", "1")
  _ = desk.withdraw("#1-1")
  expect desk.press("s").contains("#1-1 has been withdrawn, so it can't be a source.")
  expect desk.release("Asha", "#1-1").contains("Asha selected from #1-1")
  expect desk.writes("Asha", "IR5", "Asha/IR5") and desk.press("").contains("12.5% (1/8) coeff")
  expect desk.tags().is_empty()
}

test "a correction gives a selection nicknames, which follow the rules for a line's" {
  var desk = Desk.new()
  _ = desk.select("#1", "3")
  desk = Desk.new()
  desk.go_to("#1-2")
  expect desk.press("cTall  One\r").contains("#1-2 Tall One selected from #1")
  expect desk.compare("tall one", "IR5").contains("✓ #1-2")
  expect desk.record("tall one").contains("Also known as Tall One")
  expect desk.press("c, TN1\r").contains("\"TN1\" already stands for Taichung Native 1.")
  expect desk.press("{clear}#1-4\r").contains("can't be a name")
  expect desk.app.store.register.find("Tall One") is not none

  _ = desk.press("{clear}\r")
  expect desk.app.store.register.find("Tall One") is none
  expect desk.tags() == ["Selection #1-2  F2\nFrom:   #1\nIR8/Jaya"]
}

test "a correction starts from the nicknames that were saved, and adds no second tag" {
  var desk = Desk.new()
  _ = desk.select("#1", "2")
  desk.go_to("#1-1")
  _ = desk.press("cTall One")
  expect has_rows(desk.in_collection("c"), ["Nicknames separated by commas"])
  _ = desk.press("Short One\r")
  expect has_rows(desk.press("c"), ["Nicknames Short One"])
  expect desk.tags() == [1, 2].map(n => "Selection #1-{n}  F2\nFrom:   #1\nIR8/Jaya")
}

test "a wrong amount or a cancelled batch uses no number, and 500 plants can be told apart" {
  var desk = Desk.new()
  desk.go_to("#2")
  _ = desk.press("s")
  for amount in ["0", "501", "x", "", "-1", "2.5", "99999999999999999999"] {
    expect desk.press("{clear}{amount}\r").contains("Ask for 1 to 500 plants")
  }

  expect desk.press("{clear}5\r").contains("y yes")
  expect not desk.press(each("n", escape)).contains("y yes")
  expect Fs.changes_tried == 0

  expect desk.select("#2", "500").contains("500 plants, #2-1 to #2-500")
  _ = desk.press("n#2\r#2-1\r")
  expect desk.app.new_cross.seed == "#2" and desk.app.new_cross.pollen == "#2-1"
  expect Desk.new().app.store.register.plants.size == 513
}

test "a batch that would pass the last number is refused" {
  io.save("rice.json.issued", `{"highest_issued":2,"selections":{"#1":9223372036854775806}}`)
  var desk = Desk.new()
  desk.go_to("#1")
  expect desk.press("s2\r").contains("There aren't enough numbers left under #1.")
  expect desk.select("#1", "1").contains("#1-9223372036854775807")
}
