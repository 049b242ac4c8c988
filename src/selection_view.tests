import io
import ./desk { Desk, has_rows }
import ./samples { collection, disk_with }
import ./typing { clear, escape, page_down }

with Fs, Disk, FileInfo, FileControl = disk_with(collection)

fn with_f3_sisters() -> Desk {
  var desk = Desk.new()
  expect desk.select("#1", "3").contains("3 plants, #1-1 to #1-3, generation F2")
  expect desk.select("#1-2", "2").contains("2 plants, #1-2-1 and #1-2-2, generation F3")
  expect desk.select("#1", "1").contains("1 plant, #1-4, generation F2")
  desk
}

test "plants are numbered under their source, and each has a record that outlasts a restart" {
  _ = with_f3_sisters()
  var desk = Desk.new()
  for name in ["#1-1", "#1-2", "#1-3", "#1-4"] {
    screen = desk.record(name)
    expect screen.contains("Selection {name} F2") and screen.contains("Inbreeding 56.3% (9/16)")
  }

  for name in ["#1-2-1", "#1-2-2"] {
    screen = desk.record(name)
    expect screen.contains("Selection {name} F3") and screen.contains("Inbreeding 78.1% (25/32)")
    expect screen.contains("Dee-geo-woo-gen 37.5%") and screen.contains("Unknown ancestry 25.0%")
    expect ["Cina", "Latisail", "Tsai-yuan-chung"].all(
      founder => screen.contains("{founder} 12.5%")
    )
  }

  expect desk.record("#1").contains("Selections 4, listed below")
  listed = desk.press(page_down.repeat(3))
  expect ["#1-1", "#1-2", "#1-3", "#1-4"].all(name => listed.contains("│ {name} "))
  expect not listed.contains("#1-2-1")
  expect desk.press(typing.start_cross + typing.cross("IR8", "TN1")).contains("Cross #3")
}

test "a numbered plant is partly inbred, and a line that's released from it fully" {
  var desk = with_f3_sisters()
  expect desk.shares("#1-1", "#1-2", "9/16") and desk.shares("#1-2-1", "#1-2-2", "25/32")
  expect desk.shares("#1-2-1", "#1-1", "9/16")
  _ = desk.release("Asha", "#1-2")
  _ = desk.release("A1", "Asha")
  expect desk.shares("Asha", "#1-2-1", "25/32") and desk.shares("Asha", "A1", "1")
  desk.go_to("Asha")
  expect desk.press(each("s", "\rs")).contains("Asha is a named line")
}

test "a source has one bulk, and each use of it takes a different plant" {
  var desk = Desk.new()
  expect desk.select("#1", each("b", " B", "Bulk")).contains("Bulk #1-B, generation F2")
  expect desk.record("#1-B").contains("Bulk #1-B F2")
  desk.go_to("#1")
  expect desk.press("sb\r").contains("#1 already has its bulk, #1-B.")
  expect desk.select("#1-B", "2").contains("#1-B-1 and #1-B-2, generation F3")
  expect desk.shares("#1-B-1", "#1-B-2", "9/16") and desk.shares("#1-B", "#1-B-1", "9/16")
  expect desk.select("#1-B-1", "2").contains("#1-B-1-1 and #1-B-1-2, generation F4")
  expect desk.shares("#1-B-1-1", "#1-B-1-2", "57/64")
  expect desk.compare("#1-b-2", "IR5").contains("✓ #1-B-2 (selected from #1-B)")
  expect desk.record("#1-b-2").contains("Selection #1-B-2 F3")
}

test "backcrosses, dates and loops look through selections, and generations follow corrections" {
  var desk = Desk.new()
  _ = desk.select("#1", "2")
  expect desk.shares("#1-2", "IR8", "9/16")
  expect desk.press("\t2026-09-13\r").contains("before its ancestor #1 of 2026-09-14")
  screen = desk.press("n{clear}\ry")
  expect screen.contains("Cross #3 BC1F1") and screen.contains("│ IR8/Jaya//IR8 ")
  expect desk.select("#3", "1").contains("#3-1, generation BC1F2")
  expect desk.cross("#3-1", "IR8").contains("Cross #4 BC2F1")

  desk.go_to("#1")
  expect desk.press("c{clear}#3-1\r\r").contains("its own ancestor: #1 ← #3-1 ← #3 ← #1-2 ← #1.")
  expect desk.correct_pollen("#3", "IR5").contains("Cross #3 F1")
  expect desk.app.new_tags().has("Selection #3-1  F2\nFrom:   #3\nIR8/Jaya//IR5")
}

test "after an old backup is put back, numbers are skipped, and a lost bulk can be made again" {
  var desk = Desk.new()
  for (source, amount) in [("#1", "3"), ("#1", "B"), ("#1-B", "2")] {
    expect not desk.select(source, amount).contains("skipped")
  }

  Fs.files["rice.json"] = copy collection
  desk = Desk.new()
  asked = desk.select("#1", "2")
  expect asked.contains("#1-4 and #1-5") and asked.contains("Numbers were skipped: #1-1 to #1-3")
  expect not desk.select("#1", "1").contains("skipped")
  _ = desk.select("#1", "B")
  expect desk.select("#1-B", "1").contains("1 plant, #1-B-3")
  first = desk.select("#2", "1")
  expect first.contains("1 plant, #2-1") and not first.contains("skipped")
}

test "with a damaged tally, plants are refused, but a bulk isn't" {
  var desk = Desk.new()
  desk.go_to("#1")
  is_asked = each(false, true)
  _ = desk.press(if is_asked { "s2\r" } else { "s2" })
  io.save("rice.json.issued", "oops")
  expect desk.press(if is_asked { "y" } else { "\r" }).contains("\"rice.json.issued\", which has")
  expect Fs.files["rice.json"] == collection and Fs.files["rice.json.issued"] == "oops"

  desk = Desk.new()
  expect desk.press("").contains("Nor can plants be selected.")
  _ = desk.select("#1", "B")
}

test "a withdrawn plant has no tag and keeps its number, and its selections can still be used" {
  var desk = Desk.new()
  _ = desk.select("#1", "3")
  _ = desk.select("#1-3", "1")
  expect desk.record("#1-3").contains("Field tag") and not desk.press("w").contains("Field tag")
  expect desk.app.new_tags().size == 3
  expect desk.press("s").contains("#1-3 has been withdrawn, so it can't be a source.")
  expect desk.compare("#1-3", "IR5").contains("#1-3 has been withdrawn, so it can't be a parent.")
  expect desk.cross("#1-3-1", "IR5").contains("Cross #3")
  expect desk.select("#1-3-1", "1").contains("#1-3-1-1")
  expect desk.select("#1", "1").contains("#1-4")
  desk.go_to("#1-3")
  expect desk.press("\rw").contains("Selection #1-3 F2")
}

test "a correction gives a selection nicknames, which follow the rules for a line's" {
  var desk = Desk.new()
  _ = desk.select("#1", "3")
  desk = Desk.new()
  desk.go_to("#1-2")
  expect desk.press("cTall  One\r").contains("#1-2 Tall One selected from #1")
  expect desk.compare("tall one", "IR5").contains("✓ #1-2")
  expect desk.record("tall one").contains("Also known as Tall One")
  expect desk.press("c, TN1\r").contains("\"TN1\" already stands for Taichung Native 1.")
  expect desk.press("{clear}#1-4\r").contains("can't be a name")
  expect desk.app.store.register.find("Tall One") is not none

  _ = desk.press("{clear}\r")
  expect desk.app.store.register.find("Tall One") is none
  expect desk.app.new_tags() == ["Selection #1-2  F2\nFrom:   #1\nIR8/Jaya"]
}

test "a correction of a selection is dropped if someone else has saved since" {
  var ann = Desk.new()
  _ = ann.select("#1", "B")
  var bo = Desk.new()
  bo.go_to("#1-B")
  _ = bo.press("cBo's")
  _ = ann.press("cAnn's\r")
  screen = bo.press("\r")
  expect screen.contains("Not saved") and screen.contains("#1-B Ann's bulk from #1")
}

test "a wrong amount or a cancelled batch uses no number, and 500 plants can be told apart" {
  var desk = Desk.new()
  desk.go_to("#2")
  _ = desk.press("s")
  for amount in ["0", "501", "x", "", "-1", "2.5", "99999999999999999999"] {
    expect desk.press("{clear}{amount}\r").contains("Ask for 1 to 500 plants")
  }

  expect desk.press("{clear}5\r").contains("y yes")
  expect not desk.press(each("n", escape)).contains("y yes")
  expect Fs.changes_tried == 0

  expect desk.select("#2", "500").contains("500 plants, #2-1 to #2-500")
  _ = desk.press("n#2\r#2-1\r")
  expect desk.app.new_cross.seed == "#2" and desk.app.new_cross.pollen == "#2-1"
  expect Desk.new().app.store.register.plants.size == 513
}

test "a search for a whole name starts on that plant, and not on the last of its selections" {
  var desk = Desk.new()
  _ = desk.select("#2", "500")
  name = each("#2", "#2-1")
  screen = desk.press(typing.find(name))
  expect screen.contains("{name} crossed") or screen.contains("{name} selected")
  expect desk.press("s").contains("Select from {name} ")
}

test "a second copy only reloads the file, and then offers the next numbers" {
  var ann = Desk.new(), bo = Desk.new()
  _ = ann.select("#1", "2")
  before = copy Fs.files
  bo.go_to("#1")
  expect not bo.press("s2\r").contains("skipped")
  expect bo.press("y").contains("It's been reloaded") and Fs.files == before
  asked = bo.press("\r")
  expect asked.contains("#1-3 and #1-4") and not asked.contains("skipped")
  expect bo.press("y").contains("#1-4 selected from #1")
  expect bo.app.tagged == ["#1-3", "#1-4"]
}

test "a source that another copy has withdrawn or moved is checked again" {
  var desk = Desk.new()
  desk.go_to("#1")
  _ = desk.press("s2\r")
  is_withdrawn = each(false, true)
  Fs.files["rice.json"] = collection
    .replace("[\n", `[{"type":"founder","name":"Bala"},`)
    .replace(`"number":1,`, "\"number\":1,\"withdrawn\":{is_withdrawn},")
  expect desk.press("y").contains("It's been reloaded")
  expect desk.press("\r").contains(if is_withdrawn { "can't be a source" } else { "#1-1 and #1-2" })
}

test "if a number is taken after it's shown, nothing is saved under another name" {
  var desk = Desk.new()
  desk.go_to("#1")
  _ = desk.press("s2\r")
  io.save("rice.json.issued", `{"highest_issued":2,"selections":{"#1":1}}`)
  expect desk.press("y").contains("try again") and Fs.files["rice.json"] == collection
  expect desk.press("\r").contains("#1-2 and #1-3")
}

test "a batch that would pass the last number is refused" {
  io.save("rice.json.issued", `{"highest_issued":2,"selections":{"#1":9223372036854775806}}`)
  var desk = Desk.new()
  desk.go_to("#1")
  expect desk.press("s2\r").contains("There aren't enough numbers left under #1.")
  expect desk.select("#1", "1").contains("#1-9223372036854775807")
}

test "a selected parent is written as its cross, but the rest of the record names the very plant" {
  var desk = Desk.new()
  _ = desk.select("#1", "2")
  _ = desk.select("#1-2", "1")
  for plant in ["#1-2", "#1-2-1"] {
    expect desk.writes(plant, "IR5", "IR8/Jaya//IR5") and desk.shares(plant, "IR5", "1/8")
  }

  expect desk.writes("IR5", "#1-2", "IR5//IR8/Jaya")
  screen = desk.cross("#1-2-1", "IR5")
  expect has_rows(screen, ["Seed: #1-2-1", "Pollen: IR5", "IR8/Jaya//IR5"])
  expect desk.app.new_tags().last()
    == "Cross #3  F1  2027-01-07\nSeed:   #1-2-1\nPollen: IR5\nIR8/Jaya//IR5"

  // A cross that was saved earlier is written in the same way, and looking at it saves nothing.
  before = copy Fs.files
  desk = Desk.new()
  expect has_rows(desk.record("#3"), ["IR8/Jaya//IR5", "Pedigree IR8/Jaya//IR5"])
  expect Fs.files == before
}

test "doses are counted through the plants that were chosen between backcrosses" {
  var desk = Desk.new()
  _ = desk.select("#1", "2")
  expect has_rows(desk.cross("IR8", "#1-2"), ["Cross #3 BC1F1 2027-01-07", "IR8*2/Jaya"])
  _ = desk.select("#3", "1")
  expect has_rows(desk.cross("IR8", "#3-1"), ["Cross #4 BC2F1 2027-01-07", "IR8*3/Jaya"])
  _ = desk.select("#4", "2")
  expect has_rows(desk.cross("IR8", "#4-2"), ["Cross #5 BC3F1 2027-01-07", "IR8*4/Jaya"])
  _ = desk.select("#5", "1")
  expect desk.app.new_tags().last() == "Selection #5-1  BC3F2\nFrom:   #5\nIR8*4/Jaya"
  expect desk.writes("#1-2", "IR8", "IR8/Jaya//IR8")
}

test "a bulk, and a plant from it, are written as their cross" {
  var desk = Desk.new()
  for (source, amount) in [("#2", "B"), ("#2-B", "1"), ("#1", "1")] {
    _ = desk.select(source, amount)
  }

  expect desk.writes("#2-B", "#1-1", "IR5/Taichung Native 1//IR8/Jaya")
  expect desk.writes("#2-B-1", "#1", "IR5/Taichung Native 1//IR8/Jaya")
}

test "a selection whose cross has a long pedigree goes by its own name" {
  var desk = Desk.new()
  _ = desk.select("#1", "1")
  for (source, pollen) in [("#2", "#1-1"), ("#3", "DGWG"), ("#4", "Tangkai Rotan")] {
    _ = desk.select(source, "1")
    _ = desk.cross("{source}-1", pollen)
  }

  long = "IR5/Taichung Native 1//IR8/Jaya/3/Dee-geo-woo-gen/4/Tangkai Rotan"
  expect has_rows(desk.record("#5"), [long])
  _ = desk.select("#5", "1")
  expect has_rows(desk.record("#5-1"), [long])
  expect desk.writes("#5-1", "Peta", "#5-1/Peta") and desk.writes("#5", "Peta", "#5/Peta")
}

test "a line that was released from a selection is written by its name" {
  var desk = Desk.new()
  _ = desk.select("#1", "2")
  _ = desk.release("Asha", "#1-2")
  expect desk.writes("Asha", "IR5", "Asha/IR5")
}

test "a cross of two sisters shows their varieties, and its reversal has its own pedigree" {
  var desk = Desk.new()
  _ = desk.select("#1", "2")
  expect has_rows(desk.cross("#1-1", "#1-2"), ["IR8/Jaya//#1-2"])
  expect has_rows(desk.cross("#1-2", "#1-1"), ["IR8/Jaya//#1-1"])
  _ = desk.select("#3", "1")
  expect desk.app.new_tags().last() == "Selection #3-1  F2\nFrom:   #3\nIR8/Jaya//#1-2"
  expect desk.writes("#3-1", "IR5", "IR8/Jaya//IR8/Jaya/3/IR5")
}

test "a pedigree follows a correction behind a selection, even a withdrawn one" {
  var desk = Desk.new()
  _ = desk.select("#1", "1")
  _ = desk.cross("#1-1", "IR5")
  _ = desk.select("#3", "1")
  _ = desk.correct_pollen("#1", "T141")
  expect desk.withdraw("#1-1").contains("#1-1 (withdrawn)")
  expect has_rows(desk.record("#3"), ["Seed: #1-1", "IR8/T141//IR5", "Pedigree IR8/T141//IR5"])
  expect has_rows(desk.record("#3-1"), ["From: #3", "IR8/T141//IR5"])
}

// Saves a cross and selects one plant from it. Returns the cross's record.
fn Desk.cross_and_select(edit self, seed: Str, pollen: Str) -> Text {
  screen = @cross(seed, pollen)
  _ = @select("#{@app.store.register.last_number}", "1")
  screen
}

test "backcrossing to a selection counts its doses, and keeps the donor" {
  var desk = Desk.new()
  _ = desk.select("#2", "2")
  _ = desk.cross_and_select("#2-1", "T141")
  for (number, doses) in [(4, 2), (5, 3), (6, 4)] {
    expect has_rows(desk.cross_and_select("#2-1", "#{number - 1}-1"), [
      "Cross #{number} BC{doses - 1}F1 2027-01-07",
      "IR5/Taichung Native 1*{doses}//T141",
    ])
  }

  expect desk.app.new_tags().last()
    == "Selection #6-1  BC3F2\nFrom:   #6\nIR5/Taichung Native 1*4//T141"
  expect desk.writes("#6-1", "Peta", "IR5/Taichung Native 1*4//T141/3/Peta")
  expect desk.writes("#3-1", "#2-1", "IR5/Taichung Native 1//T141/3/IR5/Taichung Native 1")
  expect desk.writes("#2-1", "#2-2", "IR5/Taichung Native 1//#2-2")
}

test "a parent that's written alike adds a dose, but doesn't make a backcross" {
  var desk = Desk.new()
  _ = desk.select("#2", "2")
  _ = desk.cross_and_select("#2-1", "T141")
  (seed, pollen) = each(("#2-2", "#3-1"), ("#2", "#3"))
  expect not desk.compare(seed, pollen).contains("Backcross")
  expect has_rows(desk.press(typing.confirm), [
    "Cross #4 F1 2027-01-07",
    "IR5/Taichung Native 1*2//T141",
  ])
}

test "the doses of a selection that's the pollen parent come before it" {
  var desk = Desk.new()
  _ = desk.select("#2", "1")
  _ = desk.cross_and_select("T141", "#2-1")
  expect has_rows(desk.cross_and_select("#3-1", "#2-1"), ["T141//2*IR5/Taichung Native 1"])
  expect desk.writes("#4-1", "#2-1", "T141//3*IR5/Taichung Native 1")
}

test "a dose is added to a pedigree of any length, which is still too long to be a parent's" {
  var desk = Desk.new()
  for source in ["#2", "#1"] { _ = desk.select(source, "1") }
  for (seed, pollen) in [("#2-1", "#1-1"), ("#3-1", "DGWG"), ("#4-1", "Tangkai Rotan")] {
    _ = desk.cross_and_select(seed, pollen)
  }

  recurrent = "IR5/Taichung Native 1//IR8/Jaya/3/Dee-geo-woo-gen"
  expect has_rows(desk.cross_and_select("#4-1", "#5-1"), ["{recurrent}*2/4/Tangkai Rotan"])
  expect desk.writes("#5-1", "Peta", "#5-1/Peta") and desk.writes("#6-1", "Peta", "#6-1/Peta")

  // At 80 columns, the form has to wrap this one.
  desk.session.resize((100, 24))
  expect desk.writes("#4-1", "#6-1", "{recurrent}*3/4/Tangkai Rotan")
}

test "a search for a whole name, nickname or number starts on that plant, and not on a longer one" {
  var desk = Desk.new()
  for name in ["IR50", "TN10"] { _ = desk.add_line(name) }
  for _ in 3..=12 { _ = desk.cross("IR8", "Peta") }
  screen = desk.withdraw("IR5")
  expect screen.contains("IR5 (withdrawn)") and not screen.contains("IR50 (withdrawn)")
  expect desk.record("tn 1").contains("Also known as TN1")
  desk.go_to("#1")
  expect desk.press("s").contains("Select from #1 ")
  expect desk.record("IR").contains("╭ IR50 ─")
}
