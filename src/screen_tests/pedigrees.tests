// The pedigrees that the cross form, the records and the tags show.
import ../desk { Desk, has_rows }
import ../samples { collection, disk_with }
import ../typing

with Fs, Disk, FileInfo, FileControl = disk_with(collection)

test "a selected parent is written as its cross, but the rest of the record names the very plant" {
  var desk = Desk.new()
  _ = desk.select("#1", "2")
  _ = desk.select("#1-2", "1")
  for plant in ["#1-2", "#1-2-1"] {
    expect desk.writes(plant, "IR5", "IR8/Jaya//IR5") and desk.shares(plant, "IR5", "1/8")
  }

  expect desk.writes("IR5", "#1-2", "IR5//IR8/Jaya")
  screen = desk.cross("#1-2-1", "IR5")
  expect has_rows(screen, ["Seed: #1-2-1", "Pollen: IR5", "IR8/Jaya//IR5"])
  expect desk.tags().last()
    == "Cross #3  F1  2027-01-07\nSeed:   #1-2-1\nPollen: IR5\nIR8/Jaya//IR5"

  // A cross that was saved earlier is written in the same way, and looking at it saves nothing.
  before = copy Fs.files
  desk = Desk.new()
  expect has_rows(desk.record("#3"), ["IR8/Jaya//IR5", "Pedigree IR8/Jaya//IR5"])
  expect Fs.files == before
}

test "doses are counted through the plants that were chosen between backcrosses" {
  var desk = Desk.new()
  _ = desk.select("#1", "2")
  expect has_rows(desk.cross("IR8", "#1-2"), ["Cross #3 BC1F1 2027-01-07", "IR8*2/Jaya"])
  _ = desk.select("#3", "1")
  expect has_rows(desk.cross("IR8", "#3-1"), ["Cross #4 BC2F1 2027-01-07", "IR8*3/Jaya"])
  _ = desk.select("#4", "2")
  expect has_rows(desk.cross("IR8", "#4-2"), ["Cross #5 BC3F1 2027-01-07", "IR8*4/Jaya"])
  _ = desk.select("#5", "1")
  expect desk.tags().last() == "Selection #5-1  BC3F2\nFrom:   #5\nIR8*4/Jaya"
  expect desk.writes("#1-2", "IR8", "IR8/Jaya//IR8")
}

test "a bulk, and a plant from it, are written as their cross" {
  var desk = Desk.new()
  for (source, amount) in [("#2", "B"), ("#2-B", "1"), ("#1", "1")] {
    _ = desk.select(source, amount)
  }

  expect desk.writes("#2-B", "#1-1", "IR5/Taichung Native 1//IR8/Jaya")
  expect desk.writes("#2-B-1", "#1", "IR5/Taichung Native 1//IR8/Jaya")
}

test "a selection whose cross has a long pedigree goes by its own name" {
  var desk = Desk.new()
  _ = desk.select("#1", "1")
  for (source, pollen) in [("#2", "#1-1"), ("#3", "DGWG"), ("#4", "Tangkai Rotan")] {
    _ = desk.select(source, "1")
    _ = desk.cross("{source}-1", pollen)
  }

  long = "IR5/Taichung Native 1//IR8/Jaya/3/Dee-geo-woo-gen/4/Tangkai Rotan"
  expect has_rows(desk.record("#5"), [long])
  _ = desk.select("#5", "1")
  expect has_rows(desk.record("#5-1"), [long])
  expect desk.writes("#5-1", "Peta", "#5-1/Peta") and desk.writes("#5", "Peta", "#5/Peta")
}

test "a line that was released from a selection is written by its name" {
  var desk = Desk.new()
  _ = desk.select("#1", "2")
  _ = desk.release("Asha", "#1-2")
  expect desk.writes("Asha", "IR5", "Asha/IR5")
}

test "a cross of two sisters shows their varieties, and its reversal has its own pedigree" {
  var desk = Desk.new()
  _ = desk.select("#1", "2")
  expect has_rows(desk.cross("#1-1", "#1-2"), ["IR8/Jaya//#1-2"])
  expect has_rows(desk.cross("#1-2", "#1-1"), ["IR8/Jaya//#1-1"])
  _ = desk.select("#3", "1")
  expect desk.tags().last() == "Selection #3-1  F2\nFrom:   #3\nIR8/Jaya//#1-2"
  expect desk.writes("#3-1", "IR5", "IR8/Jaya//IR8/Jaya/3/IR5")
}

test "a backcross to either of two sisters has both written out" {
  var desk = Desk.new()
  _ = desk.select("#1", "2")
  expect has_rows(desk.cross("#1-1", "#1-2"), ["IR8/Jaya//#1-2"])
  expect has_rows(desk.cross("#1-1", "#3"), ["Cross #4 BC1F1 2027-01-07", "IR8/Jaya*2//IR8/Jaya"])
  expect has_rows(desk.compare("#3", "#1-2"), [
    "Backcross 1 to #1-2.",
    "Pedigree IR8/Jaya//2*IR8/Jaya",
    "Shared ancestry 67.2% (43/64) coefficient of parentage",
  ])
}

test "a pedigree follows a correction behind a selection, even a withdrawn one" {
  var desk = Desk.new()
  _ = desk.select("#1", "1")
  _ = desk.cross("#1-1", "IR5")
  _ = desk.select("#3", "1")
  _ = desk.correct_pollen("#1", "T141")
  expect desk.withdraw("#1-1").contains("#1-1 (withdrawn)")
  expect has_rows(desk.record("#3"), ["Seed: #1-1", "IR8/T141//IR5", "Pedigree IR8/T141//IR5"])
  expect has_rows(desk.record("#3-1"), ["From: #3", "IR8/T141//IR5"])
}

// Saves a cross and selects one plant from it. Returns the cross's record.
fn Desk.cross_and_select(edit self, seed: Str, pollen: Str) -> Text {
  screen = @cross(seed, pollen)
  _ = @select("#{@app.store.register.last_number}", "1")
  screen
}

test "backcrossing to a selection counts its doses, and keeps the donor" {
  var desk = Desk.new()
  _ = desk.select("#2", "2")
  _ = desk.cross_and_select("#2-1", "T141")
  for (number, doses) in [(4, 2), (5, 3), (6, 4)] {
    expect has_rows(desk.cross_and_select("#2-1", "#{number - 1}-1"), [
      "Cross #{number} BC{doses - 1}F1 2027-01-07",
      "IR5/Taichung Native 1*{doses}//T141",
    ])
  }

  expect desk.tags().last() == "Selection #6-1  BC3F2\nFrom:   #6\nIR5/Taichung Native 1*4//T141"
  expect desk.writes("#6-1", "Peta", "IR5/Taichung Native 1*4//T141/3/Peta")
  expect desk.writes("#3-1", "#2-1", "IR5/Taichung Native 1//T141/3/IR5/Taichung Native 1")
  expect desk.writes("#2-1", "#2-2", "IR5/Taichung Native 1//#2-2")
}

test "a parent that's written alike adds a dose, but doesn't make a backcross" {
  var desk = Desk.new()
  _ = desk.select("#2", "2")
  _ = desk.cross_and_select("#2-1", "T141")
  (seed, pollen) = each(("#2-2", "#3-1"), ("#2", "#3"))
  expect not desk.compare(seed, pollen).contains("Backcross")
  expect has_rows(desk.press(typing.confirm), [
    "Cross #4 F1 2027-01-07",
    "IR5/Taichung Native 1*2//T141",
  ])
}

test "the doses of a selection that's the pollen parent come before it" {
  var desk = Desk.new()
  _ = desk.select("#2", "1")
  _ = desk.cross_and_select("T141", "#2-1")
  expect has_rows(desk.cross_and_select("#3-1", "#2-1"), ["T141//2*IR5/Taichung Native 1"])
  expect desk.writes("#4-1", "#2-1", "T141//3*IR5/Taichung Native 1")
}

test "a dose is added to a pedigree of any length, which is still too long to be a parent's" {
  var desk = Desk.new()
  for source in ["#2", "#1"] { _ = desk.select(source, "1") }
  for (seed, pollen) in [("#2-1", "#1-1"), ("#3-1", "DGWG"), ("#4-1", "Tangkai Rotan")] {
    _ = desk.cross_and_select(seed, pollen)
  }

  recurrent = "IR5/Taichung Native 1//IR8/Jaya/3/Dee-geo-woo-gen"
  expect has_rows(desk.cross_and_select("#4-1", "#5-1"), ["{recurrent}*2/4/Tangkai Rotan"])
  expect desk.writes("#5-1", "Peta", "#5-1/Peta") and desk.writes("#6-1", "Peta", "#6-1/Peta")

  // At 80 columns, the form has to wrap this one.
  desk.session.resize((100, 24))
  expect desk.writes("#4-1", "#6-1", "{recurrent}*3/4/Tangkai Rotan")
}
