// What the screens say and save after an old backup is put back, or the tally is damaged.
import io
import ../desk { Desk }
import ../samples { collection, disk_with }
import ../typing

with Fs, Disk, FileInfo, FileControl = disk_with(collection)

test "after an old backup is put back, numbering goes on above all that were issued" {
  var first = Desk.new()
  _ = first.cross("IR8", "TN1")
  expect first.cross("IR5", "Jaya").contains("Cross #4")
  Fs.files["rice.json"] = copy collection

  var desk = Desk.new()
  opening = desk.press("")
  expect desk.cross("Peta", "Jaya").contains("Cross #5")
  expect opening.contains("Numbers up to #4 were issued, but this file stops at #2.")
  expect opening.contains("It may be an old backup")

  desk = Desk.new()
  expect not desk.press("").contains("backup")
  expect desk.cross("Cina", "Jaya").contains("Cross #6")
}

test "a backup that's put back while the program is open is refused, and uses up no number" {
  var desk = Desk.new()
  _ = desk.cross("IR8", "TN1")
  Fs.files["rice.json"] = copy collection
  expect desk.cross("IR5", "Jaya").contains("the file has lost records")

  desk = Desk.new()
  expect desk.cross("IR5", "Jaya").contains("Cross #4")
}

test "the warning of a backup comes at each start until a cross is saved, even with no file" {
  var desk = Desk.new()
  _ = desk.cross("IR8", "TN1")
  io.remove("rice.json")
  for name in ["A", "B"] {
    desk = Desk.new()
    expect desk.press("").contains("Numbers up to #3 were issued, but this file stops at #0.")
    expect not desk.press(typing.add_line(name)).contains("backup")
  }

  expect desk.cross("A", "B").contains("Cross #4")
}

test "after an old backup is put back, numbers are skipped, and a lost bulk can be made again" {
  var desk = Desk.new()
  for (source, amount) in [("#1", "3"), ("#1", "B"), ("#1-B", "2")] {
    expect not desk.select(source, amount).contains("skipped")
  }

  Fs.files["rice.json"] = copy collection
  desk = Desk.new()
  asked = desk.select("#1", "2")
  expect asked.contains("#1-4 and #1-5") and asked.contains("Numbers were skipped: #1-1 to #1-3")
  expect not desk.select("#1", "1").contains("skipped")
  _ = desk.select("#1", "B")
  expect desk.select("#1-B", "1").contains("1 plant, #1-B-3")
  first = desk.select("#2", "1")
  expect first.contains("1 plant, #2-1") and not first.contains("skipped")
}

test "with a tally that's damaged or can't be read, everything works but saving a new cross" {
  var desk = Desk.new()
  _ = desk.cross("IR8", "TN1")
  whole = io.read_text("rice.json.issued")
  if each<Text?>("oops", "", whole[..whole.size - 1], whole.replace("3", "-3"), none)
      is some(text) {
    io.save("rice.json.issued", text)
  } else {
    Fs.denied = ["rice.json.issued"]
  }

  if each(true, false) {
    desk = Desk.new()
    expect desk.press("").contains("No new cross can be saved: \"rice.json.issued\"")
  } else {
    _ = desk.press("n")
  }

  before = copy Fs.files
  expect desk.press(typing.cross("IR5", "Jaya")).contains("Couldn't save: \"rice.json.issued\"")
  expect Fs.files == before

  expect desk.in_collection(typing.correct_seed("IR5")).contains("Cross #3")
  expect desk.add_line("Bala").contains("Bala parents unknown")
}

test "with a damaged tally, plants are refused, but a bulk isn't" {
  var desk = Desk.new()
  desk.go_to("#1")
  is_asked = each(false, true)
  _ = desk.press(if is_asked { "s2\r" } else { "s2" })
  io.save("rice.json.issued", "oops")
  expect desk.press(if is_asked { "y" } else { "\r" }).contains("\"rice.json.issued\", which has")
  expect Fs.files["rice.json"] == collection and Fs.files["rice.json.issued"] == "oops"

  desk = Desk.new()
  expect desk.press("").contains("Nor can plants be selected.")
  _ = desk.select("#1", "B")
}
