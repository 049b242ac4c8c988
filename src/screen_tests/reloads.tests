// What the screens do when a save finds that something else has changed the file.
import io
import system { FakeDisk }
import ../desk { Desk }
import ../samples { collection, disk_with }
import ../typing { down, escape }

with Fs, Disk, FileInfo, FileControl = disk_with(collection)

test "a cross that someone else has just saved shows as a repeat, before a number is issued" {
  var ann = Desk.new(), bo = Desk.new()
  _ = bo.press("IR8\rIR5\r")
  _ = ann.cross("IR8", "IR5")
  screen = bo.press("y")
  expect screen.contains("Not saved") and screen.contains("Repeat: same parents as #3.")
  expect bo.press(typing.confirm).contains("Cross #4")
}

test "a correction is dropped if someone else has saved since, and a new line is kept"
    with Fs, Disk, FileInfo, FileControl = FakeDisk.new() {
  var ann = Desk.new()
  _ = ann.press("aPeta\r")
  var bo = Desk.new()
  _ = bo.press("c\tBo's")
  _ = ann.press("c\tAnn's\r")
  screen = bo.press("\r")
  expect screen.contains("Not saved") and screen.contains("Peta Ann's")

  _ = bo.press("aTN1\r")
  expect ann.press("aIR8\t\t\tPeta\r").contains("Not saved")
  expect ann.press("\r").contains("IR8 Peta × ?") and ann.app.store.register.plants.size == 3
}

test "a correction of a selection is dropped if someone else has saved since" {
  var ann = Desk.new()
  _ = ann.select("#1", "B")
  var bo = Desk.new()
  bo.go_to("#1-B")
  _ = bo.press("cBo's")
  _ = ann.press("cAnn's\r")
  screen = bo.press("\r")
  expect screen.contains("Not saved") and screen.contains("#1-B Ann's bulk from #1")
}

test "a second copy only reloads the file, and then offers the next numbers" {
  var ann = Desk.new(), bo = Desk.new()
  _ = ann.select("#1", "2")
  before = copy Fs.files
  bo.go_to("#1")
  expect not bo.press("s2\r").contains("skipped")
  expect bo.press("y").contains("It's been reloaded") and Fs.files == before
  asked = bo.press("\r")
  expect asked.contains("#1-3 and #1-4") and not asked.contains("skipped")
  expect bo.press("y").contains("#1-4 selected from #1")
  expect bo.tagged() == ["#1-3", "#1-4"]
}

test "a source that another copy has withdrawn or moved is checked again" {
  var desk = Desk.new()
  desk.go_to("#1")
  _ = desk.press("s2\r")
  is_withdrawn = each(false, true)
  Fs.files["rice.json"] = collection
    .replace("[\n", `[{"type":"founder","name":"Bala"},`)
    .replace(`"number":1,`, "\"number\":1,\"withdrawn\":{is_withdrawn},")
  expect desk.press("y").contains("It's been reloaded")
  expect desk.press("\r").contains(if is_withdrawn { "can't be a source" } else { "#1-1 and #1-2" })
}

test "if a number is taken after it's shown, nothing is saved under another name" {
  var desk = Desk.new()
  desk.go_to("#1")
  _ = desk.press("s2\r")
  io.save("rice.json.issued", `{"highest_issued":2,"selections":{"#1":1}}`)
  expect desk.press("y").contains("try again") and Fs.files["rice.json"] == collection
  expect desk.press("\r").contains("#1-2 and #1-3")
}

test "after a reload, the same plant is still selected" {
  var ann = Desk.new(), bo = Desk.new()
  _ = bo.press(escape)
  _ = ann.cross("IR8", "IR5")
  expect bo.press("{down}w").contains("Not saved")
  expect bo.press("w").contains("#1 (withdrawn)")
}

test "trying again after a row was put in by hand withdraws the same plant" {
  var desk = Desk.new()
  expect desk.in_collection("{down}{down}{down}\r").contains("Also known as Miracle Rice")
  Fs.files["rice.json"] = collection.replace("[\n", `[{"type":"founder","name":"Bala"},`)
  expect desk.press("w").contains("Not saved")
  expect desk.press("w").contains("IR8 (withdrawn)")
}

// What someone else might do to the file, short of losing a record.
type Upheaval = insert(u8) | move(u8, u8) | rename(u8) | drop_nickname(u8)

fn file_of(rows: [Text]) -> List<u8> {
  copy "\{\"last_number\":0,\"plants\":[{rows.join(",")}]}".bytes
}

test "whatever a reload finds, the plant that was selected still is" (
  upheaval: Upheaval,
  choice: u8,
  is_searched: Bool,
) {
  var rows =
    List.filled_by(4, n => "\{\"type\":\"founder\",\"name\":\"L{n}\",\"nicknames\":[\"tall {n}\"]}")
  Fs.files["rice.json"] = file_of(rows)
  var desk = Desk.new()
  _ = desk.press(escape)
  if is_searched { _ = desk.press(typing.find("tall")) }
  _ = desk.press(down.repeat(choice % 4))

  match upheaval {
    :insert(at) => rows.insert(at % 5, `{"type":"founder","name":"Tall Bala"}`)
    :move(from, to) => {
      moved = rows.remove(from % 4)
      rows.insert(to % 4, moved)
    }
    :rename(at) => rows[at % 4] = rows[at % 4].replace(`"L`, `"New L`)
    :drop_nickname(at) => rows[at % 4] = rows[at % 4].replace("\"tall {at % 4}\"", "")
  }

  Fs.files["rice.json"] = file_of(rows) + [' ']
  expect desk.press("w").contains("Not saved")
  screen = desk.press("w")
  expect screen.contains("L{3 - choice % 4} (withdrawn)") and screen.count("(withdrawn)") == 1
}
