import system { FakeDisk }
import ./desk { Desk, clear, down, escape }

const collection: [u8] = embed "../examples/collection.json"

fn disk_with_collection() -> FakeDisk {
  var disk = FakeDisk.new()
  disk.files["rice.json"] = copy collection
  disk
}

with Fs, Disk, FileInfo, FileControl = disk_with_collection()

test "nicknames are resolved, the parents are compared, and saving issues a number and a tag" {
  var desk = Desk.new()
  screen = desk.press("miracle rice\rtn1")
  expect screen.contains("✓ IR8 (Peta × Dee-geo-woo-gen)")
    and screen.contains("✓ Taichung Native 1")
  expect screen.contains("25.0% (1/4) through Dee-geo-woo-gen")
  expect screen.contains("Dee-geo-woo-gen 50.0% ██████████ 1/2") and screen.contains("Cina 12.5%")
  expect desk.press("\r").contains("Register this cross?") and Fs.files["rice.json"] == collection

  saved = desk.press("y")
  expect saved.contains("Cross #3 F1 2027-01-07") and saved.contains("IR8/Taichung Native 1")
  expect not saved.contains("Repeat")
  expect Desk.new().press(escape).contains("#3 crossed 2027-01-07 IR8 × Taichung Native 1")
}

test "a half-typed name is finished from the matches" {
  var desk = Desk.new()
  expect desk.press("ir").contains("IR5 Peta × Tangkai Rotan")
  expect desk.press("{down}\r").contains("✓ IR5")
  expect desk.press("zz\r").contains("Nothing matches")
  screen = desk.press("{clear}mir\r")
  expect screen.contains("Pedigree IR5/IR8") and not screen.contains("Register this cross?")
}

test "a repeat, a reversal and a backcross are pointed out before they're saved" {
  var desk = Desk.new()
  expect desk.press("IR8\rJaya\r").contains("Repeat: same parents as #1.")
  expect desk.press("n\t\t{clear}Jaya\r{clear}IR8").contains("Reversed pairing of #1.")
  expect desk.press("\ry").contains("Cross #3 F1")
  expect desk.press("n#3\rIR8").contains("Backcross 1 to IR8.")
  screen = desk.press("\ry")
  expect screen.contains("Cross #4 BC1F1") and screen.contains("Jaya/2*IR8")
}

test "an incomplete cross is refused, and uses up no number" {
  var desk = Desk.new()
  expect desk.press("\t\t\r").contains("Choose a seed parent.")
  expect desk.press("\tIR8\rmiracle rice\r").count("Both parents are IR8.") == 2
  expect desk.press("{clear}IR5\t2027-02-30\r").contains("Write a real date")
  expect desk.press("{clear}2026-12-30\ry").contains("Cross #3 F1 2026-12-30")
}

test "a missing parent can be added halfway through" {
  var desk = Desk.new()
  _ = desk.press("IR8\rTKM6{escape}")
  expect desk.press("aTKM6\rn").contains("Pedigree IR8/TKM6")
}

test "a cross that someone else has just saved shows as a repeat, before a number is issued" {
  var ann = Desk.new(), bo = Desk.new()
  _ = bo.press("IR8\rIR5\r")
  _ = ann.press("IR8\rIR5\ry")
  screen = bo.press("y")
  expect screen.contains("Not saved") and screen.contains("Repeat: same parents as #3.")
  expect bo.press("\ry").contains("Cross #4")
}

test "if the disk is full, no number is shown, and the form can be saved later" {
  var desk = Desk.new()
  Fs.free_bytes = 0
  screen = desk.press("IR8\rIR5\ry")
  expect screen.contains("Couldn't save") and not screen.contains("#3")
  Fs.free_bytes = 1_000_000
  expect desk.press("\ry").contains("Cross #3")
}
