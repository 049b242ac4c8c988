// The collection, the line form and a line's record, starting from an empty register.
import system { FakeDisk }
import ./desk { Desk }
import ./typing { clear, down, escape, right }

with Fs, Disk, FileInfo, FileControl = FakeDisk.new()

test "a line is added with its nicknames" {
  var desk = Desk.new()
  expect desk.press("").contains("no lines yet")
  expect desk.press("a IR8 \tMiracle  Rice,, IR8-288\r")
    .contains("IR8 Miracle Rice, IR8-288 parents unknown")
}

test "a name that's taken stays in the form, to be changed" {
  var desk = Desk.new()
  expect desk.press("aIR8\rair 8\r").contains("\"ir 8\" already stands for IR8.")
  expect not desk.press("4").contains("already")
  expect desk.press("\r").contains("ir 84") and desk.app.store.register.plants.size == 2
}

test "a line is a founder, is bred from two parents or is selected from one" {
  var desk = Desk.new()
  expect desk.press("aPeta\t\t{right}{right}\r").contains("Peta founder")
  expect desk.press("aIR8\t\t\tpeta").contains("✓ Peta (founder)")
  expect desk.press("\r").contains("IR8 Peta × ?")
  expect desk.press("aIR8-1\t\t{right}\r").contains("Say which plant")
  expect desk.press("\tIR9\r").contains("\"IR9\" isn't in the collection.")
  expect desk.press("{clear}IR8\r").contains("IR8-1 selected from IR8")
}

test "a correction can rename a line, but can't make it its own ancestor" {
  var desk = Desk.new()
  _ = desk.press("aPeta\raIR8\t\t\tPeta\r")
  expect desk.press("{down}c 1\t\t\tIR8\r").contains("its own ancestor: Peta ← IR8 ← Peta.")
  expect desk.press("{clear}\r").contains("IR8 Peta 1 × ?")
}

test "Enter opens a line's record" {
  var desk = Desk.new()
  screen = desk.press("aPeta\t\t{right}{right}\raIR8\tMiracle Rice\t\tPeta\r\r")
  expect screen.contains("Also known as Miracle Rice") and screen.contains("└♂ ? unknown")
  expect screen.contains("Peta 50.0% ██████████ 1/2")
  expect desk.press(escape).contains("Collection")
}

test "the file's name and all the keys fit a screen of 80 columns" {
  var desk = Desk.new()
  screen = desk.press("")
  rows = screen.lines()
  expect rows[0].contains("rice.json")
  expect rows[22].starts_with("n cross") and rows[22].ends_with("w withdraw")
  expect rows[23].starts_with("Enter open") and rows[23].ends_with("q quit")
}

test "a name that's pasted with an invisible character or a minus sign isn't a second line" {
  var desk = Desk.new()
  pasted = each("IR\u{200b}8", "\u{feff}IR8", "IR\u{ad}8", "IR\u{2212}8")
  expect desk.press("aIR8\ra{pasted}\r").contains("already stands for IR8.")
  expect desk.app.store.register.plants.size == 1
}
