// Searching the collection, and how it and the form's matches show long names.
import system { FakeDisk }
import ../desk { Desk }
import ../samples { collection, disk_with }
import ../typing { down, escape }

with Fs, Disk, FileInfo, FileControl = disk_with(collection)

test "the collection is searched by nickname"
    with Fs, Disk, FileInfo, FileControl = FakeDisk.new() {
  var desk = Desk.new()
  found = desk.press("aIR8\tMiracle Rice\raPeta\r/mir")
  expect found.contains("IR8") and not found.contains("Peta")
  expect desk.press("\r").contains("Matching \"mir\"")
  expect desk.press(escape).contains("Peta")
}

test "a search for a whole name starts on that plant, and not on the last of its selections" {
  var desk = Desk.new()
  _ = desk.select("#2", "500")
  name = each("#2", "#2-1")
  screen = desk.press(typing.find(name))
  expect screen.contains("{name} crossed") or screen.contains("{name} selected")
  expect desk.press("s").contains("Select from {name} ")
}

test "a search for a whole name, nickname or number starts on that plant, and not on a longer one" {
  var desk = Desk.new()
  for name in ["IR50", "TN10"] { _ = desk.add_line(name) }
  for _ in 3..=12 { _ = desk.cross("IR8", "Peta") }
  screen = desk.withdraw("IR5")
  expect screen.contains("IR5 (withdrawn)") and not screen.contains("IR50 (withdrawn)")
  expect desk.record("tn 1").contains("Also known as TN1")
  desk.go_to("#1")
  expect desk.press("s").contains("Select from #1 ")
  expect desk.record("IR").contains("╭ IR50 ─")
}

test "long names that differ only at the end can be told apart, in the collection and the matches" {
  var desk = Desk.new()
  names = [1, 2, 3].map(last => "IR 64446-7-10-5-B-B-1-{last}")
  for name in names { _ = desk.add_line(name) }
  listed = desk.press("")
  offered = desk.press("nIR 64446")
  expect names.all(name => listed.contains("│ {name} ") and offered.contains("│ {name} "))
  expect desk.in_collection(typing.withdraw).contains("│ IR 64446-7-10-5-B-B-1-3 (withdrawn) ")
}

test "a name that's too long for the list keeps its end, and the mark of a withdrawal" {
  var desk = Desk.new()
  _ = desk.add_line("{"x".repeat(89)}A")
  screen = desk.add_line("{"x".repeat(89)}B")
  expect screen.contains("xA ") and screen.contains("xB ") and screen.count("x…x") == 2
  withdrawn = desk.press("w{down}w")
  expect withdrawn.contains("xA (withdrawn) ") and withdrawn.contains("xB (withdrawn) ")
}
