// The cross form, for a new cross or a correction. screen_tests/ has what spans several screens.
import ./desk { Desk }
import ./samples { collection, disk_with }
import ./typing { clear, down, escape }

with Fs, Disk, FileInfo, FileControl = disk_with(collection)

test "nicknames are resolved, the parents are compared, and saving issues a number and a tag" {
  var desk = Desk.new()
  screen = desk.press("miracle rice\rtn1")
  expect screen.contains("✓ IR8 (Peta × Dee-geo-woo-gen)")
    and screen.contains("✓ Taichung Native 1")
  expect screen.contains("25.0% (1/4) through Dee-geo-woo-gen")
  expect screen.contains("Dee-geo-woo-gen 50.0% ██████████ 1/2") and screen.contains("Cina 12.5%")
  expect desk.press("\r").contains("Register this cross?") and Fs.files["rice.json"] == collection

  saved = desk.press("y")
  expect saved.contains("Cross #3 F1 2027-01-07") and saved.contains("IR8/Taichung Native 1")
  expect not saved.contains("Repeat")
  expect Desk.new().press(escape).contains("#3 crossed 2027-01-07 IR8 × Taichung Native 1")
}

test "a half-typed name is finished from the matches" {
  var desk = Desk.new()
  expect desk.press("ir").contains("IR5 Peta × Tangkai Rotan")
  expect desk.press("{down}\r").contains("✓ IR5")
  expect desk.press("zz\r").contains("Nothing matches")
  screen = desk.press("{clear}mir\r")
  expect screen.contains("Pedigree IR5/IR8") and not screen.contains("Register this cross?")
}

test "a repeat, a reversal and a backcross are pointed out before they're saved" {
  var desk = Desk.new()
  expect desk.press("IR8\rJaya\r").contains("Repeat: same parents as #1.")
  expect desk.press("n\t\t{clear}Jaya\r{clear}IR8").contains("Reversed pairing of #1.")
  expect desk.press(typing.confirm).contains("Cross #3 F1")
  expect desk.press("n#3\rIR8").contains("Backcross 1 to IR8.")
  screen = desk.press(typing.confirm)
  expect screen.contains("Cross #4 BC1F1") and screen.contains("Jaya/2*IR8")
}

test "an incomplete cross is refused, and uses up no number" {
  var desk = Desk.new()
  expect desk.press("\t\t\r").contains("Choose a seed parent.")
  expect desk.press("\tIR8\rmiracle rice\r").count("Both parents are IR8.") == 2
  expect desk.press("{clear}IR5\t2027-02-30\r").contains("Write a real date")
  expect desk.press("{clear}2026-12-30\ry").contains("Cross #3 F1 2026-12-30")
}

test "a missing parent can be added halfway through" {
  var desk = Desk.new()
  _ = desk.press("IR8\rTKM6{escape}")
  expect desk.press("aTKM6\rn").contains("Pedigree IR8/TKM6")
}

test "if the disk is full, no number is shown, and the form can be saved later" {
  var desk = Desk.new()
  Fs.free_bytes = 0
  screen = desk.cross("IR8", "IR5")
  expect screen.contains("Couldn't save") and not screen.contains("#3")
  Fs.free_bytes = 1_000_000
  expect desk.press(typing.confirm).contains("Cross #3")
}

test "a corrected cross keeps its number, and its offspring's pedigrees follow" {
  var desk = Desk.new()
  _ = desk.cross("#2", "IR8")
  expect not desk.in_collection("{down}c").contains("Repeat")
  expect desk.press("{clear}Peta\r\r").contains("Change #2 to this?")
  expect desk.press("y").contains("Cross #2 F1 2026-09-15")
  expect desk.record("#3").contains("Peta/Taichung Native 1//IR8")
  expect desk.press("n").contains("today, 2027-01-07") and desk.app.cross_form().seed.is_empty()
}

test "a cross can't be corrected into its own ancestor" {
  var desk = Desk.new()
  _ = desk.cross("#2", "IR8")
  before = copy Fs.files["rice.json"]
  desk.go_to("#2")
  expect desk.press("c{clear}#3\r\r").count("its own ancestor: #2 ← #3 ← #2.") == 2
  _ = desk.press("y")
  expect Fs.files["rice.json"] == before
}

test "a correction that would make a loop is neither described nor offered" {
  var desk = Desk.new()
  _ = desk.cross("#1", "IR5")
  desk.go_to("#1")
  expect desk.press("c").contains("Correct #1")
  (typed, chain) = each(
    ("{clear}#3\r", "#1 ← #3 ← #1"),
    ("\r{clear}#3", "#1 ← #3 ← #1"),
    ("{clear}#1\r", "#1 ← #1"),
  )
  screen = desk.press(typed)
  expect screen.contains("its own ancestor: {chain}.")
  expect not screen.contains("Pedigree") and not screen.contains("Shared ancestry")
  expect not desk.press("\r").contains("Change #1 to this?")
}

test "a new cross isn't offered when there's no number left for it" {
  Fs.files["rice.json"] = collection.replace(`"last_number":2`, `"last_number":9223372036854775807`)
  var desk = Desk.new()
  screen = desk.press("IR8\rIR5\r")
  expect screen.contains("no cross numbers left") and not screen.contains("Register this cross?")
  expect desk.in_collection(typing.correct_seed("Peta")).contains("Cross #2")
}

test "a withdrawn cross isn't offered as a parent, and its number isn't issued again" {
  var desk = Desk.new()
  expect desk.in_collection(typing.withdraw).contains("#2 (withdrawn)")
  expect not desk.press("n#").contains("#2")
  expect desk.press("2\rIR8\r").contains("#2 has been withdrawn")
  expect desk.press("\t\t" + typing.cross("IR5", "TN1")).contains("Cross #3")
  expect desk.in_collection("{down}\rw").contains("Cross #2")
}

// Plants of the sample, and the crosses that the test may add to it.
const parents: List<Text> = ["IR8", "IR5", "#1", "#2", "#3", "#4"]

type Visit = new_cross(u8, u8) | correct(u8, u8, u8) | withdraw(u8)

test "a cross is described just when it's offered, and saved whenever it's confirmed" (
  visits: List<Visit>,
) {
  var desk = Desk.new()
  _ = desk.cross("#1", "IR5")
  for visit in visits.first_items(6) {
    _ = desk.press(escape)
    (typed, seed, pollen) = match visit {
      :new_cross(seed, pollen) => ("n", seed, pollen)
      :correct(cross, seed, pollen) => (typing.find("#{cross % 3 + 1}") + "c", seed, pollen)
      :withdraw(plant) => {
        _ = desk.withdraw(parents[plant % parents.size])
        continue
      }
    }

    chosen = [seed, pollen].map(choice => parents[choice % parents.size])
    is_described = desk.press("{typed}{clear}{chosen[0]}\t{clear}{chosen[1]}").contains("Pedigree")
    is_offered = desk.press("\r").contains("y yes")
    expect is_offered == is_described
    if is_offered {
      screen = desk.press("y")
      expect desk.app.warning.is_empty() and desk.app.screen is :record(_)
      expect screen.contains("Shared ancestry")
    }
  }
}

test "a typed date stays for the next new cross, even if one is corrected in between" {
  var desk = Desk.new()
  _ = desk.press(typing.cross("IR8", "IR5", "2026-12-30"))
  expect desk.press(typing.correct_seed("Peta")).contains("Cross #3 BC1F1 2026-12-30")
  expect desk.cross("IR8", "TN1").contains("Cross #4 F1 2026-12-30")
}

type Outcome = saved | canceled | overtaken

// What a breeder might leave a new cross for.
type Errand =
  | correct_cross(u8, Outcome)
  | correct_line(u8, Outcome)
  | add_line(Outcome)
  | withdraw(u8)

// Starts and ends in the collection. `name` is one that no line has yet.
fn run_errand(edit desk: Desk, errand: Errand, name: Str) {
  founders: List<Text> = ["Cina", "Latisail", "DGWG"]
  (typed, outcome): (Text, Outcome) = match errand {
    :correct_cross(seed, outcome) => ("/#1\rc{clear}{founders[seed % 3]}\r", outcome)
    :correct_line(seed, outcome) => ("/IR8\rc\t\t\t{clear}{founders[seed % 3]}", outcome)
    :add_line(outcome) => ("a{name}", outcome)
    :withdraw(plant) => ("/{parents[plant % 4]}\rw", :canceled)
  }

  _ = desk.press(typed)
  if outcome is :overtaken {
    var other = Desk.new()
    _ = other.add_line("Other {name}")
  }

  if outcome is not :canceled {
    screen = desk.press(if errand is :correct_cross(_, _) { typing.confirm } else { "\r" })
    expect screen.contains("Not saved") == (outcome is :overtaken)
  }

  for _ in 0..2 { _ = desk.press(escape) }
}

test "after any errands, a new cross is as it was typed, and is described by the current records" (
  errands: List<Errand>,
) {
  typed = "IR5\r#1\t2026-12-30{escape}"
  var desk = Desk.new()
  _ = desk.press(typed)
  for at, errand in errands.first_items(4) { run_errand(edit desk, errand, "New {at}") }

  var fresh = Desk.new()
  _ = fresh.press(typed)
  expect desk.press("n") == fresh.press("n")
}

test "a pairing that gave a named line is a repeat of it, or a reversal" {
  var desk = Desk.new()
  expect desk.press("DGWG\rPeta").contains("Reversed pairing of IR8.")
  expect desk.press("\t\t{clear}Peta\r{clear}DGWG").contains("Repeat: same parents as IR8.")
  expect desk.press(typing.confirm).contains("Cross #3 F1")
  expect desk.compare("Peta", "DGWG").contains("Repeat: same parents as IR8, #3.")
  expect desk.press("\r").contains("Repeat: same parents as IR8, #3.")
}

test "a date before that of an ancestor is pointed out, and can still be saved" {
  var desk = Desk.new()
  expect desk.release("S1", "#1").contains("S1 selected from #1")
  expect not desk.press("nS1\rIR5\t2026-09-14\r").contains("This date")
  expect desk.press("n{clear}2026-09-13\r")
    .contains("This date is before its ancestor #1 of 2026-09-14.")
  expect desk.press("y").contains("Cross #3 F1 2026-09-13")

  screen = desk.press("n#1\r#2\t{clear}2026-09-01\r")
  expect screen.contains("This date is before its ancestor #2 of 2026-09-15.")
  expect screen.count("This date") == 1
}

test "a date after today is pointed out, and can still be saved" {
  var desk = Desk.new()
  expect not desk.press("IR8\rIR5\t{each("", "2027-01-07")}\r").contains("This date")
  expect desk.press("n{clear}2099-01-07\r").contains("This date is after today, 2027-01-07.")
  expect desk.press("y").contains("Cross #3 F1 2099-01-07")

  desk = Desk.new()
  desk.go_to("#2")
  screen = desk.press("c\t\t{clear}2099-01-07\r")
  expect screen.contains("Change #2 to this?") and screen.contains("This date is after today")
  expect desk.press("y").contains("Cross #2 F1 2099-01-07")
}

test "a line with one plant as both parents is crossed back as a selection from it would be" {
  var desk = Desk.new()
  expect desk.in_collection("aP2\t\t\tPeta\tPeta\r").contains("P2 Peta × Peta")
  screen = desk.compare("P2", "Peta")
  expect not screen.contains("Backcross") and screen.contains("Shared ancestry 100.0% (1)")
  expect desk.press(typing.confirm).contains("Cross #3 F1")

  expect desk.in_collection("aF2A\t\t\t#1\t#1\r").contains("F2A #1 × #1")
  expect desk.cross("F2A", "IR8").contains("Cross #4 BC1F1")
}
