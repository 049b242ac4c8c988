// These tests run the real main on a fake terminal. Time is simulated, so waiting takes no time.
import sockets { FakeSignals }
import system { FakeDisk, FakeEnv, FakeLog, FakeStdin, FakeStdout }
import tasks
import unix { FakeTerminal }
import ./desk { Desk, has_rows }
import ./families { crossed }
import ./register { Line }
import ./register_file
import ./samples { collection, two_founders }
import ./tag
import ./typing { clear, down, escape, start_cross, withdraw }

with Env = FakeEnv { vars: Map(), arguments: ["rice.json"] },
  Fs, Disk, FileInfo, FileControl = FakeDisk.new(),
  Log = FakeLog.new(),
  Signals = FakeSignals.new(),
  Stdin = FakeStdin { input: [], stays_open: true },
  Stdout, Console = FakeStdout.new(),
  Terminal = FakeTerminal.new()

test "q quits, and the terminal is put back" {
  // If the q were lost, the program would rightly keep running.
  run_as_written()
  Stdin.after(2s, "q")
  expect main() == 0 and Terminal.mode is :normal
  expect Stdout.out.contains("Collection")
}

test "Ctrl-C isn't a success" {
  run_as_written()
  Stdin.after(1s, "\x03")
  expect main() == 130
}

test "the terminal is put back after SIGTERM" {
  run_as_written()  // If the signal were lost, the program would rightly keep running.
  Signals.after(1s, :term)
  _ = main()
  expect Terminal.mode is :normal and Signals.exit_signal == :term
}

test "it says so if there's no terminal" {
  Terminal.attached = false
  expect main() == 1 and Log.lines.any(line => line.contains("can't use the terminal"))
}

test "a file that isn't a register is left alone" {
  Fs.files["rice.json"] = copy "shopping list".bytes
  expect main() == 1 and Fs.files["rice.json"] == "shopping list"
  expect Log.lines.any(line => line.contains("isn't a valid register"))
}

test "the example in README.md prints its tag" {
  run_as_written()
  Fs.files["rice.json"] = copy collection
  Stdin.after(1s, "miracle rice\rtn1\t2027-01-07\ryq")
  expect main() == 0 and Log.lines.is_empty()
  expect printed_tags()
    == "Cross #3  F1  2027-01-07\nSeed:   IR8\nPollen: Taichung Native 1\nIR8/Taichung Native 1\n\n"
}

test "the tags of the crosses that were saved are printed at the end, even after Ctrl-C" {
  run_as_written()
  Fs.files["rice.json"] = copy two_founders.bytes
  Stdin.after(1s, typing.cross("A", "B", "2026-12-30"))
  Stdin.after(2s, start_cross + typing.cross("B", "A") + withdraw)
  Stdin.after(3s, start_cross + typing.cross("#1", "B"))
  Stdin.after(4s, each("q", "\x03"))
  _ = main()
  expect Stdout.out.ends_with("""
    Cross #1  F1  2026-12-30
    Seed:   A
    Pollen: B
    A/B

    Cross #3  BC1F1  2026-12-30
    Seed:   #1
    Pollen: B
    A/2*B


    """)
}

// Registers #1 = A × B and #2 = #1 × B, and quits once `meanwhile` has run. Returns the exit code.
fn run_beside(meanwhile: concurrent fn()) -> u8 {
  Fs.files["rice.json"] = copy two_founders.bytes
  Stdin.after(1s, typing.cross("A", "B", "2027-01-07") + start_cross + typing.cross("#1", "B"))
  Stdin.after(3s, "q")
  (code, _) = tasks.all(
    () => main(),
    () => {
      _ = tasks.sleep(2s)
      meanwhile()
    },
  )

  code
}

// Types at the collection in a second copy of the program.
fn in_other_copy(keys: Str) {
  var other = Desk.new() catch trouble { panic("{trouble.message}") }
  _ = other.in_collection(keys)
}

test "no tag is printed for a cross that another copy has withdrawn" {
  run_as_written()
  expect run_beside(() => in_other_copy(withdraw)) == 0
  expect Stdout.out.ends_with("Pollen: B\nA/B\n\n")
}

const tags_as_saved = """
  Cross #1  F1  2027-01-07
  Seed:   A
  Pollen: B
  A/B

  Cross #2  BC1F1  2027-01-07
  Seed:   #1
  Pollen: B
  A/2*B


  """

// Each starts with #2 highlighted.
const other_changes: List<Text> = [
  "",
  typing.add_line("C"),
  start_cross + typing.cross("B", "A"),
  typing.find("#1") + withdraw,
  typing.correct_seed("A"),
  typing.correct_date("2026-12-30"),
  typing.find("#1") + typing.correct_parents("B", "A"),
  typing.find("B") + typing.rename("Bala"),
]

// What's printed from the first tag on, once the terminal has left the full screen.
fn printed_tags() -> Text {
  (_, some(printed)) = Stdout.out.cut_bytes("\x1b[?1049l") else panic("it leaves the full screen")
  printed[(printed.find_bytes("Cross #") else printed.size)..].utf8_lossy()
}

fn tags_in_file() -> Text {
  register = Store.open("rice.json").register
  ["#1", "#2"].filter_map(name => tag.text(register, try register.find(name))).join("\n\n")
}

test "the tags that are printed are those in the file, whatever another copy has done" {
  run_as_written()
  keys = each(other_changes)
  expect run_beside(() => in_other_copy(keys)) == 0
  expect printed_tags() == "{tags_in_file()}\n\n"
  expect Log.lines.any(line => line.contains("someone else")) == (printed_tags() != tags_as_saved)
}

test "if the file has gone back, gone missing or been damaged, the tags come with a warning" {
  run_as_written()
  contents = each<Text?>(two_founders, "shopping list", none)
  expect run_beside(() => replace_file(contents)) == 1
  expect printed_tags() == tags_as_saved
  expect Log.lines.any(line => line.contains("couldn't be checked"))
}

fn replace_file(contents: Text?) {
  (if contents is some(text) {
    io.save("rice.json", text)
  } else {
    io.remove("rice.json")
  }) catch e {
    panic("{e}")
  }
}

test "the tags of selections are printed among those of crosses, in the order saved" {
  run_as_written()
  Fs.files["rice.json"] = copy collection
  Stdin.after(1s, escape)
  Stdin.after(2s, down + typing.select("3") + down + typing.select("2"))
  Stdin.after(3s, start_cross + typing.cross("IR5", "Jaya", "2027-01-07") + escape)
  Stdin.after(4s, down.repeat(7) + typing.select("1"))
  Stdin.after(5s, "q")
  expect main() == 0
  expect Stdout.out.ends_with("""
    Selection #1-1  F2
    From:   #1
    IR8/Jaya

    Selection #1-2  F2
    From:   #1
    IR8/Jaya

    Selection #1-3  F2
    From:   #1
    IR8/Jaya

    Selection #1-2-1  F3
    From:   #1-2
    IR8/Jaya

    Selection #1-2-2  F3
    From:   #1-2
    IR8/Jaya

    Cross #3  F1  2027-01-07
    Seed:   IR5
    Pollen: Jaya
    IR5/Jaya

    Selection #1-4  F2
    From:   #1
    IR8/Jaya


    """)
}

test "the tags that are printed follow a correction behind a withdrawn selection" {
  run_as_written()
  Fs.files["rice.json"] = copy collection
  Stdin.after(1s, escape)
  Stdin.after(2s, typing.find("#1") + typing.select("1"))
  Stdin.after(3s, start_cross + typing.cross("#1-1", "IR5", "2027-01-07") + typing.select("1"))
  Stdin.after(4s, typing.find("#1") + typing.correct_pollen("T141") + escape)
  Stdin.after(5s, typing.find("#1-1") + withdraw + "q")
  expect main() == 0
  expect printed_tags() == """
    Cross #3  F1  2027-01-07
    Seed:   #1-1
    Pollen: IR5
    IR8/T141//IR5

    Selection #3-1  F2
    From:   #3
    IR8/T141//IR5

    Cross #1  F1  2026-09-14
    Seed:   IR8
    Pollen: T141
    IR8/T141


    """
}

test "a correction prints only its own tag, though a descendant's record follows it" {
  run_as_written()
  Fs.files["rice.json"] = copy collection
  var desk = Desk.new()
  _ = desk.select("#1", "1")
  _ = desk.cross("#1-1", "IR5")
  desk = Desk.new()
  _ = desk.correct_pollen("#1", "T141")
  expect has_rows(desk.record("#3"), ["IR8/T141//IR5"])
  expect print_tags(desk.app.store)
  expect Stdout.out == "Cross #1  F1  2026-09-14\nSeed:   IR8\nPollen: T141\nIR8/T141\n\n"
}

fn has_warned() -> Bool {
  Log.lines.any(line => line.contains("someone else has changed"))
}

test "the warning of a changed tag still comes if the file was reloaded in between" {
  run_as_written()
  (keys, pollen, is_changed) = each<(Text, Text?, Bool)>(
    (typing.correct_pollen("IR5"), "IR5", true),
    (withdraw, none, true),
    (typing.add_line("Bala"), "Taichung Native 1", false),
  )
  Fs.files["rice.json"] = copy collection
  Stdin.after(1s, typing.cross("IR8", "TN1", "2027-01-07") + escape)
  Stdin.after(3s, typing.add_line("Swarna") + "\rq")  // The first try only reloads the file.
  (code, _) = tasks.all(
    () => main(),
    () => {
      _ = tasks.sleep(2s)
      in_other_copy(keys)
    },
  )

  expect code == 0 and Store.open("rice.json").register.find("Swarna") is not none
  expect printed_tags()
    == if pollen is some(name) {
      "Cross #3  F1  2027-01-07\nSeed:   IR8\nPollen: {name}\nIR8/{name}\n\n"
    } else {
      ""
    }

  expect has_warned() == is_changed
}

test "a change that another copy has undone only brings the warning if a reload saw it" {
  run_as_written()
  Fs.files["rice.json"] = copy collection
  var desk = Desk.new()
  _ = desk.cross("IR8", "TN1")
  in_other_copy(typing.correct_pollen("IR5"))
  is_reloaded = each(true, false)
  if is_reloaded {
    expect desk.add_line("Swarna").contains("Not saved")
    _ = desk.press(escape)
  }

  in_other_copy(typing.correct_pollen("TN1"))
  expect print_tags(desk.app.store) and has_warned() == is_reloaded
  expect Stdout.out
    == "Cross #3  F1  2027-01-07\nSeed:   IR8\nPollen: Taichung Native 1\nIR8/Taichung Native 1\n\n"
}

test "my own correction of a line changes my tags with no warning" {
  run_as_written()
  Fs.files["rice.json"] = copy collection
  var desk = Desk.new()
  _ = desk.cross("IR8", "TN1")
  _ = desk.select("#3", "B")
  desk.go_to("TN1")
  _ = desk.press("c{clear}TN-1\t{clear}\r")
  expect print_tags(desk.app.store) and not has_warned()
  expect Stdout.out == """
    Cross #3  F1  2027-01-07
    Seed:   IR8
    Pollen: TN-1
    IR8/TN-1

    Bulk #3-B  F2
    From:   #3
    IR8/TN-1


    """
}

// Each number chooses a cross or a selection. Nobody undoes what anyone has done.
type Deed = add_line | rename_line | cross(u8) | select(u8) | correct(u8) | withdraw(u8)

// If my save only reloads the file, I may try it again.
type Turn = mine(Deed, is_tried_again: Bool) | theirs(Deed)

// `turn` makes each new name and parent different from all the others.
fn Desk.carry_out(edit self, deed: Deed, turn: Int) {
  register = copy @app.store.register
  numbered = register.search("#").filter(id => not register.plants[id].is_withdrawn)
  chosen = match deed {
    :add_line | :rename_line => register.resolve("Old")
    :cross(choice) | :select(choice) | :correct(choice) | :withdraw(choice) => {
      if numbered.is_empty() { return }
      numbered[choice % numbered.size]
    }
  }

  name = register.name(chosen)
  is_cross = register.plants[chosen].kind is :cross(_)
  _ = @press(escape)
  @go_to(name)
  _ = @press(match deed {
    :add_line => typing.add_line("New {turn}")
    :rename_line => typing.rename("Renamed {turn}")
    :cross(_) => start_cross + typing.cross(name, "B")
    :select(_) => typing.select("1")
    :correct(_) if is_cross => typing.correct_pollen("P{turn}")
    :correct(_) => typing.rename("Tall {turn}")
    :withdraw(_) => withdraw
  })
}

fn tags_of(names: [Text]) -> List<Text?> {
  register = Store.open("rice.json").register
  names.map(name => tag.text(register, register.resolve(name)))
}

test "the warning comes just when another copy has changed a tag, whatever I've done since" (
  turns: List<Turn>,
) {
  run_as_written()
  var start = crossed("A B")
  for turn in 0..8 { _ = start.add_line(Line { name: "P{turn}" }, :founder) }
  start.correct_line(start.resolve("A"), Line { name: "A", nicknames: ["Old"] }, :founder)
  io.save("rice.json", register_file.encode(start))
  var desk = Desk.new(), is_changed = false
  _ = desk.cross("#1", "B")
  for at, turn in turns.first_items(8) {
    match turn {
      :mine(deed, is_tried_again) => {
        desk.carry_out(deed, at)
        if is_tried_again and desk.app.warning.starts_with("Not saved") { desk.carry_out(deed, at) }
      }
      :theirs(deed) => {
        before = tags_of(desk.tagged())
        var other = Desk.new()
        other.carry_out(deed, at)
        expect other.app.warning.is_empty()
        if tags_of(desk.tagged()) != before { is_changed = true }
      }
    }
  }

  expect print_tags(desk.app.store) and has_warned() == is_changed
  expect Stdout.out == tags_of(desk.tagged()).filter_map(text => "{try text}\n\n").join("")
}

test "a change to a cross that I've withdrawn only brings the warning if I bring the cross back" {
  run_as_written()
  Fs.files["rice.json"] = copy collection
  var desk = Desk.new()
  _ = desk.cross("IR8", "TN1")
  _ = desk.press(withdraw)
  in_other_copy(typing.correct_pollen("IR5"))
  is_brought_back = each(true, false)
  expect desk.press(withdraw).contains("Not saved")
  if is_brought_back { _ = desk.press(withdraw) }
  expect print_tags(desk.app.store) and has_warned() == is_brought_back
}

test "if the file is lost after someone else has changed a tag, both warnings come" {
  run_as_written()
  Fs.files["rice.json"] = copy collection
  var desk = Desk.new()
  _ = desk.cross("IR8", "TN1")
  in_other_copy(typing.correct_pollen("IR5"))
  expect desk.press(withdraw).contains("Not saved")
  replace_file(none)
  expect not print_tags(desk.app.store) and has_warned()
}
