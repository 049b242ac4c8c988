// These tests run the real main on a fake terminal. Time is simulated, so waiting takes no time.
import sockets { FakeSignals }
import system { FakeDisk, FakeEnv, FakeLog, FakeStdin, FakeStdout }
import tasks
import unix { FakeTerminal }
import ./desk { Desk, clear, down, escape }
import ./families { crossed }
import ./register { Line }
import ./register_file
import ./samples { collection, two_founders }
import ./tag

with Env = FakeEnv { vars: Map(), arguments: ["rice.json"] },
  Fs, Disk, FileInfo, FileControl = FakeDisk.new(),
  Log = FakeLog.new(),
  Signals = FakeSignals.new(),
  Stdin = FakeStdin { input: [], stays_open: true },
  Stdout, Console = FakeStdout.new(),
  Terminal = FakeTerminal.new()

test "q quits, and the terminal is put back" {
  // If the q were lost, the program would rightly keep running.
  run_as_written()
  Stdin.after(2s, "q")
  expect main() == 0 and Terminal.mode is :normal
  expect Stdout.out.contains("Collection")
}

test "Ctrl-C isn't a success" {
  run_as_written()
  Stdin.after(1s, "\x03")
  expect main() == 130
}

test "the terminal is put back after SIGTERM" {
  run_as_written()  // If the signal were lost, the program would rightly keep running.
  Signals.after(1s, :term)
  _ = main()
  expect Terminal.mode is :normal and Signals.exit_signal == :term
}

test "it says so if there's no terminal" {
  Terminal.attached = false
  expect main() == 1 and Log.lines.any(line => line.contains("can't use the terminal"))
}

test "a file that isn't a register is left alone" {
  Fs.files["rice.json"] = copy "shopping list".bytes
  expect main() == 1 and Fs.files["rice.json"] == "shopping list"
  expect Log.lines.any(line => line.contains("isn't a valid register"))
}

test "the tags of the crosses that were saved are printed at the end, even after Ctrl-C" {
  run_as_written()
  Fs.files["rice.json"] = copy two_founders.bytes
  Stdin.after(1s, "A\rB\t2026-12-30\ry")
  Stdin.after(2s, "nB\rA\ryw")  // This one is withdrawn.
  Stdin.after(3s, "n#1\rB\ry")
  Stdin.after(4s, each("q", "\x03"))
  _ = main()
  expect Stdout.out.ends_with("""
    Cross #1  F1  2026-12-30
    Seed:   A
    Pollen: B
    A/B

    Cross #3  BC1F1  2026-12-30
    Seed:   #1
    Pollen: B
    A/2*B


    """)
}

// Registers #1 = A × B and #2 = #1 × B, and quits once `meanwhile` has run. Returns the exit code.
fn run_beside(meanwhile: concurrent fn()) -> u8 {
  Fs.files["rice.json"] = copy two_founders.bytes
  Stdin.after(1s, "A\rB\t2027-01-07\ryn#1\rB\ry")
  Stdin.after(3s, "q")
  (code, _) = tasks.all(
    () => main(),
    () => {
      _ = tasks.sleep(2s)
      meanwhile()
    },
  )

  code
}

// Types at the collection in a second copy of the program.
fn in_other_copy(keys: Str) {
  var other = Desk.new() catch trouble { panic("{trouble.message}") }
  _ = other.press(escape)
  _ = other.press(keys)
}

test "no tag is printed for a cross that another copy has withdrawn" {
  run_as_written()
  expect run_beside(() => in_other_copy("w")) == 0
  expect Stdout.out.ends_with("Pollen: B\nA/B\n\n")
}

const tags_as_saved = """
  Cross #1  F1  2027-01-07
  Seed:   A
  Pollen: B
  A/B

  Cross #2  BC1F1  2027-01-07
  Seed:   #1
  Pollen: B
  A/2*B


  """

// Each starts with #2 selected, above #1, B and A.
const other_changes: List<Text> = [
  "",
  "aC\r",
  "nB\rA\ry",
  "{down}w",
  "c{clear}A\r\ry",
  "c\t\t{clear}2026-12-30\ry",
  "{down}c{clear}B\r{clear}A\ry",
  "{down}{down}c{clear}Bala\r",
]

// What's printed from the first tag on, once the terminal has left the full screen.
fn printed_tags() -> Text {
  (_, some(printed)) = Stdout.out.cut_bytes("\x1b[?1049l") else panic("it leaves the full screen")
  printed[(printed.find_bytes("Cross #") else printed.size)..].utf8_lossy()
}

fn tags_in_file() -> Text {
  register = Store.open("rice.json").register
  ["#1", "#2"].filter_map(name => tag.text(register, try register.find(name))).join("\n\n")
}

test "the tags that are printed are those in the file, whatever another copy has done" {
  run_as_written()
  keys = each(other_changes)
  expect run_beside(() => in_other_copy(keys)) == 0
  expect printed_tags() == "{tags_in_file()}\n\n"
  expect Log.lines.any(line => line.contains("someone else")) == (printed_tags() != tags_as_saved)
}

test "if the file has gone back, gone missing or been damaged, the tags come with a warning" {
  run_as_written()
  contents = each<Text?>(two_founders, "shopping list", none)
  expect run_beside(() => replace_file(contents)) == 1
  expect printed_tags() == tags_as_saved
  expect Log.lines.any(line => line.contains("couldn't be checked"))
}

fn replace_file(contents: Text?) {
  (if contents is some(text) {
    io.save("rice.json", text)
  } else {
    io.remove("rice.json")
  }) catch e {
    panic("{e}")
  }
}

test "the tags of selections are printed among those of crosses, in the order saved" {
  run_as_written()
  Fs.files["rice.json"] = copy collection
  Stdin.after(1s, escape)
  Stdin.after(2s, "{down}s3\ry{down}s2\ry")
  Stdin.after(3s, "nIR5\rJaya\t2027-01-07\ry{escape}")
  Stdin.after(4s, "{down.repeat(7)}s1\ry")
  Stdin.after(5s, "q")
  expect main() == 0
  expect Stdout.out.ends_with("""
    Selection #1-1  F2
    From:   #1
    IR8/Jaya

    Selection #1-2  F2
    From:   #1
    IR8/Jaya

    Selection #1-3  F2
    From:   #1
    IR8/Jaya

    Selection #1-2-1  F3
    From:   #1-2
    IR8/Jaya

    Selection #1-2-2  F3
    From:   #1-2
    IR8/Jaya

    Cross #3  F1  2027-01-07
    Seed:   IR5
    Pollen: Jaya
    IR5/Jaya

    Selection #1-4  F2
    From:   #1
    IR8/Jaya


    """)
}

test "the tags that are printed follow a correction behind a withdrawn selection" {
  run_as_written()
  Fs.files["rice.json"] = copy collection
  Stdin.after(1s, escape)
  Stdin.after(2s, "{down}s1\ryn#1-1\rIR5\t2027-01-07\rys1\ry")
  Stdin.after(3s, "/#1\rc\t{clear}T141\ry{escape}")
  Stdin.after(4s, "/#1-1\rwq")
  expect main() == 0
  expect printed_tags() == """
    Cross #3  F1  2027-01-07
    Seed:   #1-1
    Pollen: IR5
    IR8/T141//IR5

    Selection #3-1  F2
    From:   #3
    IR8/T141//IR5

    Cross #1  F1  2026-09-14
    Seed:   IR8
    Pollen: T141
    IR8/T141


    """
}

fn has_warned() -> Bool {
  Log.lines.any(line => line.contains("someone else has changed"))
}

test "the warning of a changed tag still comes if the file was reloaded in between" {
  run_as_written()
  (keys, pollen, is_changed) = each<(Text, Text?, Bool)>(
    ("c\t{clear}IR5\ry", "IR5", true),
    ("w", none, true),
    ("aBala\r", "Taichung Native 1", false),
  )
  Fs.files["rice.json"] = copy collection
  Stdin.after(1s, "IR8\rTN1\t2027-01-07\ry{escape}")
  Stdin.after(3s, "aSwarna\r\rq")
  (code, _) = tasks.all(
    () => main(),
    () => {
      _ = tasks.sleep(2s)
      in_other_copy(keys)
    },
  )

  expect code == 0 and Store.open("rice.json").register.find("Swarna") is not none
  expect printed_tags()
    == if pollen is some(name) {
      "Cross #3  F1  2027-01-07\nSeed:   IR8\nPollen: {name}\nIR8/{name}\n\n"
    } else {
      ""
    }

  expect has_warned() == is_changed
}

// Each number chooses a cross or a selection. Nobody undoes what anyone has done.
type Deed = add_line | rename_line | cross(u8) | select(u8) | correct(u8) | withdraw(u8)

// If my save only reloads the file, I may try it again.
type Turn = mine(Deed, is_tried_again: Bool) | theirs(Deed)

// `turn` makes each new name and parent different from all the others.
fn Desk.carry_out(edit self, deed: Deed, turn: Int) {
  register = copy @app.store.register
  numbered = register.search("#").filter(id => not register.plants[id].is_withdrawn)
  chosen = match deed {
    :add_line | :rename_line => register.resolve("Old")
    :cross(choice) | :select(choice) | :correct(choice) | :withdraw(choice) => {
      if numbered.is_empty() { return }
      numbered[choice % numbered.size]
    }
  }

  name = register.name(chosen)
  is_cross = register.plants[chosen].kind is :cross(_)
  for _ in 0..2 { _ = @press(escape) }
  _ = @press(
    "/{name}\r" + match deed {
      :add_line => "aNew {turn}\r"
      :rename_line => "c{clear}Renamed {turn}\r"
      :cross(_) => "n{clear}{name}\r{clear}B\ry"
      :select(_) => "s1\ry"
      :correct(_) => if is_cross { "c\t{clear}P{turn}\ry" } else { "c{clear}Tall {turn}\r" }
      :withdraw(_) => "w"
    }
  )
}

fn tags_of(names: [Text]) -> List<Text?> {
  register = Store.open("rice.json").register
  names.map(name => tag.text(register, register.resolve(name)))
}

test "the warning comes just when another copy has changed a tag, whatever I've done since" (
  turns: List<Turn>,
) {
  run_as_written()
  var start = crossed("A B")
  for turn in 0..8 { _ = start.add_line(Line { name: "P{turn}" }, :founder) }
  start.correct_line(start.resolve("A"), Line { name: "A", nicknames: ["Old"] }, :founder)
  io.save("rice.json", register_file.encode(start))
  var desk = Desk.new(), is_changed = false
  _ = desk.press("#1\rB\ry")
  for at, turn in turns.first_items(8) {
    match turn {
      :mine(deed, is_tried_again) => {
        desk.carry_out(deed, at)
        if is_tried_again and desk.app.warning.starts_with("Not saved") { desk.carry_out(deed, at) }
      }
      :theirs(deed) => {
        before = tags_of(desk.app.tagged)
        var other = Desk.new()
        other.carry_out(deed, at)
        expect other.app.warning.is_empty()
        if tags_of(desk.app.tagged) != before { is_changed = true }
      }
    }
  }

  expect print_tags(desk.app) and has_warned() == is_changed
  expect Stdout.out == tags_of(desk.app.tagged).filter_map(text => "{try text}\n\n").join("")
}

test "a change to a cross that I've withdrawn only brings the warning if I bring the cross back" {
  run_as_written()
  Fs.files["rice.json"] = copy collection
  var desk = Desk.new()
  _ = desk.press("IR8\rTN1\ryw")
  in_other_copy("c\t{clear}IR5\ry")
  is_brought_back = each(true, false)
  expect desk.press("w").contains("Not saved")
  if is_brought_back { _ = desk.press("w") }
  expect print_tags(desk.app) and has_warned() == is_brought_back
}

test "if the file is lost after someone else has changed a tag, both warnings come" {
  run_as_written()
  Fs.files["rice.json"] = copy collection
  var desk = Desk.new()
  _ = desk.press("IR8\rTN1\ry")
  in_other_copy("c\t{clear}IR5\ry")
  expect desk.press("w").contains("Not saved")
  replace_file(none)
  expect not print_tags(desk.app) and has_warned()
}
