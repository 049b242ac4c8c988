import file_details
import sim
import tasks
import ./families { day, select }
import ./notebook { Note, Notebook, Paper, expect_all_kept }
import ./register { Line, Pair }
import ./samples { disk_with, two_founders }

with Fs, Disk, FileInfo, FileControl = disk_with(two_founders)

// Registers a cross of A and B, and returns its name.
fn Store.cross(edit self, seed: Id) -> Text {
  id = @change((edit register) => register.add_cross(Pair { seed, pollen: 1 - seed }, day))
  @register.name(id)
}

test "a second copy is shown the first one's cross, and then takes the next number" {
  var first = Store.open("rice.json"), second = Store.open("rice.json")
  expect first.cross(0) == "#1"
  expect second.cross(1) fails Reloaded {}
  expect second.register.find("#1") == 2 and second.cross(1) == "#2"
}

test "a cross that couldn't be saved isn't in the register" {
  var store = Store.open("rice.json")
  Fs.free_bytes = 0
  expect store.cross(0) fails Trouble { .. }
  expect store.register.last_number == 0 and Fs.files["rice.json"] == two_founders
}

test "nothing is saved over a file that has gone back, gone missing or been damaged" {
  var store = Store.open("rice.json")
  _ = store.cross(0)
  if each(some(two_founders), "shopping list", none) is some(contents) {
    Fs.files["rice.json"] = copy contents.bytes
  } else {
    io.remove("rice.json")
  }

  before = copy Fs.files
  for _ in 0..2 { expect store.cross(0) fails Trouble { .. } }
  expect Fs.files == before
}

// Edits the file as a person might, while the program is open.
fn edit_by_hand(from: Str, to: Str) {
  before = io.read_text("rice.json")
  expect before.contains(from)
  io.save("rice.json", before.replace(from, to))
}

const row_of_c = `{"type":"founder","name":"C"}`
const row_of_d = `{"type":"founder","name":"D"}`
const row_of_cross = `{"type":"cross","number":1,"date":"2027-01-07","seed":"A","pollen":"B"}`

// The rows are A, B, #1, C and D.
fn open_five_rows() -> Store {
  io.save("rice.json", two_founders.replace(":0", ":1"))
  edit_by_hand("]}", ",{row_of_cross},{row_of_c},{row_of_d}]}")
  Store.open("rice.json")
}

test "nothing is saved over a file in which a new row makes up for a lost one" {
  var store = open_five_rows()
  new_founder = `{"type":"founder","name":"E"}`
  new_cross = row_of_cross.replace(":1", ":2")
  edit_by_hand(`"last_number":1`, `"last_number":2`)
  (from, to) = each<(Text, Text)>(
    (row_of_cross, new_founder),
    (row_of_cross, new_cross),
    (row_of_c, new_cross),
    ("{row_of_c},{row_of_d}", "{row_of_d},{new_founder}"),
  )
  edit_by_hand(from, to)

  before = copy Fs.files
  for _ in 0..2 {
    expect store.cross(0) fails Trouble { message: "the file has lost records since it was opened" }
  }

  expect Fs.files == before and store.register.find("#1") == 2 and store.register.find("C") == 3
}

test "nothing is saved over a file whose count has gone back, though it has every row" {
  _ = open_five_rows()
  edit_by_hand(`"last_number":1`, `"last_number":5`)
  var store = Store.open("rice.json")
  edit_by_hand(`"last_number":5`, `"last_number":4`)
  for _ in 0..2 { expect store.cross(0) fails Trouble { .. } }
}

test "rows that were moved or put in by hand aren't a loss" {
  var store = open_five_rows()
  edit_by_hand(
    "{row_of_cross},{row_of_c}",
    each("{row_of_c},{row_of_cross}", "{row_of_cross},{row_of_c.replace("C", "E")},{row_of_c}"),
  )
  expect store.cross(0) fails Reloaded {}
  expect store.cross(0) == "#2"
}

test "a line that another copy has renamed isn't a loss" {
  var first = open_five_rows(), second = Store.open("rice.json")
  _ = second.change((edit register) => {
    register.correct_line(3, Line { name: "E" }, :selected(0))
    3
  })

  expect first.cross(0) fails Reloaded {}
  expect first.cross(0) == "#2" and first.register.name(3) == "E"
}

type Addition = founder | cross

test "a row that's deleted is noticed, whatever another copy has added" (
  addition: Addition,
  more: List<Addition>,
) {
  var first = open_five_rows(), second = Store.open("rice.json")
  for at, added in [addition] + more.first_items(3) {
    match added {
      :founder =>
        _ = second.change((edit register) => register.add_line(Line { name: "New {at}" }, :founder))
      :cross => _ = second.cross(0)
    }
  }

  rows = io.read_text("rice.json")
  lost = each(`"number":1,`, `"name":"C"`)
  without = rows.lines().filter(row => not row.contains(lost)).join("\n")
  io.save("rice.json", without)
  for _ in 0..2 {
    expect first.cross(0) fails Trouble { message: "the file has lost records since it was opened" }
  }

  expect Fs.files["rice.json"] == without
}

test "a save that's cut off between the two files skips its number" {
  var store = Store.open("rice.json")
  Fs.free_bytes = 100
  expect store.cross(0) fails Trouble { .. }
  Fs.free_bytes = 1_000_000
  expect Fs.files["rice.json"] == two_founders and store.cross(0) == "#2"
}

// Sets a cross's number aside, as another copy does before it writes the register.
fn set_aside(number: Int) {
  advance_tally("rice.json", [Serial { source: none, number }], Tally { highest_issued: 0 })
}

test "a number that another copy has just set aside isn't taken too" {
  set_aside(1)
  expect set_aside(1) fails Trouble { .. }
  expect read_tally("rice.json").highest_issued == 1
}

test "removing the tally starts the numbering afresh, but only at the next start" {
  set_aside(7)
  var store = Store.open("rice.json")
  io.remove("rice.json.issued")
  is_restarted = each(false, true)
  if is_restarted { store = Store.open("rice.json") }
  expect store.cross(0) == if is_restarted { "#1" } else { "#8" }
}

test "a tally that's behind the register doesn't lower its count" {
  set_aside(2)
  edit_by_hand(`"last_number":0`, `"last_number":5`)
  var store = Store.open("rice.json")
  expect store.cross(0) == "#6" and read_tally("rice.json").highest_issued == 6
}

test "a tally that has used every number refuses a new cross" {
  set_aside(Int.max_value())
  var store = Store.open("rice.json")
  expect store.cross(0) fails Refusal.out_of_numbers
}

// Saves the selections that have these names, in one change.
fn Store.save_named(edit self, selections: Str) {
  _ = @change((edit register) => {
    select(edit register, selections)
    0
  })
}

// The rows are A, B and #1, and there's no tally.
fn with_one_cross() -> Text {
  two_founders.replace(":0", ":1").replace("]}", ",{row_of_cross}]}")
}

fn open_one_cross() -> Store {
  io.save("rice.json", with_one_cross())
  Store.open("rice.json")
}

test "the tally has the highest number under each source, and a new cross leaves those there" {
  var store = open_one_cross()
  store.save_named("#1-B")
  expect not Fs.files.has("rice.json.issued")
  store.save_named("#1-1 #1-2")
  store.save_named("#1-B-1")
  expect store.cross(0) == "#2"
  expect Fs.files["rice.json.issued"] == `{"highest_issued":2,"selections":{"#1":2,"#1-B":1}}`
}

test "a batch is refused whole if a backup lost one of its numbers, even once the tally is gone" {
  var store = open_one_cross()
  store.save_named("#1-1 #1-2")
  store = open_one_cross()
  if each(false, true) { io.remove("rice.json.issued") }
  expect store.save_named("#1-2 #1-3") fails Trouble { .. }
  expect Fs.files["rice.json"] == with_one_cross()

  store.save_named("#1-B #1-B-1")
  expect read_tally("rice.json").highest("#1") == 2
}

test "the next number of either kind protects all those that a script wrote" {
  io.save("rice.json", with_one_cross())
  edit_by_hand("]}", `,{"type":"plant","from":"#1","number":7}]}`)
  var store = Store.open("rice.json")
  if each(false, true) { _ = store.cross(0) } else { store.save_named("#1-7-1") }
  issued = read_tally("rice.json")
  expect issued.highest("#1") == 7 and issued.highest_issued == store.register.last_number
}

test "a tally from before there were selections still counts, and a batch doesn't lower it" {
  io.save("rice.json.issued", `{"highest_issued":7}`)
  var store = open_one_cross()
  store.save_named("#1-1")
  expect store.register.last_number == 1
  store = open_one_cross()
  expect store.cross(0) == "#8"
}

test "a tally that spells a source in another way, or has it twice, is damaged" {
  sources = each(`"#1-b":2`, `"1":2`, `"#1":-2`, `"#1":5,"#1":2`)
  io.save("rice.json.issued", "\{\"highest_issued\":1,\"selections\":\{{sources}}}")
  expect read_tally("rice.json") fails Trouble { .. }
}

test "nothing is saved over a file that has lost a plant or a bulk" {
  var store = open_one_cross()
  store.save_named("#1-1 #1-B")
  (from, to) =
    each((`"from":"#1","number":1`, `"from":"#1","number":2`), (`"bulk"`, `"plant","number":2`))
  edit_by_hand(from, to)
  expect store.cross(0) fails Trouble { message: "the file has lost records since it was opened" }
}

// Opens the register by its own name, or by a symbolic link in another folder.
fn open_by(is_linked: Bool) -> Store {
  Store.open(if is_linked { "desk/link.json" } else { "rice.json" })
}

// Each Bool says which of two copies it's about: the one that uses the link, or the other.
type Event = cross(Bool) | restart(Bool) | back_up | put_back(u8) | start_empty

test "whatever is done to the file, each number that's issued is the next above all before it" (
  events: List<Event>,
) {
  io.make_folders("desk")
  file_details.make_symlink("../rice.json", "desk/link.json")
  var copies = [open_by(false), open_by(true)], issued = 0
  var backups: List<List<u8>> = [io.read("rice.json")]
  for event in events.first_items(12) + [:restart(false), :cross(false)] {
    match event {
      :cross(is_linked) => {
        edit store = copies[if is_linked { 1 } else { 0 }]
        is_current = store.contents.value == io.read("rice.json")
        name = store.cross(0) catch _ {
          expect not is_current
          continue
        }

        issued += 1
        expect name == "#{issued}"
      }
      :restart(is_linked) => copies[if is_linked { 1 } else { 0 }] = open_by(is_linked)
      :back_up => backups.push(io.read("rice.json"))
      :put_back(choice) => io.save("rice.json", backups[choice % backups.size])
      :start_empty => {
        io.remove("rice.json")
        var fresh = open_by(true)
        for name in ["A", "B"] {
          _ = fresh.change((edit register) => register.add_line(Line { name }, :founder))
        }
      }
    }
  }
}

// Makes three tries at registering a cross, each of which may be stopped by a fault or another
// copy.
fn register_some(seed: Id) {
  var store = Store.open("rice.json") catch _ { return }
  for _ in 0..3 {
    name = store.cross(seed) catch _ { continue }
    Notebook.write(Note { name, origin: :bred(seed, 1 - seed) })
  }
}

test "copies that save at the same time lose no cross and share no number"
    with Notebook = Paper {} {
  _ = simulate(() => tasks.map([0, 1], 2, seed => register_some(Id(seed))))
  Disk.restart(Sim.below(9))
  expect_all_kept(Notebook.notes, Store.open("rice.json").register)
}

test "a number that was issued outlasts crashes and a power cut" with Notebook = Paper {} {
  simulate(() => sim.with_crashes(() => register_some(0)))
  Disk.restart(Sim.below(9))
  expect_all_kept(Notebook.notes, Store.open("rice.json").register)
}

test "after crashes, a power cut and an old backup, no number that could be seen is issued again"
    with Notebook = Paper {} {
  simulate(() => sim.with_crashes(() => register_some(0)))
  Disk.restart(Sim.below(9))

  // A save that seemed to fail may have left its cross in the file, to be seen at the next start.
  highest_seen = Store.open("rice.json").register.last_number
  io.update("rice.json", _ => copy two_founders.bytes)
  var store = Store.open("rice.json")
  name = store.cross(0)
  expect store.register.last_number > highest_seen
  expect Notebook.notes.all(note => note.name != name)
}
