import io
import sim
import tasks
import ./families { day }
import ./notebook { Note, Notebook, Paper, expect_all_kept }
import ./register { Pair }
import ./samples { collection, disk_with }

with Fs, Disk, FileInfo, FileControl = disk_with(collection)

fn offer(store: Store, source: Str, amount: Str) -> Confirmation {
  var form = SelectionForm { source, amount }
  form.ask(store)
  form.confirmation else panic("it has asked")
}

// Saves a batch, and returns its names.
fn confirm(edit store: Store, asked: Confirmation) -> List<Text> {
  _ = store.change((edit register) => asked.batch.apply(edit register))
  asked.batch.names(store.register)
}

const sources: List<Text> = ["#1", "#1-B", "#1-1", "#2"]

// Each Bool says which of two copies it's about.
type Event =
  | plants(Bool, u8, u8)
  | bulk(Bool)
  | cross(Bool)
  | restart(Bool)
  | back_up
  | put_back(u8)

fn is_current(store: Store) -> Bool {
  saved = Store.open("rice.json") catch _ { return false }
  store.register.plants == saved.register.plants
    and store.register.last_number == saved.register.last_number
}

test "whatever is done to the file, a source's next number is the next above all before it" (
  events: List<Event>,
) {
  var copies = [Store.open("rice.json"), Store.open("rice.json")], issued = Map<Text, Int>()
  var backups: List<List<u8>> = [io.read("rice.json")]
  for event in events.first_items(12) + [:restart(false), :plants(false, 0, 0)] {
    match event {
      :plants(is_second, choice, more) => {
        edit store = copies[if is_second { 1 } else { 0 }]
        source = sources[choice % sources.size]
        if store.register.find(source) is none { continue }
        was_current = is_current(store)
        last = issued.get(source) else 0
        is_lost = last > 0 and store.register.find("{source}-{last}") is none
        count = Int(more) % 3 + 1
        asked = offer(store, source, "{count}")
        names = confirm(edit store, asked) catch _ {
          expect not was_current
          continue
        }

        expect names == List.filled_by(count, at => "{source}-{last + 1 + at}")
        expect (asked.notice is not none) == is_lost
        issued[source] = last + count
      }
      :bulk(is_second) => {
        edit store = copies[if is_second { 1 } else { 0 }]
        is_allowed = is_current(store) and store.register.find("#1-B") is none
        names = confirm(edit store, offer(store, "#1", "B")) catch _ { [] }
        expect names.has("#1-B") == is_allowed
      }
      :cross(is_second) => {
        edit store = copies[if is_second { 1 } else { 0 }]
        _ = store.change(
          (edit register) => register.add_cross(Pair { seed: 0, pollen: 1 }, day)
        ) catch _ {
          continue
        }
      }
      :restart(is_second) => copies[if is_second { 1 } else { 0 }] = Store.open("rice.json")
      :back_up => backups.push(io.read("rice.json"))
      :put_back(choice) => io.save("rice.json", backups[choice % backups.size])
    }
  }
}

// Makes two tries at a batch of three, each of which may be stopped by a fault or another copy.
fn select_some(source: Str) {
  var store = Store.open("rice.json") catch _ { return }
  for _ in 0..2 {
    names = confirm(edit store, offer(store, source, "3")) catch _ { continue }
    id = store.register.find(source) else panic("the sample has it")
    for name in names { Notebook.write(Note { name, origin: :selected(id) }) }
  }
}

// Cuts the power, checks what's left, and then puts the first backup back.
fn expect_whole_batches(issued: [Note]) {
  Disk.restart(Sim.below(9))
  saved = Store.open("rice.json").register
  expect_all_kept(issued, saved)
  expect saved.plants.count(plant => plant.kind is :selection(_)) % 3 == 0

  io.update("rice.json", _ => copy collection)
  var store = Store.open("rice.json")
  for source in ["#1", "#2"] {
    // A save that seemed to fail may have left its plants in the file, to be seen at the next
    // start.
    names = confirm(edit store, offer(store, source, "20"))
    expect names.all(name => saved.find(name) is none)
  }
}

test "copies that select at the same time lose no plant and share no number"
    with Notebook = Paper {} {
  other = each("#1", "#2")
  _ = simulate(() => tasks.map(["#1", other], 2, source => select_some(source)))
  expect_whole_batches(Notebook.notes)
}

test "a batch is whole or absent after crashes and a power cut, and its numbers aren't reissued"
    with Notebook = Paper {} {
  simulate(() => sim.with_crashes(() => select_some("#1")))
  expect_whole_batches(Notebook.notes)
}
