// Where a breeder writes down each name that's issued, for simulations of crashes and of copies
// that save at the same time. It outlasts a crash.
import ./lineage { Origin }
import ./register { Register }

pub data Note { name: Text, origin: Origin }

pub port Notebook {
  write(note: Note)
}

pub shared type Paper { pub notes: List<Note> = [] }

pub Paper is Notebook {
  fn write(edit self, note: Note) { @notes.push(note) }
}

// Each name has to have been issued once, and to be in the register with the same parents.
pub fn expect_all_kept(notes: [Note], saved: Register) {
  for note in notes {
    expect notes.count(other => other.name == note.name) == 1
    expect saved.origin(saved.resolve(note.name)) == note.origin
  }
}
