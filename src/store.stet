// Keeps the register in its file. A change only counts once it's on the disk.
import io
import ./names { Id }
import ./register { Refusal, Register }
import ./register_file

pub type Store {
  pub readonly path: Path,
  pub readonly register: Frozen<Register>,
  // What the file held when it was last read or written, or none if there was no file.
  contents: Frozen<List<u8>?>,
}

// Something else has changed the file, and the store now has what it holds.
pub data Reloaded {}

pub data Trouble { message: Text }

// A file that's missing is made at the first change.
pub fn Store.open(path: Path) -> Store {
  contents: List<u8>? = io.read(path) catch e {
    if e.reason is not :missing { fail Trouble { message: "{e}" } }
    none
  }

  Store { path, register: Frozen.of(read(contents)), contents: Frozen.of(contents) }
}

fn read(contents: List<u8>?) -> Register {
  register_file.decode(contents else return Register.new()) catch invalid {
    fail Trouble { message: "the file isn't a valid register: {invalid.reason}" }
  }
}

// The screen is frozen while this program waits for another copy to finish saving.
const time_to_wait = 10s

data Stale { contents: List<u8>? }

// Applies a change and saves it, or else fails and leaves the register as it was. If the file has
// changed meanwhile, this only reloads it, so that the user can see a repeat that someone else has
// just registered, and can't undo their correction without knowing.
pub fn Store.change(edit self, apply: pure fn(edit Register) -> Id fails Refusal) -> Id {
  var changed = copy @register.value
  id = apply(edit changed)
  contents = register_file.encode(changed).into_bytes()
  io.update(@path, wait: time_to_wait, found => {
    if found != @contents.value { fail Stale { contents: found.map(bytes => copy bytes) } }
    contents
  }) catch e {
    match e {
      io.Error(reason) => fail Trouble { message: "{reason}" }
      Stale(stale) => {
        @reload(stale.contents)
        fail Reloaded {}
      }
    }
  }

  @register = Frozen.of(changed)
  @contents = Frozen.of(contents)
  id
}

fn Store.reload(edit self, take contents: List<u8>?) {
  found = read(contents)

  // Going on from an older copy of the file would issue its missing numbers again.
  if found.last_number < @register.last_number or found.plants.size < @register.plants.size {
    fail Trouble { message: "the file has lost records since it was opened" }
  }

  @register = Frozen.of(found)
  @contents = Frozen.of(contents)
}
