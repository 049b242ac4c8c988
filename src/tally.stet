// The tally is a small file beside the register, with the highest numbers that have been set aside
// for it: one for crosses, and one for each source of numbered plants. It outlasts the register's
// own rows when an old backup is put back.
import json { Json }
import ./names
import ./register { Register, Serial }

pub data Tally { highest_issued: Issued, selections: Map<Source, Issued> = Map() }
Tally is Json { is_saved = true }

type Issued = Int where it >= 0

// Any other spelling, in a tally that's mended by hand, would protect nothing.
type Source = Text where names.is_numbered(it)

pub type Problem = damaged | taken

// A missing tally remembers nothing.
pub fn read(contents: [u8]?) -> Tally {
  claim every saved: Tally {
    if contents is some(bytes) and json.spells(bytes, saved) { succeeds and result == saved }
  }

  bytes = contents else return Tally { highest_issued: 0 }
  json.decode_saved<Tally>(bytes) catch _ { fail Problem.damaged }
}

// Returns the highest number under a source, or of a cross if that's none.
pub fn Tally.highest(self, source: Text?) -> Int {
  @selections.get(source else return @highest_issued) else 0
}

pub fn Tally.covers(self, serial: Serial) -> Bool { serial.number <= @highest(serial.source) }

fn Tally.raise(edit self, serial: Serial) {
  claim every source: Text? {
    @highest(source)
      == max((old self).highest(source), if source == serial.source { serial.number } else { 0 })
  }

  if @covers(serial) { return }
  if serial.source is some(source) {
    // allow(slow-guard): it only reads one name.
    @selections[source] = serial.number
  } else {
    @highest_issued = serial.number
  }
}

pub fn Tally.merge(edit self, other: Tally) {
  claim every source: Text? {
    @highest(source) == max((old self).highest(source), other.highest(source))
  }

  @raise(Serial { source: none, number: other.highest_issued })
  for source, number in other.selections {
    invariant every each: Text? {
      is_done = each is none or each is some(name) and not _rest.has(name)
      @highest(each) == max((old self).highest(each), if is_done { other.highest(each) } else { 0 })
    }

    @raise(Serial { source, number })
  }
}

// Takes in the numbers that a register has, which a script may have written.
pub fn Tally.count(edit self, register: Register) {
  claim every source: Text? { @highest(source) >= (old self).highest(source) }
  claim @highest_issued == max(old @highest_issued, register.last_number)
  claim every plant in register.plants {
    if plant.serial() is some(serial) { @covers(serial) }
  }

  @raise(Serial { source: none, number: register.last_number })
  for plant in register.plants { @raise(plant.serial() else continue) }
}

// Returns the tally with the fresh numbers set aside. It also takes in those that are known to have
// been issued, in case it has lost them.
fn Tally.with_fresh(self, fresh: [Serial], known: Tally) -> Tally {
  // **No number is set aside twice,** and none is forgotten.
  claim succeeds == every serial in fresh { not @covers(serial) and not known.covers(serial) }
  claim if succeeds {
    (every serial in fresh { result.covers(serial) }) and every source: Text? {
      result.highest(source) >= max(@highest(source), known.highest(source))
    }
  }

  // Nor does it skip any more than that.
  claim if succeeds {
    every source: Text? {
      result.highest(source) == max(@highest(source), known.highest(source))
        or fresh.has(Serial { source, number: result.highest(source) })
    }
  }

  var next = copy self
  next.merge(known)
  if fresh.any(serial => next.covers(serial)) { fail Problem.taken }
  for serial in fresh { next.raise(serial) }
  next
}

// Does the same to the file's contents.
pub fn advanced(contents: [u8]?, fresh: [Serial], known: Tally) -> List<u8> {
  claim succeeds == (read(contents) returns had and had.with_fresh(fresh, known) succeeds)
  claim if succeeds {
    read(contents) returns had
      and had.with_fresh(fresh, known) returns next
      and json.spells(result, next)
  }

  json.encode(read(contents).with_fresh(fresh, known)).into_bytes()
}
