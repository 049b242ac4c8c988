// The tally is a small file beside the register, with the highest cross number that has been set
// aside for it. It outlasts the register's own count when an old backup is put back.
import json { Json }

data Saved { highest_issued: Issued }
Saved is Json { is_saved = true }

type Issued = Int where it >= 0

pub type Problem = damaged | taken

// A missing tally remembers nothing.
pub fn highest(contents: [u8]?) -> Int {
  claim every saved: Saved {
    if contents is some(bytes) and json.spells(bytes, saved) {
      succeeds and result == saved.highest_issued
    }
  }

  saved = json.decode_saved<Saved>(contents else return 0) catch _ { fail Problem.damaged }
  saved.highest_issued
}

// Returns the tally with the numbers above `after` set aside, up to `last`.
pub fn advanced(contents: [u8]?, after: Int, last: Int) -> List<u8> {
  require 0 <= after <= last

  // **No number is set aside twice.**
  claim succeeds == (highest(contents) returns had and had <= after)
  claim if succeeds { json.spells(result, Saved { highest_issued: last }) }

  if highest(contents) > after { fail Problem.taken }
  json.encode(Saved { highest_issued: last }).into_bytes()
}
