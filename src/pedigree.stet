// Writes a cross's ancestry in Purdy's notation, with the seed parent on the left:
//
//     A/B           A × B
//     A/B//C        (A × B) × C, and later crosses are /3/, /4/ and so on
//     A*2/B         A × (A × B)
//     A/3*B         ((A × B) × B) × B
//     A/B*2//C      (A × B) × ((A × B) × C), since a dose is for its whole side of the mark
//
// A line is written by its name, and a cross is written out. A numbered selection is written as the
// cross that it came from. The * is only used while the recurrent parent stays on one side, so two
// family trees are only written alike if they differ in nothing but their steps of selection.
import ./names { Id }
import ./register { Pair, Register }

// Crossing F1s with each other doubles a pedigree's length in each generation. So a parent whose
// pedigree has more characters than this goes by its own name or number.
const max_parent_chars = 60

// `level` counts the crosses on the longest way down, so it's 0 for a plain name.
data Side { text: Text, level: Int = 0, doses: Int = 1 }

data Written { seed: Side, pollen: Side }

fn Written.level(self) -> Int { max(@seed.level, @pollen.level) + 1 }

fn Written.text(self) -> Text {
  slash = match @level() {
    1 => "/"
    2 => "//"
    level => "/{level}/"
  }

  seed_doses = if @seed.doses > 1 { "*{@seed.doses}" } else { "" }
  pollen_doses = if @pollen.doses > 1 { "{@pollen.doses}*" } else { "" }
  "{@seed.text}{seed_doses}{slash}{pollen_doses}{@pollen.text}"
}

pub fn write(register: Register, pair: Pair) -> Text { write_all(register, [pair])[0] }

// Each ancestor is visited once, however many of the pairs go back to it.
pub fn write_all(register: Register, pairs: [Pair]) -> List<Text> {
  var crosses = Map<Id, Written>()
  for id in register.lineage.with_ancestors(pairs.flat_map(pair => pair.origin().parents())) {
    if register.cross_parents(id) is some(parents) {
      crosses[id] = join(register, crosses, parents)
    } else if register.plants[id].kind is :selection(_) {
      :selected(source) = register.origin(id) else panic("a selection has a source")
      if crosses.get(source) is some(written) { crosses[id] = written }
    }
  }

  pairs.map(pair => {
    var written = join(register, crosses, pair)

    // If both parents were written alike, the reversed pairing wouldn't have a pedigree of its own.
    if written.seed == written.pollen { written.pollen = named(register, pair.pollen) }
    written.text()
  })
}

// `crosses` has each ancestor that isn't a line, with the cross that it is or was selected from. A
// dose is added to that cross however long it is, since it adds only a few characters.
fn join(register: Register, crosses: Map<Id, Written>, pair: Pair) -> Written {
  seed = side(register, crosses, pair.seed)
  pollen = side(register, crosses, pair.pollen)
  if crosses.get(pair.pollen) is some(earlier) and recurs(seed, earlier.seed, earlier.pollen) {
    return Written { ..earlier, seed: Side { ..seed, doses: earlier.seed.doses + 1 } }
  }

  if crosses.get(pair.seed) is some(earlier) and recurs(pollen, earlier.pollen, earlier.seed) {
    return Written { ..earlier, pollen: Side { ..pollen, doses: earlier.pollen.doses + 1 } }
  }

  Written { seed, pollen }
}

fn side(register: Register, crosses: Map<Id, Written>, parent: Id) -> Side {
  written = crosses.get(parent) else return named(register, parent)
  text = written.text()
  if text.char_count() > max_parent_chars { return named(register, parent) }
  Side { text, level: written.level() }
}

fn named(register: Register, parent: Id) -> Side {
  Side { text: quoted_if_needed(register.name(parent)) }
}

// Between slashes, a line called 3 would read as the mark /3/. No mark has three digits, so 9311 is
// left as it is. A name that has those quotes already gets another pair.
fn quoted_if_needed(name: Str) -> Text {
  bare = name.trim_chars("\"")
  if bare.size <= 2 and bare.bytes.all(byte => byte.is_digit()) { "\"{name}\"" } else { name }
}

// Doses on both sides wouldn't say which parent was used last.
fn recurs(parent: Side, same_side: Side, other_side: Side) -> Bool {
  parent.text == same_side.text and other_side.doses == 1
}
