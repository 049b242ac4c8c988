// Family trees for other modules' tests.
import time { Date }
import ./lineage { Lineage, Origin }
import ./names { Id }
import ./register { Line, Number, Pair, Register }

// Numbers choose among the plants that there are so far.
pub type Step =
  | founder
  | cross(u8, u8)
  | half_known(u8, Bool)
  | unknown
  | selection(u8)
  | correct(u8, u8, u8)

pub fn lineage_of(origins: [Origin]) -> Lineage {
  var made = Lineage.new()
  for origin in origins { made.add(origin) }
  made
}

// Returns a tree of at most 14 plants, since the tests' models follow every path through it.
pub fn generated(steps: [Step]) -> Lineage {
  var made = lineage_of([:founder, :founder])
  for step in steps.first_items(12) {
    count = made.origins.size
    match step {
      :founder => made.add(:founder)
      :cross(seed, pollen) => made.add(:bred(pick(seed, count), pick(pollen, count)))
      :half_known(seed, true) => made.add(:bred(pick(seed, count), none))
      :half_known(pollen, false) => made.add(:bred(none, pick(pollen, count)))
      :unknown => made.add(:bred(none, none))
      :selection(source) => made.add(:selected(pick(source, count)))
      :correct(plant, seed, pollen) => {
        made.correct(pick(plant, count), :bred(pick(seed, count), pick(pollen, count))) catch _ {}
      }
    }
  }

  made
}

// Small numbers, which are generated most, pick recent plants, and so make deep trees.
pub fn pick(choice: u8, count: Size) -> Id { count - 1 - Int(choice) % count }

pub const day = Date { year: 2027, month: 1, day: 7 }

pub fn pair_in(register: Register, seed: Str, pollen: Str) -> Pair {
  Pair { seed: register.resolve(seed), pollen: register.resolve(pollen) }
}

// Enters the selections that have these names, such as "#1-2 #1-2-B".
pub fn select(edit register: Register, selections: Str) {
  for name in selections.words() {
    (source, some(last)) = name.cut_last('-') else panic("{name} has no source")
    _ = register.add_selection(register.resolve(source), last.to_int().map(n => Number(n)))
  }
}

// Returns a register of the founders A to D, and these crosses, such as "A B, #1 C".
pub fn crossed(crosses: Str) -> Register {
  var made = Register.new()
  for name in ["A", "B", "C", "D"] { _ = made.add_line(Line { name }, :founder) }
  for cross in crosses.split(',') {
    if cross.words().list() is [seed, pollen] {
      _ = made.add_cross(pair_in(made, seed, pollen), day)
    }
  }

  made
}
