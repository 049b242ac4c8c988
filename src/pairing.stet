// Recognizes a pairing that has been made before, or that goes back to an earlier parent.
import ./lineage { Lineage, Origin }
import ./names { Id }
import ./register { Cross, Pair, Register }

// Returns the lines and crosses that have these parents in these roles, apart from `except`.
pub fn repeats(register: Register, pair: Pair, except: Id?) -> List<Id> {
  claim every id: Id {
    result.has(id)
      == (id < register.plants.size
        and except != id
        and register.lineage.origins[id] == Origin.bred(pair.seed, pair.pollen))
  }

  var found = List<Id>()
  for id, origin in register.lineage.origins {
    if except != id and origin == pair.origin() { found.push(id) }
  }

  found
}

pub fn reversals(register: Register, pair: Pair, except: Id?) -> List<Id> {
  claim every id: Id {
    result.has(id)
      == (id < register.plants.size
        and except != id
        and register.lineage.origins[id] == Origin.bred(pair.pollen, pair.seed))
  }

  repeats(register, Pair { seed: pair.pollen, pollen: pair.seed }, except)
}

// Returns the cross with the latest date among these parents and their ancestors. If several were
// made on that day, it's the one with the highest number.
pub fn latest_ancestor(register: Register, pair: Pair) -> Cross? {
  // No ancestor was made later, however far back it is.
  claim every id, plant in register.plants {
    if plant.kind is :cross(cross)
        and (register.lineage.descends(pair.seed, id)
          or register.lineage.descends(pair.pollen, id)) {
      result is some(latest) and latest.date >= cross.date
    }
  }

  ancestors = register.lineage.ancestors(pair.origin())

  // The list has the parents of all its members, so none of them descends from a plant outside it.
  prove every id: Id {
    every at in 0..ancestors.size {
      if not ancestors.has(id) { not register.lineage.descends(ancestors[at], id) }
    }
  } by {
    // This is by induction along the list, in which parents come first.
    lineage.ancestors_come_first(register.lineage, ancestors, at, id)
  }

  crosses =
    ancestors.filter_map(id => if register.plants[id].kind is :cross(cross) { cross } else { none })
  crosses.max_by(cross => (cross.date, cross.number))
}

pub type CrossBack =
  // `times` is 1 for the first backcross, the BC1.
  | backcross(recurrent: Id, times: Int)
  // The chain runs from one parent back to the other.
  | to_ancestor(chain: List<Id>)

pub fn cross_back(tree: Lineage, pair: Pair) -> CrossBack? {
  back_to(tree, pair.pollen, pair.seed) else back_to(tree, pair.seed, pair.pollen)
}

fn back_to(tree: Lineage, earlier: Id, later: Id) -> CrossBack? {
  chain = try tree.descent(later, earlier)
  times = times_crossed(tree, earlier, later)
  if times > 0 { :backcross(earlier, times) } else { :to_ancestor(chain) }
}

// Counts the crosses in a row, going back from a plant, that had this parent. Selfing between
// them doesn't break the row, whether it's recorded as a selection or as one plant on both sides.
fn times_crossed(tree: Lineage, recurrent: Id, plant: Id) -> Int {
  var times = 0, next: Id? = plant
  while next is some(id) {
    match tree.origins[id] {
      :selected(source) => next = source
      :bred(seed, pollen) if seed == pollen => next = seed
      :bred(seed, pollen) if seed == recurrent or pollen == recurrent => {
        times += 1
        next = if seed == recurrent { pollen } else { seed }
      }
      :bred(_, _) | :founder => break
    }
  }

  times
}

// Returns the generation of the seed that a cross gives, such as F1 or BC2F1, or of what comes
// from selfing that so many times. Every tag needs this, so it doesn't search the family trees as
// `cross_back` does.
pub fn generation(tree: Lineage, pair: Pair, selfings: Int = 0) -> Text {
  filial = "F{selfings + 1}"
  times =
    max(times_crossed(tree, pair.pollen, pair.seed), times_crossed(tree, pair.seed, pair.pollen))
  if times > 0 { "BC{times}{filial}" } else { filial }
}
