// How much ancestry two plants share. The measure is the coefficient of parentage: the chance that
// a gene from each of them, at the same place, is a copy of one ancestor's gene.
//
// This follows the two genes back together, always moving the one in the later plant, and adds up
// the chances that they meet. Founders and unknown parents are taken to be unrelated.
part walk, proofs/kinship

import big { power }
import ./fraction { Fraction }
import ./lineage { Lineage }
import ./malecot { Family }
import ./names { Id }
import ./register { Pair, Plant, Register }

pub type Makeup =
  // It has two copies of the same gene.
  | inbred
  // It has a gene from each of its parents, or two from the plant that was selfed to give it.
  | hybrid
  // It's many such plants, and each use of it takes a different one.
  | bulk

// The part of the coefficient for which this is the nearest ancestor that had the gene.
pub data Meeting { ancestor: Id, chance: Fraction }

// The meetings add up to the coefficient, and the largest comes first.
pub data Kinship { coefficient: Fraction, meetings: List<Meeting> }

// Whether these are the textbook's values for the two plants, with one meeting for each ancestor
// that they're related through.
pub spec fn Kinship.is_right(
  self,
  tree: Lineage,
  makeups: [Makeup],
  first: Id,
  second: Id,
) -> Bool {
  is_coefficient(@coefficient, Family { tree, makeups, through: none }, first, second)
    and every meeting in @meetings {
      is_coefficient(
        meeting.chance,
        Family { tree, makeups, through: meeting.ancestor },
        first,
        second,
      )
    }
    and every id: Id {
      times = @meetings.count(meeting => meeting.ancestor == id)
      times == 1
        or (times == 0 and Family { tree, makeups, through: id }.coefficient(first, second) == 0)
    }
}

spec fn is_coefficient(part: Fraction, family: Family, first: Id, second: Id) -> Bool {
  part.numerator.value() * family.whole()
    == family.coefficient(first, second) * power(2, part.halvings)
}

pub fn of_pair(register: Register, pair: Pair) -> Kinship {
  // **The shared ancestry is right for the family trees as they're recorded.**
  claim result.is_right(
    register.lineage,
    register.plants.map(plant => malecot.makeup_of(plant)),
    pair.seed,
    pair.pollen,
  )

  between(register.lineage, register.plants.map(plant => makeup(plant)), pair.seed, pair.pollen)
}

// A numbered selection's inbreeding is the chance that two genes from the plant that was selfed are
// copies of one. For a bulk, it's that of each of its plants.
pub fn inbreeding(register: Register, selection: Id) -> Fraction {
  claim register.lineage.origins[selection] is :selected(source)
    and is_coefficient(
      result,
      Family {
        tree: register.lineage,
        makeups: register.plants.map(plant => malecot.makeup_of(plant)),
        through: none,
      },
      source,
      source,
    )

  :selected(source) = register.origin(selection) else panic("a selection has a source")
  of_pair(register, Pair { seed: source, pollen: source }).coefficient
}

fn makeup(plant: Plant) -> Makeup {
  match plant.kind {
    :line(_) => :inbred
    :cross(_) | :selection(_) => if plant.is_bulk() { :bulk } else { :hybrid }
  }
}

// A bulk that's given twice stands for one plant of it.
fn between(tree: Lineage, makeups: [Makeup], first: Id, second: Id) -> Kinship {
  proved require makeups.size == tree.origins.size
  claim result.is_right(tree, makeups, first, second)

  var walk = Walk.new(tree.ancestors(:bred(first, second)))
  depth = walk.order.size
  spec order = walk.order
  prove every family: Family { walk.pending(family) == 0 }
  walk.add(first, second, Fraction.one())

  var coefficient = Fraction.zero(), meetings = List<Meeting>()
  for place in reverse 0..depth {
    invariant every later in place..depth { walk.chances[later].is_empty() }
    invariant coefficient.halvings <= depth
      and coefficient.parts(depth) == meetings.sum(met => met.chance.parts(depth))
    invariant every met in meetings {
      met.chance.halvings <= depth and order[place..].has(met.ancestor)
    }

    invariant every id: Id { meetings.count(met => met.ancestor == id) <= 1 }

    // What's been found, plus what's pending, is the whole coefficient.
    invariant every through: Id? {
      family = Family { tree, makeups, through }
      walk.pending(family) + meetings.sum(met => met.counted(family, depth)) * family.whole()
        == power(2, depth) * family.coefficient(first, second)
    }

    meeting = walk.leave(tree, makeups, place) else continue
    coefficient = coefficient.add(meeting.chance)
    meetings.push(meeting)
  }

  prove every family: Family { walk.pending(family) == 0 }
  proof from_parts(coefficient, depth, Family { tree, makeups, through: none }, first, second)
  prove every at, met in meetings {
    is_coefficient(met.chance, Family { tree, makeups, through: met.ancestor }, first, second)
  } by {
    family = Family { tree, makeups, through: met.ancestor }
    only_one_counts(meetings, at, family, depth)
    from_parts(met.chance, depth, family, first, second)
  }

  prove every id: Id {
    family = Family { tree, makeups, through: id }
    meetings.count(met => met.ancestor == id) > 0
      or (meetings.sum(met => met.counted(family, depth)) == 0
        and family.coefficient(first, second) == 0)
  }

  meetings.sort_with((a, b) => a.chance.is_above(b.chance))
  Kinship { coefficient, meetings }
}
