// How much of a plant's genome is expected to come from each founding variety.
//
// Going back n generations, a plant has 2^n lines of descent, which are all equally likely for any
// one gene. So a founder's share is the number of lines that end at it, out of 2^n.
import big { Nat, power }
import ./fraction { Fraction }
import ./lineage { Lineage }
import ./names { Id }

pub data Share { founder: Id, lines: Nat }

pub type Contributions {
  // The largest comes first.
  pub readonly founders: List<Share>,
  pub readonly unknown_lines: Nat,
  pub readonly generations: Size,
}
  // **The shares add up to exactly one.**
  claim @founders.sum(share => share.lines.value()) + @unknown_lines.value()
    == power(2, @generations)

pub fn Contributions.fraction(self, lines: Nat) -> Fraction {
  claim result.numerator.value() * power(2, @generations)
    == lines.value() * power(2, result.halvings)

  Fraction.new(lines, @generations)
}

// The lines of descent that end at a founder, or at an unknown parent if `source` is none.
pub spec fn Contributions.lines_from(self, source: Id?) -> Int {
  if source is none { return @unknown_lines.value() }
  @founders.sum(share => if source == share.founder { share.lines.value() } else { 0 })
}

// The textbook's rule, in parts out of 2^depth. A founder is wholly itself, a selection has the
// shares of its source, and any other plant has the mean of its two parents' shares. Ancestry
// that's more than `depth` generations back is left out.
pub spec fn share_of(tree: Lineage, plant: Id?, source: Id?, depth: Int) -> Int {
  decreases depth

  id = plant else return if source is none { power(2, depth) } else { 0 }
  if id >= tree.origins.size { return 0 }
  match tree.origins[id] {
    :founder => if source == id { power(2, depth) } else { 0 }
    :selected(parent) => if depth <= 0 { 0 } else { 2 * share_of(tree, parent, source, depth - 1) }
    :bred(seed, pollen) => if depth <= 0 {
      0
    } else {
      share_of(tree, seed, source, depth - 1) + share_of(tree, pollen, source, depth - 1)
    }
  }
}

// For each plant, how many lines of descent have reached it. The key none is an unknown parent.
type LineCounts = Map<Id?, Nat>

spec fn total(counts: LineCounts) -> Int { counts.values().sum(lines => lines.value()) }

// The source's share of all the plants that have been reached, each counted once for each of its
// lines.
spec fn weigh(tree: Lineage, counts: LineCounts, source: Id?, depth: Int) -> Int {
  counts.entry_list().sum(entry => entry.value.value() * share_of(tree, entry.key, source, depth))
}

// Returns the contributions to a plant that has these parents.
pub fn Contributions.of(tree: Lineage, seed: Id?, pollen: Id?) -> Contributions {
  // Nothing unknown, and no plant that has parents, is passed off as a founder.
  claim every share in result.founders {
    share.founder < tree.origins.size and tree.origins[share.founder] is :founder
  }

  // **Each founder, and unknown ancestry, has the mean of its shares in the two parents.** Since
  // the shares add up to one, no ancestry is further back than this depth.
  claim every source: Id? {
    depth = result.generations - 1
    result.lines_from(source)
      == share_of(tree, seed, source, depth) + share_of(tree, pollen, source, depth)
  }

  // No founder's share is split between two rows.
  claim every id: Id { result.founders.count(share => share.founder == id) <= 1 }

  var counts = LineCounts(), generations: Size = 1
  count_in(edit counts, seed, Nat.from_u64(1))
  count_in(edit counts, pollen, Nat.from_u64(1))
  while not counts.all((plant, _) => is_end(tree, plant)) {
    invariant total(counts) == power(2, generations)
    invariant generations >= 1

    // Going back a generation doesn't change any source's share of the whole.
    invariant every source: Id? {
      every depth: Size {
        if depth >= generations {
          weigh(tree, counts, source, depth - generations)
            == share_of(tree, seed, source, depth - 1) + share_of(tree, pollen, source, depth - 1)
        }
      }
    }

    counts = generation_before(tree, counts)
    generations += 1
  }

  var founders = List<Share>(), unknown_lines = Nat.zero()
  ends = counts.entry_list()
  for at, end in ends {
    invariant founders.sum(share => share.lines.value()) + unknown_lines.value()
      == ends[..at].sum(entry => entry.value.value())
    invariant every id: Id { founders.count(share => share.founder == id) <= 1 }
    invariant every share in founders {
      any end_done in ends[..at] { end_done.key == share.founder }
    }

    invariant every source: Id? {
      (if source is none {
        unknown_lines.value()
      } else {
        founders.sum(share => if source == share.founder { share.lines.value() } else { 0 })
      }) == ends[..at].sum(entry => entry.value.value() * share_of(tree, entry.key, source, 0))
    }

    if end.key is some(founder) {
      founders.push(Share { founder, lines: end.value })
    } else {
      unknown_lines = unknown_lines.add(end.value)
    }
  }

  founders.sort_with((a, b) => a.lines.compare(b.lines) > 0)
  Contributions { founders, unknown_lines, generations }
}

fn is_end(tree: Lineage, plant: Id?) -> Bool {
  id = plant else return true
  id < tree.origins.size and tree.origins[id] is :founder
}

fn generation_before(tree: Lineage, counts: LineCounts) -> LineCounts {
  claim total(result) == 2 * total(counts)
  claim every source: Id? {
    every depth: Size {
      weigh(tree, result, source, depth) == weigh(tree, counts, source, depth + 1)
    }
  }

  var earlier = LineCounts()
  spec entries = counts.entry_list()
  spec var done = 0
  for plant, lines in counts {
    invariant 0 <= done <= entries.size and done == entries.size - _rest.size()
    invariant every source: Id? {
      every depth: Size {
        weigh(tree, earlier, source, depth) == entries[..done].sum(
          entry => entry.value.value() * share_of(tree, entry.key, source, depth + 1)
        )
      }
    }

    (seed, pollen) = both_sides(tree, plant)
    count_in(edit earlier, seed, lines)
    count_in(edit earlier, pollen, lines)
    spec done += 1
  }

  earlier
}

// A selection has one plant on both sides. A line that has reached its end stays there.
fn both_sides(tree: Lineage, plant: Id?) -> (Id?, Id?) {
  claim every source: Id? {
    every depth: Size {
      share_of(tree, plant, source, depth + 1)
        == share_of(tree, result.0, source, depth) + share_of(tree, result.1, source, depth)
    }
  }

  match tree.origins[plant else return (none, none)] {
    :founder => (plant, plant)
    :selected(source) => (source, source)
    :bred(seed, pollen) => (seed, pollen)
  }
}

fn count_in(edit counts: LineCounts, plant: Id?, lines: Nat) {
  claim total(counts) == total(old counts) + lines.value()
  claim every tree: Lineage {
    every source: Id? {
      every depth: Size {
        weigh(tree, counts, source, depth)
          == weigh(tree, old counts, source, depth)
            + lines.value() * share_of(tree, plant, source, depth)
      }
    }
  }

  counts[plant] = if counts.get(plant) is some(had) { had.add(lines) } else { lines }
}
