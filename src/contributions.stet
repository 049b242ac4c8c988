// How much of a plant's genome is expected to come from each founding variety.
//
// Going back n generations, a plant has 2^n lines of descent, which are all equally likely for any
// one gene. So a founder's share is the number of lines that end at it, out of 2^n.
import big { Nat, power }
import ./fraction { Fraction }
import ./lineage { Lineage }
import ./names { Id }

pub data Share { founder: Id, lines: Nat }

pub type Contributions {
  // The largest comes first.
  pub readonly founders: List<Share>,
  pub readonly unknown_lines: Nat,
  pub readonly generations: Size,
}
  // **The shares add up to exactly one.**
  claim @founders.sum(share => share.lines.value()) + @unknown_lines.value()
    == power(2, @generations)

pub fn Contributions.fraction(self, lines: Nat) -> Fraction { Fraction.new(lines, @generations) }

// For each plant, how many lines of descent have reached it. The key none is an unknown parent.
type Tally = Map<Id?, Nat>

spec fn total(tally: Tally) -> Int { tally.values().sum(lines => lines.value()) }

// Returns the contributions to a plant that has these parents.
pub fn Contributions.of(tree: Lineage, seed: Id?, pollen: Id?) -> Contributions {
  // Nothing unknown, and no plant that has parents, is passed off as a founder.
  claim every share in result.founders {
    share.founder < tree.origins.size and tree.origins[share.founder] is :founder
  }

  var tally = Tally(), generations: Size = 1
  count_in(edit tally, seed, Nat.from_u64(1))
  count_in(edit tally, pollen, Nat.from_u64(1))
  while not tally.all((plant, _) => is_end(tree, plant)) {
    invariant total(tally) == power(2, generations)

    tally = generation_before(tree, tally)
    generations += 1
  }

  var founders = List<Share>(), unknown_lines = Nat.zero()
  ends = tally.entry_list()
  for at, end in ends {
    invariant founders.sum(share => share.lines.value()) + unknown_lines.value()
      == ends[..at].sum(entry => entry.value.value())

    if end.key is some(founder) {
      founders.push(Share { founder, lines: end.value })
    } else {
      unknown_lines = unknown_lines.add(end.value)
    }
  }

  founders.sort_with((a, b) => a.lines.compare(b.lines) > 0)
  Contributions { founders, unknown_lines, generations }
}

fn is_end(tree: Lineage, plant: Id?) -> Bool {
  id = plant else return true
  id < tree.origins.size and tree.origins[id] is :founder
}

fn generation_before(tree: Lineage, tally: Tally) -> Tally {
  claim total(result) == 2 * total(tally)

  var earlier = Tally()
  for plant, lines in tally {
    (seed, pollen) = both_sides(tree, plant)
    count_in(edit earlier, seed, lines)
    count_in(edit earlier, pollen, lines)
  }

  earlier
}

// A selection has one plant on both sides. A line that has reached its end stays there.
fn both_sides(tree: Lineage, plant: Id?) -> (Id?, Id?) {
  match tree.origins[plant else return (none, none)] {
    :founder => (plant, plant)
    :selected(source) => (source, source)
    :bred(seed, pollen) => (seed, pollen)
  }
}

fn count_in(edit tally: Tally, plant: Id?, lines: Nat) {
  claim total(tally) == total(old tally) + lines.value()

  tally[plant] = if tally.get(plant) is some(had) { had.add(lines) } else { lines }
}
