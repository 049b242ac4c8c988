// How much ancestry two plants share. The measure is the coefficient of parentage: the chance that
// a gene from each of them, at the same place, is a copy of one ancestor's gene.
//
// This follows the two genes back together, always moving the one in the later plant, and adds up
// the chances that they meet. Founders and unknown parents are taken to be unrelated.
import ./fraction { Fraction }
import ./lineage { Lineage }
import ./names { Id }

// The part of the coefficient for which this is the nearest ancestor that had the gene.
pub data Meeting { ancestor: Id, chance: Fraction }

// The meetings add up to the coefficient, and the largest comes first.
pub data Kinship { coefficient: Fraction, meetings: List<Meeting> }

// The chances that the two genes are in each pair of plants.
type Walk {
  // Each plant's place in an order that has parents before their offspring.
  places: Map<Id, Size>,
  // For the place of the later plant of a pair, the chance for each earlier one.
  chances: List<Map<Id, Fraction>>,
}

fn Walk.add(edit self, first: Id, second: Id, chance: Fraction) {
  (later, earlier) = if @place(first) >= @place(second) { (first, second) } else { (second, first) }
  edit sum = @chances[@place(later)].get_or_insert(earlier, Fraction.zero())
  sum = sum.add(chance)
}

fn Walk.place(self, id: Id) -> Size { @places.get(id) else panic("only ancestors are visited") }

// An inbred plant has two copies of the same gene. Any other has one from each parent.
pub fn between(tree: Lineage, first: Id, second: Id, is_inbred: fn(Id) -> Bool) -> Kinship {
  order = tree.ancestors(:bred(first, second))
  var walk = Walk { places: Map(), chances: List.filled(order.size, Map<Id, Fraction>()) }
  for place, id in order { walk.places[id] = place }
  walk.add(first, second, Fraction.one())

  var coefficient = Fraction.zero(), meetings = List<Meeting>()
  for place, plant in reverse order {
    origin = tree.origins[plant]
    for other, chance in replace(edit walk.chances[place], Map()) {
      if other != plant {
        passed = if origin is :selected(_) { chance } else { chance.half() }
        for parent in origin.parents() { walk.add(parent, other, passed) }
        continue
      }

      // Both genes are in this plant. Unless it's inbred, half the time they're its two different
      // copies, which lead on to its two parents.
      met = if is_inbred(plant) { chance } else { chance.half() }
      coefficient = coefficient.add(met)
      meetings.push(Meeting { ancestor: plant, chance: met })
      if not is_inbred(plant) and origin is :bred(some(seed), some(pollen)) {
        walk.add(seed, pollen, met)
      }
    }
  }

  meetings.sort_with((a, b) => a.chance.is_above(b.chance))
  Kinship { coefficient, meetings }
}
