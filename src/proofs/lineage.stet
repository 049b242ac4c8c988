// Lemmas about which plants descend from which.
part of lineage

proof fn chain_descends(tree: Lineage, chain: [Id]) {
  require chain.size > 0, tree.is_descent(chain)
  claim tree.descends(chain[0], chain[chain.size - 1])

  if chain.size > 1 { chain_descends(tree, chain[1..]) }
}

proof fn ancestors_stay_inside(tree: Lineage, plants: Set<Id>, plant: Id, outsider: Id) {
  require tree.is_closed(plants), plants.has(plant), not plants.has(outsider)
  claim not tree.descends(plant, outsider)
  decreases tree.height(plant)

  if plant >= tree.origins.size { return }
  prove every parent in 0..tree.origins.size {
    if tree.origins[plant].has_parent(parent) { not tree.descends(parent, outsider) }
  } by {
    ancestors_stay_inside(tree, plants, parent, outsider)
  }
}

// In such a list, a plant doesn't descend from one that only comes after it.
pub proof fn ancestors_come_first(tree: Lineage, plants: [Id], at: Int, later: Id) {
  require tree.has_parents_first(plants), 0 <= at < plants.size
  require every before in 0..=at { plants[before] != later }
  claim not tree.descends(plants[at], later)
  decreases at

  prove every before in 0..at { not tree.descends(plants[before], later) } by {
    ancestors_come_first(tree, plants, before, later)
  }
}

// Whether it has some of another's parents, and founders in place of the rest.
spec fn Lineage.is_part_of(self, whole: Lineage) -> Bool {
  @origins.size == whole.origins.size
    and every id, origin in @origins { origin is :founder or origin == whole.origins[id] }
}

proof fn no_loop_in_part(whole: Lineage, part: Lineage, plant: Id) {
  require part.is_part_of(whole), plant < whole.origins.size
  claim not part.would_loop(plant, whole.origins[plant])

  prove every parent in 0..whole.origins.size {
    if whole.origins[plant].has_parent(parent) { not part.descends(parent, plant) }
  } by {
    ancestors_are_lower(whole, part, parent, plant)
  }
}

proof fn ancestors_are_lower(whole: Lineage, part: Lineage, plant: Id, higher: Id) {
  require part.is_part_of(whole), whole.height(plant) < whole.height(higher)
  claim not part.descends(plant, higher)
  decreases whole.height(plant)

  if plant >= part.origins.size { return }
  prove every parent in 0..part.origins.size {
    if part.origins[plant].has_parent(parent) { not part.descends(parent, higher) }
  } by {
    ancestors_are_lower(whole, part, parent, higher)
  }
}
