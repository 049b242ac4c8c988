// Which plants came from which. Names and numbers are kept elsewhere, so that only this small
// module can change a parent.
part proofs/lineage

import ./names { Id }

pub type Origin =
  // A founding variety, where ancestry stops.
  | founder
  // A parent that's none is unknown.
  | bred(seed: Id?, pollen: Id?)
  // Selected from one plant's own offspring.
  | selected(Id)

// Returns the parents that are known, the seed parent first.
pub fn Origin.parents(self) -> List<Id> {
  claim every id: Id { result.has(id) == @has_parent(id) }

  match self {
    :bred(some(seed), some(pollen)) => [seed, pollen]
    :bred(some(only), none) | :bred(none, some(only)) | :selected(only) => [only]
    :bred(none, none) | :founder => []
  }
}

pub spec fn Origin.has_parent(self, id: Id) -> Bool {
  match self {
    :founder => false
    :bred(seed, pollen) => seed == some(id) or pollen == some(id)
    :selected(source) => source == id
  }
}

pub fn Origin.is_within(self, count: Size) -> Bool {
  match self {
    :founder => true
    :bred(seed, pollen) => (seed is none or seed is some(s) and s < count)
      and (pollen is none or pollen is some(p) and p < count)
    :selected(source) => source < count
  }
}

// A correction can give a plant a parent that was registered after it, so the order of the plants
// doesn't show that there's no loop. Instead, the proof keeps a rank for each of them.
spec data Ranks { of: List<Int> = [] }

pub type Lineage {
  pub readonly origins: List<Origin> = [],
  ranks: ProofOnly<Ranks> = proof_only(Ranks {}),
}
  claim every origin in @origins { origin.is_within(@origins.size) }
  claim @ranks.of.size == @origins.size
  claim every rank in @ranks.of { rank >= 0 }
  claim every child in 0..@origins.size {
    every parent in 0..@origins.size {
      if @origins[child].has_parent(parent) { @ranks.of[parent] < @ranks.of[child] }
    }
  }

// Whether each plant in the chain is followed by one of its parents.
pub spec fn Lineage.is_descent(self, chain: [Id]) -> Bool {
  (every id in chain { id < @origins.size })
    and every at in 1..chain.size { @origins[chain[at - 1]].has_parent(chain[at]) }
}

// **No plant is its own ancestor,** in any Lineage, however it was corrected. Ranks fall at each
// step along a chain, so it can't end where it began.
pub proof fn no_plant_is_its_own_ancestor(lineage: Lineage, chain: [Id]) {
  require chain.size >= 2, lineage.is_descent(chain)
  claim chain[0] != chain[chain.size - 1]
}

// Whether a plant is `ancestor`, or descends from it.
pub spec fn Lineage.descends(self, plant: Id, ancestor: Id) -> Bool {
  decreases @height(plant)

  plant < @origins.size
    and (plant == ancestor or any parent in 0..@origins.size {
      @origins[plant].has_parent(parent) and @descends(parent, ancestor)
    })
}

// A plant is higher than its parents, so a recursion through them ends.
pub spec fn Lineage.height(self, plant: Id?) -> Int {
  if plant is some(id) and id < @origins.size { @ranks.of[id] + 1 } else { 0 }
}

// Whether these parents would make a plant its own ancestor.
pub spec fn Lineage.would_loop(self, plant: Id, origin: Origin) -> Bool {
  any parent in 0..@origins.size { origin.has_parent(parent) and @descends(parent, plant) }
}

pub fn Lineage.new() -> Lineage { Lineage {} }

spec fn top_parent_rank(origin: Origin, ranks: [Int]) -> Int {
  match origin {
    :founder => 0
    :bred(seed, pollen) => max(rank_of(seed, ranks), rank_of(pollen, ranks))
    :selected(source) => rank_of(source, ranks)
  }
}

spec fn rank_of(plant: Id?, ranks: [Int]) -> Int {
  if plant is some(id) and id < ranks.size { ranks[id] } else { 0 }
}

pub fn Lineage.add(edit self, origin: Origin) {
  require origin.is_within(@origins.size)
  claim @origins == old @origins + [origin]

  @ranks = proof_only(Ranks { of: @ranks.of + [top_parent_rank(origin, @ranks.of) + 1] })
  @origins.push(origin)
}

// The chain runs from the proposed parent back to the plant that was to be corrected.
pub data Loop { plant: Id, chain: List<Id> }

pub fn Lineage.correct(edit self, plant: Id, origin: Origin) {
  require plant < @origins.size, origin.is_within(@origins.size)
  claim fails == (old self).would_loop(plant, origin)
  claim @origins.size == old @origins.size
  claim if succeeds { @origins[plant] == origin }
  claim every other in 0..@origins.size {
    other == plant or @origins[other] == (old @origins)[other]
  }

  claim if fails { identical(self, old self) }

  // It's only refused if a proposed parent really is that plant, or descends from it.
  claim if fails Loop(found) {
    found.chain.size > 0
      and origin.has_parent(found.chain[0])
      and @is_descent(found.chain)
      and found.chain[found.chain.size - 1] == plant
  }

  var ancestors = Set<Id>()
  if @search_for_loop(plant, origin, edit ancestors) is some(chain) { fail Loop { plant, chain } }

  // Everything but the new ancestors moves up, far enough for the plant to outrank its parents.
  spec lift = max(top_parent_rank(origin, @ranks.of) + 1 - @ranks.of[plant], 0)
  spec before = @ranks.of
  @ranks = proof_only(
    Ranks {
      of: range_list(0, before.size)
        .map(id => before[id] + if ancestors.has(id) { 0 } else { lift }),
    }
  )
  @origins[plant] = origin
}

// Builds the family trees that a list gives, in which a parent may come after its offspring.
pub fn Lineage.of(origins: [Origin]) -> Lineage {
  claim if succeeds { result.origins == origins }

  // It's only refused if no Lineage could have these parents.
  claim every known: Lineage {
    if known.origins == origins { succeeds }
  }

  var tree = Lineage.new()
  for id in 0..origins.size {
    invariant tree.origins.size == id and every origin in tree.origins { origin is :founder }

    tree.add(:founder)
  }

  // Any order would be right. In this one, a plant is given its parents while they still have none
  // of their own, so the search for a loop ends at once.
  order = offspring_first(origins)
  for at, id in order {
    // The tree is always a part of the one that's wanted, so it has no loop unless that has one.
    invariant every each, origin in tree.origins { origin is :founder or origin == origins[each] }
    invariant every done in order[..at] { tree.origins[done] == origins[done] }

    prove every known: Lineage {
      if known.origins == origins { not tree.would_loop(id, origins[id]) }
    } by {
      no_loop_in_part(known, tree, id)
    }

    tree.correct(id, origins[id])
  }

  tree
}

// Returns every plant, each before its parents. A loop and its ancestors have no such order, so
// they come last.
fn offspring_first(origins: [Origin]) -> List<Id> {
  claim every id: Id { result.has(id) == (id < origins.size) }

  var offspring_left = List.filled(origins.size, 0)
  for origin in origins {
    for parent in origin.parents() { offspring_left[parent] += 1 }
  }

  var ready = List<Id>(), order = Set<Id>()
  for id, count in offspring_left {
    if count == 0 { ready.push(id) }
  }

  while ready.pop() is some(id) {
    for parent in origins[id].parents() {
      offspring_left[parent] -= 1
      if offspring_left[parent] == 0 { ready.push(parent) }
    }

    order.add(id)
  }

  for id in reverse 0..origins.size {
    invariant every done in order { done < origins.size }

    order.add(id)
  }

  order.keys()
}

// Returns the loop for which `correct` would refuse these parents, if there is one.
pub fn Lineage.find_loop(self, plant: Id, origin: Origin) -> Loop? {
  require origin.is_within(@origins.size)
  claim (result is not none) == @would_loop(plant, origin)

  var ancestors = Set<Id>()
  Loop { plant, chain: try @search_for_loop(plant, origin, edit ancestors) }
}

// Returns a chain from one of these parents back to the plant. If there's none, it fills
// `ancestors` with the parents and all their ancestors.
fn Lineage.search_for_loop(self, plant: Id, origin: Origin, edit ancestors: Set<Id>) -> List<Id>? {
  require origin.is_within(@origins.size), ancestors.is_empty()
  claim (result is not none) == @would_loop(plant, origin)
  claim if result is some(chain) {
    chain.size > 0
      and origin.has_parent(chain[0])
      and @is_descent(chain)
      and chain[chain.size - 1] == plant
  } else {
    @is_closed(ancestors) and not ancestors.has(plant) and every id: Id {
      if origin.has_parent(id) { ancestors.has(id) }
    }
  }

  parents = origin.parents()
  for at, parent in parents {
    invariant every done in parents[..at] { ancestors.has(done) }

    if @climb(parent, plant, edit ancestors) is some(chain) {
      proof chain_descends(self, chain)
      return chain
    }
  }

  prove every parent in parents { not @descends(parent, plant) } by {
    ancestors_stay_inside(self, ancestors, parent, plant)
  }

  none
}

// Whether the set holds the parents of all its members.
spec fn Lineage.is_closed(self, plants: Set<Id>) -> Bool {
  every child in 0..@origins.size {
    every parent in 0..@origins.size {
      if plants.has(child) and @origins[child].has_parent(parent) { plants.has(parent) }
    }
  }
}

// Whether the list has the parents of all its members, and each comes before its offspring.
pub spec fn Lineage.has_parents_first(self, plants: [Id]) -> Bool {
  every at, child in plants {
    child < @origins.size and every parent in 0..@origins.size {
      if @origins[child].has_parent(parent) { plants[..at].has(parent) }
    }
  }
}

// Adds `start` and its ancestors to `seen`, each after its parents. If it meets `goal`, it stops,
// and returns the chain of parents that led there. It keeps its own stack, so depth is no problem.
fn Lineage.climb(self, start: Id, goal: Id?, edit seen: Set<Id>) -> List<Id>? {
  require start < @origins.size
  claim if @is_closed(old seen) { @is_closed(seen) }
  claim if @has_parents_first((old seen).keys()) { @has_parents_first(seen.keys()) }
  claim every id in old seen { seen.has(id) }
  claim if goal is some(id) { seen.has(id) == (old seen).has(id) }
  claim if result is none { seen.has(start) }
  claim if result is some(chain) {
    chain.size > 0 and chain[0] == start and @is_descent(chain) and goal == chain[chain.size - 1]
  }

  var chain: List<Id> = [start]
  while chain.last() is some(plant) {
    // The stack is itself the chain of parents that a refusal reports.
    invariant @is_descent(chain)
    invariant if chain.is_empty() { seen.has(start) } else { chain[0] == start }
    invariant if @is_closed(old seen) { @is_closed(seen) }
    invariant if @has_parents_first((old seen).keys()) { @has_parents_first(seen.keys()) }

    if goal == plant { return chain }
    if @origins[plant].parents().first_where(id => not seen.has(id)) is some(parent) {
      chain.push(parent)
    } else {
      seen.add(plant)
      _ = chain.pop()
    }
  }

  none
}

// Returns the origin's parents and all their ancestors, each after its own parents.
pub fn Lineage.ancestors(self, origin: Origin) -> List<Id> {
  claim @has_parents_first(result)
  claim every id: Id {
    if origin.has_parent(id) { result.has(id) }
  }

  claim every i in 0..result.size {
    every j in 0..i { result[i] != result[j] }
  }

  @with_ancestors(origin.parents())
}

// Returns these plants and all their ancestors, each after its own parents.
pub fn Lineage.with_ancestors(self, plants: [Id]) -> List<Id> {
  claim @has_parents_first(result)
  claim every id in plants { result.has(id) }
  claim every i in 0..result.size {
    every j in 0..i { result[i] != result[j] }
  }

  var seen = Set<Id>()
  for at, plant in plants {
    invariant every done in plants[..at] { seen.has(done) }

    _ = @climb(plant, none, edit seen)
  }

  seen.keys()
}

// Returns a chain of parents from a plant back to an ancestor, or none if it isn't one.
pub fn Lineage.descent(self, plant: Id, ancestor: Id) -> List<Id>? {
  var seen = Set<Id>()
  @climb(plant, ancestor, edit seen)
}
