// The terms and the lemmas that show that the walk finds the textbook's coefficient.
part of kinship

// The coefficient that's still to be found, which is that of each pair times its chance.
spec fn Walk.pending(self, family: Family) -> Int {
  range_list(0, @order.size).sum(place => @pending_at(family, place))
}

spec fn Walk.pending_at(self, family: Family, place: Int) -> Int {
  if not (0 <= place < @order.size) { return 0 }
  weigh(family, @order[place], @chances[place].entry_list(), @order.size)
}

spec fn weigh(family: Family, plant: Id, pairs: [MapEntry<Id, Fraction>], depth: Int) -> Int {
  pairs.sum(pair => pair.value.parts(depth) * family.coefficient(plant, pair.key))
}

spec fn adds_to_weight(
  was: [MapEntry<Id, Fraction>],
  now: [MapEntry<Id, Fraction>],
  other: Id,
  parts: Int,
  depth: Int,
) -> Bool {
  every family: Family {
    every plant: Id {
      weigh(family, plant, now, depth)
        == weigh(family, plant, was, depth) + parts * family.coefficient(plant, other)
    }
  }
}

spec fn Meeting.counted(self, family: Family, depth: Int) -> Int {
  if family.counts(@ancestor) { @chance.parts(depth) } else { 0 }
}

// A chance is halved at most once at each place, so parts out of 2^order.size are always exact.
spec fn Walk.can_hold(self, place: Int, pairs: Map<Id, Fraction>) -> Bool {
  every other, chance in pairs {
    @places.get(other) is some(earlier)
      and earlier <= place
      and chance.halvings < @order.size - place
  }
}

// Whether it has the same order, and the same chances from this place on.
spec fn Walk.is_same_from(self, was: Walk, place: Int) -> Bool {
  @order == was.order
    and identical(@places, was.places)
    and every later in max(place, 0)..@order.size { identical(@chances[later], was.chances[later]) }
}

// Whether the walk is through all the ancestors of some plants, and each plant has a makeup.
spec fn is_laid_out(order: [Id], tree: Lineage, makeups: [Makeup]) -> Bool {
  tree.has_parents_first(order) and makeups.size == tree.origins.size
}

proof fn parents_come_earlier(walk: Walk, tree: Lineage, plant: Id) {
  require tree.has_parents_first(walk.order), walk.places.has(plant)
  claim plant < tree.origins.size
  claim every parent: Id {
    if tree.origins[plant].has_parent(parent) {
      walk.places.has(parent) and walk.places[parent] < walk.places[plant]
    }
  }
}

proof fn one_chance_changes(
  pairs: [MapEntry<Id, Fraction>],
  at: Int,
  sum: Fraction,
  added: Int,
  depth: Int,
) {
  require 0 <= at < pairs.size, sum.parts(depth) == pairs[at].value.parts(depth) + added

  spec key = pairs[at].key
  claim adds_to_weight(
    pairs,
    pairs.with_item_at(at, MapEntry { key, value: sum }),
    key,
    added,
    depth,
  )
}

proof fn one_place_changes(was: Walk, now: Walk, place: Size) {
  require now.order == was.order, place < now.order.size
  require every other in 0..now.order.size {
    other == place or identical(now.chances[other], was.chances[other])
  }

  claim every family: Family {
    now.pending(family) - now.pending_at(family, place)
      == was.pending(family) - was.pending_at(family, place)
  } by {
    sum_differs_at(
      range_list(0, now.order.size),
      place,
      at => now.pending_at(family, at),
      at => was.pending_at(family, at),
    )
  }
}

proof fn only_one_counts(meetings: [Meeting], at: Int, family: Family, depth: Int) {
  require 0 <= at < meetings.size, family.through == meetings[at].ancestor
  require every i in 0..meetings.size {
    every j in 0..i { meetings[i].ancestor != meetings[j].ancestor }
  }

  claim meetings.sum(met => met.counted(family, depth)) == meetings[at].chance.parts(depth)
}

proof fn from_parts(part: Fraction, depth: Int, family: Family, first: Id, second: Id) {
  require part.halvings <= depth
  require part.parts(depth) * family.whole() == power(2, depth) * family.coefficient(first, second)
  claim is_coefficient(part, family, first, second)

  big.exponents_add(2, part.halvings, depth - part.halvings)
}
