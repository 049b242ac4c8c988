// Follows two genes back through their ancestors. Each step claims that what it finds, plus what's
// still pending, is what was pending before.
part of kinship

// The chances that the two genes are in each pair of plants. If that's the same bulk twice, they're
// in one plant of it.
type Walk {
  // The plants that they could be in, with parents before their offspring.
  order: List<Id>,
  // Each plant's place in that order.
  places: Map<Id, Size>,
  // For the place of the later plant of a pair, the chance for each earlier one.
  chances: List<Map<Id, Fraction>>,
}
  claim @chances.size == @order.size
  claim every place, id in @order { @places.get(id) == place }
  claim every id, place in @places { place < @order.size and @order[place] == id }
  claim every place, pairs in @chances { @can_hold(place, pairs) }

fn Walk.new(take order: List<Id>) -> Walk {
  proved require every i in 0..order.size {
    every j in 0..i { order[i] != order[j] }
  }

  claim result.order == order and every pairs in result.chances { pairs.is_empty() }

  var places = Map<Id, Size>()
  for place, id in order { places[id] = place }

  Walk { chances: List.filled(order.size, Map<Id, Fraction>()), order, places }
}

fn Walk.place(self, id: Id) -> Size { @places.get(id) else panic("only ancestors are visited") }

// Moves every gene out of the plant at this place, and returns the chance that they meet in it.
fn Walk.leave(edit self, tree: Lineage, makeups: [Makeup], place: Size) -> Meeting? {
  proved require is_laid_out(@order, tree, makeups) and place < @order.size
  claim @is_same_from(old self, place + 1) and @chances[place].is_empty()
  claim if result is some(met) {
    met.ancestor == @order[place] and met.chance.halvings <= @order.size
  }

  claim every through: Id? {
    family = Family { tree, makeups, through }
    found = if result is some(met) { met.counted(family, @order.size) } else { 0 }
    @pending(family) + found * family.whole() == (old self).pending(family)
  }

  plant = @order[place]
  pairs = @take_pairs(place)
  var meeting: Meeting? = none
  spec emptied = self
  spec var done = 0
  for other, chance in pairs {
    invariant 0 <= done == pairs.size - _rest.size() and done <= pairs.size
    invariant @is_same_from(emptied, place)
    invariant if meeting is some(met) {
      met.ancestor == plant and met.chance.halvings <= @order.size and not _rest.has(plant)
    }

    invariant every through: Id? {
      family = Family { tree, makeups, through }
      found = if meeting is some(met) { met.counted(family, @order.size) } else { 0 }
      @pending(family) + found * family.whole()
        == emptied.pending(family) + weigh(family, plant, pairs.entry_list()[..done], @order.size)
    }

    if other == plant {
      meeting = @meet(tree, makeups, plant, chance)
    } else {
      @step_back(tree, makeups, plant, other, chance)
    }

    spec done += 1
  }

  meeting
}

fn Walk.take_pairs(edit self, place: Size) -> Map<Id, Fraction> {
  require place < @order.size
  claim @is_same_from(old self, place + 1)
    and @chances[place].is_empty()
    and @can_hold(place, result)
  claim every family: Family {
    @pending(family) + weigh(family, @order[place], result.entry_list(), @order.size)
      == (old self).pending(family)
  }

  pairs = replace(edit @chances[place], Map())
  proof one_place_changes(old self, self, place)
  pairs
}

// Moves the gene that's in `plant` to its parents, while the other gene stays where it is.
fn Walk.step_back(
  edit self,
  tree: Lineage,
  makeups: [Makeup],
  plant: Id,
  other: Id,
  chance: Fraction,
) {
  proved require is_laid_out(@order, tree, makeups) and @places.has(plant) and @places.has(other)
  proved require @places[other] < @places[plant] and chance.halvings < @order.size - @places[plant]
  claim @is_same_from(old self, (old @places)[plant])
  claim every family: Family {
    if identical(family.tree, tree) and family.makeups == makeups {
      @pending(family)
        == (old self).pending(family) + chance.parts(@order.size) * family.coefficient(plant, other)
    }
  }

  proof parents_come_earlier(self, tree, plant)
  proof lineage.ancestors_come_first(tree, @order, @places[other], plant)
  prove every family: Family {
    if identical(family.tree, tree) {
      2 * family.coefficient(plant, other)
          == family.apart(family.seed(plant), other) + family.apart(family.pollen(plant), other)
        and family.coefficient(none, other) == 0
    }
  } by {
    malecot.mean_of_parents(family, plant, other)
  }

  match tree.origins[plant] {
    :founder => {}
    :selected(source) => @add_apart(tree, makeups, source, other, chance)
    :bred(seed, pollen) => {
      half = chance.half()
      if seed is some(parent) { @add_apart(tree, makeups, parent, other, half) }
      if pollen is some(parent) { @add_apart(tree, makeups, parent, other, half) }
    }
  }
}

// Both genes are in this plant. Returns the chance that they're the same copy. Unless it's
// inbred, half the time they're its two different copies. Those lead on to its two parents, or both
// to the one plant that was selfed.
fn Walk.meet(edit self, tree: Lineage, makeups: [Makeup], plant: Id, chance: Fraction) -> Meeting {
  proved require is_laid_out(@order, tree, makeups)
  proved require @places.has(plant) and chance.halvings < @order.size - @places[plant]
  claim @is_same_from(old self, (old @places)[plant])
  claim result.ancestor == plant and result.chance.halvings <= @order.size
  claim every through: Id? {
    family = Family { tree, makeups, through }
    @pending(family) + result.counted(family, @order.size) * family.whole()
      == (old self).pending(family) + chance.parts(@order.size) * family.coefficient(plant, plant)
  }

  proof parents_come_earlier(self, tree, plant)
  prove every through: Id? {
    family = Family { tree, makeups, through }
    own = if family.counts(plant) { family.whole() } else { 0 }
    family.coefficient(none, family.pollen(plant)) == 0
      and family.coefficient(family.seed(plant), none) == 0
      and if makeups[plant] is not :inbred {
        2 * family.coefficient(plant, plant)
          == own + family.coefficient(family.seed(plant), family.pollen(plant))
      } else {
        family.coefficient(plant, plant) == own
      }
  } by {
    family = Family { tree, makeups, through }
    malecot.with_itself(family, plant)
  }

  if makeups[plant] is :inbred { return Meeting { ancestor: plant, chance } }
  half = chance.half()
  match tree.origins[plant] {
    :bred(some(seed), some(pollen)) => @add(seed, pollen, half)
    :selected(source) => @add(source, source, half)
    :bred(_, _) | :founder => {}
  }

  Meeting { ancestor: plant, chance: half }
}

// Adds genes that have come back by separate ways. If those lead to one bulk, the genes are in
// different plants of it, and can't meet before the one plant that it came from.
fn Walk.add_apart(
  edit self,
  tree: Lineage,
  makeups: [Makeup],
  first: Id,
  second: Id,
  chance: Fraction,
) {
  proved require is_laid_out(@order, tree, makeups) and @places.has(first) and @places.has(second)
  proved require chance.halvings < @order.size - max(@places[first], @places[second])
  claim @is_same_from(old self, max((old @places)[first], (old @places)[second]) + 1)
  claim every family: Family {
    if identical(family.tree, tree) and family.makeups == makeups {
      @pending(family)
        == (old self).pending(family) + chance.parts(@order.size) * family.apart(first, second)
    }
  }

  if first != second { return @add(first, second, chance) }
  var stock = first
  while makeups[stock] is :bulk and tree.origins[stock] is :selected(source) {
    invariant @places.has(stock) and @places[stock] <= @places[first]
    invariant every family: Family {
      if identical(family.tree, tree) and family.makeups == makeups {
        family.stock(stock) == family.stock(first)
      }
    }

    proof parents_come_earlier(self, tree, stock)
    stock = source
  }

  @add(stock, stock, chance)
}

fn Walk.add(edit self, first: Id, second: Id, chance: Fraction) {
  proved require @places.has(first)
    and @places.has(second)
    and chance.halvings < @order.size - max(@places[first], @places[second])
  claim @is_same_from(old self, max((old @places)[first], (old @places)[second]) + 1)
  claim every family: Family {
    @pending(family)
      == (old self).pending(family) + chance.parts(@order.size) * family.coefficient(first, second)
  }

  (later, earlier) = if @place(first) >= @place(second) { (first, second) } else { (second, first) }
  prove every family: Family {
    family.coefficient(later, earlier) == family.coefficient(first, second)
  } by {
    malecot.order_is_ignored(family, first, second)
  }

  place = @place(later)
  add_chance(edit @chances[place], earlier, chance, proof_only(@order.size))
  proof one_place_changes(old self, self, place)
}

fn add_chance(edit pairs: Map<Id, Fraction>, other: Id, chance: Fraction, depth: ProofOnly<Size>) {
  proved require chance.halvings <= depth and every _, had in pairs { had.halvings <= depth }
  claim every key, sum in pairs {
    (key == other and sum.halvings <= chance.halvings)
      or ((old pairs).get(key) is some(had) and sum.halvings <= had.halvings)
  }

  claim adds_to_weight(
    (old pairs).entry_list(),
    pairs.entry_list(),
    other,
    chance.parts(depth),
    depth,
  )

  at = pairs.position_or_insert(other, Fraction.zero())
  spec before = pairs.entry_list()
  prove adds_to_weight((old pairs).entry_list(), before, other, 0, depth)

  edit sum = pairs.value_at(at)
  sum = sum.add(chance)
  prove pairs.entry_list()
    == before.with_item_at(at, MapEntry { key: other, value: pairs.value_at(at) })
  proof one_chance_changes(before, at, pairs.value_at(at), chance.parts(depth), depth)
}
