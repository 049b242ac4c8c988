// The textbook's definition of the coefficient of parentage, by Malécot's recursion. It's only for
// claims, and takes time that doubles with each generation. The public lemmas are its equations.
import big { power }
import ./kinship { Makeup }
import ./lineage { Lineage }
import ./names { Id }
import ./register { Plant }

// A named line counts as fully inbred. A cross is an F1, and a numbered selection is partly inbred.
pub spec fn makeup_of(plant: Plant) -> Makeup {
  if plant.kind is :line(_) { return :inbred }
  if plant.selection_name() is some(name) and name.number is none { :bulk } else { :hybrid }
}

// With `through`, genes only count if that plant is the nearest ancestor that they share.
pub spec data Family { tree: Lineage, makeups: List<Makeup>, through: Id? }

// The coefficient of parentage, in parts out of `whole()`. A plant that's none is unknown. A bulk
// that's given twice stands for one plant of it.
pub spec fn Family.coefficient(self, first: Id?, second: Id?) -> Int {
  opaque

  @within(first, second, full_depth(@tree))
}

// The same for two separate uses, which take different plants of a bulk.
pub spec fn Family.apart(self, first: Id?, second: Id?) -> Int {
  @coefficient(@beside(first, second), @beside(second, first))
}

// What a plant counts as, beside a separate use of another one or of itself.
spec fn Family.beside(self, plant: Id?, other: Id?) -> Id? {
  if plant is some(id) and other == id { @stock(id) } else { plant }
}

// Two plants of a bulk are related as two selections from its source are. So this goes back through
// bulks to the one plant that they came from.
pub spec fn Family.stock(self, plant: Id) -> Id {
  claim @tree.height(result) <= @tree.height(plant)
  decreases @tree.height(plant)

  if @makeups.get(plant) is some(:bulk) and @tree.origins.get(plant) is some(:selected(source)) {
    @stock(source)
  } else {
    plant
  }
}

pub spec fn Family.whole(self) -> Int { power(2, full_depth(@tree)) }

// The parts out of 2^depth that come from paths of up to `depth` steps between the two plants.
spec fn Family.within(self, first: Id?, second: Id?, depth: Int) -> Int {
  decreases max(depth + 1, 0)

  (some(a), some(b)) = (first, second) else return 0
  if depth < 0 or a >= @tree.origins.size or b >= @tree.origins.size { return 0 }
  if a == b {
    if not @has_two_genes(a) {
      return if @counts(a) { power(2, depth) } else { 0 }
    }

    own = if @counts(a) and depth > 0 { power(2, depth - 1) } else { 0 }
    return own + @within(@seed(a), @pollen(a), depth - 1)
  }

  if @is_later(a, b) {
    @within(@beside(@seed(a), b), @beside(b, @seed(a)), depth - 1)
      + @within(@beside(@pollen(a), b), @beside(b, @pollen(a)), depth - 1)
  } else {
    @within(@beside(a, @seed(b)), @beside(@seed(b), a), depth - 1)
      + @within(@beside(a, @pollen(b)), @beside(@pollen(b), a), depth - 1)
  }
}

spec fn Family.apart_within(self, first: Id?, second: Id?, depth: Int) -> Int {
  @within(@beside(first, second), @beside(second, first), depth)
}

pub spec fn Family.has_two_genes(self, plant: Id) -> Bool {
  plant < @makeups.size and @makeups[plant] is not :inbred
}

pub spec fn Family.counts(self, ancestor: Id) -> Bool { @through is none or @through == ancestor }

// A selection has one plant on both sides. A founder's parents are unknown, and so are unrelated.
pub spec fn Family.seed(self, plant: Id) -> Id? {
  match @tree.origins.get(plant) else :founder {
    :founder => none
    :selected(source) => source
    :bred(seed, _) => seed
  }
}

pub spec fn Family.pollen(self, plant: Id) -> Id? {
  match @tree.origins.get(plant) else :founder {
    :founder => none
    :selected(source) => source
    :bred(_, pollen) => pollen
  }
}

spec fn Family.is_later(self, a: Id, b: Id) -> Bool {
  @tree.height(a) > @tree.height(b) or (@tree.height(a) == @tree.height(b) and a > b)
}

// No path between two plants is this long.
spec fn full_depth(tree: Lineage) -> Int {
  claim result > 0
  claim every id in 0..tree.origins.size { 2 * tree.height(id) < result }

  2 * range_list(0, tree.origins.size).sum(id => tree.height(id)) + 1
}

// An unknown parent is related to nothing.
pub proof fn unknown_is_unrelated(family: Family, plant: Id?) {
  claim family.coefficient(none, plant) == 0 and family.coefficient(plant, none) == 0
}

pub proof fn order_is_ignored(family: Family, first: Id?, second: Id?) {
  claim family.coefficient(first, second) == family.coefficient(second, first)

  is_symmetric(family, first, second, full_depth(family.tree))
}

// f(A, A) is 1 for an inbred plant, and (1 + f(seed, pollen)) / 2 for any other. That f is A's
// inbreeding, so a selection's is (1 + F) / 2 if its source's is F.
pub proof fn with_itself(family: Family, plant: Id) {
  require plant < family.tree.origins.size

  spec own = if family.counts(plant) { family.whole() } else { 0 }
  claim if family.has_two_genes(plant) {
    2 * family.coefficient(plant, plant)
      == own + family.coefficient(family.seed(plant), family.pollen(plant))
  } else {
    family.coefficient(plant, plant) == own
  }

  no_path_is_missed(family, family.seed(plant), family.pollen(plant), full_depth(family.tree) - 1)
}

// f(A, B) is the mean of f(A's seed parent, B) and f(A's pollen parent, B), whenever B isn't A and
// doesn't descend from it. If that parent is the bulk B, then A came from another plant of it.
pub proof fn mean_of_parents(family: Family, plant: Id, other: Id) {
  require plant < family.tree.origins.size, other < family.tree.origins.size
  require not family.tree.descends(other, plant)
  claim 2 * family.coefficient(plant, other)
    == family.apart(family.seed(plant), other) + family.apart(family.pollen(plant), other)

  depth = full_depth(family.tree)
  either_may_go_first(family, plant, other, depth)

  // One step back leaves one less to spare on each side, which is still enough.
  (seed, pollen) = (family.seed(plant), family.pollen(plant))
  no_path_is_missed(family, family.beside(seed, other), family.beside(other, seed), depth - 1)

  // The same goes for the pollen parent.
  no_path_is_missed(family, family.beside(pollen, other), family.beside(other, pollen), depth - 1)
}

// Two uses of a bulk are no closer than two of its source. Any other pair is just those two plants.
pub proof fn separate_uses(family: Family, plant: Id, other: Id) {
  require plant < family.tree.origins.size, plant < family.makeups.size
  claim if plant != other or family.makeups[plant] is not :bulk {
    family.apart(plant, other) == family.coefficient(plant, other)
  } else if family.tree.origins[plant] is :selected(source) {
    family.apart(plant, plant) == family.apart(source, source)
  }
}

proof fn is_symmetric(family: Family, first: Id?, second: Id?, depth: Int) {
  claim family.within(first, second, depth) == family.within(second, first, depth)
  decreases max(depth + 1, 0)

  (some(a), some(b)) = (first, second) else return
  if depth < 0 { return }
  is_symmetric(
    family,
    family.beside(family.seed(a), b),
    family.beside(b, family.seed(a)),
    depth - 1,
  )
  is_symmetric(
    family,
    family.beside(family.pollen(a), b),
    family.beside(b, family.pollen(a)),
    depth - 1,
  )
  is_symmetric(
    family,
    family.beside(a, family.seed(b)),
    family.beside(family.seed(b), a),
    depth - 1,
  )
  is_symmetric(
    family,
    family.beside(a, family.pollen(b)),
    family.beside(family.pollen(b), a),
    depth - 1,
  )
}

// Going deeper than the two plants are high only doubles the parts.
proof fn no_path_is_missed(family: Family, first: Id?, second: Id?, depth: Int) {
  require depth >= family.tree.height(first) + family.tree.height(second)
  claim family.within(first, second, depth + 1) == 2 * family.within(first, second, depth)
  decreases max(depth + 1, 0)

  (some(a), some(b)) = (first, second) else return
  if a >= family.tree.origins.size or b >= family.tree.origins.size { return }
  if a == b {
    no_path_is_missed(family, family.seed(a), family.pollen(a), depth - 1)
  } else if family.is_later(a, b) {
    no_path_is_missed(
      family,
      family.beside(family.seed(a), b),
      family.beside(b, family.seed(a)),
      depth - 1,
    )
    no_path_is_missed(
      family,
      family.beside(family.pollen(a), b),
      family.beside(b, family.pollen(a)),
      depth - 1,
    )
  } else {
    no_path_is_missed(
      family,
      family.beside(a, family.seed(b)),
      family.beside(family.seed(b), a),
      depth - 1,
    )
    no_path_is_missed(
      family,
      family.beside(a, family.pollen(b)),
      family.beside(family.pollen(b), a),
      depth - 1,
    )
  }
}

// The recursion steps back from the higher plant. Stepping back from the other one first reaches
// the same four pairs of parents.
proof fn either_may_go_first(family: Family, plant: Id, other: Id?, depth: Int) {
  require plant < family.tree.origins.size
  require if other is some(id) {
    id < family.tree.origins.size and not family.tree.descends(id, plant)
  }

  claim family.within(plant, other, depth)
    == family.apart_within(family.seed(plant), other, depth - 1)
      + family.apart_within(family.pollen(plant), other, depth - 1)
  decreases max(depth + 1, 0)

  id = other else return
  if depth < 0 or family.is_later(plant, id) { return }
  either_may_go_first(family, plant, family.seed(id), depth - 1)
  either_may_go_first(family, plant, family.pollen(id), depth - 1)
}
