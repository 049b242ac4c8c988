import ./families { Step, generated, lineage_of, pick }

fn is_or_descends_from(tree: Lineage, plant: Id, ancestor: Id) -> Bool {
  plant == ancestor
    or tree.origins[plant].parents().any(parent => is_or_descends_from(tree, parent, ancestor))
}

test "a plant can't be given itself or a descendant as a parent" {
  var tree = lineage_of([:founder, :founder, :bred(0, 1), :selected(2)])
  expect tree.correct(0, :selected(0)) fails Loop { plant: 0, chain: [0] }
  expect tree.correct(0, :bred(1, 3)) fails Loop { plant: 0, chain: [3, 2, 0] }
  expect tree.origins[0] is :founder
}

test "a plant can be given a parent that was registered after it" {
  var tree = lineage_of([:founder, :selected(0), :founder])
  tree.correct(0, :bred(2, none))
  expect tree.ancestors(:selected(1)) == [2, 0, 1]
  expect tree.descent(1, 2) == [1, 0, 2] and tree.descent(2, 1) is none
}

test "each ancestor is listed once, after its parents" (steps: List<Step>, choice: u8) {
  tree = generated(steps)
  plant = pick(choice, tree.origins.size)
  listed = tree.ancestors(:selected(plant))
  for id in 0..tree.origins.size {
    is_ancestor = is_or_descends_from(tree, plant, id)
    expect listed.count(each => each == id) == if is_ancestor { 1 } else { 0 }
    expect (tree.descent(plant, id) is not none) == is_ancestor
  }

  for at, id in listed {
    expect tree.origins[id].parents().all(parent => listed[..at].has(parent))
  }
}

test "a loop is found through 100,000 generations" {
  var tree = lineage_of([:founder])
  for id in 0..100_000 { tree.add(:bred(id, id)) }
  expect tree.correct(0, :selected(100_000)) fails Loop { .. }
}

// A search of each plant's ancestors would run into the test's time limit.
test "100,000 generations are loaded in time, in whatever order they're listed" {
  count = 100_003  // It's prime, so each stride gives an order.
  stride = each(1, 2, 317, 50_002, count - 2, count - 1)
  var origins = List.filled(count, Origin.founder)
  for generation in 2..count {
    [own, seed, pollen] =
      [0, 1, 2].map(back => Id((generation - back) * stride % count)) else panic("there are three")
    origins[own] = :bred(seed, pollen)
  }

  expect Lineage.of(origins).origins == origins
}
