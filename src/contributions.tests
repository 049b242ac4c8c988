import ./families { Step, generated, lineage_of, pick }

fn described(found: Contributions) -> Text {
  shares = found.founders.map(share => "{share.founder}: {found.fraction(share.lines).exact()}")
  "{shares.join(", ")}, unknown: {found.fraction(found.unknown_lines).exact()}"
}

test "a backcross is three quarters its recurrent parent" {
  tree = lineage_of([:founder, :founder, :bred(0, 1)])
  expect described(Contributions.of(tree, 2, 1)) == "1: 3/4, 0: 1/4, unknown: 0"
}

test "a missing parent counts as unknown, and a selection changes nothing" {
  tree = lineage_of([:founder, :bred(0, none), :selected(1), :bred(none, none)])
  expect described(Contributions.of(tree, 2, 3)) == "0: 1/4, unknown: 3/4"
}

test "the donor's share is still exact after 70 generations" {
  var tree = lineage_of([:founder, :founder])
  for id in 1..70 { tree.add(:bred(id, 0)) }
  expect described(Contributions.of(tree, 70, 0))
    == "0: 1180591620717411303423/1180591620717411303424, 1: 1/1180591620717411303424, unknown: 0"
}

// The generated trees are shallow enough for a float to be exact.
fn model_share(tree: Lineage, plant: Id?, source: Id?) -> F64 {
  id = plant else return if source is none { 1.0 } else { 0.0 }
  match tree.origins[id] {
    :founder => if plant == source { 1.0 } else { 0.0 }
    :selected(parent) => model_share(tree, parent, source)
    :bred(seed, pollen) =>
      (model_share(tree, seed, source) + model_share(tree, pollen, source)) / 2.0
  }
}

test "each share is the mean of the two parents' shares" (steps: List<Step>, a: u8, b: u8) {
  tree = generated(steps)
  (seed, pollen) = (pick(a, tree.origins.size), pick(b, tree.origins.size))
  found = Contributions.of(tree, seed, pollen)
  var sources: List<(Id?, Nat)> = [(none, found.unknown_lines)]
  for id in 0..tree.origins.size {
    sources.push(
      (id, found.founders.first_where(share => share.founder == id)?.lines else Nat.zero())
    )
  }

  for (source, lines) in sources {
    expected = (model_share(tree, seed, source) + model_share(tree, pollen, source)) / 2.0
    expect F64(found.fraction(lines).out_of(1 << 30)) == expected * F64(1 << 30)
  }
}
