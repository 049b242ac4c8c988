import ./families { Step, generated, lineage_of, pick }

// The plants in `hybrids` are F1s or selfed plants, and the rest are inbred.
fn compare(tree: Lineage, first: Id, second: Id, hybrids: [Id] = []) -> Kinship {
  makeups =
    List.filled_by(tree.origins.size, id => if hybrids.has(id) { Makeup.hybrid } else { :inbred })
  between(tree, makeups, first, second)
}

fn exact(tree: Lineage, first: Id, second: Id, hybrids: [Id] = []) -> Text {
  compare(tree, first, second, hybrids).coefficient.exact()
}

test "the textbook values for inbred lines" {
  tree =
    lineage_of([:founder, :founder, :founder, :bred(0, 1), :bred(1, 0), :bred(0, 2), :bred(3, 0)])
  expect exact(tree, 0, 1) == "0"
  expect exact(tree, 3, 0) == "1/2"  // parent and offspring
  expect exact(tree, 3, 4) == "1/2"  // full sibs
  expect exact(tree, 3, 5) == "1/4"  // half sibs
  expect exact(tree, 6, 0) == "3/4"  // a backcross and its recurrent parent
}

test "two selections share half their genes if they come from an F1, and all if from a line" {
  tree = lineage_of([:founder, :founder, :bred(0, 1), :selected(2), :selected(2)])
  expect exact(tree, 3, 4, hybrids: [2]) == "1/2"
  expect exact(tree, 3, 4) == "1"
}

test "two F3 sisters share three quarters of their genes" {
  tree = lineage_of([:founder, :founder, :bred(0, 1), :selected(2), :selected(3), :selected(3)])
  expect exact(tree, 4, 5, hybrids: [2, 3, 4, 5]) == "3/4"
}

test "plants of a bulk can't meet in it, but the two genes of one of them can" {
  tree = lineage_of([:founder, :founder, :bred(0, 1), :selected(2), :selected(3), :selected(3)])
  makeups: List<Makeup> = [:inbred, :inbred, :hybrid, :bulk, :hybrid, :hybrid]
  expect between(tree, makeups, 4, each(3, 5)).coefficient.exact() == "1/2"
  found = between(tree, makeups, 4, 4).meetings
  expect found.map(meeting => "{meeting.ancestor}: {meeting.chance.exact()}")
    == ["4: 1/2", "3: 1/4", "2: 1/8"]
}

test "unknown parents aren't related, but a line that has them can still be shared" {
  tree = lineage_of([:bred(none, none), :bred(none, none), :bred(0, none), :bred(none, 0)])
  expect exact(tree, 0, 1) == "0" and exact(tree, 2, 3) == "1/4"
}

test "shared ancestry is put down to the nearest ancestor, and not to its founders" {
  tree = lineage_of([:founder, :founder, :bred(0, 1), :bred(2, 0), :bred(2, none)])
  found = compare(tree, 3, 4).meetings
  expect found.map(meeting => "{meeting.ancestor}: {meeting.chance.exact()}")
    == ["2: 1/4", "0: 1/8"]
}

fn depth(tree: Lineage, plant: Id) -> Int {
  1 + (tree.origins[plant].parents().map(parent => depth(tree, parent)).max() else 0)
}

// Malécot's recursion. The generated trees are shallow enough for a float to be exact.
fn model(tree: Lineage, first: Id?, second: Id?, hybrids: [Id]) -> F64 {
  (some(a), some(b)) = (first, second) else return 0.0
  if a == b {
    if not hybrids.has(a) { return 1.0 }
    :bred(seed, pollen) = tree.origins[a] else panic("a hybrid is bred")
    return (1.0 + model(tree, seed, pollen, hybrids)) / 2.0
  }

  if depth(tree, a) < depth(tree, b) { return model(tree, b, a, hybrids) }
  match tree.origins[a] {
    :founder => 0.0
    :selected(source) => model(tree, source, b, hybrids)
    :bred(seed, pollen) => (model(tree, seed, b, hybrids) + model(tree, pollen, b, hybrids)) / 2.0
  }
}

test "it agrees with the textbook's recursion, in either order" (
  steps: List<Step>,
  a: u8,
  b: u8,
  marked: List<u8>,
) {
  tree = generated(steps)
  count = tree.origins.size
  (first, second) = (pick(a, count), pick(b, count))
  hybrids = marked.map(choice => pick(choice, count)).filter(id => tree.origins[id] is :bred(_, _))
  found = compare(tree, first, second, hybrids)
  expect F64(found.coefficient.out_of(1 << 30))
    == model(tree, first, second, hybrids) * F64(1 << 30)
  expect exact(tree, second, first, hybrids) == found.coefficient.exact()
  expect found.meetings.sum(meeting => meeting.chance.out_of(1 << 30))
    == found.coefficient.out_of(1 << 30)
}
