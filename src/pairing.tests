import ./families { Step, crossed, generated, lineage_of, pair_in }
import ./register { Line }

test "a reversed pairing is told apart from a repeat, and a cross doesn't repeat itself" {
  register = crossed("A B, B A, A C, A B")
  pair = pair_in(register, "A", "B")
  expect repeats(register, pair, none).map(id => register.name(id)) == ["#1", "#4"]
  expect repeats(register, pair, register.find("#4")).map(id => register.name(id)) == ["#1"]
  expect reversals(register, pair, none).map(id => register.name(id)) == ["#2"]
}

test "a line only counts if both of its parents are known" {
  var register = crossed("A B")
  for origin in [Origin.bred(0, none), :bred(none, 1), :selected(0), :selected(4), :bred(0, 1)] {
    _ = register.add_line(Line { name: "L{register.plants.size}" }, origin)
  }

  pair = pair_in(register, "A", "B")
  expect repeats(register, pair, none).map(id => register.name(id)) == ["#1", "L9"]
  expect reversals(register, pair, none).is_empty()
}

fn generation_of(crosses: Str, seed: Str, pollen: Str) -> Text {
  register = crossed(crosses)
  generation(register.lineage, pair_in(register, seed, pollen))
}

test "backcrosses are counted, whichever side the recurrent parent is on" {
  expect generation_of("A B", "#1", "C") == "F1"
  expect generation_of("A B", "#1", each("A", "B")) == "BC1F1"
  expect generation_of("A B, #1 A, A #2", "A", "#3") == "BC3F1"
  expect generation_of("A B, #1 C, #2 A", "#3", "A") == "BC1F1"
}

test "a selection between backcrosses doesn't restart the count" {
  tree = lineage_of([:founder, :founder, :bred(0, 1), :bred(2, 0), :selected(3)])
  expect cross_back(tree, Pair { seed: 4, pollen: 0 }) == :backcross(0, 2)
}

test "a cross to a more distant ancestor says how they're related" {
  tree = lineage_of([:founder, :founder, :bred(0, 1), :bred(2, none), :selected(0)])
  expect cross_back(tree, Pair { seed: 1, pollen: 3 }) == :to_ancestor([3, 2, 1])
  expect cross_back(tree, Pair { seed: 4, pollen: 0 }) == :to_ancestor([4, 0])
  expect cross_back(tree, Pair { seed: 4, pollen: 3 }) is none
}

test "it makes no difference to any cross back which way selfing is recorded" (steps: List<Step>) {
  origins = copy generated(steps).origins
  as_selections = Lineage.of(origins.map(origin => match origin {
    :bred(some(seed), some(pollen)) if seed == pollen => Origin.selected(seed)
    else => origin
  }))

  as_bred = Lineage.of(origins.map(origin => match origin {
    :selected(source) => Origin.bred(source, source)
    else => origin
  }))

  for seed in 0..origins.size {
    for pollen in 0..origins.size {
      pair = Pair { seed, pollen }
      expect cross_back(as_bred, pair) == cross_back(as_selections, pair)
    }
  }
}

test "a generation counts the same backcrosses as the notice does" (steps: List<Step>) {
  tree = generated(steps)
  for seed in 0..tree.origins.size {
    for pollen in 0..tree.origins.size {
      pair = Pair { seed, pollen }
      expect generation(tree, pair)
        == if cross_back(tree, pair) is some(:backcross(_, times)) { "BC{times}F1" } else { "F1" }
    }
  }
}
