import ./families { crossed, day, pair_in, pick }
import ./register { Line }

fn last_written(crosses: Str) -> Text {
  register = crossed(crosses)
  write(register, register.cross_parents(register.plants.size - 1) else panic("there's a cross"))
}

test "single, three-way and double crosses" {
  expect last_written("A B") == "A/B" and last_written("B A") == "B/A"
  expect last_written("A B, #1 C") == "A/B//C" and last_written("A B, C #1") == "C//A/B"
  expect last_written("A B, C D, #1 #2") == "A/B//C/D"
  expect last_written("A B, #1 C, #2 D") == "A/B//C/3/D"
}

test "backcrosses count the doses of the recurrent parent" {
  expect last_written("A B, A #1") == "A*2/B"
  expect last_written("A B, #1 B, #2 B") == "A/3*B"
  expect last_written("A B, #1 A") == "A/B//A"
  expect last_written("A B, #1 A, #2 A") == "A/B//2*A"
  expect last_written("A B, A #1, #2 B") == "A*2/B//B"
}

test "a line is written by its name, even if its parents are known" {
  var register = crossed("A B")
  _ = register.add_line(Line { name: "IR8" }, :selected(register.resolve("#1")))
  expect write(register, pair_in(register, "IR8", "C")) == "IR8/C"
}

test "if both parents would be written alike, the pollen parent goes by its number" {
  expect last_written("A B, A B, #1 #2") == "A/B//#2"
  expect last_written("A B, A B, #2 #1") == "A/B//#1"
  expect last_written("A B, B A, #1 #2") == "A/B//B/A"
  expect last_written("A B, A B, #1 #2, #3 C") == "A/B//A/B/3/C"
}

test "a long parent is written as its number, so intercrossing F1s doesn't blow up" {
  var crosses = "A B, C D"
  for number in 1..200 { crosses.add(", #{number} #{number + 1}") }
  expect last_written(crosses).size <= 2 * max_parent_chars + 5
  expect last_written(crosses).contains("#19")
}

// Returns the family tree down to the founders, with each cross in parentheses.
fn spelled_out(register: Register, id: Id) -> Text {
  pair = register.cross_parents(id) else return register.name(id)
  "({spelled_out(register, pair.seed)} {spelled_out(register, pair.pollen)})"
}

// Reads a pedigree as a breeder would, by splitting it at its last cross.
fn read_back(register: Register, text: Str) -> Text {
  slash = ["/9/", "/8/", "/7/", "/6/", "/5/", "/4/", "/3/", "//", "/"].first_where(
    each => text.contains(each)
  ) else return spelled_out(register, register.find(text) else panic("{text} isn't a name"))
  (left, some(right)) = text.cut_text(slash) else panic("it has that slash")
  if not left.contains("/") and left.cut('*') is (name, some(doses)) {
    return backcross(doses, name, read_back(register, right), register, (a, b) => "({a} {b})")
  }

  if not right.contains("/") and right.cut('*') is (doses, some(name)) {
    return backcross(doses, name, read_back(register, left), register, (a, b) => "({b} {a})")
  }

  "({read_back(register, left)} {read_back(register, right)})"
}

fn backcross(
  doses: Str,
  name: Str,
  donor: Str,
  register: Register,
  cross: fn(Str, Str) -> Text,
) -> Text {
  var tree: Text = donor
  for _ in 0..(doses.to_int() else panic("doses are a number")) {
    tree = cross(read_back(register, name), tree)
  }

  tree
}

test "a pedigree reads back as the same family tree, with each parent in its role" (
  choices: List<(u8, u8)>,
) {
  var register = crossed("")
  for (seed, pollen) in choices.first_items(9) {
    pair = Pair {
      seed: pick(seed, register.plants.size),
      pollen: pick(pollen, register.plants.size),
    }

    if pair.seed == pair.pollen { continue }
    id = register.add_cross(pair, day)
    expect read_back(register, write(register, pair)) == spelled_out(register, id)
  }
}

test "a line that's called 3 isn't confused with the mark of a third cross" {
  var register = crossed("A B, #1 C")
  _ = register.add_line(Line { name: "3" }, :founder)
  _ = register.add_cross(pair_in(register, "C", "3"), day)
  _ = register.add_cross(pair_in(register, "#1", "#3"), day)
  _ = register.add_cross(pair_in(register, "3", "D"), day)
  expect write(register, pair_in(register, "#4", "D"))
    != write(register, pair_in(register, "#2", "#5"))
}

test "only a name that could be a mark is put in quotes" {
  var register = crossed("")
  for name in ["12", "9311", "T1"] { _ = register.add_line(Line { name }, :founder) }
  expect write(register, pair_in(register, "12", "9311")) == `"12"/9311`
  expect write(register, pair_in(register, "T1", "A")) == "T1/A"
}

test "no two small family trees are written alike, whatever their lines are called" {
  (first, second) =
    each<(Text, Text)>(("A", "3"), ("2", "3"), ("4", "9311"), ("3", `"3"`), ("3", "(3)"))
  var register = Register.new(), seen = Set<Text>()
  lines = [first, second].map(name => register.add_line(Line { name }, :founder))

  // It has every tree with one leaf, then every tree with two, and so on.
  var trees: List<List<Id>> = [lines]
  for crosses in 1..=6 {
    var made = List<Id>()
    for on_seed_side in 0..crosses {
      for seed in trees[on_seed_side] {
        for pollen in trees[crosses - 1 - on_seed_side] {
          if seed == pollen { continue }
          written = write(register, Pair { seed, pollen })
          expect not seen.has(written)
          seen.add(written)
          made.push(register.add_cross(Pair { seed, pollen }, day))
        }
      }
    }

    trees.push(made)
  }
}
