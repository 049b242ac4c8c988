import ./breeding { Kind, Work, carry_out }
import ./families { crossed, day, pair_in, pick, select }
import ./register { Line, Number }

fn last_written(crosses: Str) -> Text {
  register = crossed(crosses)
  write(register, register.cross_parents(register.plants.size - 1) else panic("there's a cross"))
}

test "single, three-way and double crosses" {
  expect last_written("A B") == "A/B" and last_written("B A") == "B/A"
  expect last_written("A B, #1 C") == "A/B//C" and last_written("A B, C #1") == "C//A/B"
  expect last_written("A B, C D, #1 #2") == "A/B//C/D"
  expect last_written("A B, #1 C, #2 D") == "A/B//C/3/D"
}

test "backcrosses count the doses of the recurrent parent" {
  expect last_written("A B, A #1") == "A*2/B"
  expect last_written("A B, #1 B, #2 B") == "A/3*B"
  expect last_written("A B, #1 A") == "A/B//A"
  expect last_written("A B, #1 A, #2 A") == "A/B//2*A"
  expect last_written("A B, A #1, #2 B") == "A*2/B//B"
}

test "a line is written by its name, even if its parents are known" {
  var register = crossed("A B")
  _ = register.add_line(Line { name: "IR8" }, :selected(register.resolve("#1")))
  expect write(register, pair_in(register, "IR8", "C")) == "IR8/C"
}

test "if both parents would be written alike, the pollen parent goes by its number" {
  expect last_written("A B, A B, #1 #2") == "A/B//#2"
  expect last_written("A B, A B, #2 #1") == "A/B//#1"
  expect last_written("A B, B A, #1 #2") == "A/B//B/A"
  expect last_written("A B, A B, #1 #2, #3 C") == "A/B//A/B/3/C"
}

test "a long parent is written as its number, so intercrossing F1s doesn't blow up" {
  var crosses = "A B, C D"
  for number in 1..200 { crosses.add(", #{number} #{number + 1}") }
  expect last_written(crosses).size <= 2 * max_parent_chars + 5
  expect last_written(crosses).contains("#19")
}

// Returns the name of the cross that begins a numbered selection's name, or else the name itself.
fn before_selection(name: Str) -> Text {
  if name.starts_with("#") { name.cut('-').0 } else { name }
}

// Returns the family tree down to the named lines, with each cross in parentheses.
fn spelled_out(register: Register, id: Id) -> Text {
  name = before_selection(register.name(id))
  pair = register.cross_parents(register.find(name) else panic("it's registered")) else return name
  "({spelled_out(register, pair.seed)} {spelled_out(register, pair.pollen)})"
}

// Returns the mark of a pedigree's last cross, and what's on each side of it.
fn last_cross(text: Str) -> (Text, Text, Text)? {
  mark = try ["/9/", "/8/", "/7/", "/6/", "/5/", "/4/", "/3/", "//", "/"].first_where(
    each => text.contains(each)
  )
  (left, some(right)) = text.cut_text(mark) else panic("it has that mark")
  (left, mark, right)
}

// Reads a pedigree as a breeder would, by splitting it at its last cross. A dose that stands next
// to the mark is for that whole side.
fn read_back(register: Register, text: Str) -> Text {
  (left, _, right) = last_cross(text)
    else return spelled_out(register, register.find(text) else panic("{text} isn't a name"))
  if left.cut_last('*') is (recurrent, some(last)) and last.to_int() is some(doses) {
    return "({read_back(register, recurrent)} ".repeat(doses)
      + read_back(register, right)
      + ")".repeat(doses)
  }

  if right.cut('*') is (first, some(recurrent)) and first.to_int() is some(doses) {
    return "(".repeat(doses)
      + read_back(register, left)
      + " {read_back(register, recurrent)})".repeat(doses)
  }

  "({read_back(register, left)} {read_back(register, right)})"
}

test "a pedigree reads back as the same family tree, with each parent in its role" (
  choices: List<(u8, u8)>,
) {
  var register = crossed("")
  for (seed, pollen) in choices.first_items(9) {
    pair = Pair {
      seed: pick(seed, register.plants.size),
      pollen: pick(pollen, register.plants.size),
    }

    if pair.seed == pair.pollen { continue }
    id = register.add_cross(pair, day)
    expect read_back(register, write(register, pair)) == spelled_out(register, id)
  }
}

test "a line that's called 3 isn't confused with the mark of a third cross" {
  var register = crossed("A B, #1 C")
  _ = register.add_line(Line { name: "3" }, :founder)
  _ = register.add_cross(pair_in(register, "C", "3"), day)
  _ = register.add_cross(pair_in(register, "#1", "#3"), day)
  _ = register.add_cross(pair_in(register, "3", "D"), day)
  expect write(register, pair_in(register, "#4", "D"))
    != write(register, pair_in(register, "#2", "#5"))
}

test "only a name that could be a mark is put in quotes" {
  var register = crossed("")
  for name in ["12", "9311", "T1"] { _ = register.add_line(Line { name }, :founder) }
  expect write(register, pair_in(register, "12", "9311")) == `"12"/9311`
  expect write(register, pair_in(register, "T1", "A")) == "T1/A"
}

test "no two small family trees are written alike, whatever their lines are called" {
  (first, second) =
    each<(Text, Text)>(("A", "3"), ("2", "3"), ("4", "9311"), ("3", `"3"`), ("3", "(3)"))
  var register = Register.new(), seen = Set<Text>()
  lines = [first, second].map(name => register.add_line(Line { name }, :founder))

  // It has every tree with one leaf, then every tree with two, and so on.
  var trees: List<List<Id>> = [lines]
  for crosses in 1..=6 {
    var made = List<Id>()
    for on_seed_side in 0..crosses {
      for seed in trees[on_seed_side] {
        for pollen in trees[crosses - 1 - on_seed_side] {
          if seed == pollen { continue }
          written = write(register, Pair { seed, pollen })
          expect not seen.has(written)
          seen.add(written)
          made.push(register.add_cross(Pair { seed, pollen }, day))
        }
      }
    }

    trees.push(made)
  }
}

test "a selection is written out up to 60 characters, and its doses are counted either way" {
  var register = crossed("")
  is_short = each(true, false)
  long = "É".repeat(if is_short { 58 } else { 59 })
  _ = register.add_line(Line { name: long }, :founder)
  _ = register.add_cross(pair_in(register, long, "B"), day)
  select(edit register, "#1-B #1-B-1 #1-B-2")
  _ = register.add_cross(pair_in(register, "#1-B-1", "C"), day)
  expect write(register, pair_in(register, "#1-B-1", "C"))
    == if is_short { "{long}/B//C" } else { "#1-B-1/C" }
  expect write(register, pair_in(register, "#1-B-1", "#2"))
    == if is_short { "{long}/B*2//C" } else { "#1-B-1*2/C" }

  // A sister is only another dose while the two are written alike.
  expect write(register, pair_in(register, "#1-B-2", "#2"))
    == if is_short { "{long}/B*2//C" } else { "#1-B-2//#1-B-1/C" }
}

test "a recurrent parent that's a cross or a selection is written out once, with its doses" {
  var register = crossed("A B")
  select(edit register, "#1-1")
  parent = each("#1", "#1-1")
  _ = register.add_cross(pair_in(register, parent, "C"), day)
  expect write(register, pair_in(register, parent, "#2")) == "A/B*2//C"
}

test "doses of a parent that's written out follow the rules for a line's" {
  expect last_written("A B, #1 C, #2 #1, #3 #1") == "A/B//C/3/2*A/B"
  expect last_written("A B, #1 C, #1 #2, #3 C") == "A/B*2//C/3/C"
  expect last_written("A B, A #1, #2 C, #2 #3") == "A*2/B*2//C"
  expect last_written("A B, #1 B, C #2, #3 #2") == "C//2*A/2*B"
}

test "a backcross to either of two parents that are written alike shows which side it was on" {
  parent = each("#1", "#2")
  expect last_written("A B, A B, #1 #2, {parent} #3") == "A/B*2//A/B"
  expect last_written("A B, A B, #1 #2, #3 {parent}") == "A/B//2*A/B"
}

test "crosses that differ only in their selections can be told apart as parents" {
  var register = crossed("A B")
  select(edit register, "#1-1 #1-2")
  for plant in ["#1-1", "#1-2"] { _ = register.add_cross(pair_in(register, plant, "C"), day) }
  expect write(register, pair_in(register, "#2", "#3")) == "A/B//C/3/#3"
  expect write(register, pair_in(register, "#3", "#2")) == "A/B//C/3/#2"
  expect write(register, pair_in(register, "#1-1", "#1")) == "A/B//#1"
  expect write(register, pair_in(register, "#1", "#1-1")) == "A/B//#1-1"
}

// The line with the long name soon takes a pedigree over the limit. There are at most eight
// crosses, so one more never needs a mark above /9/.
fn after_work(work: [Work]) -> Register {
  var register = crossed("A B")
  _ = register.add_line(Line { name: "Long".repeat(7) }, :founder)
  others: List<Kind> = [:plant, :bulk, :release, :correct_cross, :withdraw]
  for step in work.first_items(20) {
    kinds = if register.last_number < 8 { [Kind.cross] + others } else { others }
    carry_out(edit register, [step], kinds)
  }

  register
}

test "with selections, a pedigree is true to the family tree, and isn't its reversal's" (
  work: List<Work>,
) {
  register = after_work(work)
  for seed in 0..register.plants.size {
    for pollen in 0..register.plants.size {
      if seed == pollen { continue }
      written = write(register, Pair { seed, pollen })
      expect read_back(register, written)
        == "({spelled_out(register, seed)} {spelled_out(register, pollen)})"
      expect written != write(register, Pair { seed: pollen, pollen: seed })
    }
  }
}

test "a selection is written just as its cross would be, or by its own name if that's too long" (
  work: List<Work>,
) {
  register = after_work(work)
  for id, plant in register.plants {
    name = plant.selection_name()?.text() else continue
    cross = before_selection(name)
    for line in ["A", "B", "C"] {
      as_seed = write(register, pair_in(register, cross, line))
      expect write(register, pair_in(register, name, line))
        == if as_seed == "{cross}/{line}" { "{name}/{line}" } else { as_seed }
      as_pollen = write(register, pair_in(register, line, cross))
      expect write(register, pair_in(register, line, name))
        == if as_pollen == "{line}/{cross}" { "{line}/{name}" } else { as_pollen }
    }
  }
}

fn plant_from(edit register: Register, source: Id) -> Id {
  register.add_selection(source, Number(register.plants.size))
}

// Each Bool says whether that backcross uses a plant that was selected from the last, and whether
// it uses one from the recurrent parent.
test "whatever the recurrent parent and the donor are, a backcross changes nothing but the dose" (
  work: List<Work>,
  is_seed: Bool,
  backcrosses: List<(Bool, Bool)>,
) {
  var start = after_work(work)
  candidates = start.plants.size
  short = start.add_line(Line { name: "Donor" }, :founder)
  long = start.add_line(Line { name: "Donor".repeat(12) }, :founder)
  other = start.add_line(Line { name: "Other" }, :founder)
  donors =
    [short, long] + [short, long].map(seed => start.add_cross(Pair { seed, pollen: other }, day))
  for recurrent in 0..candidates {
    start.set_withdrawn(recurrent, false)
    for donor in donors {
      var register = copy start
      first = in_roles(recurrent, donor, is_seed)
      (left, mark, right) = last_cross(write(register, first)) else panic("it's a cross")
      is_written_out = (if is_seed { left } else { right }).contains("/")
      var latest = register.add_cross(first, day)
      for at, (is_selected, is_alike) in backcrosses.first_items(4) {
        if is_selected { latest = plant_from(edit register, latest) }
        parent = if is_alike and is_written_out {
          plant_from(edit register, recurrent)
        } else {
          recurrent
        }

        pair = in_roles(parent, latest, is_seed)
        expect write(register, pair)
          == if is_seed { "{left}*{at + 2}{mark}{right}" } else { "{left}{mark}{at + 2}*{right}" }
        latest = register.add_cross(pair, day)
      }
    }
  }
}

fn in_roles(parent: Id, other: Id, is_seed: Bool) -> Pair {
  if is_seed { Pair { seed: parent, pollen: other } } else { Pair { seed: other, pollen: parent } }
}
