import ./breeding { Work, carry_out }
import ./families { crossed, day, pair_in, pick, select }
import ./register { Line }

fn as_text(rows: [Row]) -> Text {
  rows.map(row => copy row.map(run => run.text).join("").trim_end()).join("\n")
}

test "a cross's record has its tag, pedigree, shared ancestry, founders and family trees" {
  var register = crossed("A B, A #1")
  expect as_text(of_plant(register, register.resolve("#2"))) == """
    Field tag
    Cross #2  BC1F1  2027-01-07
    Seed:   A
    Pollen: #1
    A*2/B

    Backcross 1 to A.
    Pedigree         A*2/B
    Shared ancestry  50.0% (1/2)  coefficient of parentage
                     50.0% (1/2) through A

    Founders' expected contributions
    A                 75.0% ███████████████      3/4
    B                 25.0% █████                1/4
    Unknown ancestry   0.0%                      0
    Total            100.0% ████████████████████ 1

    Seed parent's family tree
    A  founder

    Pollen parent's family tree
    #1
    ├♀ A  founder
    └♂ B  founder
    """
}

test "a selection's record has its tag, inbreeding, founders, family tree and direct selections" {
  var register = crossed("A B, A #1")
  select(edit register, "#2-B #2-B-2 #2-B-2-10 #2-B-2-B #2-B-2-9 #2-B-2-9-1")
  register.set_withdrawn(register.resolve("#2-B-2-9"), true)
  _ = register.add_line(Line { name: "Asha" }, :selected(register.resolve("#2-B-2")))
  expect as_text(of_plant(register, register.resolve("#2-B-2"))) == """
    Field tag
    Selection #2-B-2  BC1F3
    From:   #2-B
    A*2/B

    Selections       3, listed below
    Parents          selected from #2-B
    Inbreeding       87.5% (7/8)

    Founders' expected contributions
    A                 75.0% ███████████████      3/4
    B                 25.0% █████                1/4
    Unknown ancestry   0.0%                      0
    Total            100.0% ████████████████████ 1

    Family tree
    #2-B-2
    └─ from #2-B
       └─ from #2
          ├♀ A  founder
          └♂ #1
             ├♀ A  founder
             └♂ B  founder

    Selections
    #2-B-2-B
    #2-B-2-9 (withdrawn)
    #2-B-2-10
    """
  expect tag.text(register, register.resolve("#2-B")) == "Bulk #2-B  BC1F2\nFrom:   #2\nA*2/B"
  expect tag.text(register, register.resolve(each("Asha", "#2-B-2-9"))) is none
}

test "two plants from a bulk of a bulk are no closer than two from the plant that it came from" {
  var register = crossed("A B")
  select(edit register, "#1-1 #1-1-B #1-1-B-B #1-1-B-B-1 #1-1-B-B-2 #1-1-2")
  pair = pair_in(register, "#1-1-B-B-1", each("#1-1-B-B-2", "#1-1-B-B", "#1-1-B", "#1-1-2"))
  expect as_text(of_pairing(register, pair, none)).contains("Shared ancestry  75.0% (3/4)")
}

test "an F1 that both parents come from isn't counted as inbred" {
  register = crossed("A B, #1 C, #1 D")
  expect as_text(of_pairing(register, pair_in(register, "#2", "#3"), none))
    .contains("12.5% (1/8) through #1")
}

test "unknown ancestry has a row of its own, and qualifies the shared ancestry" {
  var register = crossed("")
  stray = register.add_line(Line { name: "Stray" }, :bred(register.resolve("B"), none))
  text = as_text(of_pairing(register, Pair { seed: 0, pollen: stray }, none))
  expect text.contains("Unknown ancestry  25.0% █████                1/4")
  expect text.contains("Shared ancestry  none") and text.contains("It may be more")
  expect as_text(of_plant(register, stray)).contains("Unknown ancestry  50.0%")
}

test "the notices name the earlier crosses, and a withdrawn cross has no tag" {
  var register = crossed("A B, B A, A B, #1 C")
  register.set_withdrawn(register.resolve("#3"), true)
  expect notices(register, pair_in(register, "A", "B"), none) == [
    "Repeat: same parents as #1, #3 (withdrawn).",
    "Reversed pairing of #2. It's a cross of its own.",
  ]
  expect notices(register, pair_in(register, "#4", "B"), none)
    == ["Cross back to an ancestor: #4 ← #1 ← B."]
  expect tag.text(register, register.resolve("#3")) is none
}

test "a long list has the first lines and the latest crosses, and counts the rest" {
  var register = crossed("A B, ".repeat(5))
  for n in 1..=5 { _ = register.add_line(Line { name: "L{n}" }, :bred(0, 1)) }
  pair = pair_in(register, "A", "B")
  expect notices(register, pair, none)
    == ["Repeat: same parents as L1, L2, L3, L4, L5, #1, #2, #3, #4, #5."]

  _ = register.add_line(Line { name: "L6" }, :bred(0, 1))
  expect notices(register, pair, none)
    == ["Repeat: same parents as L1, L2, L3, L4, L5, #1, #2, #3, #4, #5 and 1 other."]

  for _ in 0..2 { _ = register.add_cross(pair, day) }
  expect notices(register, pair_in(register, "B", "A"), none) == [
    "Reversed pairing of L1, L2, L3, L4, L5, #3, #4, #5, #6, #7 and 3 others. It's a cross of its own.",
  ]
}

// The claims stop before the figures are put into words. So this reads them back from the rows,
// and compares them with what's found by trying every way in which a gene could be passed down.
fn with_crosses_and_lines(work: [Work]) -> Register {
  var register = crossed("")
  carry_out(edit register, work.first_items(5), [:cross, :line, :release])
  register
}

// Returns the two genes of each plant, when the bits of `tosses` choose what's passed on. A gene is
// known by the plant that first had it, and is negative if it came from an unknown parent.
fn drop_genes(register: Register, tosses: Int) -> List<[Int; 2]> {
  var genes = List<[Int; 2]>(), left = tosses
  for id, plant in register.plants {
    (seed, pollen): (Id?, Id?) = match register.origin(id) {
      :founder => {
        genes.push([id, id])
        continue
      }
      :selected(source) => (source, source)
      :bred(seed, pollen) => (seed, pollen)
    }

    (first, second) = (left % 2, left / 2 % 2)
    left /= 4
    if plant.kind is :cross(_) {
      genes.push([gene_from(genes, seed, first), gene_from(genes, pollen, second)])
    } else {
      fixed = gene_from(genes, if first == 0 { seed } else { pollen }, second)
      genes.push([fixed, fixed])
    }
  }

  genes
}

fn gene_from(genes: [[Int; 2]], parent: Id?, toss: Int) -> Int {
  if parent is some(id) { genes[id][toss] } else { -genes.size }
}

fn in_lowest_terms(count: Int, out_of: Int) -> Text {
  common = count.gcd(out_of)
  if common == out_of { "{count / common}" } else { "{count / common}/{out_of / common}" }
}

test "the figures that are shown are those of every way to pass a gene down" (
  work: List<Work>,
  a: u8,
  b: u8,
) {
  register = with_crosses_and_lines(work)
  pair = Pair { seed: pick(a, register.plants.size), pollen: pick(b, register.plants.size) }
  ways = Int(4).pow(register.plants.size - 4)
  var matches = 0, sources = Map<Text, Int>()
  for tosses in 0..ways {
    genes = drop_genes(register, tosses)
    for gene in genes[pair.seed] { matches += genes[pair.pollen].count(other => other == gene) }
    for parent in [pair.seed, pair.pollen] {
      for gene in genes[parent] {
        sources.increment(if gene < 0 { "Unknown" } else { register.name(gene) })
      }
    }
  }

  rows = as_text(of_pairing(register, pair, none)).lines()
  shared = rows.first_where(row => row.starts_with("Shared ancestry")) else panic("it has that row")
  expect shared.contains(
    if matches == 0 { "none" } else { "({in_lowest_terms(matches, 4 * ways)})" }
  )
  expect rows.any(row => row.contains("It may be more")) == sources.has("Unknown")

  bars =
    rows.filter(row => row.contains("%") and not row.contains("(")).map(row => row.words().list())
  for name in ["A", "B", "C", "D", "Unknown", "Total"] {
    count = if name == "Total" { 4 * ways } else { sources.get(name) else 0 }
    shown = bars.filter(words => words[0] == name).map(words => words[words.size - 1])
    if count == 0 and name != "Unknown" {
      expect shown.is_empty()
    } else {
      expect shown == [in_lowest_terms(count, 4 * ways)]
    }
  }
}

// A bulk isn't one plant, so this grows a field in which each of them is: every use of a bulk sows
// a new plant of it. The textbook's table for single plants then says what should be shown.
fn with_plants_and_bulks(work: [Work]) -> Register {
  var register = crossed("A B")
  carry_out(edit register, work.first_items(12), [:cross, :line, :release, :plant, :bulk])
  register
}

// Each plant has a row, with its kinship to those before it and to itself. The trees are shallow
// enough for a float to be exact.
type Field { kinships: List<List<F64>> = [], places: Map<Id, Size> = Map() }

fn Field.kinship(self, first: Size?, second: Size?) -> F64 {
  (some(a), some(b)) = (first, second) else return 0.0
  @kinships[max(a, b)][min(a, b)]
}

// Returns the place of a plant, which is a new one each time for a bulk.
fn Field.sow(edit self, register: Register, id: Id) -> Size {
  if @places.get(id) is some(place) { return place }
  (seed, pollen): (Size?, Size?) = match register.origin(id) {
    :founder => (none, none)
    :selected(source) => {
      selfed = @sow(register, source)
      (selfed, selfed)
    }
    :bred(mother, father) =>
      (mother.map(each => @sow(register, each)), father.map(each => @sow(register, each)))
  }

  place = @kinships.size
  var row = List.filled_by(place, other => (@kinship(seed, other) + @kinship(pollen, other)) / 2.0)
  row.push(
    if register.plants[id].kind is :line(_) { 1.0 } else { (1.0 + @kinship(seed, pollen)) / 2.0 }
  )
  @kinships.push(row)
  if not register.name(id).ends_with("-B") { @places[id] = place }
  place
}

fn shows(rows: [Row], label: Str, figure: F64) -> Bool {
  parts = (figure * F64(1 << 50)).to_int() else panic("it's at most one")
  expected = if parts == 0 { "none" } else { "({in_lowest_terms(parts, 1 << 50)})" }
  as_text(rows).lines().any(row => row.starts_with(label) and row.contains(expected))
}

test "the figures for selections and bulks are those of a field of single plants" (
  work: List<Work>,
) {
  register = with_plants_and_bulks(work)
  var field = Field {}
  for seed in 4..register.plants.size {
    first = field.sow(register, seed)
    if register.plants[seed].kind is :selection(_) {
      expect shows(of_plant(register, seed), "Inbreeding", 2.0 * field.kinship(first, first) - 1.0)
    }

    for pollen in 0..seed {
      second = field.sow(register, pollen)
      rows = shared_ancestry(register, Pair { seed, pollen })
      expect shows(rows, "Shared ancestry", field.kinship(first, second))
    }
  }
}
