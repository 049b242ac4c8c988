// Puts what's known about a pairing or a plant into words, as rows of styled text.
import time { Date }
import unicode
import extra/tui { Run, Style }
import ./contributions { Contributions, Share }
import ./family_tree
import ./fraction { Fraction }
import ./kinship
import ./names { Id }
import ./pairing
import ./pedigree
import ./register { Pair, Refusal, Register, cross_name }
import ./styles { muted, notice }
import ./tag

pub type Row = List<Run>

const strong = Style { bold: true }
const bar_cells = 20
const max_name_columns = 28
const max_meetings_shown = 3
const max_listed_of_a_kind = 5

fn plain(text: Str, style: Style = Style {}) -> Row { [Run { text, style }] }

fn labeled(label: Str, text: Str, style: Style = Style {}) -> Row {
  [Run { text: label.pad_end(17) }, Run { text, style }]
}

fn heading(title: Str) -> List<Row> { [[], plain(title, Style { color: :cyan, bold: true })] }

pub fn of_refusal(refusal: Refusal) -> List<Row> {
  [plain(refusal.message(), Style { color: :red })]
}

// `own` is the cross that has this pairing, if it's registered already.
pub fn of_pairing(register: Register, pair: Pair, own: Id?) -> List<Row> {
  shares = Contributions.of(register.lineage, pair.seed, pair.pollen)
  var rows = notices(register, pair, own).map(text => plain(text, notice))
  rows.push(labeled("Pedigree", pedigree.write(register, pair), strong))
  rows.append(shared_ancestry(register, pair))
  rows.append(caveat(shares))
  rows.append(founder_table(register, shares))
  rows.append(tree("Seed parent's family tree", register, pair.seed))
  rows.append(tree("Pollen parent's family tree", register, pair.pollen))
  rows
}

fn caveat(shares: Contributions) -> List<Row> {
  if shares.unknown_lines.is_zero() { return [] }
  [labeled("", "It may be more, since some ancestry is unknown.", muted)]
}

pub fn of_plant(register: Register, id: Id) -> List<Row> {
  var rows = List<Row>()
  plant = register.plants[id]
  if plant.is_withdrawn {
    rows.push(plain("Withdrawn, so it can't be a new parent. Press w to bring it back.", notice))
  }

  if tag.text(register, id) is some(text) {
    rows.append(heading("Field tag")[1..] + text.lines().map(line => plain(line, strong)) + [[]])
  }

  // There may be hundreds, so they come last.
  selections = register.selections_from(id)
  if not selections.is_empty() {
    rows.push(labeled("Selections", "{selections.size}, listed below"))
  }

  about = if register.cross_parents(id) is some(pair) {
    of_pairing(register, pair, id)
  } else {
    of_line_or_selection(register, id)
  }

  rows + about + selection_list(register, selections)
}

fn of_line_or_selection(register: Register, id: Id) -> List<Row> {
  var rows = List<Row>()
  plant = register.plants[id]
  nicknames = plant.nicknames()
  if not nicknames.is_empty() { rows.push(labeled("Also known as", nicknames.join(", "))) }
  rows.push(labeled("Parents", parentage(register, id)))
  shares = Contributions.of(register.lineage, id, id)
  if plant.kind is :selection(_) {
    rows.push(labeled("Inbreeding", both_ways(kinship.inbreeding(register, id)), strong))
    rows.append(caveat(shares))
  }

  rows + founder_table(register, shares) + tree("Family tree", register, id)
}

fn selection_list(register: Register, selections: [Id]) -> List<Row> {
  if selections.is_empty() { return [] }
  var rows = heading("Selections")
  for id in selections.sorted_by(id => register.plants[id].selection_name()?.number else 0) {
    rows.push(
      plain(marked_name(register, id))
        + plain("  {register.plants[id].nicknames().join(", ")}", muted)
    )
  }

  rows
}

pub fn parentage(register: Register, id: Id) -> Text {
  match register.origin(id) {
    :founder => "founder"
    :bred(none, none) => "parents unknown"
    :bred(seed, pollen) => "{register.parent_name(seed)} × {register.parent_name(pollen)}"
    :selected(source) if register.plants[id].is_bulk() => "bulk from {register.name(source)}"
    :selected(source) => "selected from {register.name(source)}"
  }
}

// Says why a date may have been mistyped. It's still allowed, since tags can be written ahead.
pub fn date_warnings(register: Register, pair: Pair, date: Date, today: Date) -> List<Text> {
  var found = List<Text>()
  if date > today { found.push("This date is after today, {today}.") }
  if pairing.latest_ancestor(register, pair) is some(cross) and date < cross.date {
    found.push("This date is before its ancestor {cross_name(cross.number)} of {cross.date}.")
  }

  found
}

// Says what a breeder should notice before registering this pairing.
pub fn notices(register: Register, pair: Pair, own: Id?) -> List<Text> {
  var found = List<Text>()
  repeats = pairing.repeats(register, pair, own)
  if not repeats.is_empty() {
    found.push("Repeat: same parents as {listed(register, repeats)}.")
  }

  reversals = pairing.reversals(register, pair, own)
  if not reversals.is_empty() {
    found.push("Reversed pairing of {listed(register, reversals)}. It's a cross of its own.")
  }

  match pairing.cross_back(register.lineage, pair) else return found {
    :backcross(recurrent, times) => found.push("Backcross {times} to {register.name(recurrent)}.")
    :to_ancestor(chain) => {
      found.push("Cross back to an ancestor: {chain.map(id => register.name(id)).join(" ← ")}.")
    }
  }

  found
}

// Lines and crosses are cut short separately, so that many lines can't hide a recent cross.
fn listed(register: Register, plants: [Id]) -> Text {
  lines = plants.filter(id => register.plants[id].kind is :line(_))
  crosses = plants.filter(id => register.plants[id].kind is :cross(_))
  shown = lines.first_items(max_listed_of_a_kind) + crosses.last_items(max_listed_of_a_kind)
  named = shown.map(id => marked_name(register, id)).join(", ")
  rest = plants.size - shown.size
  if rest == 0 { named } else { "{named} and {rest.with_noun("other", "others")}" }
}

pub fn marked_name(register: Register, id: Id) -> Text {
  "{register.name(id)}{withdrawn_mark(register, id)}"
}

pub fn withdrawn_mark(register: Register, id: Id) -> Str {
  if register.plants[id].is_withdrawn { " (withdrawn)" } else { "" }
}

fn shared_ancestry(register: Register, pair: Pair) -> List<Row> {
  found = kinship.of_pair(register, pair)
  figure = if found.coefficient.is_zero() { "none" } else { both_ways(found.coefficient) }
  var rows: List<Row> = [
    labeled("Shared ancestry", figure, strong) + plain("  coefficient of parentage", muted),
  ]
  for meeting in found.meetings.first_items(max_meetings_shown) {
    rows.push(labeled("", "{both_ways(meeting.chance)} through {register.name(meeting.ancestor)}"))
  }

  others = found.meetings.size - max_meetings_shown
  if others > 0 {
    rows.push(
      labeled("", "the rest through {others.with_noun("other ancestor", "other ancestors")}")
    )
  }

  rows
}

fn both_ways(part: Fraction) -> Text { "{part.percent()} ({part.exact()})" }

data Bar { name: Text, part: Fraction, color: tui.Color }

fn founder_table(register: Register, shares: Contributions) -> List<Row> {
  var bars = List<Bar>()
  for Share { founder, lines } in shares.founders {
    bars.push(Bar { name: register.name(founder), part: shares.fraction(lines), color: :green })
  }

  unknown = shares.fraction(shares.unknown_lines)
  bars.push(Bar { name: "Unknown ancestry", part: unknown, color: :yellow })

  var columns = 0, total = Fraction.zero()
  for bar in bars {
    columns = max(columns, min(unicode.display_width(bar.name), max_name_columns))
    total = total.add(bar.part)
  }

  bars.push(Bar { name: "Total", part: total, color: :usual })
  heading("Founders' expected contributions") + bars.map(bar => bar.row(columns))
}

fn Bar.row(self, name_columns: Int) -> Row {
  blocks = "█".repeat(@part.out_of(bar_cells))
  plain("{unicode.pad_end(@name, name_columns)} {@part.percent().pad_start(6)} ")
    + plain(unicode.pad_end(blocks, bar_cells), Style { color: @color })
    + plain(" {@part.exact()}")
}

fn tree(title: Str, register: Register, id: Id) -> List<Row> {
  var rows = heading(title)
  for row in family_tree.draw(register, id) {
    rows.push(plain(row.branch, muted) + plain(row.name) + plain("  {row.note}", muted))
  }

  rows
}
