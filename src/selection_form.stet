// What has been typed into the form that selects plants, or a bulk, from a source.
import ./forms { NotReady }
import ./lineage { Origin }
import ./names { Id }
import ./pairing
import ./register { Number, Refusal, Register, SelectionName }
import ./store { Store }

pub const max_plants = 500

type Count = Int where 1 <= it <= max_plants

// Selections that are ready to be saved. A bulk is a batch of one, which has no number.
pub data Batch { source: Id, numbers: List<Number?> }

// Returns the last of them. If it fails, the store throws the half-changed register away.
pub fn Batch.apply(self, edit register: Register) -> Id {
  require @source < register.plants.size

  // **What's recorded is what was confirmed.**
  spec size = old register.plants.size
  claim if succeeds {
    register.plants.size == size + @numbers.size and every at, number in @numbers {
      register.lineage.origins[size + at] == Origin.selected(@source)
        and register.plants[size + at].selection_name() is some(name)
        and name.number == number
    }
  }

  for number in @numbers { _ = register.add_selection(@source, number) }
  register.plants.size - 1
}

pub fn Batch.names(self, register: Register) -> List<Text> {
  source = register.name(@source)
  @numbers.map(number => SelectionName { source, number }.text())
}

// `summary` has the names and the generation.
pub data Confirmation { batch: Batch, summary: Text, notice: Text? = none }

// The source is kept by name, since a reload may move its row.
pub data SelectionForm { source: Text = "", amount: Text = "", confirmation: Confirmation? = none }

// Asks the user to confirm the batch, since a number that's issued can't be taken back.
pub fn SelectionForm.ask(edit self, store: Store) {
  register = store.register
  source = register.find(@source) else panic("a reload keeps every cross and selection")
  if register.source_refusal(source) is some(refusal) { fail refusal }
  if @amount.trim().lower_ascii() is "b" | "bulk" {
    @confirmation = offer_bulk(register, source)
    return
  }

  count = parse_count(@amount)
    else fail NotReady { reason: "Ask for 1 to {max_plants} plants, or type B for a bulk." }

  @confirmation = offer_plants(register, source, count, store.highest_under(@source))
}

fn parse_count(typed: Str) -> Count? { Count.of(try typed.trim().parse_digits(10)) }

fn offer_bulk(register: Register, source: Id) -> Confirmation {
  name = SelectionName { source: register.name(source), number: none }
  if register.find(name.text()) is not none { fail Refusal.selected_twice(name) }
  Confirmation {
    batch: Batch { source, numbers: [none] },
    summary: "Bulk {name.text()}, generation {next_generation(register, source)}",
  }
}

// `issued` is the highest number that the tally has under this source.
fn offer_plants(register: Register, source: Id, count: Count, issued: Int) -> Confirmation {
  // **Each plant is numbered above all that the source has had,** in the register or the tally.
  claim if succeeds {
    result.batch.source == source
      and result.batch.numbers.size == count
      and every at, number in result.batch.numbers {
        number is some(given) and given == max(register.last_under(source), issued) + 1 + at
      }
  }

  name = register.name(source)
  recorded = register.last_under(source)
  after = max(recorded, issued)
  last = after.checked_add(count)
    else fail NotReady { reason: "There aren't enough numbers left under {name}." }
  Confirmation {
    batch: Batch { source, numbers: List.filled_by(count, at => some(Number(after + 1 + at))) },
    summary: "{count.with_noun("plant", "plants")}, {span(name, after + 1, last)}, generation {next_generation(register, source)}",
    notice: if issued > recorded { skipped(span(name, recorded + 1, issued)) } else { none },
  }
}

fn skipped(names: Str) -> Text {
  """
    Numbers were skipped: {names} had been issued before.
    This file may be an old backup, or a save may have failed.
    """
}

fn span(source: Str, first: Number, last: Number) -> Text {
  from = SelectionName { source, number: first }.text()
  to = SelectionName { source, number: last }.text()
  if first == last {
    from
  } else if last - first == 1 {
    "{from} and {to}"
  } else {
    "{from} to {to}"
  }
}

fn next_generation(register: Register, source: Id) -> Text {
  behind = register.cross_behind(source)
  pairing.generation(register.lineage, behind.parents, behind.selfings + 1)
}
