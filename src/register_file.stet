// The register as JSON. Parents are written by name, and each plant has a row to itself, so that a
// person or a script can read the file, or make one from an existing collection.
import json { Json }
import time { Date }
import ./names { Id }
import ./register {
  Cross, Kind, Line, NamedOrigin, Number, Plant, Register, Selection, SelectionName,
}

data Saved { last_number: Issued, plants: List<Row> }
Saved is Json { is_saved = true }

type Issued = Int where it >= 0

// The first three are named lines, and the last two are numbered selections.
type Row =
  | founder(FounderRow)
  | line(LineRow)
  | selected_line(SelectedLineRow)
  | cross(CrossRow)
  | single(SingleSelectionRow)
  | bulk(BulkSelectionRow)

Row is Json {
  tag = :member("type")
  selected_line as "selection"
  single as "plant"
}

data FounderRow { name: Text, nicknames: List<Text> = [], withdrawn: Bool = false }

data LineRow {
  name: Text,
  nicknames: List<Text> = [],
  seed: Text? = none,
  pollen: Text? = none,
  withdrawn: Bool = false,
}

data SelectedLineRow { name: Text, nicknames: List<Text> = [], from: Text, withdrawn: Bool = false }
data CrossRow { number: Number, date: Date, seed: Text, pollen: Text, withdrawn: Bool = false }

data SingleSelectionRow {
  from: Text,
  number: Number,
  nicknames: List<Text> = [],
  withdrawn: Bool = false,
}

data BulkSelectionRow { from: Text, nicknames: List<Text> = [], withdrawn: Bool = false }

pub fn encode(register: Register) -> Text {
  rows = List.filled_by(register.plants.size, id => json.encode(row_of(register, id)))
  "\{\"last_number\":{register.last_number},\"plants\":[\n{rows.join(",\n")}\n]}\n"
}

fn row_of(register: Register, id: Id) -> Row {
  claim result.describes(register, id)

  withdrawn = register.plants[id].is_withdrawn
  match (register.plants[id].kind, register.origin(id)) {
    (:line(Line { name, nicknames }), :founder) =>
      :founder(FounderRow { name, nicknames, withdrawn })
    (:line(Line { name, nicknames }), :selected(source)) => {
      :selected_line(SelectedLineRow { name, nicknames, from: register.name(source), withdrawn })
    }
    (:line(Line { name, nicknames }), :bred(seed, pollen)) => :line(LineRow {
      name,
      nicknames,
      seed: seed.map(parent => register.name(parent)),
      pollen: pollen.map(parent => register.name(parent)),
      withdrawn,
    })
    (:cross(Cross { number, date }), :bred(some(seed), some(pollen))) => :cross(CrossRow {
      number,
      date,
      seed: register.name(seed),
      pollen: register.name(pollen),
      withdrawn,
    })
    (:cross(_), _) => panic("a cross always has both of its parents")
    (:selection(Selection { name, nicknames }), :selected(source)) => if name.number
        is some(number) {
      :single(SingleSelectionRow { from: register.name(source), number, nicknames, withdrawn })
    } else {
      :bulk(BulkSelectionRow { from: register.name(source), nicknames, withdrawn })
    }
    (:selection(_), _) => panic("a selection always has its source")
  }
}

pub data Invalid { reason: Text }

// An unknown field is refused, because the next save would drop it.
pub fn decode(contents: [u8]) -> Register {
  // **A loaded register has the plants and the parents that the file gave.**
  claim if succeeds {
    json.decode_saved<Saved>(contents) returns saved and saved.describes(result)
  }

  saved = json.decode_saved<Saved>(contents) catch problem { fail Invalid { reason: "{problem}" } }
  saved.register() catch refusal { fail Invalid { reason: refusal.message() } }
}

// Whether the register has a plant for each row, in order, and nothing else.
spec fn Saved.describes(self, register: Register) -> Bool {
  register.last_number == @last_number
    and register.plants.size == @plants.size
    and every id, row in @plants { row.describes(register, id) }
}

spec fn Row.describes(self, register: Register, id: Id) -> Bool {
  if id >= register.plants.size { return false }
  (kind, is_withdrawn, parents): (Kind, Bool, NamedOrigin) = match self {
    :founder(row) =>
      (:line(Line { name: row.name, nicknames: row.nicknames }), row.withdrawn, :founder)
    :line(row) => (
      :line(Line { name: row.name, nicknames: row.nicknames }),
      row.withdrawn,
      :bred(row.seed, row.pollen),
    )
    :selected_line(row) =>
      (:line(Line { name: row.name, nicknames: row.nicknames }), row.withdrawn, :selected(row.from))
    :cross(row) => (
      :cross(Cross { number: row.number, date: row.date }),
      row.withdrawn,
      :bred(row.seed, row.pollen),
    )
    :single(row) => (
      :selection(Selection {
        name: SelectionName { source: row.from, number: row.number },
        nicknames: row.nicknames,
      }),
      row.withdrawn,
      :selected(row.from),
    )
    :bulk(row) => (
      :selection(Selection {
        name: SelectionName { source: row.from, number: none },
        nicknames: row.nicknames,
      }),
      row.withdrawn,
      :selected(row.from),
    )
  }

  register.plants[id] == Plant { kind, is_withdrawn }
    and parents.means(register.directory, register.lineage.origins[id])
}

fn Saved.register(self) -> Register {
  claim if succeeds { @describes(result) }

  // **The rows that were saved always load,** with the same plants, numbers and parents.
  claim every was: Register {
    if @describes(was) {
      succeeds
        and result.plants == was.plants
        and result.lineage.origins == was.lineage.origins
        and result.last_number == was.last_number
    }
  }

  Register.restore(@plants.map(row => row.plant()), @plants.map(row => row.parents()), @last_number)
}

fn Row.plant(self) -> Plant {
  match self {
    :founder(FounderRow { name, nicknames, withdrawn })
        | :line(LineRow { name, nicknames, withdrawn, .. })
        | :selected_line(SelectedLineRow { name, nicknames, withdrawn, .. }) => {
      Plant { kind: :line(Line { name, nicknames }), is_withdrawn: withdrawn }
    }
    :cross(CrossRow { number, date, withdrawn, .. }) => {
      Plant { kind: :cross(Cross { number, date }), is_withdrawn: withdrawn }
    }
    :single(SingleSelectionRow { from, number, nicknames, withdrawn }) => {
      name = SelectionName { source: from, number }
      Plant { kind: :selection(Selection { name, nicknames }), is_withdrawn: withdrawn }
    }
    :bulk(BulkSelectionRow { from, nicknames, withdrawn }) => {
      name = SelectionName { source: from, number: none }
      Plant { kind: :selection(Selection { name, nicknames }), is_withdrawn: withdrawn }
    }
  }
}

fn Row.parents(self) -> NamedOrigin {
  match self {
    :founder(_) => :founder
    :line(row) => :bred(row.seed, row.pollen)
    :selected_line(row) => :selected(row.from)
    :single(row) => :selected(row.from)
    :bulk(row) => :selected(row.from)
    :cross(row) => :bred(row.seed, row.pollen)
  }
}
