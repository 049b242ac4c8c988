// The register as JSON. Parents are written by name, and each plant has a row to itself, so that a
// person or a script can read the file, or make one from an existing collection.
import json { Json }
import time { Date }
import ./lineage { Origin }
import ./names { Directory, Id }
import ./register { Cross, Line, Number, Plant, Refusal, Register }

data Saved { last_number: Issued, plants: List<Row> }
Saved is Json { is_saved = true }

type Issued = Int where it >= 0

type Row = founder(FounderRow) | line(LineRow) | selection(SelectionRow) | cross(CrossRow)
Row is Json { tag = :member("type") }

data FounderRow { name: Text, nicknames: List<Text> = [], withdrawn: Bool = false }

data LineRow {
  name: Text,
  nicknames: List<Text> = [],
  seed: Text? = none,
  pollen: Text? = none,
  withdrawn: Bool = false,
}

data SelectionRow { name: Text, nicknames: List<Text> = [], from: Text, withdrawn: Bool = false }
data CrossRow { number: Number, date: Date, seed: Text, pollen: Text, withdrawn: Bool = false }

pub fn encode(register: Register) -> Text {
  rows = List.filled_by(register.plants.size, id => json.encode(row_of(register, id)))
  "\{\"last_number\":{register.last_number},\"plants\":[\n{rows.join(",\n")}\n]}\n"
}

fn row_of(register: Register, id: Id) -> Row {
  withdrawn = register.plants[id].is_withdrawn
  match (register.plants[id].kind, register.origin(id)) {
    (:line(Line { name, nicknames }), :founder) =>
      :founder(FounderRow { name, nicknames, withdrawn })
    (:line(Line { name, nicknames }), :selected(source)) => {
      :selection(SelectionRow { name, nicknames, from: register.name(source), withdrawn })
    }
    (:line(Line { name, nicknames }), :bred(seed, pollen)) => :line(LineRow {
      name,
      nicknames,
      seed: seed.map(parent => register.name(parent)),
      pollen: pollen.map(parent => register.name(parent)),
      withdrawn,
    })
    (:cross(Cross { number, date }), :bred(some(seed), some(pollen))) => :cross(CrossRow {
      number,
      date,
      seed: register.name(seed),
      pollen: register.name(pollen),
      withdrawn,
    })
    (:cross(_), _) => panic("a cross always has both of its parents")
  }
}

pub data Invalid { reason: Text }

// An unknown field is refused, because the next save would drop it.
pub fn decode(contents: [u8]) -> Register {
  saved = json.decode_saved<Saved>(contents) catch problem { fail Invalid { reason: "{problem}" } }
  Register.restore(
    saved.plants.map(row => row.plant()),
    saved.last_number,
    (id, directory) => saved.plants[id].origin(directory),
  ) catch refusal {
    fail Invalid { reason: refusal.message() }
  }
}

fn Row.plant(self) -> Plant {
  match self {
    :founder(FounderRow { name, nicknames, withdrawn })
        | :line(LineRow { name, nicknames, withdrawn, .. })
        | :selection(SelectionRow { name, nicknames, withdrawn, .. }) => {
      Plant { kind: :line(Line { name, nicknames }), is_withdrawn: withdrawn }
    }
    :cross(CrossRow { number, date, withdrawn, .. }) => {
      Plant { kind: :cross(Cross { number, date }), is_withdrawn: withdrawn }
    }
  }
}

fn Row.origin(self, directory: Directory) -> Origin {
  match self {
    :founder(_) => :founder
    :line(row) => :bred(
      row.seed.map(name => look_up(directory, name)),
      row.pollen.map(name => look_up(directory, name)),
    )
    :selection(row) => :selected(look_up(directory, row.from))
    :cross(row) => :bred(look_up(directory, row.seed), look_up(directory, row.pollen))
  }
}

fn look_up(directory: Directory, name: Str) -> Id {
  directory.find(name) else fail Refusal.not_registered(name)
}
