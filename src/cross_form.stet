// What has been typed into the form for a cross, and what the form shows in answer.
import time { Date }
import ./forms { NotReady }
import ./lineage { Origin }
import ./names { Id }
import ./register { Pair, Register }
import ./report { Row }

pub table Role | title: Str {
  seed         | "Seed parent"
  pollen       | "Pollen parent"
}

// A cross that's ready to be saved.
pub data Entry { correcting: Id?, pair: Pair, date: Date }

pub fn Entry.apply(self, edit register: Register) -> Id {
  claim succeeds == (old register).accepts(@pair, @correcting)

  // **What's recorded is what was confirmed,** with each parent in its role.
  claim if succeeds {
    result == (@correcting else old register.plants.size)
      and register.lineage.origins[result] == Origin.bred(@pair.seed, @pair.pollen)
      and register.plants[result].kind is :cross(cross)
      and cross.date == @date
  }

  id = @correcting else return register.add_cross(@pair, @date)
  register.correct_cross(id, @pair, @date)
  id
}

pub data Confirmation { entry: Entry, notices: List<Text> }

// The plants that a half-typed name might mean.
pub data Matches { typed: Text, plants: Frozen<List<Id>>, row: Size = 0 }

pub data Preview { pair: Pair, rows: Frozen<List<Row>> }

// The matches and the preview are kept from frame to frame, since they take time to work out.
pub data CrossForm {
  correcting: Id? = none,
  seed: Text = "",
  pollen: Text = "",
  // Blank means today.
  date: Text = "",
  matches: Matches? = none,
  preview: Preview? = none,
  confirmation: Confirmation? = none,
}

pub fn CrossForm.to_correct(register: Register, id: Id, date: Date) -> CrossForm {
  pair = register.cross_parents(id) else panic("only a cross is corrected as one")
  CrossForm {
    correcting: id,
    seed: register.name(pair.seed),
    pollen: register.name(pair.pollen),
    date: "{date}",
  }
}

pub fn CrossForm.typed(self, role: Role) -> edit Text {
  match role {
    :seed => @seed
    :pollen => @pollen
  }
}

// Brings the matches and the preview up to date with what's typed. `role` is the field in use.
pub fn CrossForm.update(edit self, register: Register, role: Role?) {
  if role is some(current) and register.find(@typed(current)) is none {
    if @matches?.typed != @typed(current) { @matches = find_matches(register, @typed(current)) }
  } else {
    @matches = none
  }

  if (register.find(@seed), register.find(@pollen)) is (some(seed), some(pollen)) {
    pair = Pair { seed, pollen }
    if @preview?.pair != pair {
      @preview = Preview { pair, rows: Frozen.of(@describe(register, pair)) }
    }
  } else {
    @preview = none
  }
}

// Call this when the register may have changed.
pub fn CrossForm.forget_results(edit self) {
  @matches = none
  @preview = none
  @confirmation = none
}

fn find_matches(register: Register, typed: Str) -> Matches {
  plants = register.search(typed).filter(id => not register.plants[id].is_withdrawn)
  Matches { typed, plants: Frozen.of(plants) }
}

fn CrossForm.describe(self, register: Register, pair: Pair) -> List<Row> {
  // A cross that can't be saved is given no pedigree and no shared ancestry.
  claim before report.of_pairing(_, shown, _) { register.accepts(shown, @correcting) }

  if register.pair_refusal(pair, @correcting) is some(refusal) { return report.of_refusal(refusal) }
  report.of_pairing(register, pair, @correcting)
}

// Fills the field with the match that's highlighted. Returns false if there isn't one.
pub fn CrossForm.choose_match(edit self, register: Register, role: Role) -> Bool {
  offered = @matches else return false
  id = offered.plants.get(offered.row) else return false
  @typed(role) = register.name(id)
  true
}

// Asks the user to confirm the cross, since a number that's issued can't be taken back.
pub fn CrossForm.ask(edit self, register: Register, today: Date) {
  // **What's offered can be saved,** and it's the cross that was typed.
  claim if succeeds {
    @confirmation is some(asked)
      and register.accepts(asked.entry.pair, asked.entry.correcting)
      and asked.entry.correcting == old @correcting
      and register.find(old @seed) == asked.entry.pair.seed
      and register.find(old @pollen) == asked.entry.pair.pollen
  }

  claim if fails { identical(self, old self) }

  pair = Pair { seed: @parent(register, :seed), pollen: @parent(register, :pollen) }
  if register.pair_refusal(pair, @correcting) is some(refusal) {
    fail NotReady { reason: refusal.message() }
  }

  typed_date = if @date.is_blank() { some(today) } else { Date.parse(@date.trim()) }
  date = typed_date else fail NotReady { reason: "Write a real date, in the form {today}." }
  @confirmation = Confirmation {
    entry: Entry { correcting: @correcting, pair, date },
    notices: report.date_warnings(register, pair, date, today)
      + report.notices(register, pair, @correcting),
  }
}

fn CrossForm.parent(self, register: Register, role: Role) -> Id {
  if @typed(role).is_blank() { fail NotReady { reason: "Choose a {role.name} parent." } }
  register.resolve(@typed(role)) catch refusal { fail NotReady { reason: refusal.message() } }
}
