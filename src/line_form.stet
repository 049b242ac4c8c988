// What has been typed into the form that adds or corrects a line.
import unicode
import ./forms { nicknames_in, tidy }
import ./lineage { Origin }
import ./names { Id }
import ./register { Line, Refusal, Register }

pub table Ancestry | title: Str {
  bred             | "Two parents"
  selected         | "Selection"
  founder          | "Founder"
}

pub data LineForm {
  correcting: Id? = none,
  name: Text = "",
  nicknames: Text = "",
  ancestry: Ancestry = :bred,
  seed: Text = "",
  pollen: Text = "",
  source: Text = "",
}

pub fn LineForm.to_correct(register: Register, id: Id, line: Line) -> LineForm {
  var form = LineForm { correcting: id, name: line.name, nicknames: line.nicknames.join(", ") }
  match register.origin(id) {
    :founder => form.ancestry = :founder
    :bred(seed, pollen) => {
      if seed is some(known) { form.seed = register.name(known) }
      if pollen is some(known) { form.pollen = register.name(known) }
    }
    :selected(source) => {
      form.ancestry = :selected
      form.source = register.name(source)
    }
  }

  form
}

// Enters the line in the register, and returns its id.
pub fn LineForm.apply(self, edit register: Register) -> Id {
  line = Line { name: tidy(@name), nicknames: nicknames_in(@nicknames) }
  origin = @origin(register)
  id = @correcting else return register.add_line(line, origin)
  register.correct_line(id, line, origin)
  id
}

fn LineForm.origin(self, register: Register) -> Origin {
  match @ancestry {
    :founder => :founder
    :bred => :bred(parent(register, @seed), parent(register, @pollen))
    :selected => :selected(parent(register, @source) else fail Refusal.no_source)
  }
}

// A parent that's left blank is unknown.
fn parent(register: Register, typed: Str) -> Id? {
  if unicode.trim(typed).is_empty() { none } else { register.resolve(typed) }
}
