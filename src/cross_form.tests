import ./breeding { Work, carry_out, near_today }
import ./families { crossed, day, pick }

fn with_dated_crosses(work: [Work]) -> Register {
  var register = crossed("A B")
  carry_out(edit register, work.first_items(10), [:cross, :line, :release, :withdraw])
  register
}

// Returns the date and number of each cross on every path back from a plant, itself included.
fn crosses_behind(register: Register, id: Id) -> List<(Date, Int)> {
  var found = register.origin(id).parents().flat_map(parent => crosses_behind(register, parent))
  if register.plants[id].kind is :cross(cross) { found.push((cross.date, cross.number)) }
  found
}

test "a new or corrected cross has a warning just if its date is after today or before an ancestor's" (
  work: List<Work>,
  seed: u8,
  pollen: u8,
  corrected: u8?,
) {
  register = with_dated_crosses(work)
  parents = [seed, pollen].map(choice => pick(choice, register.plants.size))
  latest = parents.flat_map(parent => crosses_behind(register, parent)).max()
  for choice in 0..5 {
    date = near_today(u8(choice))
    var form = CrossForm {
      correcting: corrected.map(n => register.resolve("#{Int(n) % register.last_number + 1}")),
      seed: register.name(parents[0]),
      pollen: register.name(parents[1]),
      date: "{date}",
    }

    form.ask(register, day) catch _ { return }
    asked = form.confirmation else panic("it has asked")

    var expected = List<Text>()
    if date > day { expected.push("This date is after today, {day}.") }
    if latest is some((made, number)) and date < made {
      expected.push("This date is before its ancestor #{number} of {made}.")
    }

    expect asked.notices.filter(text => text.starts_with("This date")) == expected
    expect asked.entry.date == date
  }
}
