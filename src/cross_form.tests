import ./families { crossed, day, pick }
import ./register { Line }

// A few days on either side of today, so that there are many ties.
fn near_today(choice: u8) -> Date {
  day.plus_days(Int(choice) % 5 - 3) else panic("it's in range")
}

type Step = cross(u8, u8, u8) | line(u8, u8?) | selection(u8) | withdraw(u8)

fn after_steps(steps: [Step]) -> Register {
  var register = crossed("A B")
  for step in steps.first_items(10) {
    count = register.plants.size
    line = Line { name: "L{count}" }
    match step {
      :cross(seed, pollen, date) => {
        pair = Pair { seed: pick(seed, count), pollen: pick(pollen, count) }
        _ = register.add_cross(pair, near_today(date)) catch _ { continue }
      }
      :line(seed, pollen) =>
        _ = register.add_line(line, :bred(pick(seed, count), pollen.map(n => pick(n, count))))
      :selection(source) => _ = register.add_line(line, :selected(pick(source, count)))
      :withdraw(plant) => register.set_withdrawn(pick(plant, count), true)
    }
  }

  register
}

// Returns the date and number of each cross on every path back from a plant, itself included.
fn crosses_behind(register: Register, id: Id) -> List<(Date, Int)> {
  var found = register.origin(id).parents().flat_map(parent => crosses_behind(register, parent))
  if register.plants[id].kind is :cross(cross) { found.push((cross.date, cross.number)) }
  found
}

test "a new or corrected cross has a warning just if its date is after today or before an ancestor's" (
  steps: List<Step>,
  seed: u8,
  pollen: u8,
  corrected: u8?,
) {
  register = after_steps(steps)
  parents = [seed, pollen].map(choice => pick(choice, register.plants.size))
  latest = parents.flat_map(parent => crosses_behind(register, parent)).max()
  for choice in 0..5 {
    date = near_today(u8(choice))
    var form = CrossForm {
      correcting: corrected.map(n => register.resolve("#{Int(n) % register.last_number + 1}")),
      seed: register.name(parents[0]),
      pollen: register.name(parents[1]),
      date: "{date}",
    }

    form.ask(register, day) catch _ { return }
    asked = form.confirmation else panic("it has asked")

    var expected = List<Text>()
    if date > day { expected.push("This date is after today, {day}.") }
    if latest is some((made, number)) and date < made {
      expected.push("This date is before its ancestor #{number} of {made}.")
    }

    expect asked.notices.filter(text => text.starts_with("This date")) == expected
    expect asked.entry.date == date
  }
}
