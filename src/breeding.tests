// Generates registers for other modules' tests, a step of a breeder's work at a time. Each test
// says which kinds of step it wants.
import time { Date }
import ./families { day, pick }
import ./lineage { Origin }
import ./register { Line, Number, Pair, Register }

pub type Kind =
  | cross
  // These soon bring numbers such as #1 and #11, of which one begins the other.
  | five_repeats
  | line
  | nicknamed_line
  | similar_name
  | similar_nickname
  // A named line that's a selection.
  | release
  | plant
  | plant_of_any_number
  | bulk
  | correct_cross
  | correct_any
  | withdraw

// A step has all that any kind needs. Its numbers pick among the plants that there are so far.
pub type Work {
  // This picks one of the kinds that the test wants, so no step is wasted. Filtering the steps, or
  // narrowing their type by a `where`, would leave much shorter lists.
  kind: Kind,
  plant: u8,
  seed: u8,
  pollen: u8,
  line_parents: (u8?, u8?),
  // A date, a plant's number or one of the similar names.
  choice: u8,
  name: Text,
}

// Takes each step as one of these kinds, and skips those that the register refuses.
pub fn carry_out(edit register: Register, work: [Work], kinds: [Kind]) {
  for step in work {
    step.apply(edit register, kinds[Int(step.kind) % kinds.size]) catch _ {}
  }
}

// A few days on either side of today, so that there are many ties.
pub fn near_today(choice: u8) -> Date {
  day.plus_days(Int(choice) % 5 - 3) else panic("it's in range")
}

// Each of these is a part of the next, or is spelled so that it looks like one.
const similar_names: List<Text> = ["IR", "IR5", "IR50", "IR 5-0", "IR-500", "TIR5"]

fn Work.apply(self, edit register: Register, kind: Kind) {
  count = register.plants.size
  plant = pick(@plant, count)
  pair = Pair { seed: pick(@seed, count), pollen: pick(@pollen, count) }
  (seed, pollen) = @line_parents
  bred = Origin.bred(seed.map(n => pick(n, count)), pollen.map(n => pick(n, count)))
  line = Line { name: "L{count}" }
  similar = similar_names[@choice % similar_names.size]
  match kind {
    :cross => _ = register.add_cross(pair, near_today(@choice))
    :five_repeats => for _ in 0..5 { _ = register.add_cross(Pair { seed: 0, pollen: 1 }, day) }
    :line => _ = register.add_line(line, bred)
    :nicknamed_line => _ = register.add_line(Line { ..line, nicknames: [@name] }, bred)
    :similar_name => _ = register.add_line(Line { name: similar }, :founder)
    :similar_nickname => _ = register.add_line(Line { ..line, nicknames: [similar] }, :founder)
    :release => _ = register.add_line(line, :selected(plant))
    :plant => _ = register.add_selection(plant, Number(count))
    :plant_of_any_number => _ = register.add_selection(plant, Number(Int(@choice) + 1))
    :bulk => _ = register.add_selection(plant, none)
    :correct_cross => {
      cross = register.resolve("#{1 + Int(@plant) % register.last_number}")
      register.correct_cross(cross, pair, day)
    }
    :correct_any => match register.plants[plant].kind {
      :line(_) => register.correct_line(plant, Line { name: @name }, pair.origin())
      :cross(_) => register.correct_cross(plant, pair, day)
      :selection(_) => register.correct_selection(plant, [@name])
    }
    :withdraw => register.set_withdrawn(plant, true)
  }
}
