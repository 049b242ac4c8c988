import io
import random
import system { FakeDisk }
import ./families { crossed, day, pick }
import ./register { Line, Number, Pair }
import ./register_file

with Fs, Disk, FileInfo, FileControl = FakeDisk.new()

type Scheme = intercrossing | three_way | backcrossing

// Makes each cross from plants that were selected from the ones before it.
fn bred_by(scheme: Scheme, crosses: Int) -> Register {
  var register = crossed(""), rng = random.new(1)
  var parents: List<Id> = [0, 1, 2, 3]
  for number in 0..crosses {
    other = match scheme {
      :intercrossing => parents[parents.size - 2 - rng.below(3)]
      :three_way => number % 3
      :backcrossing => if number % 100 == 0 {
        number / 100 % 3
      } else {
        parents[number / 100 * 100]
      }
    }

    cross = register.add_cross(Pair { seed: other, pollen: parents[parents.size - 1] }, day)
    parents.push(register.add_selection(cross, Number(1)))
  }

  register
}

// Going through a plant's ancestors once for each tag would take far more than a test's time.
test "a run may have made every plant in a deep register, and still gets its records' tags" {
  register = bred_by(each(Scheme.all), 10_000)
  io.save("rice.json", register_file.encode(register))
  var app = App.new(Store.open("rice.json"))
  app.tagged = List.filled_by(20_000, at => register.name(4 + at))
  tags = app.new_tags()
  expect tags.size == 20_000
  for at in 0..tags.size by 3_333 { expect tag.text(register, 4 + at) == tags[at] }
}

// Each of these is a part of the next, or is spelled so that it looks like one.
const similar_names: List<Text> = ["IR", "IR5", "IR50", "IR 5-0", "IR-500", "TIR5"]

type Arrival = line(u8) | nicknamed_line(u8) | crosses | plant(u8) | withdrawal(u8)

fn after_arrivals(arrivals: [Arrival]) -> Register {
  var register = crossed("A B")
  for arrival in arrivals.first_items(10) {
    count = register.plants.size
    {
      match arrival {
        :line(name) => _ = register.add_line(Line { name: similar_names[name % 6] }, :founder)
        :nicknamed_line(name) => _ = register.add_line(
          Line { name: "L{count}", nicknames: [similar_names[name % 6]] },
          :founder,
        )
        :crosses => for _ in 0..5 { _ = register.add_cross(Pair { seed: 0, pollen: 1 }, day) }
        :plant(source) => _ = register.add_selection(pick(source, count), Number(count))
        :withdrawal(plant) => register.set_withdrawn(pick(plant, count), true)
      }
    } catch _ {}
  }

  register
}

test "a search starts on the plant that's named, however it's spelled, or else on the newest match" (
  arrivals: List<Arrival>,
) {
  register = after_arrivals(arrivals)
  io.save("rice.json", register_file.encode(register))
  var app = App.new(Store.open("rice.json"))
  for id, plant in register.plants {
    for name in [register.name(id)] + plant.nicknames() {
      for spelling in [name, name.lower_ascii(), " {name[..1]}_{name[1..]}."] {
        app.search = spelling
        app.run_search()
        expect app.listed[app.selected] == id and app.listed.reversed().is_sorted()
      }
    }
  }

  for part in ["", "R", "5", "#"] {
    app.search = part
    app.run_search()
    expect app.selected == 0 and app.listed.reversed().is_sorted()
  }
}
