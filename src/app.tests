import io
import system { FakeDisk }
import ./families { crossed, day, pick }
import ./register { Line, Number, Pair }
import ./register_file

with Fs, Disk, FileInfo, FileControl = FakeDisk.new()

// Each of these is a part of the next, or is spelled so that it looks like one.
const similar_names: List<Text> = ["IR", "IR5", "IR50", "IR 5-0", "IR-500", "TIR5"]

type Arrival = line(u8) | nicknamed_line(u8) | crosses | plant(u8) | withdrawal(u8)

fn after_arrivals(arrivals: [Arrival]) -> Register {
  var register = crossed("A B")
  for arrival in arrivals.first_items(10) {
    count = register.plants.size
    {
      match arrival {
        :line(name) => _ = register.add_line(Line { name: similar_names[name % 6] }, :founder)
        :nicknamed_line(name) => _ = register.add_line(
          Line { name: "L{count}", nicknames: [similar_names[name % 6]] },
          :founder,
        )
        :crosses => for _ in 0..5 { _ = register.add_cross(Pair { seed: 0, pollen: 1 }, day) }
        :plant(source) => _ = register.add_selection(pick(source, count), Number(count))
        :withdrawal(plant) => register.set_withdrawn(pick(plant, count), true)
      }
    } catch _ {}
  }

  register
}

test "a search starts on the plant that's named, however it's spelled, or else on the newest match" (
  arrivals: List<Arrival>,
) {
  register = after_arrivals(arrivals)
  io.save("rice.json", register_file.encode(register))
  var app = App.new(Store.open("rice.json"))
  for id, plant in register.plants {
    for name in [register.name(id)] + plant.nicknames() {
      for spelling in [name, name.lower_ascii(), " {name[..1]}_{name[1..]}."] {
        app.search = spelling
        app.run_search()
        expect app.listed[app.selected] == id and app.listed.reversed().is_sorted()
      }
    }
  }

  for part in ["", "R", "5", "#"] {
    app.search = part
    app.run_search()
    expect app.selected == 0 and app.listed.reversed().is_sorted()
  }
}
