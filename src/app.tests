import io
import system { FakeDisk }
import ./breeding { Work, carry_out }
import ./families { crossed }
import ./register_file

with Fs, Disk, FileInfo, FileControl = FakeDisk.new()

fn with_similar_names(work: [Work]) -> Register {
  var register = crossed("A B")
  carry_out(edit register, work.first_items(10), [
    :similar_name,
    :similar_nickname,
    :five_repeats,
    :plant,
    :withdraw,
  ])
  register
}

test "a search starts on the plant that's named, however it's spelled, or else on the newest match" (
  work: List<Work>,
) {
  register = with_similar_names(work)
  io.save("rice.json", register_file.encode(register))
  var app = App.new(Store.open("rice.json"))
  for id, plant in register.plants {
    for name in [register.name(id)] + plant.nicknames() {
      for spelling in [name, name.lower_ascii(), " {name[..1]}_{name[1..]}."] {
        app.search = spelling
        app.run_search()
        expect app.listed[app.highlighted] == id and app.listed.reversed().is_sorted()
      }
    }
  }

  for part in ["", "R", "5", "#"] {
    app.search = part
    app.run_search()
    expect app.highlighted == 0 and app.listed.reversed().is_sorted()
  }
}
