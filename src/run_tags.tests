import io
import random
import system { FakeDisk }
import ./families { crossed, day }
import ./register { Number, Pair }
import ./register_file
import ./store { Store }

with Fs, Disk, FileInfo, FileControl = FakeDisk.new()

type Scheme = intercrossing | three_way | backcrossing

// Makes each cross from plants that were selected from the ones before it.
fn bred_by(scheme: Scheme, crosses: Int) -> Register {
  var register = crossed(""), rng = random.new(1)
  var parents: List<Id> = [0, 1, 2, 3]
  for number in 0..crosses {
    other = match scheme {
      :intercrossing => parents[parents.size - 2 - rng.below(3)]
      :three_way => number % 3
      :backcrossing => if number % 100 == 0 {
        number / 100 % 3
      } else {
        parents[number / 100 * 100]
      }
    }

    cross = register.add_cross(Pair { seed: other, pollen: parents[parents.size - 1] }, day)
    parents.push(register.add_selection(cross, Number(1)))
  }

  register
}

// Going through a plant's ancestors once for each tag would take far more than a test's time.
test "a run may have made every plant in a deep register, and still gets its records' tags" {
  register = bred_by(each(Scheme.all), 10_000)
  io.save("rice.json", register_file.encode(register))
  var store = Store.open("rice.json")
  store.add_tags(List.filled_by(20_000, at => register.name(4 + at)))
  tags = store.tags.texts(store.register)
  expect tags.size == 20_000
  for at in 0..tags.size by 3_333 { expect tag.text(register, 4 + at) == tags[at] }
}
