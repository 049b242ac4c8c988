// Builds a register from what was written down, and checks each of its rules on the way.
part of register

// An Origin as it's written down, with a name for each parent.
pub type NamedOrigin = founder | bred(Text?, Text?) | selected(Text)

// Whether looking up these names gives this origin.
pub spec fn NamedOrigin.means(self, directory: Directory, origin: Origin) -> Bool {
  match (self, origin) {
    (:founder, :founder) => true
    (:selected(name), :selected(source)) => directory.find(name) == source
    (:bred(seed_name, pollen_name), :bred(seed, pollen)) =>
      is_named(directory, seed, seed_name) and is_named(directory, pollen, pollen_name)
    else => false
  }
}

// A parent is only unknown if it's given no name.
spec fn is_named(directory: Directory, parent: Id?, name: Text?) -> Bool {
  if name is some(given) {
    parent is not none and directory.find(given) == parent
  } else {
    parent is none
  }
}

fn NamedOrigin.resolve(self, directory: Directory) -> Origin {
  claim if succeeds { @means(directory, result) }
  claim every origin: Origin {
    if @means(directory, origin) { succeeds and result == origin }
  }

  match self {
    :founder => :founder
    :bred(seed, pollen) => :bred(
      seed.map(name => look_up(directory, name)),
      pollen.map(name => look_up(directory, name)),
    )
    :selected(source) => :selected(look_up(directory, source))
  }
}

// Rebuilds a register that was saved, and may have been edited by hand. `parents` has an entry for
// each plant, and may name one that comes later in the list.
pub fn Register.restore(
  take plants: List<Plant>,
  parents: [NamedOrigin],
  last_number: Int,
) -> Register {
  require parents.size == plants.size
  claim if succeeds {
    result.plants == plants and result.last_number == last_number
  }

  claim if succeeds {
    every id, named in parents { named.means(result.directory, result.lineage.origins[id]) }
  }

  // What was written down from a register is never refused, and gives the same family trees.
  claim every was: Register {
    if was.is_written_as(plants, parents, last_number) {
      succeeds and result.lineage.origins == was.lineage.origins
    }
  }

  check_numbers(plants, last_number)
  directory = directory_of(plants)
  prove every was: Register {
    if was.is_written_as(plants, parents, last_number) {
      every id, named in parents { named.means(directory, was.lineage.origins[id]) }
    }
  } by {
    directories_agree(plants, was.directory, directory)
  }

  origins = parents.map(named => named.resolve(directory))
  check_pairings(plants, origins)
  check_sources(plants, origins)
  tree = Lineage.of(origins) catch found { fail loop_refusal(plants, found) }
  Register { plants, last_number, lineage: tree, directory }
}

pub spec fn Register.is_written_as(
  self,
  plants: [Plant],
  parents: [NamedOrigin],
  last_number: Int,
) -> Bool {
  @plants == plants
    and @last_number == last_number
    and parents.size == plants.size
    and every id, named in parents { named.means(@directory, @lineage.origins[id]) }
}

fn check_numbers(plants: [Plant], last_number: Int) {
  claim succeeds
    == (last_number >= 0
      and has_rising_numbers(plants)
      and every plant in plants { (plant.number() else 0) <= last_number })

  var previous = 0
  for plant in plants {
    number = plant.number() else continue
    if number <= previous { fail Refusal.number_out_of_order(number) }
    previous = number
  }

  if previous > last_number { fail Refusal.number_out_of_order(previous) }
}

fn directory_of(plants: [Plant]) -> Directory {
  proved require has_rising_numbers(plants)
  claim if succeeds {
    is_directory_of(result, plants) and every plant in plants { plant.is_well_named() }
  }

  claim every was: Register {
    if was.plants == plants { succeeds }
  }

  var directory = Directory.new()
  for id, plant in plants {
    invariant is_directory_of(directory, plants[..id])
    invariant every done in plants[..id] { done.is_well_named() }

    // If the rows came from a register, none before this one has any of its names.
    prove every was: Register {
      every key: Text {
        if was.plants == plants and plant.answers_to(key) { directory.owners.get(key) is none }
      }
    } by {
      if directory.owners.get(key) is some(owner) { prove plants[owner].answers_to(key) }
    }

    match plant.kind {
      :line(line) => {
        check_names(directory, plants, line, id)
        enter_names(edit directory, line.name, line.nicknames, id)
      }
      :cross(cross) => directory.add(cross_name(cross.number), id)
      :selection(selection) => {
        prove every was: Register {
          if was.plants == plants { selection.has_usable_names(directory, id) }
        }

        check_selection_names(directory, plants, selection, id)
        enter_names(edit directory, selection.name.text(), selection.nicknames, id)
      }
    }
  }

  directory
}

proof fn directories_agree(plants: [Plant], first: Directory, second: Directory) {
  require is_directory_of(first, plants), is_directory_of(second, plants)
  claim every key: Text { first.owners.get(key) == second.owners.get(key) }
}

fn check_pairings(plants: [Plant], origins: [Origin]) {
  require plants.size == origins.size
  claim succeeds
    == every id, plant in plants { plant.kind is not :cross(_) or is_pairing(origins[id]) }

  for id, plant in plants {
    if plant.kind is not :cross(_) { continue }
    :bred(some(seed), some(pollen)) = origins[id] else fail Refusal.parent_missing(plant.name())
    if seed == pollen { fail Refusal.same_parent(plants[seed].name()) }
  }
}

fn check_sources(plants: [Plant], origins: [Origin]) {
  require plants.size == origins.size
  claim succeeds == every id, plant in plants {
    if plant.kind is :selection(selection) { is_source(plants, origins[id], selection.name) }
  }

  for id, plant in plants {
    :selection(selection) = plant.kind else continue
    :selected(source) = origins[id] else fail Refusal.no_source
    own = plants[source].name()
    if plants[source].kind is :line(_) { fail Refusal.line_as_source(own) }
    if own != selection.name.source { fail Refusal.source_misnamed(selection.name.source, own) }
  }
}
