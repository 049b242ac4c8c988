// The breeder's collection: its lines, its numbered crosses and selections, and where each came
// from.
part restore, selections

import time { Date }
import ./lineage { Lineage, Loop, Origin }
import ./names { Directory, Id }

pub data Line { name: Text, nicknames: List<Text> = [] }

// Whether the name or one of the nicknames has this key.
spec fn has_key(name: Str, nicknames: [Text], key: Str) -> Bool {
  names.key(name) == key or any nickname in nicknames { names.key(nickname) == key }
}

spec fn Line.is_well_named(self) -> Bool {
  names.check(@name) succeeds and every nickname in @nicknames { names.check(nickname) succeeds }
}

pub type Number = Int where it >= 1

// A cross stands for its F1 plants, which can be parents in turn.
pub data Cross { number: Number, date: Date }

pub type Kind = line(Line) | cross(Cross) | selection(Selection)

// Nothing is ever deleted. A plant that's withdrawn keeps its names, its number and its place in
// family trees, but can't be a parent of a new cross or the source of a new selection.
pub data Plant { kind: Kind, is_withdrawn: Bool = false }

pub fn Plant.number(self) -> Number? {
  if @kind is :cross(cross) { cross.number } else { none }
}

// A number that must never be given out again: a cross's, or a plant's under the source of this
// name.
pub data Serial { source: Text?, number: Int }

pub fn Plant.serial(self) -> Serial? {
  match @kind {
    :line(_) => none
    :cross(cross) => Serial { source: none, number: cross.number }
    :selection(Selection { name, .. }) => Serial { source: name.source, number: try name.number }
  }
}

pub fn Plant.nicknames(self) -> List<Text> {
  match @kind {
    :line(line) => line.nicknames
    :cross(_) => []
    :selection(selection) => selection.nicknames
  }
}

fn Plant.name(self) -> Text {
  match @kind {
    :line(line) => line.name
    :cross(cross) => cross_name(cross.number)
    :selection(selection) => selection.name.text()
  }
}

spec fn Plant.is_well_named(self) -> Bool {
  match @kind {
    :line(line) => line.is_well_named()
    :cross(_) => true
    :selection(selection) => selection.is_well_named()
  }
}

pub spec fn Plant.answers_to(self, key: Str) -> Bool {
  match @kind {
    :line(line) => has_key(line.name, line.nicknames, key)
    :cross(cross) => cross_name(cross.number) == key
    :selection(selection) => has_key(selection.name.text(), selection.nicknames, key)
  }
}

pub fn cross_name(number: Int) -> Text {
  claim if number >= 0 { names.is_cross_number(result) }

  "#{number}"
}

// The parents of a cross, in their roles.
pub data Pair { seed: Id, pollen: Id }

pub fn Pair.origin(self) -> Origin { :bred(@seed, @pollen) }

pub type Register {
  pub readonly plants: List<Plant> = [],
  pub readonly last_number: Int = 0,
  pub readonly lineage: Lineage = Lineage.new(),
  pub readonly directory: Directory = Directory.new(),
}
  claim @plants.size == @lineage.origins.size
  claim @last_number >= 0

  // **No number is reused.** Each cross has a higher one than those before it, and none is above
  // the last one issued.
  claim every plant in @plants {
    if plant.number() is some(number) { number <= @last_number }
  }

  claim has_rising_numbers(@plants)

  // **A cross has two different parents,** and both are known.
  claim every id, plant in @plants {
    if plant.kind is :cross(_) { is_pairing(@lineage.origins[id]) }
  }

  // **A selection comes from the source that it's named after.**
  claim every id, plant in @plants {
    if plant.kind is :selection(selection) {
      is_source(@plants, @lineage.origins[id], selection.name)
    }
  }

  // **A name stands for just one plant.** The directory gives each key one owner, and has just the
  // names that the plants have now.
  claim is_directory_of(@directory, @plants)

  claim every plant in @plants { plant.is_well_named() }

  // Every plant stays, with the number that it had, and the count never goes back. A new cross is
  // numbered above the count, even if that has skipped some.
  claim every method {
    @last_number >= old @last_number
      and @plants.size >= old @plants.size
      and every id in 0..old @plants.size { @plants[id].number() == (old @plants)[id].number() }
  }

  // **A selection's name never moves to another plant.**
  claim every method {
    @plants.size >= old @plants.size and every id in 0..old @plants.size {
      @plants[id].selection_name() == (old @plants)[id].selection_name()
    }
  }

  claim every method { @numbers_above(old @plants.size, old @last_number) }

// Whether the crosses from this row on all have higher numbers than `count`.
pub spec fn Register.numbers_above(self, first: Size, count: Int) -> Bool {
  every id in first..@plants.size {
    if @plants[id].number() is some(number) { number > count }
  }
}

// Returns the numbers that have been given out since the register was as it was.
pub fn Register.serials_since(self, was: Register) -> List<Serial> {
  claim every id in was.plants.size..@plants.size {
    if @plants[id].serial() is some(serial) { result.has(serial) }
  }

  claim @last_number <= was.last_number or result.has(Serial { source: none, number: @last_number })

  var serials = @plants[was.plants.size..].filter_map(plant => plant.serial())
  if @last_number > was.last_number {
    serials.push_unique(Serial { source: none, number: @last_number })
  }

  serials
}

spec fn is_directory_of(directory: Directory, plants: [Plant]) -> Bool {
  (every id, plant in plants {
    every key: Text { plant.answers_to(key) == (directory.owners.get(key) == id) }
  })
    and every key, owner in directory.owners {
      owner < plants.size and (plants[owner].kind is :cross(_) or not names.is_cross_number(key))
    }
}

spec fn is_pairing(origin: Origin) -> Bool {
  origin is :bred(some(seed), some(pollen)) and seed != pollen
}

pub type Refusal =
  | bad_name(names.BadName)
  | name_taken(name: Text, owner: Text)
  | not_registered(Text)
  // The names run from the plant, through its parents, and back to it.
  | own_ancestor(List<Text>)
  | no_source
  | parent_missing(Text)
  | same_parent(Text)
  | withdrawn(Text)
  | out_of_numbers
  | number_out_of_order(Int)
  | line_as_source(Text)
  | withdrawn_source(Text)
  | selected_twice(SelectionName)
  | source_misnamed(given: Text, own: Text)

pub fn Refusal.message(self) -> Text {
  match self {
    :bad_name(:blank) => "A name needs a letter or a digit."
    :bad_name(:unprintable) => "A name can't have control characters."
    :bad_name(:reserved(name)) => "\"{name}\" can't be a name: leave out / * , ? and a leading #."
    :name_taken(name, owner) => "\"{name}\" already stands for {owner}."
    :not_registered(name) => "\"{name}\" isn't in the collection."
    :own_ancestor(chain) => "A plant can't be its own ancestor: {chain.join(" ← ")}."
    :no_source => "Say which plant it was selected from."
    :parent_missing(name) => "{name} is a cross, so it needs both of its parents."
    :same_parent(name) => "Both parents are {name}. To record selfing, add a line as a selection."
    :withdrawn(name) => "{name} has been withdrawn, so it can't be a parent."
    :out_of_numbers => "There are no cross numbers left."
    :number_out_of_order(number) => "{cross_name(number)} is out of order, or hasn't been issued."
    :line_as_source(name) =>
      "{name} is a named line, so it's fully inbred. Select from a cross or a numbered selection."
    :withdrawn_source(name) => "{name} has been withdrawn, so it can't be a source."
    :selected_twice(name) if name.number is none =>
      "{name.source} already has its bulk, {name.text()}."
    :selected_twice(name) => "{name.text()} is already in the collection."
    :source_misnamed(given, own) =>
      "A selection's source goes by its own name, so write \"{given}\" as {own}."
  }
}

pub fn Register.new() -> Register { Register {} }

fn look_up(directory: Directory, name: Str) -> Id {
  directory.find(name) else fail Refusal.not_registered(name)
}

spec fn has_rising_numbers(plants: [Plant]) -> Bool {
  every i in 0..plants.size {
    every j in 0..i {
      plants[i].number() is none or (plants[j].number() else 0) < (plants[i].number() else 0)
    }
  }
}

// Whether a name is well formed, and isn't another plant's.
spec fn is_usable(directory: Directory, name: Str, id: Id) -> Bool {
  names.check(name) succeeds and (directory.owners.get(names.key(name)) else id) == id
}

spec fn Line.has_usable_names(self, directory: Directory, id: Id) -> Bool {
  is_usable(directory, @name, id)
    and every nickname in @nicknames { is_usable(directory, nickname, id) }
}

// Whether no other plant has this key, and no later cross could.
spec fn is_free(directory: Directory, key: Str, id: Id) -> Bool {
  not names.is_cross_number(key) and (directory.owners.get(key) else id) == id
}

spec fn are_free(directory: Directory, name: Str, nicknames: [Text], id: Id) -> Bool {
  every key: Text {
    if has_key(name, nicknames, key) { is_free(directory, key, id) }
  }
}

fn enter_names(edit directory: Directory, name: Str, nicknames: [Text], id: Id) {
  proved require are_free(directory, name, nicknames, id)
  claim every key: Text {
    directory.owners.get(key)
      == if has_key(name, nicknames, key) { some(id) } else { (old directory).owners.get(key) }
  }

  directory.add(name, id)
  for at, nickname in nicknames {
    invariant every key: Text {
      is_done = has_key(name, nicknames[..at], key)
      directory.owners.get(key) == if is_done { some(id) } else { (old directory).owners.get(key) }
    }

    directory.add(nickname, id)
  }
}

pub fn Register.name(self, id: Id) -> Text {
  claim @directory.find(result) == id

  @plants[id].name()
}

// Returns the plant that has this name, nickname or cross number.
pub fn Register.find(self, name: Str) -> Id? {
  claim every id, plant in @plants { (result == id) == plant.answers_to(names.key(name)) }
  claim if result is some(id) { id < @plants.size }

  @directory.find(name)
}

pub fn Register.resolve(self, name: Str) -> Id { look_up(@directory, name) }

pub fn Register.origin(self, id: Id) -> Origin { @lineage.origins[id] }

// Returns none for a line or a selection.
pub fn Register.cross_parents(self, id: Id) -> Pair? {
  require id < @plants.size
  claim never panics
  claim (result is not none) == (@plants[id].kind is :cross(_))
  claim if result is some(pair) { @lineage.origins[id] == Origin.bred(pair.seed, pair.pollen) }

  if @plants[id].kind is not :cross(_) { return none }
  :bred(some(seed), some(pollen)) = @origin(id) else panic("a cross always has both of its parents")
  Pair { seed, pollen }
}

pub fn Register.parent_name(self, parent: Id?) -> Text {
  if parent is some(id) { @name(id) } else { "?" }
}

// Returns the plants that have this text in a name or a nickname, the newest first.
pub fn Register.search(self, text: Str) -> List<Id> { @directory.search(text) }

pub fn Register.add_line(edit self, take line: Line, origin: Origin) -> Id {
  claim succeeds == line.has_usable_names(old @directory, old @plants.size)
  claim if succeeds {
    result == old @plants.size
      and @plants == old @plants + [Plant { kind: :line(line) }]
      and @lineage.origins == old @lineage.origins + [origin]
      and @last_number == old @last_number
  }

  claim if fails { identical(self, old self) }

  id = @plants.size
  check_names(@directory, @plants, line, id)
  enter_names(edit @directory, line.name, line.nicknames, id)
  @lineage.add(origin)
  @plants.push(Plant { kind: :line(line) })
  id
}

// Whether one plant has been given this record and these parents, and nothing else has changed.
spec fn Register.is_corrected(self, was: Register, id: Id, kind: Kind, origin: Origin) -> Bool {
  id < was.plants.size
    and @plants == was.plants.with_item_at(id, Plant { ..was.plants[id], kind })
    and @lineage.origins == was.lineage.origins.with_item_at(id, origin)
    and @last_number == was.last_number
}

pub fn Register.correct_line(edit self, id: Id, take line: Line, origin: Origin) {
  require @plants[id].kind is :line(_)
  claim succeeds
    == (line.has_usable_names(old @directory, id) and not (old @lineage).would_loop(id, origin))
  claim if succeeds { @is_corrected(old self, id, :line(line), origin) }
  claim if fails { identical(self, old self) }

  check_names(@directory, @plants, line, id)
  correct_origin(edit @lineage, @plants, id, origin)
  @directory.forget(id)
  enter_names(edit @directory, line.name, line.nicknames, id)
  @plants[id].kind = :line(line)
}

// Whether these plants can be the parents of a new cross, or of the one that's being corrected. A
// cross may keep a parent that was withdrawn after it was made.
pub spec fn Register.accepts(self, pair: Pair, correcting: Id?) -> Bool {
  pair.seed != pair.pollen
    and @can_be_parent(pair.seed, correcting)
    and @can_be_parent(pair.pollen, correcting)
    and if correcting is some(id) {
      not @lineage.would_loop(id, :bred(pair.seed, pair.pollen))
    } else {
      @last_number < Int.max_value()
    }
}

spec fn Register.can_be_parent(self, parent: Id, correcting: Id?) -> Bool {
  is_kept = correcting is some(id) and id < @plants.size and @lineage.origins[id].has_parent(parent)
  parent < @plants.size and (not @plants[parent].is_withdrawn or is_kept)
}

// Says why a cross of these plants would be refused, without changing anything.
pub fn Register.pair_refusal(self, pair: Pair, correcting: Id? = none) -> Refusal? {
  claim (result is none) == @accepts(pair, correcting)

  if pair.seed == pair.pollen { return :same_parent(@name(pair.seed)) }
  for parent in [pair.seed, pair.pollen] {
    is_kept = correcting is some(id) and @origin(id).parents().has(parent)
    if @plants[parent].is_withdrawn and not is_kept { return :withdrawn(@name(parent)) }
  }

  if correcting is some(id) {
    return loop_refusal(@plants, try @lineage.find_loop(id, pair.origin()))
  }

  if @last_number == Int.max_value() { :out_of_numbers } else { none }
}

pub fn Register.add_cross(edit self, pair: Pair, date: Date) -> Id {
  require pair.seed < @plants.size, pair.pollen < @plants.size

  // Whatever has been crossed before, in either direction, this is a new cross with a new number.
  claim succeeds
    == (pair.seed != pair.pollen
      and not (old @plants)[pair.seed].is_withdrawn
      and not (old @plants)[pair.pollen].is_withdrawn
      and old @last_number < Int.max_value())
  claim if succeeds {
    result == old @plants.size
      and @last_number == old @last_number + 1
      and @plants == old @plants + [Plant { kind: :cross(Cross { number: @last_number, date }) }]
      and @lineage.origins == old @lineage.origins + [Origin.bred(pair.seed, pair.pollen)]
  }

  claim if fails { identical(self, old self) }

  if @pair_refusal(pair) is some(refusal) { fail refusal }
  number = @last_number + 1
  id = @plants.size
  @directory.add(cross_name(number), id)
  @lineage.add(pair.origin())
  @plants.push(Plant { kind: :cross(Cross { number, date }) })
  @last_number = number
  id
}

// Counts the numbers up to this one as issued, though the register has no crosses for them.
pub fn Register.skip_numbers(edit self, last: Int) {
  require last >= @last_number
  claim identical(self, Register { ..old self, last_number: last })

  @last_number = last
}

pub fn Register.correct_cross(edit self, id: Id, pair: Pair, date: Date) {
  claim succeeds == (old self).accepts(pair, id)
  claim if succeeds {
    (old @plants)[id].number() is some(number)
      and @is_corrected(old self, id, :cross(Cross { number, date }), :bred(pair.seed, pair.pollen))
  }

  claim if fails { identical(self, old self) }

  number = @plants[id].number() else panic("only a cross is corrected as one")
  if @pair_refusal(pair, id) is some(refusal) { fail refusal }
  correct_origin(edit @lineage, @plants, id, pair.origin())
  @plants[id].kind = :cross(Cross { number, date })
}

pub fn Register.set_withdrawn(edit self, id: Id, is_withdrawn: Bool) {
  claim @plants == (old @plants).with_item_at(id, Plant { ..(old @plants)[id], is_withdrawn })
  claim identical(self, Register { ..old self, plants: @plants })

  @plants[id].is_withdrawn = is_withdrawn
}

fn correct_origin(edit tree: Lineage, plants: [Plant], id: Id, origin: Origin) {
  tree.correct(id, origin) catch found { fail loop_refusal(plants, found) }
}

fn loop_refusal(plants: [Plant], found: Loop) -> Refusal {
  :own_ancestor(([found.plant] + found.chain).map(each => plants[each].name()))
}

fn check_names(directory: Directory, plants: [Plant], line: Line, id: Id) {
  claim succeeds == line.has_usable_names(directory, id)
  claim if succeeds { are_free(directory, line.name, line.nicknames, id) }

  check_name(directory, plants, line.name, id)
  check_nicknames(directory, plants, line.nicknames, id)
}

fn check_nicknames(directory: Directory, plants: [Plant], nicknames: [Text], id: Id) {
  claim succeeds == every nickname in nicknames { is_usable(directory, nickname, id) }
  claim if succeeds {
    every nickname in nicknames { is_free(directory, names.key(nickname), id) }
  }

  for nickname in nicknames { check_name(directory, plants, nickname, id) }
}

fn check_name(directory: Directory, plants: [Plant], name: Str, id: Id) {
  claim succeeds == is_usable(directory, name, id)
  claim if succeeds { is_free(directory, names.key(name), id) }

  names.check(name) catch problem { fail Refusal.bad_name(problem) }
  if directory.find(name) is some(owner) and owner != id {
    fail Refusal.name_taken(name, plants[owner].name())
  }
}
