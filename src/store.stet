// Keeps the register in its file. A change only counts once it's on the disk.
import file_details
import io
import ./names { Id }
import ./register { Refusal, Register, Serial }
import ./register_file
import ./run_tags { RunTags }
import ./tally { Tally }

pub type Store {
  pub readonly path: Path,
  pub readonly register: Frozen<Register>,
  // What the file held when it was last read or written, or none if there was no file.
  contents: Frozen<List<u8>?>,
  pub readonly tally_at_start: TallyReading,
  // They're kept here so that no reload can go unnoticed, whatever caused it.
  pub readonly tags: Frozen<RunTags> = Frozen.of(RunTags.new()),
}
  // **No cross or selection is lost while the program is open,** whatever it finds in the file.
  claim every method { keeps_numbers(old @register.value, @register.value) }

spec fn keeps_numbers(was: Register, now: Register) -> Bool {
  has_every_cross(was, now) and has_every_selection(was, now)
}

spec fn has_every_selection(was: Register, now: Register) -> Bool {
  every plant in was.plants {
    plant.selection_name() is none
      or any kept in now.plants { kept.selection_name() == plant.selection_name() }
  }
}

// Whether every cross number is still there, and the count hasn't gone back.
spec fn has_every_cross(was: Register, now: Register) -> Bool {
  now.last_number >= was.last_number and every plant in was.plants {
    plant.number() is none or any kept in now.plants { kept.number() == plant.number() }
  }
}

// Something else has changed the file, and the store now has what it holds.
pub data Reloaded {}

pub data Trouble { message: Text }

pub type TallyReading = found(Frozen<Tally>) | unusable(Trouble)

// A file that's missing is made at the first change. Only a new number needs the tally.
pub fn Store.open(path: Path) -> Store {
  tally_at_start = TallyReading.found(Frozen.of(read_tally(path))) catch trouble {
    :unusable(trouble)
  }

  contents = contents_of(path)
  Store { path, register: Frozen.of(read(contents)), contents: Frozen.of(contents), tally_at_start }
}

// Takes in whatever something else has changed, or else fails and leaves the register as it was.
pub fn Store.refresh(edit self) {
  if @staleness() is some(stale) { @reload(stale.contents) }
}

// The file isn't as it was last read or written, and now holds this.
data Stale { contents: List<u8>? }

fn Store.has_seen(self, contents: [u8]?) -> Bool { contents == @contents.value }

// Reads the file, and returns none if nothing else has changed it.
fn Store.staleness(self) -> Stale? {
  contents = contents_of(@path)
  if @has_seen(contents) { none } else { Stale { contents } }
}

// Has these crosses' and selections' tags printed at the end, once each.
pub fn Store.add_tags(edit self, plant_names: [Text]) {
  @tags.edit_value(tags => tags.add(plant_names))
}

fn contents_of(path: Path) -> List<u8>? {
  io.read(path) catch e {
    if e.reason is not :missing { fail Trouble { message: "{e}" } }
    none
  }
}

fn read(contents: List<u8>?) -> Register {
  register_file.decode(contents else return Register.new()) catch invalid {
    fail Trouble { message: "the file isn't a valid register: {invalid.reason}" }
  }
}

// The tally is beside the register itself, so that every symbolic link to that shares it.
fn tally_path(register_path: Path) -> Path {
  target = file_details.resolve_link(register_path) catch e { fail Trouble { message: "{e}" } }
  "{target}.issued"
}

fn read_tally(register_path: Path) -> Tally {
  path = tally_path(register_path)
  contents = contents_of(path)
  tally.read(contents) catch problem { fail tally_trouble(path, problem) }
}

fn advance_tally(register_path: Path, fresh: [Serial], known: Tally) {
  claim if succeeds {
    io.update returned _ and any tally.advanced(_, numbers, issued) returned _ {
      numbers == fresh and identical(issued, known)
    }
  }

  claim before io.update(path: written) {
    any tally_path(of) returned beside { of == register_path and beside == written }
  }

  claim never uses files except [files.read, io.update]

  path = tally_path(register_path)
  io.update(path, wait: time_to_wait, found => tally.advanced(found, fresh, known)) catch e {
    match e {
      io.Error(reason) => fail Trouble { message: "{reason}" }
      tally.Problem(problem) => fail tally_trouble(path, problem)
    }
  }
}

fn tally_trouble(path: Path, problem: tally.Problem) -> Trouble {
  match problem {
    :damaged => Trouble { message: "\"{path.display()}\", which has the last number, is damaged" }
    :taken => Trouble { message: "another copy is saving a cross or plants, so try again" }
  }
}

// The screen is frozen while this program waits for another copy to finish saving.
const time_to_wait = 10s

// Applies a change and saves it, or else fails and leaves the register as it was. If the file has
// changed meanwhile, this only reloads it, so that the user can see a repeat that someone else has
// just registered, and can't undo their correction without knowing.
pub fn Store.change(edit self, apply: pure fn(edit Register) -> Id fails Refusal) -> Id {
  // **A change only counts once it's on the disk,** and it's written in one step or not at all.
  claim if succeeds { Store.write returned _ }
  claim if fails Refusal(_) or fails Trouble(_) { identical(self, old self) }
  claim never uses files except [files.read, advance_tally, Store.write]

  // **A new number is set aside in the tally before it's written in the register.**
  claim before Store.write(store, written) {
    fresh = written.serials_since(store.register)
    fresh.is_empty()
      or any advance_tally(path, numbers, _) returned _ { path == store.path and numbers == fresh }
  }

  var draft = @draft(apply, after: @register.last_number)
  if draft.register.serials_since(@register).is_empty() {
    @write(take draft.register)
    return draft.id
  }

  // The order of these steps is what protects the numbers. First, a save that's going to be refused
  // mustn't use one up.
  @stop_if_stale()

  // Second, a cross moves up above the tally. Plants were confirmed by name, so they can't.
  issued = @issued()
  if @is_cross_too_low(draft, issued) { draft = @draft(apply, after: issued.highest_issued) }

  // Third, the numbers are set aside, which fails if any is taken. Only then are they written.
  advance_tally(@path, draft.register.serials_since(@register), issued)
  @write(take draft.register)
  draft.id
}

// A change that isn't saved yet, and the plant that it's about.
data Draft { register: Register, id: Id }

// Applies a change to a copy of the register, in which a new cross is numbered after this.
fn Store.draft(self, apply: pure fn(edit Register) -> Id fails Refusal, after: Int) -> Draft {
  claim if succeeds { keeps_numbers(@register.value, result.register) }

  var register = copy @register.value
  register.skip_numbers(after)
  id = apply(edit register)
  Draft { register, id }
}

// Whether the draft has a new cross whose number was issued before, as after an old backup.
fn Store.is_cross_too_low(self, draft: Draft, issued: Tally) -> Bool {
  draft.register.last_number > @register.last_number
    and issued.highest_issued > @register.last_number
}

fn Store.stop_if_stale(edit self) {
  claim if succeeds or fails Trouble(_) { identical(self, old self) }

  stale = @staleness() else return
  @reload(stale.contents)
  fail Reloaded {}
}

// Returns the highest number that has been set aside under a source. If the file has changed, the
// next save only reloads it, and the tally would make another copy's plants look lost. So it's 0.
pub fn Store.highest_under(self, source: Str) -> Int {
  if @staleness() is none { @issued().highest(source) } else { 0 }
}

// What the tally had at the start still counts if it has since been removed.
fn Store.issued(self) -> Tally {
  var issued = read_tally(@path)
  if @tally_at_start is :found(earlier) { issued.merge(earlier) }
  issued.count(@register)
  issued
}

// Fails if the file isn't as it was last seen.
fn Store.write(edit self, take changed: Register) {
  proved require keeps_numbers(@register.value, changed)
  claim if succeeds { io.update returned _ }
  claim if fails Trouble(_) { identical(self, old self) }
  claim before io.update(path: written) { written == old @path }
  claim never uses files except [io.update]

  contents = register_file.encode(changed).into_bytes()
  io.update(@path, wait: time_to_wait, found => {
    if not @has_seen(found) { fail Stale { contents: found.map(bytes => copy bytes) } }
    contents
  }) catch e {
    match e {
      io.Error(reason) => fail Trouble { message: "{reason}" }
      Stale(stale) => {
        @reload(stale.contents)
        fail Reloaded {}
      }
    }
  }

  @register = Frozen.of(changed)
  @contents = Frozen.of(contents)
}

fn Store.reload(edit self, take contents: List<u8>?) {
  found = read(contents)

  // Going on from an older copy of the file would issue its missing numbers again.
  if not keeps_crosses(@register, found)
      or not keeps_selections(@register, found)
      or not keeps_lines(@register, found) {
    fail Trouble { message: "the file has lost records since it was opened" }
  }

  @tags.edit_value(tags => tags.notice_reload(@register, found))
  @register = Frozen.of(found)
  @contents = Frozen.of(contents)
}

fn keeps_crosses(was: Register, now: Register) -> Bool {
  claim result == has_every_cross(was, now)

  numbers = Set.of(now.plants.map(plant => plant.number()))
  now.last_number >= was.last_number
    and was.plants.all(plant => plant.number() is none or numbers.has(plant.number()))
}

fn keeps_selections(was: Register, now: Register) -> Bool {
  claim result == has_every_selection(was, now)

  kept = Set.of(now.plants.map(plant => plant.selection_name()))
  was.plants.all(plant => plant.selection_name() is none or kept.has(plant.selection_name()))
}

// A line is kept if a row still has its name, or if its own row has a new one, as after a
// correction. A row that has another line's name has only moved up into a gap.
fn keeps_lines(was: Register, now: Register) -> Bool {
  (old_names, new_names) = (line_names(was), line_names(now))
  for id, plant in was.plants {
    :line(line) = plant.kind else continue
    is_renamed =
      now.plants.get(id)?.kind is some(:line(in_place)) and not old_names.has(in_place.name)
    if not new_names.has(line.name) and not is_renamed { return false }
  }

  true
}

fn line_names(register: Register) -> Set<Text> {
  Set.of(register.plants.filter_map(plant => if plant.kind is :line(line) {
    line.name
  } else {
    none
  }))
}
