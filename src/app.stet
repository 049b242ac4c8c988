// The state of the interface, and what the user can do to it. The state is copied at each key, so
// whatever grows with the register is Frozen.
import time { Date }
import ./cross_form { CrossForm, Entry }
import ./forms { NotReady }
import ./line_form { LineForm }
import ./names { Id }
import ./nickname_form { NicknameForm }
import ./register { Refusal, Register, cross_name }
import ./report { Row }
import ./selection_form { Batch, SelectionForm }
import ./store { Store }

pub type Screen =
  | cross_form
  | collection
  | record(Id)
  | line_form
  | selection_form
  | nickname_form(Id)

pub data App {
  store: Store,
  screen: Screen,
  // A correction has a form of its own, so that it leaves a half-entered cross as it was.
  new_cross: CrossForm = CrossForm {},
  cross_correction: CrossForm? = none,
  search: Text = "",
  is_searching: Bool = false,
  // The plants that match the search, and which row of them is highlighted.
  listed: Frozen<List<Id>>,
  highlighted: Size = 0,
  line_form: LineForm = LineForm {},
  selection_form: SelectionForm = SelectionForm {},
  nickname_form: NicknameForm = NicknameForm {},
  // What the screen says about its plant. It's worked out once, and not for each frame.
  report: Frozen<List<Row>> = Frozen.of([]),
  // Why the last key did nothing, or what was amiss at the start. The next key clears it.
  warning: Text = "",
}

// It opens on the form, once there are two plants to cross.
pub fn App.new(take store: Store) -> App {
  screen: Screen = if store.register.plants.size >= 2 { :cross_form } else { :collection }
  warning = opening_warning(store)
  App { screen, listed: Frozen.of(store.register.search("")), warning, store }
}

fn opening_warning(store: Store) -> Text {
  last = store.register.last_number
  match store.tally_at_start {
    :found(tally) if tally.highest_issued > last => """
      Numbers up to {cross_name(tally.highest_issued)} were issued, but this file stops at {cross_name(last)}.
      It may be an old backup, or a save may have failed.
      The next cross gets a number above both.
      """
    :found(_) => ""
    :unusable(trouble) =>
      "No new cross can be saved: {trouble.message}\nNor can plants be selected."
  }
}

pub fn App.run_search(edit self) {
  // **A search for a plant's whole name starts on that plant,** so the next key can't act on
  // another.
  claim if @store.register.find(@search) is some(named) {
    @listed.get(@highlighted) == named
  } else {
    @highlighted == 0
  }

  @listed = Frozen.of(@store.register.search(@search))
  @highlighted = 0
  named = @store.register.find(@search) else return
  @highlighted = @listed.find(named) else panic("a search lists the plant that has that name")
}

pub fn App.clear_search(edit self) {
  @search.clear()
  @is_searching = false
  @run_search()
}

pub fn App.open(edit self, id: Id) {
  @report = Frozen.of(report.of_plant(@store.register, id))
  @screen = :record(id)
}

// The form that the screen :cross_form shows.
pub fn App.cross_form(self) -> edit CrossForm {
  if edit @cross_correction is some(form) { form } else { @new_cross }
}

// What was typed before is still there, so a missing parent can be added halfway through.
pub fn App.start_cross(edit self) {
  @cross_correction = none
  @screen = :cross_form
}

pub fn App.ask_to_save_cross(edit self, today: Date) {
  register = copy @store.register
  @cross_form().ask(register, today) catch problem { @warning = problem.reason }
}

// A new cross's date stays in the form, since crosses are often entered a day's worth at a time.
pub fn App.save_cross(edit self, entry: Entry) {
  id = @save((edit register) => entry.apply(edit register)) else return
  if entry.correcting is none { @new_cross = CrossForm { date: @new_cross.date } }
  @store.add_tags([@store.register.name(id)])
  @highlight(id)
  @open(id)
}

pub fn App.start_selection(edit self, source: Id) {
  if @store.register.source_refusal(source) is some(refusal) {
    @warning = refusal.message()
    return
  }

  @selection_form = SelectionForm { source: @store.register.name(source) }
  @screen = :selection_form
}

pub fn App.ask_to_select(edit self) {
  @selection_form.ask(@store) catch problem {
    @warning = match problem {
      Refusal(refusal) => refusal.message()
      NotReady(not_ready) => not_ready.reason
      store.Trouble(trouble) => "No plants can be selected: {trouble.message}"
    }
  }
}

pub fn App.save_batch(edit self, batch: Batch) {
  id = @save((edit register) => batch.apply(edit register)) else return
  @store.add_tags(batch.names(@store.register))
  @highlight(id)
  @screen = :collection
}

pub fn App.start_line(edit self) {
  @line_form = LineForm {}
  @screen = :line_form
}

pub fn App.start_correction(edit self, id: Id) {
  match @store.register.plants[id].kind {
    :line(line) => {
      @line_form = LineForm.to_correct(@store.register, id, line)
      @screen = :line_form
    }
    :cross(cross) => {
      @cross_correction = CrossForm.to_correct(@store.register, id, cross.date)
      @screen = :cross_form
    }
    :selection(selection) => {
      @nickname_form = NicknameForm.to_correct(selection)
      @screen = :nickname_form(id)
    }
  }
}

pub fn App.toggle_withdrawn(edit self, id: Id) {
  is_withdrawn = not @store.register.plants[id].is_withdrawn
  _ = @save((edit register) => {
    register.set_withdrawn(id, is_withdrawn)
    id
  }) else return

  if @screen is :record(_) { @open(id) }
}

pub fn App.save_line(edit self) {
  form = copy @line_form
  id = @save((edit register) => form.apply(edit register)) else return
  @highlight(id)
  @screen = :collection
}

pub fn App.save_nicknames(edit self, id: Id) {
  form = copy @nickname_form
  _ = @save((edit register) => form.apply(edit register, id)) else return
  @store.add_tags([@store.register.name(id)])
  @highlight(id)
  @screen = :collection
}

// Saves a change, and returns the plant that it's about. Otherwise it tells the user why not.
fn App.save(edit self, apply: pure fn(edit Register) -> Id fails Refusal) -> Id? {
  @new_cross.forget_results()
  if edit @cross_correction is some(form) { form.forget_results() }
  @selection_form.confirmation = none
  before = copy @store.register
  @store.change(apply) catch problem {
    match problem {
      Refusal(refusal) => @warning = refusal.message()
      store.Trouble(trouble) => @warning = "Couldn't save: {trouble.message}"
      store.Reloaded(_) => @start_over(before)
    }

    none
  }
}

// A new entry stays as it was typed. A correction is dropped, since it began from the old record.
fn App.start_over(edit self, before: Register) {
  @warning = "Not saved, because the file had changed. It's been reloaded, so check and try again."
  was_highlighted = copy @listed.get(@highlighted)
  @run_search()
  if was_highlighted is some(old_id) {
    // Its row may have moved. If its name is gone, it has been renamed in place.
    id = @store.register.find(before.name(old_id)) else old_id
    if @listed.find(id) is some(row) { @highlighted = row } else { @highlight(id) }
  }

  is_new_entry = match @screen {
    :cross_form => @cross_correction is none
    :line_form => @line_form.correcting is none
    :selection_form => true
    :collection | :record(_) | :nickname_form(_) => false
  }

  if not is_new_entry { @screen = :collection }
}

fn App.highlight(edit self, id: Id) {
  @clear_search()
  @highlighted = @listed.find(id) else panic("an empty search lists every plant")
}
