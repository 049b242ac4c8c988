// The state of the interface, and what the user can do to it. The state is copied at each key, so
// whatever grows with the register is Frozen.
import ./line_form { LineForm }
import ./names { Id }
import ./register { Register }

pub type Screen = collection | line_form

pub data App {
  register: Frozen<Register>,
  screen: Screen = :collection,
  search: Text = "",
  is_searching: Bool = false,
  // The plants that match the search, and which row of them is selected.
  listed: Frozen<List<Id>>,
  selected: Size = 0,
  line_form: LineForm = LineForm {},
  // Why the last key did nothing. The next key clears it.
  warning: Text = "",
}

pub fn App.new(take register: Register) -> App {
  App { listed: Frozen.of(register.search("")), register: Frozen.of(register) }
}

pub fn App.run_search(edit self) {
  @listed = Frozen.of(@register.search(@search))
  @selected = 0
}

pub fn App.clear_search(edit self) {
  @search.clear()
  @is_searching = false
  @run_search()
}

pub fn App.start_line(edit self) {
  @line_form = LineForm {}
  @screen = :line_form
}

pub fn App.start_correction(edit self, id: Id) {
  :line(line) = @register.plants[id].kind else return
  @line_form = LineForm.to_correct(@register, id, line)
  @screen = :line_form
}

pub fn App.save_line(edit self) {
  var changed = copy @register.value
  id = @line_form.apply(edit changed) catch refusal {
    @warning = refusal.message()
    return
  }

  @register = Frozen.of(changed)
  @select(id)
  @screen = :collection
}

fn App.select(edit self, id: Id) {
  @clear_search()
  @selected = @listed.find(id) else panic("an empty search lists every plant")
}
