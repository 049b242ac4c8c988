// What the screen shows, and what each key does.
import time { Date }
import extra/term_ui as ui
import extra/tui { Style }
import ./app { App }
import ./cross_view
import ./line_form { Ancestry, LineForm }
import ./names { Id }
import ./plant_table
import ./register { Register }
import ./selection_view
import ./styles { muted }
import ./widgets { field, field_title, plant_field, report_rows }

// This runs again after every key, so it changes the state only inside a handler.
pub fn show(edit app: App, today: Date) {
  ui.intercept_keys(_ => {
    app.warning.clear()
    false
  })

  ui.row(gap: 2, () => {
    ui.label(" Rice Cross Registration", style: Style { bold: true, color: :green })
    ui.label("{app.store.path.display()} ", style: muted, align: :right, width: :fill)
  })

  match app.screen {
    :cross_form => cross_view.show(edit app, today)
    :collection => collection(edit app)
    :record(id) => record(edit app, id)
    :line_form => line_form(edit app)
    :selection_form => selection_view.show(edit app)
    :nickname_form(id) => selection_view.show_correction(edit app, id)
  }

  if not app.warning.is_empty() {
    ui.text(app.warning, style: Style { color: :red, bold: true })
  }

  ui.text(help(app), style: muted)
}

// The library's own help would leave out the keys that the widgets take, such as Tab.
fn help(app: App) -> Str {
  match app.screen {
    :cross_form => " Enter choose, then save · Tab next field · ↑↓ scroll · Esc collection"
    :collection if app.is_searching => " ↑↓ choose · Enter done · Esc show all"
    :collection =>
      " n cross · s select · a add line · c correct · w withdraw\n Enter open · / find · q quit"
    :record(_) => " ↑↓ scroll · n cross · s select · c correct · w withdraw · Esc back · q quit"
    :line_form => " Tab next field · ←→ kind of ancestry · Enter save · Esc cancel"
    :selection_form => " Enter see the names, then save · Esc cancel"
    :nickname_form(_) => " Enter save · Esc cancel"
  }
}

fn collection(edit app: App) {
  ui.panel("Collection", height: :fill, padding: (1, 0), () => {
    search_box(edit app)
    if app.store.register.plants.is_empty() {
      ui.text("There are no lines yet. Press a to add one.")
    }

    app.highlighted = plant_table.show(app.store.register, app.listed, app.highlighted)
  })

  if app.is_searching { return }
  if ui.is_pressed(:char('n')) { app.start_cross() }
  if ui.is_pressed(:char('a')) { app.start_line() }
  if app.listed.get(app.highlighted) is some(id) {
    if ui.is_pressed(:enter) { app.open(id) }
    plant_keys(edit app, id)
  }

  if ui.is_pressed(:char('/')) { app.is_searching = true }
  if ui.is_pressed(:char('q')) { ui.quit() }
}

fn search_box(edit app: App) {
  if app.is_searching {
    before = copy app.search
    if field("Find", edit app.search, "part of a name or a nickname") { app.is_searching = false }
    if app.search != before { app.run_search() }
  } else if app.search.is_empty() {
    return
  } else {
    ui.label("Matching \"{app.search}\"", style: muted)
  }

  if ui.is_pressed(:escape) { app.clear_search() }
}

fn record(edit app: App, id: Id) {
  ui.panel(app.store.register.name(id), height: :fill, padding: (1, 0), () => {
    report_rows("record {id}", app.report)
  })

  if ui.is_pressed(:char('n')) { app.start_cross() }
  plant_keys(edit app, id)
  if ui.is_pressed(:escape) { app.screen = :collection }
  if ui.is_pressed(:char('q')) { ui.quit() }
}

fn plant_keys(edit app: App, id: Id) {
  if ui.is_pressed(:char('s')) { app.start_selection(id) }
  if ui.is_pressed(:char('c')) { app.start_correction(id) }
  if ui.is_pressed(:char('w')) { app.toggle_withdrawn(id) }
}

fn line_form(edit app: App) {
  edit form = app.line_form
  title = if form.correcting is some(id) {
    "Correct {app.store.register.name(id)}"
  } else {
    "New line"
  }

  var is_entered = false
  ui.panel(title, height: :fill, padding: (1, 1), () => {
    if field("Name", edit form.name, "") { is_entered = true }
    if field("Nicknames", edit form.nicknames, "separated by commas") { is_entered = true }
    ui.label("")
    ui.row(() => {
      field_title("Ancestry")
      var tab = Size(Int(form.ancestry))
      ui.tabs("Ancestry", Ancestry.all.map(each => each.title), edit tab)
      form.ancestry = Ancestry.all[tab]
    })

    if origin_fields(edit form, app.store.register) { is_entered = true }
  })

  if ui.is_pressed(:enter) or is_entered { app.save_line() }
  if ui.is_pressed(:escape) { app.screen = :collection }
}

// Returns true when Enter is pressed in one of the fields.
fn origin_fields(edit form: LineForm, register: Register) -> Bool {
  match form.ancestry {
    :bred => {
      is_entered = plant_field("Seed parent", edit form.seed, "unknown", register)
      plant_field("Pollen parent", edit form.pollen, "unknown", register) or is_entered
    }
    :selected => plant_field("Selected from", edit form.source, "", register)
    :founder => {
      ui.label("")
      ui.text("Family trees stop at a founding variety, such as a landrace.", style: muted)
      false
    }
  }
}
