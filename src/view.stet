// What the screen shows, and what each key does.
import extra/term_ui as ui
import extra/tui { Style }
import ./app { App }

const collection_columns = [
  ui.TableColumn { title: "Name", width: :weighted(3) },
  ui.TableColumn { title: "Nicknames", width: :weighted(3) },
]

// This runs again after every key, so it changes the state only inside a handler.
pub fn show(edit app: App) {
  ui.intercept_keys(_ => {
    app.warning.clear()
    false
  })

  ui.label(" Rice Cross Registration", style: Style { bold: true, color: :green })
  match app.screen {
    :collection => collection(edit app)
    :line_form => line_form(edit app)
  }

  if not app.warning.is_empty() {
    ui.text(app.warning, style: Style { color: :red, bold: true })
  }

  ui.key_help()
}

fn collection(edit app: App) {
  ui.panel("Collection", height: :fill, padding: (1, 0), () => {
    search_box(edit app)
    if app.register.plants.is_empty() { ui.text("There are no lines yet. Press a to add one.") }
    app.selected = ui.table_list(
      "plants",
      collection_columns,
      app.listed.size,
      app.selected,
      takes_focus: false,
      (row, column) => {
        line = app.register.plants[app.listed[row]]
        ui.label(if column == 0 { line.name } else { line.nicknames.join(", ") })
      },
    )
  })

  if app.is_searching { return }
  if ui.is_pressed(:char('a'), help: "add") { app.start_line() }
  if ui.is_pressed(:char('/'), help: "find") { app.is_searching = true }
  if ui.is_pressed(:char('q'), help: "quit") { ui.quit() }
}

fn search_box(edit app: App) {
  if app.is_searching {
    before = copy app.search
    if field("Find", edit app.search, "part of a name or a nickname") { app.is_searching = false }
    if app.search != before { app.run_search() }
  } else if app.search.is_empty() {
    return
  } else {
    ui.label("Matching \"{app.search}\"", style: Style { dim: true })
  }

  if ui.is_pressed(:escape, help: "show all") { app.clear_search() }
}

fn line_form(edit app: App) {
  ui.panel("New line", height: :fill, gap: 1, padding: (1, 1), () => {
    edit form = app.line_form
    is_done = field("Name", edit form.name, "")
    if field("Nicknames", edit form.nicknames, "separated by commas") or is_done { app.save_line() }
  })

  // The fields take Enter themselves, so this only lists it in the help.
  _ = ui.is_pressed(:enter, help: "save")
  if ui.is_pressed(:escape, help: "cancel") { app.screen = :collection }
}

// Draws a labeled input that's known by its title. Returns true when Enter is pressed in it.
fn field(title: Str, edit value: Text, placeholder: Str) -> Bool {
  var is_entered = false
  ui.row(() => {
    style = if ui.has_focus(title) { ui.theme().focus } else { Style {} }
    ui.label(title, style: style, width: :fixed(15))
    is_entered = ui.text_input(title, edit value, placeholder: placeholder)
  })

  is_entered
}
