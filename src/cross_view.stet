// The screen for registering a cross.
import time { Date }
import extra/term_ui as ui
import ./app { App }
import ./cross_form { Confirmation, CrossForm, Role }
import ./plant_table
import ./register { Register }
import ./styles { muted }
import ./widgets { confirmation_dialog, field, plant_field, report_rows }

pub fn show(edit app: App, today: Date) {
  var is_entered = false
  title = if app.cross_form().correcting is some(id) {
    "Correct {app.store.register.name(id)}"
  } else {
    "New cross"
  }

  ui.panel(title, height: :fill, padding: (1, 0), () => {
    register = copy app.store.register
    edit form = app.cross_form()
    for role in Role.all {
      if parent_field(edit form, register, role) { is_entered = true }
    }

    if field("Date", edit form.date, "today, {today}") { is_entered = true }
    form.update(register, Role.all.first_where(role => ui.has_focus(role.title)))
    ui.separator()
    results(edit form, register)
  })

  if is_entered { app.ask_to_save_cross(today) }
  if ui.is_pressed(:escape) { app.screen = :collection }
  if copy app.cross_form().confirmation is some(asked) { confirm(edit app, asked) }
}

// Enter finishes a half-typed name, and moves on from the seed parent. Returns true if it was
// pressed and did neither.
fn parent_field(edit form: CrossForm, register: Register, role: Role) -> Bool {
  if not plant_field(role.title, edit form.typed(role), "a name, a nickname or #number", register) {
    return false
  }

  is_chosen = form.choose_match(register, role)
  if role is :seed and register.find(form.seed) is not none {
    ui.focus(Role.pollen.title)
    return false
  }

  not is_chosen
}

fn results(edit form: CrossForm, register: Register) {
  if edit form.matches is some(matches) {
    if matches.plants.is_empty() {
      return ui.text("Nothing matches. To add a line, press Esc and then a.", style: muted)
    }

    matches.row = plant_table.show(register, matches.plants, matches.row)
  } else if form.preview is some(preview) {
    report_rows("preview {preview.pair.seed} {preview.pair.pollen}", preview.rows)
  } else {
    ui.text("Choose both parents to see how they're related.", style: muted)
  }
}

fn confirm(edit app: App, asked: Confirmation) {
  register = copy app.store.register
  pair = asked.entry.pair
  title = if asked.entry.correcting is some(id) {
    "Change {register.name(id)} to this?"
  } else {
    "Register this cross?"
  }

  summary = "{register.name(pair.seed)} ♀ × {register.name(pair.pollen)} ♂, on {asked.entry.date}"
  match confirmation_dialog(title, summary, asked.notices) else return {
    :yes => app.save_cross(asked.entry)
    :no => app.cross_form().confirmation = none
  }
}
