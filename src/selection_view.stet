// The screens for selecting plants or a bulk, and for correcting one.
import extra/term_ui as ui
import ./app { App }
import ./names { Id }
import ./selection_form { Confirmation, max_plants }
import ./styles { muted }
import ./widgets { confirmation_dialog, field }

pub fn show(edit app: App) {
  var is_entered = false
  ui.panel("Select from {app.selection_form.source}", height: :fill, padding: (1, 1), () => {
    is_entered =
      field("How many", edit app.selection_form.amount, "1 to {max_plants} plants, or B for a bulk")
    ui.label("")
    ui.text("A bulk is the seed of many plants, kept together.", style: muted)
  })

  if is_entered { app.ask_to_select() }
  if ui.is_pressed(:escape) { app.screen = :collection }
  if copy app.selection_form.confirmation is some(asked) { confirm(edit app, asked) }
}

fn confirm(edit app: App, asked: Confirmation) {
  notices: List<Text> = if asked.notice is some(text) { [text] } else { [] }
  match confirmation_dialog("Make this selection?", asked.summary, notices) else return {
    :yes => app.save_batch(asked.batch)
    :no => app.selection_form.confirmation = none
  }
}

pub fn show_correction(edit app: App, id: Id) {
  var is_entered = false
  ui.panel("Correct {app.store.register.name(id)}", height: :fill, padding: (1, 1), () => {
    is_entered = field("Nicknames", edit app.nickname_form.nicknames, "separated by commas")
    ui.label("")
    ui.text("A selection's name and source can't be changed.", style: muted)
  })

  if is_entered { app.save_nicknames(id) }
  if ui.is_pressed(:escape) { app.screen = :collection }
}
