// The parts that several screens share.
import extra/term_ui as ui
import extra/tui { Style }
import ./register { Register }
import ./report { Row, marked_name, parentage }
import ./styles { muted, notice }

const title_columns = 15

// A new name starts the rows again from the top.
pub fn report_rows(name: Str, rows: [Row]) {
  ui.scroll_list(name, rows.size, takes_focus: false, at => ui.styled_text(rows[at]))
  if ui.is_pressed(:up) { ui.scroll_by(name, -1) }
  if ui.is_pressed(:down) { ui.scroll_by(name, 1) }
}

// A field for a plant's name, with a row below that says which plant that is.
pub fn plant_field(title: Str, edit typed: Text, placeholder: Str, register: Register) -> Bool {
  is_entered = field(title, edit typed, placeholder)
  ui.row(() => {
    ui.label("", width: :fixed(title_columns))
    if register.find(typed) is some(id) {
      ui.label("✓ {marked_name(register, id)}  ({parentage(register, id)})", style: Style {
        color: :green,
      })
    } else {
      ui.label(if typed.is_blank() { "" } else { "no plant has exactly this name" }, style: muted)
    }
  })

  is_entered
}

pub fn field_title(title: Str) {
  style = if ui.has_focus(title) { ui.theme().focus } else { Style {} }
  ui.label(title, style: style, width: :fixed(title_columns))
}

// Draws a labeled input that's known by its title. Returns true when Enter is pressed in it.
pub fn field(title: Str, edit value: Text, placeholder: Str) -> Bool {
  var is_entered = false
  ui.row(() => {
    field_title(title)
    is_entered = ui.text_input(title, edit value, placeholder: placeholder)
  })

  is_entered
}

pub type Answer = yes | no

// Asks whether to save what the summary describes. Returns none until the user has answered.
pub fn confirmation_dialog(title: Str, summary: Str, notices: [Text]) -> Answer? {
  var answer: Answer? = none
  ui.dialog("confirm", title, width: :percent(80), () => {
    ui.text(summary)
    for text in notices { ui.text(text, style: notice) }
    ui.label("")
    ui.label("y yes · n no", style: muted)
    if ui.is_pressed(:char('y')) { answer = :yes }
    if ui.is_pressed(:char('n')) or ui.is_pressed(:escape) { answer = :no }
  })

  answer
}
