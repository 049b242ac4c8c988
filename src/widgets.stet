// The parts that several screens share.
import unicode
import extra/term_ui as ui
import extra/tui { Style }
import ./names { Id }
import ./register { Register }
import ./report { Row, marked_name, parentage, withdrawn_mark }

const title_columns = 15
pub const muted = Style { dim: true }

const plant_columns = [
  ui.TableColumn { title: "Name", width: :weighted(3) },
  ui.TableColumn { title: "Nicknames or date", width: :weighted(3) },
  ui.TableColumn { title: "Parents", width: :weighted(4) },
]

// The other columns give way to a name of up to this many characters.
const max_whole_name = 32

fn is_kept_whole(name: Str) -> Bool { unicode.grapheme_count(name) <= max_whole_name }

// Returns the row that's selected now. The arrows move it while the focus stays in a field.
pub fn plant_table(register: Register, plants: [Id], selected: Size) -> Size {
  var now_selected = selected
  ui.with_size((width, _) => {
    // The scroll bar takes one cell, and so does each of the two gaps between columns.
    (alone, shared) = (width - 1, width - 3)
    usual = shared * 3 / 10
    name_width = max(usual, min(room_for_names_in_view(register, plants), alone))
    var columns = copy plant_columns[..]
    if name_width > usual { columns[0].width = :fixed(Size(name_width)) }
    if name_width > shared { columns.truncate(1) }
    now_selected = ui.table_list(
      "plants",
      columns,
      plants.size,
      selected,
      takes_focus: false,
      (row, column) => ui.label(cell(register, plants[row], column, name_width)),
    )
  })

  now_selected
}

fn room_for_names_in_view(register: Register, plants: [Id]) -> Int {
  // These are the rows that were last drawn, and the list may have become shorter since.
  (first, end) = ui.visible_items("plants")
  in_view = plants.first_items(end).last_items(end - first)
  in_view.map(id => room_for(register.name(id)) + withdrawn_mark(register, id).size).max() else 0
}

fn room_for(name: Str) -> Int {
  if is_kept_whole(name) { unicode.display_width(name) } else { max_whole_name }
}

// Shortens a name in its middle if it has to, since similar names tend to differ at the end.
fn fitted(name: Str, mark: Str, width: Int) -> Text {
  room = width - mark.size
  if unicode.display_width(name) <= room { return "{name}{mark}" }

  // At 80 columns, 32 wide characters only fit without the space before the mark.
  if room_for(name) == 2 * max_whole_name and room_for(name) == room + 1 {
    return "{name}{mark.trim()}"
  }

  end = unicode.truncate_start(name, room / 2, ellipsis: "")
  "{unicode.truncate(name, room - unicode.display_width(end))}{end}{mark}"
}

fn cell(register: Register, id: Id, column: Size, name_width: Int) -> Text {
  match column {
    0 => fitted(register.name(id), withdrawn_mark(register, id), name_width)
    1 => match register.plants[id].kind {
      :line(line) => line.nicknames.join(", ")
      :cross(cross) => "crossed {cross.date}"
      :selection(selection) => selection.nicknames.join(", ")
    }
    else => parentage(register, id)
  }
}

// A new name starts the rows again from the top.
pub fn report_rows(name: Str, rows: [Row]) {
  ui.scroll_list(name, rows.size, takes_focus: false, at => ui.styled_text(rows[at]))
  if ui.is_pressed(:up) { ui.scroll_by(name, -1) }
  if ui.is_pressed(:down) { ui.scroll_by(name, 1) }
}

// A field for a plant's name, with a row below that says which plant that is.
pub fn plant_field(title: Str, edit typed: Text, placeholder: Str, register: Register) -> Bool {
  is_entered = field(title, edit typed, placeholder)
  ui.row(() => {
    ui.label("", width: :fixed(title_columns))
    if register.find(typed) is some(id) {
      ui.label("✓ {marked_name(register, id)}  ({parentage(register, id)})", style: Style {
        color: :green,
      })
    } else {
      ui.label(if typed.is_blank() { "" } else { "no plant has exactly this name" }, style: muted)
    }
  })

  is_entered
}

pub fn field_title(title: Str) {
  style = if ui.has_focus(title) { ui.theme().focus } else { Style {} }
  ui.label(title, style: style, width: :fixed(title_columns))
}

// Draws a labeled input that's known by its title. Returns true when Enter is pressed in it.
pub fn field(title: Str, edit value: Text, placeholder: Str) -> Bool {
  var is_entered = false
  ui.row(() => {
    field_title(title)
    is_entered = ui.text_input(title, edit value, placeholder: placeholder)
  })

  is_entered
}
