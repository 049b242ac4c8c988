// The table of plants that the collection and the cross form's matches show, and its columns'
// widths.
import unicode
import extra/term_ui as ui
import ./names { Id }
import ./register { Register }
import ./report { parentage, withdrawn_mark }

// The columns share the width in these proportions, unless a long name is in view.
table Column | title: Str          | weight: u16 {
  names      | "Name"              | 3
  details    | "Nicknames or date" | 3
  parents    | "Parents"           | 4
}

const scroll_bar_cells = 1

// There's one between each column and the next.
const gap_cells = Column.all.size - 1

// The other columns give way to a name of up to this many characters.
const max_whole_name = 32

// A wide character, as in Chinese, takes two cells.
const widest_whole_name = 2 * max_whole_name

fn is_kept_whole(name: Str) -> Bool { unicode.grapheme_count(name) <= max_whole_name }

// Returns the row that's highlighted now. The arrows move it while the focus stays in a field.
pub fn show(register: Register, plants: [Id], highlighted: Size) -> Size {
  var now_highlighted = highlighted
  ui.with_size((width, _) => {
    (columns, name_width) = lay_out(width, room_for_names_in_view(register, plants))
    now_highlighted = ui.table_list(
      "plants",
      columns,
      plants.size,
      highlighted,
      takes_focus: false,
      (row, column) => ui.label(cell(register, plants[row], Column.all[column], name_width)),
    )
  })

  now_highlighted
}

// Returns the columns that fit in this width, and how many cells the names get.
fn lay_out(width: Int, wanted_by_names: Int) -> (List<ui.TableColumn>, Int) {
  for_one_column = width - scroll_bar_cells
  for_all_columns = for_one_column - gap_cells
  usual = for_all_columns * Column.names.weight / Column.all.sum(column => Int(column.weight))
  name_width = max(usual, min(wanted_by_names, for_one_column))
  var columns = Column.all.map(column => ui.TableColumn {
    title: column.title,
    width: :weighted(column.weight),
  })

  if name_width > usual { columns[0].width = :fixed(Size(name_width)) }
  if name_width > for_all_columns { columns.truncate(1) }
  (columns, name_width)
}

fn room_for_names_in_view(register: Register, plants: [Id]) -> Int {
  // These are the rows that were last drawn, and the list may have become shorter since.
  (first, end) = ui.visible_items("plants")
  in_view = plants.first_items(end).last_items(end - first)
  in_view.map(id => room_for(register.name(id)) + withdrawn_mark(register, id).size).max() else 0
}

fn room_for(name: Str) -> Int {
  if is_kept_whole(name) { unicode.display_width(name) } else { max_whole_name }
}

// Shortens a name in its middle if it has to, since similar names tend to differ at the end.
fn fitted(name: Str, mark: Str, width: Int) -> Text {
  room = width - mark.size
  needed = unicode.display_width(name)
  if needed <= room { return "{name}{mark}" }

  // On a screen of 80 columns, the widest name that has to stay whole is one cell too wide beside
  // its mark. So the mark gives up the space before it.
  is_widest = is_kept_whole(name) and needed == widest_whole_name
  if is_widest and needed - room == 1 { return "{name}{mark.trim()}" }

  end = unicode.truncate_start(name, room / 2, ellipsis: "")
  "{unicode.truncate(name, room - unicode.display_width(end))}{end}{mark}"
}

fn cell(register: Register, id: Id, column: Column, name_width: Int) -> Text {
  plant = register.plants[id]
  match column {
    :names => fitted(register.name(id), withdrawn_mark(register, id), name_width)
    :details => if plant.kind is :cross(cross) {
      "crossed {cross.date}"
    } else {
      plant.nicknames().join(", ")
    }
    :parents => parentage(register, id)
  }
}
