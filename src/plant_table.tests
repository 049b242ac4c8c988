import unicode
import ./register { Line }

// A name is its letter over and over, and then a digit or two that no other name ends in.
type Letter = narrow | wide | accented
type Listed { letter: Letter, length: u8, is_withdrawn: Bool }

fn register_of(lines: [Listed]) -> Register {
  var register = Register.new()
  for at, line in lines.first_items(12) {
    letter = match line.letter {
      :narrow => "x"
      :wide => "稲"
      :accented => "e\u{301}"
    }

    id = register.add_line(Line { name: "{letter.repeat(line.length % 50)}{at}" }, :founder)
    register.set_withdrawn(id, line.is_withdrawn)
  }

  register
}

// Returns the table's rows, under its titles, with one plant highlighted. There's room for four.
// A screen has a border and a margin on each side of the table.
fn drawn(register: Register, screen_columns: Int, highlighted: Size = 0) -> List<Text> {
  var session = ui.Session.new((screen_columns - 4, 5))
  plants = List.filled_by(register.plants.size, id => Size(id))
  frame = session.render((edit provider) => with ui.View = edit provider {
    _ = show(register, plants, highlighted)
  })

  frame.text().lines().map(line => Text(line))
}

test "at 80 columns or more, a name of up to 32 characters is whole, and any other keeps its ends" (
  lines: List<Listed>,
  extra_columns: u8,
) {
  register = register_of(lines)
  for id, plant in register.plants {
    name = register.name(id)
    mark = if plant.is_withdrawn { " (withdrawn)" } else { "" }
    rows = drawn(register, 80 + Int(extra_columns), id)
    row = rows[1 + min(id, 3)]
    if row.starts_with("{name}{mark}") { continue }
    (start, some(rest)) = row.cut_text("…") else panic("{row} has lost some of {name}")
    end = rest.cut(' ').0
    expect unicode.grapheme_count(name) > 32
    expect name.starts_with(start) and name.ends_with(end) and rest.starts_with("{end}{mark}")
    expect unicode.display_width(start) >= 14 and unicode.display_width(end) >= 14
  }
}

// Returns where the second and the third column begin.
fn column_starts(rows: [Text]) -> List<Size?> {
  ["Nicknames", "Parents"].map(title => rows[0].find_bytes(title))
}

test "the other columns only give way to a name that's in view and needs the room" {
  columns = each(80..=100)
  usual = column_starts(drawn(register_of([]), columns))
  if columns == 80 { expect usual == [22, 45] }
  room = (usual[0] else panic("it has that title")) - 1
  short = Listed { letter: :narrow, length: 1, is_withdrawn: false }
  for length in 1..32 {
    register = register_of([short, short, short, short, Listed { ..short, length: u8(length) }])
    expect column_starts(drawn(register, columns, 0)) == usual
    in_view = drawn(register, columns, 4)
    expect in_view[4].starts_with("{register.name(4)} ")
    if length + 1 <= room {
      expect column_starts(in_view) == usual
    } else {
      expect column_starts(in_view)[0] == length + 2
    }
  }
}

test "32 wide characters and the mark just fit in 80 columns" {
  var register = Register.new()
  name = "稲".repeat(32)
  register.set_withdrawn(register.add_line(Line { name }, :founder), true)
  expect drawn(register, 80)[1].replace(" ", "").starts_with("{name}(withdrawn)")
}

test "on a narrow screen too, a name keeps its end and its mark" {
  register = register_of([Listed { letter: :narrow, length: 30, is_withdrawn: true }])
  expect drawn(register, each(24..80))[1].contains("x0 (withdrawn)")
}
