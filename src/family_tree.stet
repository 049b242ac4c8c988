// Draws a plant's family tree as rows of text. Each ancestor's parents are drawn just once, since a
// tree that repeated them could double in size with each generation.
import ./names { Id }
import ./register { Register }

// Below this many generations a branch starts again at the margin, so that it fits the screen.
const max_indent = 12

// `branch` is the lines that lead to the name.
pub data TreeRow { branch: Text, name: Text, note: Text }

type Drawing { rows: List<TreeRow> = [], drawn: Set<Id> = Set(), continued: List<Id> = [] }

pub fn draw(register: Register, plant: Id) -> List<TreeRow> {
  var drawing = Drawing {}
  drawing.add_plant(register, plant, "", "", 0)
  var next: Size = 0
  while drawing.continued.get(next) is some(id) {
    drawing.rows.push(TreeRow { branch: "", name: register.name(id), note: "continued" })
    drawing.add_parents(register, id, "", 1)
    next += 1
  }

  drawing.rows
}

fn Drawing.add_plant(
  edit self,
  register: Register,
  plant: Id?,
  branch: Str,
  indent: Str,
  depth: Int,
) {
  name = register.parent_name(plant)
  id = plant else return @rows.push(TreeRow { branch, name, note: "unknown" })
  origin = register.origin(id)
  if origin is :founder { return @rows.push(TreeRow { branch, name, note: "founder" }) }
  if origin is :bred(none, none) {
    return @rows.push(TreeRow { branch, name, note: "parents unknown" })
  }

  if @drawn.has(id) {
    return @rows.push(TreeRow { branch, name, note: "see above" })
  }

  @drawn.add(id)
  if depth >= max_indent {
    @continued.push(id)
    return @rows.push(TreeRow { branch, name, note: "continued below" })
  }

  @rows.push(TreeRow { branch, name, note: "" })
  @add_parents(register, id, indent, depth + 1)
}

fn Drawing.add_parents(edit self, register: Register, id: Id, indent: Str, depth: Int) {
  match register.origin(id) {
    :founder => {}
    :selected(source) => @add_plant(register, source, "{indent}└─ from ", "{indent}   ", depth)
    :bred(seed, pollen) => {
      @add_plant(register, seed, "{indent}├♀ ", "{indent}│  ", depth)
      @add_plant(register, pollen, "{indent}└♂ ", "{indent}   ", depth)
    }
  }
}
