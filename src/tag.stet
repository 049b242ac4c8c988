// The text for the tag that's tied to a cross or a numbered selection in the field.
import ./names { Id }
import ./pairing
import ./pedigree
import ./register { Register }

// A line has none, and nor does a plant while it's withdrawn.
pub fn has_tag(register: Register, id: Id) -> Bool {
  plant = register.plants[id]
  plant.kind is not :line(_) and not plant.is_withdrawn
}

pub fn text(register: Register, id: Id) -> Text? { texts(register, [id]).first() }

// Returns the tags of those plants that have one. It's far quicker than asking for one at a time.
pub fn texts(register: Register, plants: [Id]) -> List<Text> {
  wordings(register, plants.filter(id => has_tag(register, id)))
}

// Returns what each of these crosses and selections has on its tag, or would if it were brought
// back.
pub fn wordings(register: Register, plants: [Id]) -> List<Text> {
  pedigrees = pedigree.write_all(register, plants.map(id => register.cross_behind(id).parents))
  List.filled_by(plants.size, at => "{heading(register, plants[at])}\n{pedigrees[at]}")
}

// Returns the lines above the pedigree.
fn heading(register: Register, id: Id) -> Text {
  plant = register.plants[id]
  behind = register.cross_behind(id)
  generation = pairing.generation(register.lineage, behind.parents, behind.selfings)
  match plant.kind {
    :line(_) => panic("a line has no tag")
    :cross(cross) => """
      Cross {register.name(id)}  {generation}  {cross.date}
      Seed:   {register.name(behind.parents.seed)}
      Pollen: {register.name(behind.parents.pollen)}
      """
    :selection(selection) => """
      {if plant.is_bulk() { "Bulk" } else { "Selection" }} {register.name(id)}  {generation}
      From:   {selection.name.source}
      """
  }
}
