// The text for the tag that's tied to a cross or a numbered selection in the field.
import ./names { Id }
import ./pairing
import ./pedigree
import ./register { Register }

// Returns none for a line, and for a plant that has been withdrawn.
pub fn text(register: Register, id: Id) -> Text? {
  plant = register.plants[id]
  if plant.kind is :line(_) or plant.is_withdrawn { return none }
  texts(register, [id])[0]
}

// Returns the text for each of these crosses and selections, even one that's withdrawn. It's far
// quicker than asking for one at a time.
pub fn texts(register: Register, plants: [Id]) -> List<Text> {
  pedigrees = pedigree.write_all(register, plants.map(id => register.cross_behind(id).0))
  List.filled_by(plants.size, at => "{heading(register, plants[at])}\n{pedigrees[at]}")
}

// Returns the lines above the pedigree.
fn heading(register: Register, id: Id) -> Text {
  plant = register.plants[id]
  (pair, selfings) = register.cross_behind(id)
  generation = pairing.generation(register.lineage, pair, selfings)
  match plant.kind {
    :line(_) => panic("a line has no tag")
    :cross(cross) => """
      Cross {register.name(id)}  {generation}  {cross.date}
      Seed:   {register.name(pair.seed)}
      Pollen: {register.name(pair.pollen)}
      """
    :selection(selection) => """
      {if plant.is_bulk() { "Bulk" } else { "Selection" }} {register.name(id)}  {generation}
      From:   {selection.name.source}
      """
  }
}
