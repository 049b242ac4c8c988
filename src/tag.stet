// The text for the tag that's tied to a cross or a numbered selection in the field.
import ./names { Id }
import ./pairing
import ./pedigree
import ./register { Register }

// Returns none for a line, and for a plant that has been withdrawn.
pub fn text(register: Register, id: Id) -> Text? {
  plant = register.plants[id]
  if plant.kind is :line(_) or plant.is_withdrawn { return none }
  (pair, selfings) = register.cross_behind(id)
  generation = pairing.generation(pairing.cross_back(register.lineage, pair), selfings)
  match plant.kind {
    :line(_) => none
    :cross(cross) => """
      Cross {register.name(id)}  {generation}  {cross.date}
      Seed:   {register.name(pair.seed)}
      Pollen: {register.name(pair.pollen)}
      {pedigree.write(register, pair)}
      """
    :selection(selection) => """
      {if plant.is_bulk() { "Bulk" } else { "Selection" }} {register.name(id)}  {generation}
      From:   {selection.name.source}
      {pedigree.write(register, pair)}
      """
  }
}
