// The text for the tag that's tied to a cross in the field.
import ./names { Id }
import ./pairing
import ./pedigree
import ./register { Register }

// Returns none for a line, and for a cross that has been withdrawn.
pub fn text(register: Register, id: Id) -> Text? {
  :cross(cross) = register.plants[id].kind else return none
  if register.plants[id].is_withdrawn { return none }
  pair = try register.cross_parents(id)
  generation = pairing.generation(pairing.cross_back(register.lineage, pair))
  """
    Cross {register.name(id)}  {generation}  {cross.date}
    Seed:   {register.name(pair.seed)}
    Pollen: {register.name(pair.pollen)}
    {pedigree.write(register, pair)}
    """
}
