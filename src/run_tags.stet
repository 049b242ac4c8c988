// The tags that are printed when the program ends, and whether someone else has changed them.
import ./names { Id }
import ./register { Register }
import ./tag

// Plants are kept by name, since a reload may move their rows.
pub type RunTags {
  // The crosses and selections that were made or corrected in this run, in order.
  pub readonly names: Set<Text> = Set(),
  // Whether any reload has changed one of their tags.
  is_any_changed: Bool = false,
  // Those that a reload changed while they had no tag. That only matters if they're brought back.
  changed_while_withdrawn: Set<Text> = Set(),
}

pub fn RunTags.new() -> RunTags { RunTags {} }

pub fn RunTags.add(edit self, plant_names: [Text]) { @names.extend(plant_names) }

// Returns the tags as they are after any corrections.
pub fn RunTags.texts(self, register: Register) -> List<Text> {
  tag.texts(register, find_all(register, @names))
}

// Whether someone else has changed any of the tags, as far as the last reload.
pub fn RunTags.is_changed_by_others(self, register: Register) -> Bool {
  @is_any_changed
    or find_all(register, @changed_while_withdrawn).any(id => tag.has_tag(register, id))
}

// Whatever differs between these two registers is someone else's doing.
pub fn RunTags.notice_reload(edit self, before: Register, now: Register) {
  (old_ids, new_ids) = (find_all(before, @names), find_all(now, @names))
  (old_wordings, new_wordings) = (tag.wordings(before, old_ids), tag.wordings(now, new_ids))
  for at, id in new_ids {
    has_tag = tag.has_tag(now, id)
    if has_tag != tag.has_tag(before, old_ids[at]) { @is_any_changed = true }
    if new_wordings[at] == old_wordings[at] { continue }
    if has_tag { @is_any_changed = true } else { @changed_while_withdrawn.add(now.name(id)) }
  }
}

fn find_all(register: Register, plant_names: Set<Text>) -> List<Id> {
  plant_names.map(
    name => register.find(name) else panic("a reload keeps every cross and selection")
  )
}
