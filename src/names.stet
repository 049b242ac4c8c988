// The names that breeders type, and which plant each one stands for.
import unicode

// A plant's position in the register.
pub type Id = Size

// Returns what all the spellings of a name have in common, so that "IR 64" and "ir-64" are "IR64".
// A break between two digits counts, because IR8-1-23 and IR8-12-3 are different selections.
pub fn key(name: Str) -> Text {
  claim if is_cross_number(name) { result == name }

  if is_cross_number(name) { return name }
  var kept = "", is_after_digit = false, is_after_break = false
  for char in unicode.name_key(unicode.nfkc(visible_part(name))).chars {
    if char.is_space() or is_dash(char) or char is '_' | '.' {
      is_after_break = true
      continue
    }

    is_digit = unicode.is_digit(char)
    if is_after_digit and is_after_break and is_digit { kept.push('-') }
    kept.push_char(char)
    is_after_digit = is_digit
    is_after_break = false
  }

  kept
}

// A name that's pasted may have characters that can't be seen, such as a zero-width space.
fn visible_part(name: Str) -> Text {
  var visible = ""
  for char in name.chars {
    if not unicode.is_default_ignorable(char) { visible.push_char(char) }
  }

  visible
}

// Unicode puts the minus sign and the swung dash in other categories.
fn is_dash(char: Char) -> Bool {
  unicode.category(char) is :dash_punctuation or char is '\u{2212}' | '\u{2053}'
}

// Whether it's written just as a cross's number is, so that there's nothing to leave out of its
// key.
pub fn is_cross_number(name: Str) -> Bool {
  name.size > 0 and name[0] == '#' and name.bytes[1..].all(byte => byte.is_digit())
}

// Whether it's written just as the name of a cross or of a numbered selection is, such as #1-B-7.
pub fn is_numbered(name: Str) -> Bool {
  steps = name.strip_prefix("#") else return false
  not steps.starts_with("B") and steps.split('-').all(step => step == "B" or is_number(step))
}

fn is_number(text: Str) -> Bool {
  text.size > 0 and text[0] != '0' and text.bytes.all(byte => byte.is_digit())
}

pub type BadName = blank | unprintable | reserved(Text)

// Fails unless a line may have this name. Written pedigrees use / and *, commas separate nicknames,
// ? is an unknown parent, and # begins a cross number.
pub fn check(name: Str) {
  claim if succeeds { not key(name).starts_with("#") }

  plain = key(name)
  if plain.is_empty() { fail BadName.blank }
  if name.chars.any(char => char.is_unsafe_to_print()) { fail BadName.unprintable }
  if plain.starts_with("#") or plain.chars.any(char => char is '/' | '*' | ',' | '?') {
    fail BadName.reserved(name)
  }
}

pub type Directory { pub readonly owners: Map<Text, Id> = Map() }

pub fn Directory.new() -> Directory { Directory {} }

pub fn Directory.find(self, name: Str) -> Id? { @owners.get(key(name)) }

pub fn Directory.add(edit self, name: Str, owner: Id) {
  proved require @find(name) is none or @find(name) == owner
  claim every each: Text {
    @owners.get(each) == if each == key(name) { some(owner) } else { (old @owners).get(each) }
  }

  @owners[key(name)] = owner
}

// Frees all of a plant's names.
pub fn Directory.forget(edit self, owner: Id) {
  claim every each: Text {
    @owners.get(each)
      == if (old @owners).get(each) == owner { none } else { (old @owners).get(each) }
  }

  @owners.retain((_, id) => id != owner)
}

// Returns the plants that have this text anywhere in one of their names, the newest first.
pub fn Directory.search(self, text: Str) -> List<Id> {
  wanted = key(text)
  var found = List<Id>()
  for name, owner in @owners {
    if name.contains(wanted) { found.push(owner) }
  }

  found.sort_by_int(id => -id)
  found.dedup()
  found
}
