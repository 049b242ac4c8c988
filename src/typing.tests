// The keys for each step of a breeder's work. A Desk presses them, and main's tests send them to
// the terminal.

pub const escape = "\x1b"
pub const down = "\x1b[B"
pub const right = "\x1b[C"
pub const page_down = "\x1b[6~"
pub const clear = "\x15"  // Ctrl-U

// These are for the cross form, from its first field.

pub fn parents(seed: Str, pollen: Str) -> Text { "{clear}{seed}\r{clear}{pollen}" }

// Asks to save the form, and says yes.
pub const confirm = "\ry"

pub fn cross(seed: Str, pollen: Str, date: Str = "") -> Text {
  parents(seed, pollen) + if date.is_empty() { confirm } else { "\t{clear}{date}{confirm}" }
}

// These are for the collection.

pub const start_cross = "n"

pub fn find(name: Str) -> Text { "/{clear}{name}\r" }

pub fn add_line(name: Str) -> Text { "a{name}\r" }

// Adds a named line that's a selection from the source.
pub fn release(name: Str, source: Str) -> Text { "a{name}\t\t{right}\t{source}\r" }

// These act on the plant that's highlighted in the collection, or whose record is open.

pub const withdraw = "w"

pub fn select(amount: Str) -> Text { "s{amount}{confirm}" }

pub fn correct_parents(seed: Str, pollen: Str) -> Text { "c{cross(seed, pollen)}" }

pub fn correct_seed(name: Str) -> Text { "c{clear}{name}\r{confirm}" }

pub fn correct_pollen(name: Str) -> Text { "c\t{clear}{name}{confirm}" }

pub fn correct_date(date: Str) -> Text { "c\t\t{clear}{date}{confirm}" }

// Replaces a line's name, or a selection's nicknames.
pub fn rename(name: Str) -> Text { "c{clear}{name}\r" }
