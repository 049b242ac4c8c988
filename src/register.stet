// The breeder's collection of lines, and where each came from.
import ./lineage { Lineage, Origin }
import ./names { Directory, Id }

pub data Line { name: Text, nicknames: List<Text> = [] }

fn Line.all_names(self) -> List<Text> { [@name] + @nicknames }

pub type Register {
  pub readonly plants: List<Line> = [],
  pub readonly lineage: Lineage = Lineage.new(),
  directory: Directory = Directory.new(),
}
  claim @plants.size == @lineage.origins.size

pub type Refusal =
  | bad_name(names.BadName)
  | name_taken(name: Text, owner: Text)
  | not_registered(Text)
  // The names run from the plant, through its parents, and back to it.
  | own_ancestor(List<Text>)
  | no_source

pub fn Refusal.message(self) -> Text {
  match self {
    :bad_name(:blank) => "A name needs a letter or a digit."
    :bad_name(:unprintable) => "A name can't have control characters."
    :bad_name(:reserved(name)) => "\"{name}\" can't be a name: leave out / * , ? and a leading #."
    :name_taken(name, owner) => "\"{name}\" already stands for {owner}."
    :not_registered(name) => "\"{name}\" isn't in the collection."
    :own_ancestor(chain) => "A plant can't be its own ancestor: {chain.join(" ← ")}."
    :no_source => "Say which plant it was selected from."
  }
}

pub fn Register.new() -> Register { Register {} }

pub fn Register.name(self, id: Id) -> Text { @plants[id].name }

// Returns the plant that has this name or nickname.
pub fn Register.find(self, name: Str) -> Id? { @directory.find(name) }

pub fn Register.resolve(self, name: Str) -> Id {
  @find(name) else fail Refusal.not_registered(name)
}

pub fn Register.origin(self, id: Id) -> Origin { @lineage.origins[id] }

pub fn Register.parent_name(self, parent: Id?) -> Text {
  if parent is some(id) { @name(id) } else { "?" }
}

// Returns the plants that have this text in a name or a nickname, the newest first.
pub fn Register.search(self, text: Str) -> List<Id> { @directory.search(text) }

pub fn Register.add_line(edit self, take line: Line, origin: Origin) -> Id {
  id = @plants.size
  @check_names(line, id)
  for name in line.all_names() { @directory.add(name, id) }
  @lineage.add(origin)
  @plants.push(line)
  id
}

pub fn Register.correct_line(edit self, id: Id, take line: Line, origin: Origin) {
  claim if fails {
    @plants == old @plants and @lineage.origins == old @lineage.origins
  }

  @check_names(line, id)
  @correct_origin(id, origin)
  @directory.forget(id)
  for name in line.all_names() { @directory.add(name, id) }
  @plants[id] = line
}

fn Register.correct_origin(edit self, id: Id, origin: Origin) {
  @lineage.correct(id, origin) catch found {
    fail Refusal.own_ancestor([@name(id)] + found.chain.map(each => @name(each)))
  }
}

fn Register.check_names(self, line: Line, id: Id) {
  for name in line.all_names() {
    names.check(name) catch problem { fail Refusal.bad_name(problem) }
    if @find(name) is some(owner) and owner != id { fail Refusal.name_taken(name, @name(owner)) }
  }
}
