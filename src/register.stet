// The breeder's collection of lines.
import ./names { Directory, Id }

pub data Line { name: Text, nicknames: List<Text> = [] }

fn Line.all_names(self) -> List<Text> { [@name] + @nicknames }

pub type Register { pub readonly plants: List<Line> = [], directory: Directory = Directory.new() }

pub type Refusal = bad_name(names.BadName) | name_taken(name: Text, owner: Text)

pub fn Refusal.message(self) -> Text {
  match self {
    :bad_name(:blank) => "A name needs a letter or a digit."
    :bad_name(:unprintable) => "A name can't have control characters."
    :bad_name(:reserved(name)) => "\"{name}\" can't be a name: leave out / * , ? and a leading #."
    :name_taken(name, owner) => "\"{name}\" already stands for {owner}."
  }
}

pub fn Register.new() -> Register { Register {} }

pub fn Register.name(self, id: Id) -> Text { @plants[id].name }

// Returns the plant that has this name or nickname.
pub fn Register.find(self, name: Str) -> Id? { @directory.find(name) }

// Returns the plants that have this text in a name or a nickname, the newest first.
pub fn Register.search(self, text: Str) -> List<Id> { @directory.search(text) }

pub fn Register.add_line(edit self, take line: Line) -> Id {
  id = @plants.size
  @check_names(line, id)
  for name in line.all_names() { @directory.add(name, id) }
  @plants.push(line)
  id
}

fn Register.check_names(self, line: Line, id: Id) {
  for name in line.all_names() {
    names.check(name) catch problem { fail Refusal.bad_name(problem) }
    if @find(name) is some(owner) and owner != id { fail Refusal.name_taken(name, @name(owner)) }
  }
}
