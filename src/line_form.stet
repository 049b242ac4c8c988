// What has been typed into the form for a line.
import unicode
import ./register { Line }

pub data LineForm { name: Text = "", nicknames: Text = "" }

pub fn LineForm.line(self) -> Line {
  Line {
    name: tidy(@name),
    nicknames: @nicknames.split(',').map(tidy).filter(nickname => not nickname.is_empty()),
  }
}

fn tidy(typed: Str) -> Text { unicode.words(typed).join(" ") }
