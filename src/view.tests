// A Session runs the view with no terminal.
import ./register { Register }

const escape = "\x1b"

type Desk { app: App, session: ui.Session }

fn Desk.new() -> Desk {
  Desk { app: App.new(Register.new()), session: ui.Session.new((80, 24)) }
}

// Types the keys, and returns the screen's text with each run of spaces made into one.
fn Desk.press(edit self, keys: Str) -> Text {
  @session.send_keys(keys)
  frame = @session.render((edit provider) => with ui.View = edit provider { show(edit @app) })
  frame.text().lines().map(line => line.words().list().join(" ")).join("\n")
}

test "a line is added with its nicknames" {
  var desk = Desk.new()
  expect desk.press("").contains("no lines yet")
  expect desk.press("a IR8 \tMiracle  Rice,, IR8-288-3\r").contains("IR8 Miracle Rice, IR8-288-3")
}

test "a name that's taken stays in the form, to be changed" {
  var desk = Desk.new()
  expect desk.press("aIR8\rair 8\r").contains("\"ir 8\" already stands for IR8.")
  expect not desk.press("4").contains("already")
  expect desk.press("\r").contains("ir 84") and desk.app.register.plants.size == 2
}

test "the collection is searched by nickname" {
  var desk = Desk.new()
  found = desk.press("aIR8\tMiracle Rice\raPeta\r/mir")
  expect found.contains("IR8") and not found.contains("Peta")
  expect desk.press("\r").contains("Matching \"mir\"")
  expect desk.press(escape).contains("Peta")
}
