// Runs the view with no terminal, on the file rice.json.
import extra/term_ui as ui
import ./app { App }
import ./families { day }
import ./store { Store }
import ./view

pub const escape = "\x1b"
pub const down = "\x1b[B"
pub const right = "\x1b[C"
pub const clear = "\x15"  // Ctrl-U

pub data Desk { app: App, session: ui.Session }

pub fn Desk.new() -> Desk {
  Desk { app: App.new(Store.open("rice.json")), session: ui.Session.new((80, 24)) }
}

// Types the keys, and returns the screen's text with each run of spaces made into one.
pub fn Desk.press(edit self, keys: Str) -> Text {
  @session.send_keys(keys)
  frame =
    @session.render((edit provider) => with ui.View = edit provider { view.show(edit @app, day) })
  frame.text().lines().map(line => line.words().list().join(" ")).join("\n")
}
