// Runs the view with no terminal, on the file rice.json.
import extra/term_ui as ui
import ./app { App }
import ./families { day }
import ./store { Store }
import ./typing { escape }
import ./view

pub data Desk { app: App, session: ui.Session }

pub fn Desk.new() -> Desk {
  Desk { app: App.new(Store.open("rice.json")), session: ui.Session.new((80, 24)) }
}

// Types the keys, and returns the screen's text with each run of spaces made into one.
pub fn Desk.press(edit self, keys: Str) -> Text {
  @session.send_keys(keys)
  frame =
    @session.render((edit provider) => with ui.View = edit provider { view.show(edit @app, day) })
  frame.text().lines().map(line => line.words().list().join(" ")).join("\n")
}

// The names of the plants that this run has made or corrected.
pub fn Desk.tagged(self) -> List<Text> { @app.store.tags.names.keys() }

// The tags that would be printed now.
pub fn Desk.tags(self) -> List<Text> { @app.store.tags.texts(@app.store.register) }

// Whether each of these is a whole row of the screen's panel, apart from the scroll bar.
pub fn has_rows(screen: Str, rows: [Text]) -> Bool {
  rows.all(row => screen.replace(" ┃", "").contains("│ {row} │"))
}

// Each step below starts from any screen that has no dialog, and goes by way of the collection.

pub fn Desk.in_collection(edit self, keys: Str) -> Text {
  _ = @press(escape)
  @press(keys)
}

pub fn Desk.go_to(edit self, name: Str) { _ = @in_collection(typing.find(name)) }

pub fn Desk.record(edit self, name: Str) -> Text {
  @go_to(name)
  @press("\r")
}

pub fn Desk.add_line(edit self, name: Str) -> Text { @in_collection(typing.add_line(name)) }

pub fn Desk.release(edit self, name: Str, source: Str) -> Text {
  @in_collection(typing.release(name, source))
}

// Types two parents into the cross form.
pub fn Desk.compare(edit self, seed: Str, pollen: Str) -> Text {
  @in_collection(typing.start_cross + typing.parents(seed, pollen))
}

// Whether the cross form shows this shared ancestry for two parents.
pub fn Desk.shares(edit self, seed: Str, pollen: Str, figure: Str) -> Bool {
  @compare(seed, pollen).contains("({figure}) coefficient of parentage")
}

// Whether the cross form shows just this pedigree for two parents.
pub fn Desk.writes(edit self, seed: Str, pollen: Str, pedigree: Str) -> Bool {
  has_rows(@compare(seed, pollen), ["Pedigree {pedigree}"])
}

// Saves a cross, and returns its record.
pub fn Desk.cross(edit self, seed: Str, pollen: Str) -> Text {
  _ = @compare(seed, pollen)
  @press(typing.confirm)
}

// Selects from a source, and returns the confirmation that was shown.
pub fn Desk.select(edit self, source: Str, amount: Str) -> Text {
  @go_to(source)
  asked = @press("s{amount}\r")
  expect asked.contains("y yes")
  _ = @press("y")
  expect @app.warning.is_empty()
  asked
}

pub fn Desk.correct_pollen(edit self, cross: Str, pollen: Str) -> Text {
  @go_to(cross)
  @press(typing.correct_pollen(pollen))
}

pub fn Desk.withdraw(edit self, name: Str) -> Text {
  @go_to(name)
  @press(typing.withdraw)
}
