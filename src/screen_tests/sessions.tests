// What has to hold over a whole session, on any of the screens.
import ../desk { Desk }
import ../samples { collection, disk_with }
import ../typing { clear, down, escape }

with Fs, Disk, FileInfo, FileControl = disk_with(collection)

test "looking at the collection writes nothing" {
  before = copy Fs.files
  var desk = Desk.new()
  _ = desk.press("IR8\rTN1\rn{escape}")
  expect desk.press("\r").contains("Field tag")
  expect Fs.files == before and Fs.changes_tried == 0
}

const keys: List<Text> = [
  "\r",
  "\t",
  escape,
  down,
  clear,
  "IR8\r",
  "#1",
  "#3",
  "TN1",
  "y",
  "n",
  "a",
  "c",
  "w",
  "/",
  "s",
  "2\r",
  "b\r",
]

test "whatever is typed, on a screen of any size, the file holds what's shown" (
  choices: List<u8>,
  columns: u8,
  rows: u8,
) {
  var desk = Desk.new()
  desk.session.resize((Int(columns) % 100, Int(rows) % 30))
  for choice in choices.first_items(40) { _ = desk.press(keys[choice % keys.size]) }
  shown = desk.app.store.register
  saved = Desk.new().app.store.register
  expect saved.plants == shown.plants and saved.lineage.origins == shown.lineage.origins
}
