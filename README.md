# Rice Cross Registration
A full-screen terminal form for rice breeders. Choose a seed parent and a pollen parent, by name,
nickname or cross number. The form shows how much ancestry they share and through whom, each
founding variety's expected contribution, and both family trees. It points out repeats, reversed
pairings, crosses back to an earlier parent and unlikely dates. Saving issues a cross number, a
written pedigree and the text for a field tag. You can then follow the cross through its generations,
with numbered selections.

## Running it
Build it with `stet build`, and give it the file to keep the register in. A new file is created at
the first save. To try it on a small sample:

    cp examples/collection.json tmp/rice.json
    tmp/main tmp/rice.json

Type `miracle rice`, Enter and `tn1`. IR8 and Taichung Native 1 share 1/4 of their ancestry, through
Dee-geo-woo-gen. Press Enter and `y` to register the cross, and `q` to quit. The tags of the crosses
and selections that you saved are then printed:

    Cross #3  F1  2027-01-07
    Seed:   IR8
    Pollen: Taichung Native 1
    IR8/Taichung Native 1

| Where | Keys |
|-|-|
| The cross form | Enter takes the highlighted match, moves on, and then saves. Tab goes to the next field, such as the date, which is today's if it's left blank. The arrows and the Page keys scroll. Esc goes to the collection |
| The collection | Enter opens a record, `n` starts a cross, `s` selects from a cross or a selection, `a` adds a line, `c` corrects, `w` withdraws or brings back, `/` searches and `q` quits |
| The selection form | Type how many plants, from 1 to 500, or `B` for a bulk. Enter shows their names and generation, and `y` saves them. Esc cancels |
| The line form | Tab goes to the next field, Left and Right choose the kind of ancestry, Enter saves and Esc cancels. A parent that's left blank is unknown |

At 80 columns or more, the collection and the form's matches show a name of up to 32 characters whole,
followed by "(withdrawn)" if it is. The other columns give way while such a name is in view. A longer
name, or one that doesn't fit a narrower screen, is shortened in its middle, and keeps its end and that
mark. A wider screen shows more of it.

## Selections
Each step of selection is one selfing, from a cross or a numbered selection. Plants are numbered under their *source*: #1-1 and #1-2 are F2s
from #1, and #1-2-1 is an F3. A bulk is the seed of many plants kept together, as in #1-B, which gives
#1-B-7 or #1-B-B. Any of them can be a parent, can be given nicknames with `c`, and has a record with
its exact inbreeding and its tag:

    Selection #1-2-1  F3
    From:   #1-2
    IR8/Jaya

To release a variety, add it with `a` as a line that's a selection from a numbered one. Like any named
line, it then counts as fully inbred.

## Pedigrees
A pedigree is in Purdy's notation, with the seed parent first at every cross. A parent that's a cross is
written out, and a numbered plant or a bulk is written just as the cross that it was selected from. With
#1 as IR8 × Jaya, #1-2-1 × IR5 is `IR8/Jaya//IR5`. Three backcrosses with IR8 as the seed parent give
`IR8*4/Jaya`, whatever was selected between them. The rest of a tag still names the very plants.

A dose stands next to the mark of its cross, and counts the crosses in a row to that *whole side*. To read
a pedigree, split it at its highest mark, where `/` is lowest, then `//`, `/3/` and so on. A `*4` just
before that mark, or a `4*` just after it, is for everything on its side:

| Pedigree | Recurrent parent | Donor |
|-|-|-|
| `IR5/Taichung Native 1*4//T141` | IR5 × Taichung Native 1, four times as the seed parent | T141 |
| `T141//3*IR5/Taichung Native 1` | IR5 × Taichung Native 1, three times as the pollen parent | T141 |

Parents that are written alike, such as sisters, or a cross and a plant from it, count as one recurrent
parent here. Notices and generations still tell them apart, so a pedigree with a dose may be an F1's.

A parent is written by its own name or number in just these cases:
- **It's a named line,** even one that was released from a selection, as in `Asha/IR5`.
- **Writing it out would take over 60 characters,** as in `#5/Peta` or `#5-1/Peta`. But a backcross that only
  adds a dose to that parent's pedigree is written that way, however long the pedigree is.
- **It's the pollen parent, and would be written just like the seed parent,** as two sisters or two
  repeats of a cross would. So #1-1 × #1-2 is `IR8/Jaya//#1-2`, and the reversed pairing has a pedigree
  of its own, `IR8/Jaya//#1-1`. Further back in a pedigree, such a cross is written out in full, as in
  `IR8/Jaya//IR8/Jaya/3/IR5`, and it's that form which has to fit in 60 characters.

## The file
The file is JSON with a row for each plant, so a script can make one from an existing collection.
Besides the sample's kinds of row, there are these, for #1-2, #1-2-B, #1-2-B-7 and a named line:

    {"type":"plant","from":"#1","number":2},
    {"type":"bulk","from":"#1-2"},
    {"type":"plant","from":"#1-2-B","number":7,"nicknames":["Tall One"],"withdrawn":false},
    {"type":"selection","name":"Asha","from":"#1-2-B-7"}

In a `plant` or a `bulk`, `from` is the name of a cross or a numbered selection, spelled just as on its
tag. These rows may come in any order, and numbers may have gaps. A file is refused if a selection is
there twice, or its source is missing. NOTES.md has the finer rules.

## Backups and numbers
Saving a new cross or a batch of plants also writes the highest numbers in a small file beside the
register, the *tally*. For rice.json that's rice.json.issued, and symbolic links to the register share
it. If the register is then replaced by an old backup, or deleted, numbering goes on above the tally.
The opening screen says so if cross numbers were lost, and the confirmation of a batch says so if its
source's were. A crash or a failed save may skip numbers, and brings the same warnings. A bulk has no
number, so one that was lost can be made again.

- **Restore only the register,** and leave the tally alone. Restoring the whole folder, or using a
  copy or a hard link under another name, can't be noticed, and may give a number out twice. If you
  move or rename the register, do the same to its tally.
- A register with no tally is taken as it is, and isn't protected until its next new cross or batch
  of plants. Nor are rows that a script has added.
- Everyone who saves crosses or plants has to be able to write both files, and their folder.
- **If the tally is damaged,** no new cross or numbered plant can be saved. Write in it the highest
  cross number that's on any of your tags, and the highest under each source, as in
  `{"highest_issued":12,"selections":{"#1":40,"#1-B":7}}`. You can leave out a source whose plants are
  all in the register.
- **To start numbering afresh,** quit and delete the tally. Numbers then go on from the register's
  own `last_number` and selections, or from #1 if you delete the register too.

## What's proved
These gaps apply to every rule below:
- The screens, the keys and the printed tags are only tested. So is passing what you typed or chose to
  the proved code, and showing its answers. Pedigrees and generations, such as BC2F3, are only tested.
- "The register" is the one that this copy of the program last read or saved.
- The proofs don't rule out a panic, a long wait or running out of memory.

The rules are:
- **Family trees.** No plant is its own ancestor, whatever is corrected or loaded. A change of
  parents is refused as a loop exactly when it would make one. A cross always has two different,
  known parents.
- **Founders' shares.** Each founder, and unknown ancestry, gets exactly the mean of its shares in
  the two parents. Each founder is listed once, nothing else is listed as one, and the shares add up
  to one.
- **Shared ancestry.** The figure is exactly the textbook's coefficient of parentage (Malécot's). A
  selection's inbreeding and the part through each shared ancestor are exact too. Founders and unknown
  parents count as unrelated, a named line as fully inbred, a cross as an F1, and a numbered selection
  as one selfing. Each use of a bulk takes a different plant.
- **Numbers.** No two crosses in a register have the same number, and no change removes a cross or
  alters its number. While numbers last, any two different plants that aren't withdrawn can be
  crossed, in either direction, and that makes a new cross with the next number and the parents in
  the roles given.
- **Numbered selections.** No two have the same name, no change removes one or alters its name, and each
  comes from the cross or selection that it's named after. None is made from a line or a withdrawn
  plant. A batch is recorded under its source, with the numbers that were offered. That a good batch is
  accepted is only tested.
- **The tally.** A new cross is only saved after the tally has been updated for its number. An update
  refuses a number that isn't above the tally's, and never lowers the tally. The same goes for a
  numbered plant, but giving the tally that plant's number and source is only tested. So are finding,
  reading and writing the tally's file, and noticing damage or an old backup. So it's tested, and not
  proved, that no number is given out again after a backup is put back.
- **Names.** A name, a nickname or a number finds the one plant that has it now, and no other.
  Which spellings count as the same name, and which names are well formed, are only tested.
- **Searching.** A search for a whole name, nickname or number starts on that plant, and any other on
  its first match. That the plant is among the matches is checked on every search. Which other plants
  match, and their order, are only tested.
- **Changes.** Adding a line, correcting a line or a cross, and withdrawing a plant each record just
  what they're given, and leave every other plant alone. Correcting a selection changes only its
  nicknames. A change that's refused changes nothing. Once a line's parents have been found, it's only
  refused for a bad or taken name, or a loop.
- **The cross form** only describes a cross, or asks to confirm it, if the register accepts it at
  that moment, and it asks about the parents that were typed. Confirming records those parents in
  their roles, with the date that was asked about. Reading the typed date, offering every such cross,
  and dropping what was shown when the register changes are only tested.
- **The file's rows.** A loaded register has the plants, numbers and parents that the rows gave. The
  rows that are made from a register always load as the same register. Joining the rows into the
  file's text, and that this text reads back as them, are only tested.
- **Saving.** A change only counts once an all-or-nothing write has succeeded, and nothing is written
  but the register and its tally. While it's open, the program never forgets a cross number or a
  selection that it has loaded or saved, and never lowers `last_number`, even if the file loses them.
  It does take the file's word for a cross's parents. Three things are only tested: that what's written
  is the changed register, that a save doesn't overwrite what another copy has saved, and noticing a
  lost line.
- **Repeats.** The search finds exactly the lines and the other crosses that have the same two parents
  in the same roles, or for a reversed pairing, in the opposite ones.
- **Dates.** No cross among the ancestors is later than the one that a date is compared with. That
  this one is itself an ancestor, and the warnings, are only tested.

## What's only tested, or checked as it runs
- The figures in a report are compared with every way of passing a gene down small generated family
  trees. The built program's are compared with exact arithmetic in Python on a tree of 40
  generations, among 100,000 crosses.
- The figures for selections and bulks are compared with the textbook's table for generated fields, in
  which each use of a bulk is a plant of its own. The built program selects 500 plants among 100,000.
- Generated pedigrees are read back into the same family tree, and generated registers from their file.
  Small trees of crosses are checked for distinct pedigrees, with names that look like the notation.
- In generated registers with selections, corrections and withdrawals, every pairing's pedigree is read
  back into its family tree, less the steps of selection, and has to differ from its reversal's. Each
  selection has to be written as its cross is, and backcrossing to any plant may change only the dose.
- Names are tried with every dash, space, digit and invisible character in Unicode.
- Saving is simulated with crashes, power cuts, a failing disk and two copies at once. It's also tried
  on files whose rows have been deleted, replaced or moved, and with generated runs of backups,
  restores and deletions, by two copies of which one uses a symbolic link. Batches of plants have such
  simulations and runs of their own.
- Generated sessions check that a cross is described just when it's offered, and is saved whenever
  it's confirmed. Others check that a half-entered cross outlasts corrections, and that a reload keeps
  the same plant selected.
- The tags that are printed at the end are compared with the file, after another copy has changed it. In
  generated turns of two copies, the warning has to come just when the other has changed one of them.
  The built program has to print 10,000 within 5 seconds of `q`, Ctrl-C or SIGTERM, and all of them if a
  signal comes while it's printing. slow/tags.py, which is run by hand, has 500 different crosses.
- Generated family trees give the same backcrosses whichever way their selfing is recorded.
- Searches are tried on generated names that contain each other, and the lists on generated names and
  widths. Recognizing backcrosses, the tags and the other screens have ordinary tests.
- That a line which is being corrected really is a line, a cross a cross and a selection a
  selection, is checked on each call.

The time to compare two parents depends on how many ancestors they have. A thousand take a few
hundredths of a second, and 40 generations of 200 interbred lines take half a second. With 1,000 lines
in each of 30 generations, the screen waits for about 14 seconds. It does so again after saving, and
for each line whose whole name is passed in typing, as `G30-1` is on the way to `G30-12`. A
selection's record takes as long as its cross's. Saving 500 plants from that cross takes no noticeable
time. Printing 10,000 tags from a register of 60,000 rows takes a tenth of a second. A stop signal
first waits for a comparison that's under way, and Ctrl-C for all the keys that were typed before it.

## The code
| In src/ | What it has |
|-|-|
| names, lineage, register, selections, restore | Names, family trees and numbers, with their rules |
| fraction, contributions, kinship, walk | The genetics, in exact fractions |
| malecot, proofs/ | The textbook's definition of shared ancestry, and lemmas. None of it is built |
| pairing, pedigree, family_tree, tag, report | What's said about a cross or a selection |
| register_file, tally, store | The two files, and saving to them |
| app, cross_form, line_form, selection_form | The state of the interface |
| view, cross_view, selection_view, widgets, main | The screens and their keys |
