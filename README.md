# Rice Cross Registration
This is a full-screen terminal program in which a rice breeder registers crosses. You choose a seed parent
and a pollen parent, and it shows how much ancestry they share, each founding variety's expected
contribution and both family trees. It points out repeats, reversed pairings, crosses back to an earlier
parent and unlikely dates. Saving gives the cross a number, a written pedigree and the text for a field tag.

## Registering a cross
The program keeps your collection in one file, the *register*, which it creates at the first save. These
commands build it, and start it on a fresh copy of a small sample:

    stet build
    rm -f tmp/rice.json.issued
    cp examples/collection.json tmp/rice.json
    tmp/main tmp/rice.json

1. Type `miracle rice`, which is a nickname of IR8, and press Enter.
2. Type `tn1`. The form shows that the two parents share 1/4 of their ancestry, through Dee-geo-woo-gen.
3. Press Tab, and type the date `2027-01-07`. A blank date means today.
4. Press Enter and then `y` to save the cross.
5. Press `q` to quit. The program prints the tag:

```
Cross #3  F1  2027-01-07
Seed:   IR8
Pollen: Taichung Native 1
IR8/Taichung Native 1
```

The bottom of each screen lists its keys. Esc goes from the form to the collection, where `n` starts a cross,
`a` adds a line, `c` corrects a plant, `w` withdraws it or brings it back, and `/` searches.

## Selections
A plant can't be crossed with itself. To record selfing, press `s` on a cross or a numbered selection, which
is then the *source*. Ask for 1 to 500 plants, or type `B` for a *bulk*, the seed of many plants kept
together. #1-1 and #1-2 are F2s from #1, #1-2-1 is an F3, and the bulk #1-B gives #1-B-7 or #1-B-B. Each has
a tag and can be a parent. A correction can change only its nicknames.

To release a variety, add it with `a` as a line that's a selection from a numbered one.

Shared ancestry is the coefficient of parentage. Founders and unknown parents count as unrelated, a named
line as fully inbred, a cross as an F1, and each step of selection as one selfing. Each use of a bulk takes
a different plant from it.

## Pedigrees
Pedigrees are in Purdy's notation, with the seed parent first. A parent that's a cross is written out, and a
numbered selection is written as the cross that it came from. If #1 is IR8 × Jaya, then #1-2-1 × IR5 is
`IR8/Jaya//IR5`. The rest of the tag, the family trees and the notices still name the very plant.

To read a pedigree, split it at its highest mark, where `/` is lowest, then `//`, `/3/` and so on. A *dose*
next to that mark counts the crosses in a row to that whole side, whatever was selected between them. So in
`IR5/Peta*4//T141`, IR5 × Peta was the seed parent four times, and in `T141//3*IR5/Peta` it was the pollen
parent three times. Parents that are written alike, such as sisters, add to the same dose. Only the very same
parent makes a backcross, so an F1's pedigree may have a dose too.

A parent goes by its own name or number in just three cases:
- It's a named line, even a released one, as in `Asha/IR5`.
- Writing it out would take over 60 characters, as in `#5-1/Peta`. A backcross that only adds a dose to
  that parent's pedigree is still written out.
- It's the pollen parent, and would be written just like the seed parent. So #1-1 × #1-2 is `IR8/Jaya//#1-2`.
  Further back in a pedigree, that cross is written in full, as in `IR8/Jaya//IR8/Jaya/3/IR5`, and it's
  the full form that has to fit in 60 characters.

## The file
The register is JSON with a row for each plant, so a script can make one from an existing collection. The
sample shows founders, lines and crosses. These are the rows for #1-2, #1-2-B, #1-2-B-7 and a released line:

    {"type":"plant","from":"#1","number":2},
    {"type":"bulk","from":"#1-2"},
    {"type":"plant","from":"#1-2-B","number":7,"nicknames":["Tall One"],"withdrawn":false},
    {"type":"selection","name":"Asha","from":"#1-2-B-7"}

In a `plant` or a `bulk`, spell `from` just as on the source's tag. These rows may come in any order, and
their numbers may have gaps. A file is refused if a selection is there twice, or its source is missing.

## Backups
Saving a new cross or a batch of plants also writes the highest numbers in a small file, the *tally*. For
rice.json that's rice.json.issued, and symbolic links to the register share it. If the register is replaced
by an old backup, or deleted, numbering goes on above the tally, and the program warns you.

- **Restore only the register,** and leave the tally alone. If you move or rename one, do the same to the other.
- Everyone who saves has to be able to write both files and their folder.
- **If the tally is damaged,** no new cross or numbered plant can be saved. Write in it the highest cross
  number on any of your tags, and the highest under each source that has lost plants, as in
  `{"highest_issued":12,"selections":{"#1":40,"#1-B":7}}`.
- **To start numbering afresh,** quit and delete the tally. Numbers then go on from the register's own.

## Known limits
- Comparing two parents takes a few hundredths of a second if they have a thousand ancestors, but about 14
  seconds with 1,000 interbred lines in each of 30 generations. The screen waits again after saving, for a
  selection's record, and for each whole name that you pass in typing, as `#9-1` is on the way to `#9-1-1`.
- A stop signal waits for a comparison that's under way, and Ctrl-C for all the keys that were typed before it.
- A correction prints only its own tag, though its descendants' tags may have changed too.
- A form doesn't know a line that another copy has just added, until a reload or a restart.
- If the disk fails at a save's last step, "Couldn't save" may come though the file has changed.
- A crash or a failed save may skip numbers, which brings the same warnings as an old backup.
- A number may be given out twice if you restore the whole folder, or use a copy or a hard link under another
  name. A register with no tally, and rows that a script has added, aren't protected until the next new cross
  or batch of plants. A bulk that a backup lost can be made again with no warning.
- A cross back to a distant ancestor has a long notice, which may need scrolling.
- For #1 × #1 the form advises adding a line, but an F2 is made with `s`.

## What's proved
The compiler proves these rules for the register as this copy of the program last read or saved it. The
proofs don't rule out an internal error, a long wait or running out of memory.

- **No plant is its own ancestor,** whatever is corrected or loaded. A cross has two different, known parents.
- **The founders' shares are exact.** Each is the mean of that founder's shares in the two parents, and with
  the unknown share they add up to one.
- **Shared ancestry is exactly the textbook's figure** (Malécot's). So are the part through each ancestor,
  and a selection's inbreeding.
- **A number stays with its plant.** No two crosses have the same number, no two selections have the same
  name, and no change removes or renumbers them. Each selection comes from the source that it's named after.
- **A name, a nickname or a number finds just the plant that has it,** and a search for it starts on that plant.
  That the plant is among the matches is checked on every search.
- **A change records what it's given,** and leaves the other plants alone. A refused change isn't kept.
- **The cross form only offers a cross that the register accepts.** Confirming it records each parent in its
  role, so a reversed pairing is a cross of its own. The search for repeats and reversals finds them all, and
  nothing else.
- **A change only counts once it has been written** in one step, and a new cross's number goes to the tally
  first. An update never lowers the tally. While the program is open, it forgets no cross number or selection.
- **A loaded register has just what the file's rows say,** and a register's own rows always load.

## What's only tested
- The screens, the keys, the tags, the pedigrees and the generations are only tested. So is passing what you
  type to the proved code, and showing its answers.
- So are which spellings count as one name, what else a search lists, recognizing a backcross, reading and
  warning of dates, and that every good cross or batch is offered.
- So are writing the changed register as text, noticing a lost line, handling the tally's file, and giving the
  tally a new plant's number. **It's tested, and not proved, that no number is given out again after a backup is
  put back, and that one copy doesn't overwrite another's saves.**

The tests compare the figures with simple models, and read generated pedigrees back into family trees. They
simulate crashes, power cuts, a failing disk and two copies saving at once. The scripts in test/ run the
built program on registers of up to 100,000 crosses, and have it print 10,000 tags within 5 seconds.

## For programmers
NOTES.md has the finer rules. To check a change, run `stet prove --thorough` and then
`stet test --thorough --scripts`. slow/tags.py is run by hand.

| In src/ | What it has |
|-|-|
| names, lineage, register, selections, restore | Names, family trees and numbers, with their rules |
| fraction, contributions, kinship, walk | The genetics, in exact fractions |
| malecot, proofs/ | The textbook's definition of shared ancestry, and lemmas for the proofs |
| pairing, pedigree, family_tree, tag, report | What's said about a cross or a selection |
| register_file, tally, store, run_tags | The two files, saving and reloading, and the tags to print at the end |
| app, forms, and each `*_form` | The state of the interface |
| main, each view, widgets, plant_table, styles | The screens and their keys |
| screen_tests/ | Tests that span several screens, by subject |
| desk, typing, samples, families, breeding, notebook | What the tests share |
