# Rice Cross Registration
A full-screen terminal form for rice breeders. Choose a seed parent and a pollen parent, by name,
nickname or cross number. The form shows how much ancestry they share and through whom, each
founding variety's expected contribution, and both family trees. It points out repeats, reversed
pairings and crosses back to an earlier parent. Saving issues a cross number, a written pedigree and
the text for a field tag.

## Running it
Build it with `stet build`, and give it the file to keep the register in. A new file is created at
the first save. To try it on a small sample:

    cp examples/collection.json tmp/rice.json
    tmp/main tmp/rice.json

Type `miracle rice`, Enter and `tn1`. IR8 and Taichung Native 1 share 1/4 of their ancestry, through
Dee-geo-woo-gen. Press Enter and `y` to register the cross, and `q` to quit. The tags of the crosses
that you saved are then printed:

    Cross #3  F1  2027-01-07
    Seed:   IR8
    Pollen: Taichung Native 1
    IR8/Taichung Native 1

| Where | Keys |
|-|-|
| The cross form | Enter takes the highlighted match, moves on, and then saves. Tab goes to the next field, such as the date. The arrows and the Page keys scroll. Esc goes to the collection |
| The collection | Enter opens a record, `n` starts a cross, `a` adds a line, `c` corrects, `w` withdraws or brings back, `/` searches and `q` quits |
| The line form | Tab goes to the next field, Left and Right choose the kind of ancestry, Enter saves and Esc cancels. A parent that's left blank is unknown |

The file is JSON with a row for each plant, so a script can make one from an existing collection.
Besides the sample's kinds of row, there's `{"type":"selection","name":"S1","from":"#1"}`. NOTES.md
has the finer rules.

## What's proved
- No plant is its own ancestor, whatever is corrected or loaded. A change of parents is only refused
  as a loop if there really is one.
- The founders' shares and the unknown share add up to exactly one, only founders are listed as
  founders, and reducing a share to its lowest terms doesn't change it. That each founder gets the
  right share is only tested, and so is writing the shares on the screen.
- No two crosses in a register have the same number, and no change removes a cross or alters its
  number. Any two different plants that aren't withdrawn can be crossed, in either direction, and
  that makes a new cross with the next number and the parents in the roles given. That numbers
  survive saving and reloading is only tested.
- The search for repeats finds exactly the other crosses that have the same parents in the same roles.

## What's only tested, or checked as it runs
- Shared ancestry and the founders' shares are compared with the textbook's recursions on generated
  family trees, and with exact arithmetic in Python on one of 40 generations, among 100,000 crosses.
- Generated pedigrees are read back into the same family tree.
- Saving is simulated with crashes, power cuts, a failing disk and two copies at once.
- Matching names, recognizing reversals and backcrosses, the tags and the screens have ordinary tests.
- That a name stands for just one line is checked each time one is entered or loaded.

The time to compare two parents depends on how many ancestors they have. A thousand take a few
hundredths of a second, and 40 generations of 200 interbred lines take half a second. With 1,000 lines
in each of 30 generations, the screen waits for about 14 seconds.

## The code
| In src/ | What it has |
|-|-|
| names, lineage, register | Names, family trees and cross numbers, with their rules |
| fraction, contributions, kinship | The genetics, in exact fractions |
| pairing, pedigree, family_tree, tag, report | What's said about a cross |
| register_file, store | The file, and saving to it |
| app, cross_form, line_form | The state of the interface |
| view, cross_view, widgets, main | The screens and their keys |
