# Notes

## Open questions
None.

## Rules that must always hold
1. No correction makes a plant its own ancestor.
2. The founders' contributions are exact fractions. With the unknown share, which is shown
   separately, they add up to one.
3. A cross number is never given out twice for one register, even after an older copy of its file is
   put back. It never moves to another cross.
4. A reversed pairing is its own cross, with its own number and its own pedigree.
5. A name or a nickname stands for just one plant.
6. The shared ancestry that I'm shown is right for the family trees as they're recorded, with
   selections and bulks.
7. Once I've been given a cross's or a selection's number, it has been written to the disk, and no
   crash or second copy of the program loses it. A batch is saved whole or not at all.
8. A cross has two different parents, and both are known.
9. A selection's number is never given out twice under one source, even after an old backup is put
   back, and never moves to another plant.
10. A pedigree is true to the family tree as it's recorded now, with the seed parent first at every cross.
11. When I quit or stop the program, I get this run's tags, and a warning if someone else has changed them.

## Other rules
- Shared ancestry is the coefficient of parentage. A named line counts as fully inbred, and a
  numbered cross as an F1. A cross's inbreeding F is its parents' shared ancestry, and a numbered
  selection's is (1 + F)/2 of its source's F. It has its source's founder shares.
- Each selection, line or cross that comes from a bulk uses a different plant of it. A bulk still can't
  be crossed with itself. A bulk of a bulk comes from many plants.
- A cross number is written like `#12`. A repeat gets a new one, since it's a new lot of seed.
- A numbered selection's source is a cross or another numbered selection, and isn't withdrawn. A batch
  is 1 to 500 plants, or the source's one bulk, which counts even if it's withdrawn.
- Each step of selection adds one to the generation of the cross as it's recorded now, as in BC2F3.
- A correction changes only a numbered selection's nicknames, which follow the rules for a line's.
- A search lists its matches with the newest first. It starts on the plant whose whole name, nickname or
  number was typed, in any spelling, or else on the first.
- A source's record lists its direct numbered selections, the bulk first. It doesn't list named lines.
- Pedigrees are in Purdy's notation, with the seed parent first, as in `IR8/TKM6//Jaya`.
- Case, spaces, dashes, dots and underscores don't make a different name, except between two digits:
  `IR 64` is `IR64`, but `IR8-1-23` isn't `IR8-12-3`. A character that can't be seen, such as a
  zero-width space, never does. A file that has two spellings of one name on different rows is
  refused until one is renamed.
- A line's name or a nickname can't have `/`, `*`, `,` or `?` in it, or begin with `#`.
- A line is a founder only if it's marked as one. A line with no known parents is unknown ancestry.
- Founders and unknown parents count as unrelated. So the form says that the shared ancestry may be
  more whenever some ancestry is unknown, and a selection's record says the same of its inbreeding.
- A plant can't be crossed with itself. Selfing is recorded as a numbered selection, or as a line
  that's a selection.
- Nothing is deleted. A withdrawn plant keeps its names, its number and its place in family trees,
  but can't be a source or a cross's new parent. It has no tag, but its selections keep theirs.
- A pedigree names a line, even one that was released from a selection, and writes out a parent that's
  a cross. It writes out a numbered plant or a bulk just as the cross that it was selected from, and
  counts doses through it. A parent that would take over 60 characters goes by its own name or number,
  unless the cross only adds a dose to that parent's pedigree.
- If a cross's two parents would be written alike, its pollen parent goes by its own name or number.
  That's only in the pedigree of that cross and its selections' tags. Further back, both are written out.
- The `Seed:`, `Pollen:` and `From:` lines of a tag, the family trees and the notices name the very plant.
- A name that's just one or two digits is in quotes in a pedigree, so that it isn't read as `/3/`.
- `A*2/B` and `A/2*B` are only written while the recurrent parent keeps its side, so that the
  direction of each cross can be read. (A × B) × A is `A/B//A`. Only one side of a mark has a dose, so
  (A × (A × B)) × B is `A*2/B//B`. The same goes for a recurrent parent that's written out.
- A backcross to a cross of two sisters has both written out, as in `IR8/Jaya*2//IR8/Jaya`. Sisters
  that are too long to write out go by their own names, and so aren't doses of one parent.
- Notices of repeats and of reversed pairings name lines too, if both of their parents are known. A
  notice names the first five lines and the latest five crosses, and counts the rest.
- A backcross is a cross to a parent's own parent. Its count, as in BC2F1, is of the crosses in a row
  to that parent, with any selections between them. A named line's parents count too, so IR8 × Peta
  is BC1F1. A line with one plant as both parents counts as a selection from that plant.
- The form only describes a cross, or asks to confirm it, if the register would accept it. Otherwise
  it gives the reason in their place.
- A correction may change both parents and the date of a cross, and keeps no history.
- Rows have no ids. One that's overwritten by hand with another line, or with another cross of the
  same number, is taken as a correction. If another copy renames a line to a name that a second line
  had, that's taken as a loss until the program is restarted.
- An open screen doesn't follow other copies. It reads the file again at a save, and before it prints
  the tags.
- Pedigrees and tags follow the current records, so a correction also changes those of descendants.
- A tag is printed at the end for each cross or selection that was made or corrected in that run.
- After a stop signal, keys that were typed ahead are dropped, and the program has a minute to finish
  what it's doing and print the tags. While they're being printed, it takes two Ctrl-Cs to end it.
- The tags that are printed at the end are read from the file, with a warning if someone else has
  changed them. If it can't be read or has lost records, they're printed as last seen, with a
  warning, and quitting exits with 1.
- A tag counts as changed by someone else if any reload changed its text, or withdrew it or brought it
  back, even if it has been put right since. A change to a plant that's withdrawn only counts if the
  plant is brought back. A change that's undone before this copy reads the file isn't noticed.
- A cross's date is today's unless another is typed. A typed date stays for the next new cross.
- Confirming a new or corrected cross warns if its date is after today, or before that of a cross among
  its ancestors, even a withdrawn one. It names the latest, and of several on one day the highest
  number. Any real date can still be saved or loaded. A correction isn't compared with its descendants.
- A half-entered cross stays in the form while lines are added or records are corrected.
- If something else has changed the file, a save only reloads it and says so. A new entry stays in
  the form, a correction has to be started again, and the same plant stays selected.
- Nothing is saved over a file that has become invalid, or has lost records, since it was opened. It
  has lost one if `last_number` is lower, a cross or a numbered selection is gone, or a line's name is
  gone and its row doesn't have a new name in its place. Restarting the program takes the file as it
  is, but numbers go on above the tally, which README.md describes.
- Only a new cross or a batch of plants writes the tally, or needs it. If it's damaged or can't be read,
  the opening screen says so, and lines, bulks, corrections and withdrawals are still saved.
- The warning of an old backup goes at the first key, and comes at each start until a cross is saved.
  It's only about crosses. Skipped selection numbers are named when their source's next batch is confirmed.
- A batch is saved under the names that were confirmed. If one has been taken since, nothing is saved.
- A save that's refused because the file had already changed uses up no number. Two copies that save
  in the same instant may skip one.
