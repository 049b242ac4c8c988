# Notes

## Open questions
None.

## Rules that must always hold
1. No correction makes a plant its own ancestor.
2. The founders' contributions are exact fractions. With the unknown share, which is shown
   separately, they add up to one.
3. A cross number is never given out twice for one register, even after an older copy of its file is
   put back. It never moves to another cross.
4. A reversed pairing is its own cross, with its own number and its own pedigree.
5. A name or a nickname stands for just one plant.
6. The shared ancestry that I'm shown is right for the family trees as they're recorded, with
   selections and bulks.
7. Once I've been given a cross's or a selection's number, it has been written to the disk, and no
   crash or second copy of the program loses it. A batch is saved whole or not at all.
8. A cross has two different parents, and both are known.
9. A selection's number is never given out twice under one source, even after an old backup is put
   back, and never moves to another plant.
10. A pedigree is true to the family tree as it's recorded now, with the seed parent first at every cross.
11. When I quit or stop the program, I get this run's tags, and a warning if someone else has changed them.

## Other rules

### Names
- Case, spaces, dashes, dots and underscores don't make a different name, except between two digits:
  `IR 64` is `IR64`, but `IR8-1-23` isn't `IR8-12-3`. A character that can't be seen, such as a
  zero-width space, never does. A file that has two spellings of one name on different rows is refused.
- A line's name, or any plant's nickname, can't have `/`, `*`, `,` or `?` in it, or begin with `#`.
- A search lists its matches with the newest first, and starts on the first unless a whole name was typed.
- At 80 columns or more, the collection and the form's matches show a name of up to 32 characters whole,
  followed by "(withdrawn)" if it is. The other columns give way while such a name is in view. A name that
  doesn't fit is shortened in its middle, and keeps its end and that mark. A wider screen shows more of it.

### Ancestry
- A line is a founder only if it's marked as one. A line with no known parents is unknown ancestry.
  Whenever some is unknown, the form says that the shared ancestry may be more, and a selection's
  record says the same of its inbreeding.
- A cross's inbreeding F is its parents' shared ancestry. A numbered selection has (1 + F)/2 of its
  source's F, its source's founder shares, and one more generation than its source has now, as in BC2F3.
- A bulk of a bulk comes from many plants. A bulk still can't be crossed with itself.
- A backcross is a cross to a parent's own parent. Its count, as in BC2F1, is of the crosses in a row
  to that parent, with any selections between them. A named line's parents count too, so IR8 × Peta
  is BC1F1. A line with one plant as both parents counts as a selection from that plant.

### The cross form
- A repeat gets a new number, since it's a new lot of seed. Notices of repeats and of reversed pairings
  name lines too, if both of their parents are known. A notice names the first five lines and the latest
  five crosses, and counts the rest.
- If the register would refuse a cross, the form gives the reason in place of its description.
- Confirming a new or corrected cross warns if its date is after today, or before that of a cross among
  its ancestors, even a withdrawn one. It names the latest, and of several on one day the highest
  number. Any real date can still be saved or loaded. A correction isn't compared with its descendants.
- A half-entered cross stays in the form while lines are added or records are corrected. A typed date
  also stays for the next new cross.

### Selections, corrections and withdrawals
- Nothing is deleted. A withdrawn plant keeps its names, its number and its place in family trees. It has
  no tag, but its selections keep theirs. It can't be a cross's new parent, or the source of a new
  *numbered* selection (a plant or a bulk). A named line can still be released from it.
- A source has just one bulk, even if that's withdrawn. Its record lists its direct numbered selections,
  the bulk first, and no named lines.
- A batch is saved under the names that were confirmed. If one has been taken since, nothing is saved.
- A correction may change both parents and the date of a cross, and keeps no history.

### Pedigrees
- A name that's just one or two digits is in quotes, so that it isn't read as `/3/`.
- A dose is only counted while the recurrent parent keeps its side, and only on one side of a mark, so
  that the direction of each cross can be read. (A × B) × A is `A/B//A`, and (A × (A × B)) × B is
  `A*2/B//B`. The same goes for a recurrent parent that's written out.
- A cross of two sisters names its pollen parent only in its own pedigree and its selections' tags. A
  backcross to it has both written out, as in `IR8/Jaya*2//IR8/Jaya`. Sisters that are too long to write
  out go by their own names, and so aren't doses of one parent.

### Reloads
- An open screen doesn't follow other copies. It reads the file again only at a save, and before it prints
  the tags. If the file has changed, a save only reloads it and says so. A new entry then stays in the form,
  a correction has to be started again, and the same plant stays highlighted. That uses up no number,
  though two copies that save in the same instant may skip one.
- Nothing is saved over a file that has become invalid, or has lost records, since it was opened.
  Restarting takes the file as it is. It has lost a record if `last_number` is lower, a cross or a numbered
  selection is gone, or a line's name is gone and its row doesn't have a new name in its place. Rows have
  no ids, so one that's overwritten with another line, or with another cross of the same number, is taken
  as a correction. Renaming a line to a name that a second line had is taken as a loss.

### The tally
- If the tally is damaged or can't be read, the opening screen says so. Lines, bulks, corrections and
  withdrawals are still saved, since they neither read nor write it.
- The opening warning of an old backup goes at the first key, and comes at each start until a cross is
  saved. Skipped selection numbers are only named when their source's next batch is confirmed.

### The tags at the end
- They're for the crosses and selections that were made or corrected in that run, as the file has them
  then. If it can't be read or has lost records, they're printed as last seen, with a warning, and
  quitting exits with 1.
- A tag counts as changed by someone else if any reload changed its text, or withdrew it or brought it
  back, even if it has been put right since. A change to a plant that's withdrawn only counts if the
  plant is brought back. A change that's undone before this copy reads the file isn't noticed.
- After a stop signal, keys that were typed ahead are dropped, and the program has a minute to finish
  what it's doing and print the tags. While they're being printed, it takes two Ctrl-Cs to end it.
