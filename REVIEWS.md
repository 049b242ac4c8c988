# Reviews

## 2027-01-07, at b50ff09
I found two bugs. Neither gives a wrong figure or harms the register.

### What I tried
All of it was through the built program, on a terminal.
- About 3,000 pairings in 120 random registers with selections, bulks of bulks, released lines, unknown
  parents and shuffled rows. The shared ancestry, founders' shares and pedigrees all agreed with a model
  in Python, written from NOTES.md.
- Four copies saving at once, two confirming the same batch, old backups, a file that's empty or cut
  short, links (relative, chained and dangling), odd file names and time zones.
- Corrections behind a selection, a loop through selections, withdrawals, dates from year 0 to 9999,
  names in other scripts or with invisible characters, pasted text, and terminals down to 1 × 1.
- Registers of 3,000 to 60,000 rows, with up to 20 batches of 500 plants in a run, and signals.

### Bug 1. Printing the tags takes minutes, and a stop signal then loses them all
**Input.** Make a register with this script. It has 25 cycles of crossing, each with five steps of selection.

```python
import json, random
WIDTH = 400  # crosses in each cycle
random.seed(1)
parents = [f"Landrace {i}" for i in range(WIDTH)]
rows, n = [{"type": "founder", "name": name} for name in parents], 0
for cycle in range(25):
    chosen = []
    for _ in range(WIDTH):
        n += 1
        seed, pollen = random.sample(parents, 2)
        rows.append({"type": "cross", "number": n, "date": "2026-01-01", "seed": seed, "pollen": pollen})
        rows += [{"type": "plant", "from": f"#{n}" + "-1" * step, "number": 1} for step in range(5)]
        chosen.append(f"#{n}" + "-1" * 5)
    parents = chosen
print(json.dumps({"last_number": n, "plants": rows}))
```

Open it, press Esc, and type `/#10000`, Enter, `s`, `500`, Enter and `y`. Do the same for each cross down
to #9981, which makes a season's 10,000 F2 plants. Press `q`.

**Right answer.** The tags within seconds. There are only 20 pedigrees among them, and all 20 saves
took 3 seconds together. NOTES.md promises a tag at the end for each selection that was made. That goes
for SIGTERM too, which does print them in the sample collection.

**What it did.** It left the screen and showed nothing at all until the time below had passed.

| WIDTH | Rows | Batches of 500 | Ended by | Result |
|-|-|-|-|-|
| 400 | 60,400 | 20 | `q` | the first tag after 267 s |
| 100 | 15,100 | 20, from #2500 down | `q` | the first tag after 64 s |
| 400 | 60,400 | 1 | `q` | the first tag after 14 s |
| 400 | 60,400 | 1 | SIGTERM | no tags, and after 5 s, `stopped: the grace period after a signal ran out` |

It looks hung, and Ctrl-C during the wait also ends it with no tags. The plants are saved, but their
tags can't be printed again, other than by opening each record or correcting each plant.

### Bug 2. A save says that a line isn't in the collection, when it's in the file (minor)
**Input.** Open two copies on the sample collection. In one, add the line Swarna. In the other, add the
line Child with Swarna as its seed parent, and press Enter.

**Right answer.** "Not saved, because the file had changed", and then a second Enter saves it. NOTES.md
says that the program "reads the file again at a save", and that if the file has changed, "a save only
reloads it and says so".

**What it did.** It said `"Swarna" isn't in the collection.`, and said so again at the next Enter, with
no reload.

### For the owner to decide
These look deliberate, or README.md or NOTES.md names them. I saw each one, and each could hurt.
1. **The donor still drops out of a backcross to a selection.** In the sample, select #2-1, cross it with
   Jaya, and backcross to it three times as the seed parent, choosing a plant each time. The BC3F1's
   pedigree is `IR5/Taichung Native 1//#5-1`, with no Jaya, which is what the last ticket complained of.
   The recurrent parent is written again for each dose, so it soon passes 60 characters. Should doses of
   a selection have a short form?
2. **A number can be given out twice, with no warning,** if the tally goes back with the register, or
   the register is opened by a hard link. Both ways, I got a #3 for IR8 × TN1 and another for IR5 × Jaya.
   Restoring a whole folder is how most backups are put back. Plants that a script added are likewise
   numbered again after a restore, unless a cross or a batch was saved in between.
3. **A lost bulk is made again with no warning.** Make #1-B and restore a backup from before it. The next
   bulk is also #1-B, though the first one's tag may be on another bag of seed.
4. **A cross's row that's overwritten by hand is taken as a correction.** #3 went from IR8 × TN1 to
   Peta × Jaya. There was a warning at the end, since #3 was made in that run, but no history is kept.
5. **A named line can be released from a withdrawn plant.** Withdraw #1-1, and add Asha as a selection from
   it. It's saved, though NOTES.md says that a withdrawn plant "can't be a source".
6. **Long names can't be told apart in the lists,** at 80 columns. `IR 64446-7-10-5-B-B-1-1`, `-2` and `-3`
   all show as `IR 64446-7-10-5-B-B-…`. Pressing `w` on one asks nothing and changes nothing on the
   screen, since "(withdrawn)" is cut off too.

## 2027-01-07, second review, at 71b8489
I looked where the review above didn't, and found one minor bug. It doesn't harm the register. The code
hasn't changed since that review, so its two bugs are still open.

### What I tried
All of it was through the built program, on a terminal.
- A kill, a SIGTERM, and a full or failing disk at each write, sync and rename of a save, for a cross and
  for a batch. No number was given out twice, no batch was split, and the next run always opened and saved.
- A copy that hangs in the middle of its save while another waits, a closed terminal, and a link that's
  pointed at another register while it's open.
- About 1,200 pairings in 120 random registers, each saved with a bulk and a plant from it. The repeats,
  reversals, backcross counts, crosses back, warnings of an ancestor's date, family trees and the tags'
  generations all agreed with a model in Python, written from NOTES.md.
- 400 random sessions, each typed a key at a time and again in one burst. Both ways gave the same file
  and tags, with no panic.
- Registers and tallies written by hand, with a byte order mark, CRLF, repeated or unknown fields and the
  largest numbers. Also malformed dates, a name of 200,000 characters, and long pedigrees at 80 columns.

I didn't try two accounts sharing a register, or real power cuts.

### Bug 3. A tag that someone else has changed is printed with no warning, after a reload (minor)
**Input.** Open two copies on the sample collection, the second after step 1.
1. In the first, save IR8 × TN1 as #3. Its record shows a tag with `Pollen: Taichung Native 1`.
2. In the second, correct #3's pollen parent to IR5.
3. In the first, press Esc and `a`, type `Swarna`, and press Enter. It says "Not saved, because the file
   had changed", with nothing about #3. Press Enter again, and then `q`.

**Right answer.** The new tag, after `someone else has changed these crosses or selections, or their tags`.
NOTES.md says that the tags at the end come "with a warning if someone else has changed them". It's the
only sign that a tag which was copied from the screen is now wrong. Without Swarna, the warning does come.

**What it did.** It printed #3 with `Pollen: IR5` and no warning. If the second copy withdraws #3 in
step 2, it prints nothing at all: no tag and no warning.

### For the owner to decide
These look deliberate, or README.md or NOTES.md names them. I saw each one, and each could hurt.

7. **A correction doesn't say which tags in the field it has made wrong.** Start with #1-1, and #3 as
   #1-1 × IR5, from an earlier run. Correct #1's pollen parent to T141. Only #1's tag is printed, and
   nothing mentions the other two, whose pedigrees have changed. Dating #1 after #3 brings no warning either.
8. **Typing a selection's name makes the screen wait once for each step in it.** In bug 1's register of
   60,400 rows, with `#10000-1-1-1-1-1` as the seed parent, typing `#9999-1-1-1-1-1` took 27 to 29 s, and
   pasting it took 5 s. README.md gives this wait for lines whose names are passed in typing, but a
   selection's name always passes its sources'.
9. **The form's advice on selfing is out of date.** For #1 × #1 it says "To record selfing, add a line as
   a selection", and doesn't mention `s`. An F2 that's entered that way has no number or tag, and counts as
   fully inbred, which overstates what its offspring share.
10. **A search for a whole name may start on another plant.** Add the line IR50, and type `/IR5`, Enter
    and `w`. IR50 is withdrawn, with no question. The search only starts on the plant that's named if it
    also matches a numbered selection.
11. **"Couldn't save" can come when the file has been changed.** I failed the last sync of a batch of three
    from #1. The file had #1-1 to #1-3 all the same. Trying again, as it advised, made #1-4 to #1-6, so
    three plants were left in the register with no tags printed.
12. **Two renames in another copy are reported as lost records.** There, rename IR5 to IR5 old, and IR8 to
    IR5. This copy then refuses to save, with "the file has lost records", and doesn't say that restarting
    cures it. That could lead someone to restore a backup over a good file.
13. **A cross back to a distant founder fills the screen.** After 15 cycles with five steps of selection
    each, the notice lists about 90 plants. At 80 × 24 it pushes the shared ancestry out of the form, and
    `y yes · n no` out of the confirmation, until they're scrolled to.
