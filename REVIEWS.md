# Reviews

## 2027-01-07, at b50ff09
I found two bugs. Neither gives a wrong figure or harms the register.

### What I tried
All of it was through the built program, on a terminal.
- About 3,000 pairings in 120 random registers with selections, bulks of bulks, released lines, unknown
  parents and shuffled rows. The shared ancestry, founders' shares and pedigrees all agreed with a model
  in Python, written from NOTES.md.
- Four copies saving at once, two confirming the same batch, old backups, a file that's empty or cut
  short, links (relative, chained and dangling), odd file names and time zones.
- Corrections behind a selection, a loop through selections, withdrawals, dates from year 0 to 9999,
  names in other scripts or with invisible characters, pasted text, and terminals down to 1 × 1.
- Registers of 3,000 to 60,000 rows, with up to 20 batches of 500 plants in a run, and signals.

### Bug 1. Printing the tags takes minutes, and a stop signal then loses them all
**Input.** Make a register with this script. It has 25 cycles of crossing, each with five steps of selection.

```python
import json, random
WIDTH = 400  # crosses in each cycle
random.seed(1)
parents = [f"Landrace {i}" for i in range(WIDTH)]
rows, n = [{"type": "founder", "name": name} for name in parents], 0
for cycle in range(25):
    chosen = []
    for _ in range(WIDTH):
        n += 1
        seed, pollen = random.sample(parents, 2)
        rows.append({"type": "cross", "number": n, "date": "2026-01-01", "seed": seed, "pollen": pollen})
        rows += [{"type": "plant", "from": f"#{n}" + "-1" * step, "number": 1} for step in range(5)]
        chosen.append(f"#{n}" + "-1" * 5)
    parents = chosen
print(json.dumps({"last_number": n, "plants": rows}))
```

Open it, press Esc, and type `/#10000`, Enter, `s`, `500`, Enter and `y`. Do the same for each cross down
to #9981, which makes a season's 10,000 F2 plants. Press `q`.

**Right answer.** The tags within seconds. There are only 20 pedigrees among them, and all 20 saves
took 3 seconds together. NOTES.md promises a tag at the end for each selection that was made. That goes
for SIGTERM too, which does print them in the sample collection.

**What it did.** It left the screen and showed nothing at all until the time below had passed.

| WIDTH | Rows | Batches of 500 | Ended by | Result |
|-|-|-|-|-|
| 400 | 60,400 | 20 | `q` | the first tag after 267 s |
| 100 | 15,100 | 20, from #2500 down | `q` | the first tag after 64 s |
| 400 | 60,400 | 1 | `q` | the first tag after 14 s |
| 400 | 60,400 | 1 | SIGTERM | no tags, and after 5 s, `stopped: the grace period after a signal ran out` |

It looks hung, and Ctrl-C during the wait also ends it with no tags. The plants are saved, but their
tags can't be printed again, other than by opening each record or correcting each plant.

### Bug 2. A save says that a line isn't in the collection, when it's in the file (minor)
**Input.** Open two copies on the sample collection. In one, add the line Swarna. In the other, add the
line Child with Swarna as its seed parent, and press Enter.

**Right answer.** "Not saved, because the file had changed", and then a second Enter saves it. NOTES.md
says that the program "reads the file again at a save", and that if the file has changed, "a save only
reloads it and says so".

**What it did.** It said `"Swarna" isn't in the collection.`, and said so again at the next Enter, with
no reload.

### For the owner to decide
These look deliberate, or README.md or NOTES.md names them. I saw each one, and each could hurt.
1. **The donor still drops out of a backcross to a selection.** In the sample, select #2-1, cross it with
   Jaya, and backcross to it three times as the seed parent, choosing a plant each time. The BC3F1's
   pedigree is `IR5/Taichung Native 1//#5-1`, with no Jaya, which is what the last ticket complained of.
   The recurrent parent is written again for each dose, so it soon passes 60 characters. Should doses of
   a selection have a short form?
2. **A number can be given out twice, with no warning,** if the tally goes back with the register, or
   the register is opened by a hard link. Both ways, I got a #3 for IR8 × TN1 and another for IR5 × Jaya.
   Restoring a whole folder is how most backups are put back. Plants that a script added are likewise
   numbered again after a restore, unless a cross or a batch was saved in between.
3. **A lost bulk is made again with no warning.** Make #1-B and restore a backup from before it. The next
   bulk is also #1-B, though the first one's tag may be on another bag of seed.
4. **A cross's row that's overwritten by hand is taken as a correction.** #3 went from IR8 × TN1 to
   Peta × Jaya. There was a warning at the end, since #3 was made in that run, but no history is kept.
5. **A named line can be released from a withdrawn plant.** Withdraw #1-1, and add Asha as a selection from
   it. It's saved, though NOTES.md says that a withdrawn plant "can't be a source".
6. **Long names can't be told apart in the lists,** at 80 columns. `IR 64446-7-10-5-B-B-1-1`, `-2` and `-3`
   all show as `IR 64446-7-10-5-B-B-…`. Pressing `w` on one asks nothing and changes nothing on the
   screen, since "(withdrawn)" is cut off too.
