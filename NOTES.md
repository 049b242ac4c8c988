# Notes

## Open questions
SPEC.md is a short brief, so these were decided without the owner.

- **Which measure of shared ancestry?** The coefficient of parentage, as is usual for a crop that
  pollinates itself. A named line counts as fully inbred, and a numbered cross as an F1.
- **Does a repeat get a new number?** Yes, after a warning, since it's a new lot of seed.
- **Which notation?** Purdy's, with the seed parent first, as in `IR8/TKM6//Jaya`.
- **What does a cross number look like?** `#12`. Letters were avoided, because `X21`, `Rc18` and
  `CR1009` are all names of rice varieties.

## Rules that must always hold
1. No correction makes a plant its own ancestor.
2. The founders' contributions are exact fractions. With the unknown share, which is shown
   separately, they add up to one.
3. A cross number is never given out twice, and never moves to another cross.
4. A reversed pairing is its own cross, with its own number and its own pedigree.
5. A name or a nickname stands for just one line.
6. The shared ancestry that I'm shown is right for the family trees as they're recorded.
7. Once I've been given a cross number, that cross is on the disk, and no crash or second copy of
   the program loses it.
