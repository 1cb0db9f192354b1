# Khipu Transcription Desk

Record the cords and knots of an Andean khipu on the full terminal, see a proposed base-ten reading of each cord, and find cords that equal the sum of their neighbors.

```
         P1     P2     P3    P3s1   P3s2  P3s2s1  P3s3    P4
━━━━━━━━ = ━━━━ + ━━━━ + ━━━━ Σ ━━━━━━━━━━━━━━━━━━━━━━━━━ + ━━━
         │      │      ├──────┬──────┬─────────────╮      │
         │      │      │      │      ├──────╮      │      │
  ×100   ●×3    ●      ●×2    │      │      │      │      │
       ┈┈│┈┈┈┈┈┈│┈┈┈┈┈┈│┈┈┈┈┈┈│┈┈┈┈┈┈│┈┈┈┈┈┈│┈┈┈┈┈┈│┈┈┈┈┈┈│┈┈┈┈
   ×10   ●×4    ●×2    │      ●×3    ●×2    │      │      ●
       ┈┈│┈┈┈┈┈┈│┈┈┈┈┈┈│┈┈┈┈┈┈│┈┈┈┈┈┈│┈┈┈┈┈┈│┈┈┈┈┈┈│┈┈┈┈┈┈│┈┈┈┈
    ×1 ▶ §2     │      §5     │      ∞      §4     §9     §7
 value  342    120    205     30     21     4      9      17
```

That's part of the invented sample, which is not a real khipu. On a taller terminal, each knot is drawn.

## Running it
Build it with `stet release`. It's laid out for 80 by 24 or more, with Unicode.

    out/main --sample    # explore the invented sample, and press f
    out/main mine.json   # open mine.json, or start it

To record 205 on a new pendant, press `p`, then `l` `5` for a long knot of five turns, then ↑ ↑ and `s` `s` for two single knots in the hundreds. `?` lists every key and mark.

| To | Press |
|-|-|
| Choose a cord, and a position on it | ← →, and ↑ ↓ |
| Add a pendant or a subsidiary | `p`, `b` |
| Tie a single, long or figure-eight knot, or untie one | `s`, `l`, `e`, Backspace |
| Record a color or a note | `c`, `n` |
| Doubt a position or the whole cord | `d`, `D` |
| Mark a cord as broken or unreadable | `x`, `r` |
| Overrule the proposed value | `v` |
| Find sums beside their cords, or anywhere in the same row | `f`, `F`, and then `n` and `p` to step |
| Undo, redo, quit | `u`, `U`, `q` |

A *row* is the cords that hang from one cord. Each match is only a possibility, since coincidences happen.

## The file
Each change is saved within a moment. If that fails, or another program has changed the file, the screen says so. On quitting, your work then goes to `rescued-khipu-N.json` in the working folder, or is printed if that fails too.

The file is JSON, like [the sample](src/invented_sample.json). Cords are listed from left to right, each followed by its subsidiaries, and a pendant has `depth` 0. A cord's `observed` has what you saw, with its `clusters` starting from the one farthest from the main cord. Your own reading is kept apart, in `overrule`. Proposals and matches aren't saved.

## What's proved
- The proposal is the base-ten reading of the clusters, at any length, with units farthest from the main cord and an empty position as zero. There's none just when the cord is broken or unreadable, or a position comes to more than nine.
- An overrule replaces the proposal, but a broken or unreadable cord is always unknown. Such a cord is never a match's total or anywhere in its run.
- Every match is exact, and its run begins and ends with two other cords above zero. Within a row, no such sum is missed. Sorting the cords into rows, and gathering the rows' matches, are only tested.
- The matches that the desk holds use the khipu's current values. Writing them out on the screen is only tested.
- Overruling and searching change no observation, and no edit changes whether a khipu is marked as invented.
- Every subsidiary has a cord to hang from.
- Every khipu reads back from its JSON exactly as it was written.

## What's only tested
The keys, the picture, the wording and undo are tested, with generated input too. So are writing the file, with a failing disk, crashes and two desks at once, and the built program on 2,000 pendants, where a search takes about 0.2 s. A file's structure is checked each time that it's opened.
