# Khipu Transcription Desk

Record the cords and knots of an Andean khipu on the full terminal, see a proposed base-ten reading of each cord, and find cords that equal the sum of their neighbors.

```
         P1     P2     P3    P3s1   P3s2  P3s2s1  P3s3    P4
━━━━━━━━ = ━━━━ + ━━━━ + ━━━━ Σ ━━━━━━━━━━━━━━━━━━━━━━━━━ + ━━━
         │      │      ├──────┬──────┬─────────────╮      │
         │      │      │      │      ├──────╮      │      │
  ×100   ●×3    ●      ●×2    │      │      │      │      │
       ┈┈│┈┈┈┈┈┈│┈┈┈┈┈┈│┈┈┈┈┈┈│┈┈┈┈┈┈│┈┈┈┈┈┈│┈┈┈┈┈┈│┈┈┈┈┈┈│┈┈┈┈
   ×10   ●×4    ●×2    │      ●×3    ●×2    │      │      ●
       ┈┈│┈┈┈┈┈┈│┈┈┈┈┈┈│┈┈┈┈┈┈│┈┈┈┈┈┈│┈┈┈┈┈┈│┈┈┈┈┈┈│┈┈┈┈┈┈│┈┈┈┈
    ×1 ▶ §2     │      §5     │      ∞      §4     §9     §7
 value  342    120    205     30     21     4      9      17
```

That's part of the invented sample, which is not a real khipu. On a taller terminal, each knot is drawn.

## Running it
Build it with `stet release`. It's laid out for 80 by 24 or more, with Unicode. On a terminal of only 16 colors, every cord can be seen, but two colors may look alike: black is drawn like gray, and light and medium brown like red. The panel always names the color of the cord at the cursor.

    out/main --sample    # explore the invented sample, and press f
    out/main mine.json   # open mine.json, or start it

To record 205 on a new pendant, press `p`, then `l` `5` for a long knot of five turns, then ↑ ↑ and `s` `s` for two single knots in the hundreds. `?` lists every key and mark.

After `l`, the keys `2` to `9` tie that many turns at once. `1` opens a field with the 1 already typed, so `l` `1` `2` Enter ties twelve. For twenty or more, press `t` first, and then type the number and Enter. One turn is refused.

| To | Press |
|-|-|
| Choose a cord, and a position on it | ← →, and ↑ ↓ |
| Add a pendant or a subsidiary | `p`, `b` |
| Move a cord past its neighbor on the left or right, with its subsidiaries | `<`, `>` |
| Tie a single, long or figure-eight knot, or untie one | `s`, `l`, `e`, Backspace |
| Record a color or a note | `c`, `n` |
| Doubt a position or the whole cord | `d`, `D` |
| Mark a cord as broken or unreadable | `x`, `r` |
| Overrule the proposed value | `v` |
| Find sums beside their cords, or anywhere in the same row | `f`, `F`, and then `n` and `p` to step |
| Keep or reject the sum that's shown, comment on it, or forget its verdict | `k`, `j`, `m`, `z` |
| Go to the next sum with no verdict | `o` |
| List the judged sums, or write a report | `K`, `w` |
| Undo, redo, quit | `u`, `U`, `q` |

A *row* is the cords that hang from one cord. Each match is only a possibility, since coincidences happen.

## Verdicts and the report
A verdict belongs to the very cords of its sum, and follows them when they're moved or their labels change. It *stands* while `F` would find the sum on exactly those cords, even if you've changed their order. Otherwise it has *lapsed*, and `K` says why. It keeps its comment, and can stand again. In the list, ↑ ↓ choose a sum, `z` forgets it, and PgUp and PgDn scroll.

`w` writes `khipu-report-N.txt` in the working folder, and never replaces a file. It has every cord, the kept sums that stand, and how many sums were found, kept and rejected, so that a reader can weigh coincidence. Cords and sums carry the same warnings there as on the screen.

## The file
Each change is saved within a moment. If that fails, or another program replaces what you saved while the desk is open, the screen says so within a few seconds. On quitting, your work then goes to `rescued-khipu-N.json` in the working folder, or is printed if that fails too. SIGTERM and SIGHUP save or rescue it in the same way, even if the terminal has stopped taking output, though the program may then take ten seconds to end. The one gap is a terminal that stalls in the very instant that Ctrl-Z hands it back to the shell.

The file is JSON, like [the sample](src/invented_sample.json). Cords are listed from left to right, each followed by its subsidiaries, and a pendant has `depth` 0. A cord's `observed` has what you saw, with its `clusters` starting from the one farthest from the main cord. Your own reading is kept apart, in `overrule`. Proposals and matches aren't saved.

`verdicts` is a list apart from the cords, earliest judged first. Each names its `total` and its `run` by their places in `cords`, counting from 0, with `null` for a cord that was removed. So if you add, remove or reorder cords in another editor, correct those numbers too. An older file opens with no verdicts, but once it's been saved again, an older version of the program refuses it.

## What's proved
These hold for every khipu. It isn't proved that the program never crashes or hangs.

Two jobs are only tested throughout: that each key asks for the right thing, with the text that you typed, and that the screen and the report show the results correctly, with the right labels.

**Reading**
- The proposal is the base-ten reading of the clusters, at any length, with units farthest from the main cord and an empty position as zero. There's none just when the cord is broken or unreadable, or a position comes to more than nine.
- An overrule replaces the proposal, but a broken or unreadable cord is always unknown.
- A cord counts as doubted just when it or one of its positions is. Calling knots unusual is only tested.

**Sums**
- A match is one cord, its *total*, and a *run* of that cord's neighbors, in order, with none skipped. None of them is unknown.
- The run's current values add up exactly to the total. It has at least two cords, begins and ends above zero, and never counts the total itself.
- A search finds every such sum in every row, or just those beside their cords if that was asked for. The matches that you step through are always true of the khipu as it is now.
- Listing each match once, from left to right, and calling it a possibility are only tested.

**Editing**
- Each edit makes the change that it names, and no other, on that cord or any other. So a color leaves the note, untying leaves the doubt, new knots leave the overrule, and an overrule leaves all that was observed.
- An edit is refused just when there's no cord for it, no neighbor to move past, no knot to untie or no verdict to change, and then nothing changes.
- A new cord is bare, hangs where it was asked for, and has the cursor on its units. A cord is removed with its subsidiaries and no others. Every subsidiary has a cord to hang from.
- A move swaps a cord with the next neighbor on that side, each with all of its subsidiaries in their order, and the cursor goes with it at the same position. No cord is added, lost or changed, and every cord still hangs from the cord that it hung from.
- A cord that has just moved can always move back, which leaves the khipu exactly as it was, with its verdicts. Every move is one step to undo, even past a cord that's exactly alike.
- Each change can be undone, and undo and redo bring back exactly the version before or after.
- Moving the cursor, searching and stepping change neither the khipu nor its history, and no key edits it on the screens that show the help or every term of a sum. While a match or the judged sums are shown, or a comment is typed, no key changes anything in it but the verdicts.

**Verdicts**
- Adding, removing or moving cords leaves each verdict, with its comment, on the same cords. It may still lapse. A removed cord's part in it never passes to another, and no other edit of a cord touches a verdict.
- Keeping or rejecting puts the verdict on the cords of the match that's shown, and leaves its comment. No sum has two verdicts. Judging, commenting and forgetting change no cord and no other verdict, and are undone like any edit.
- An undo or a redo that gives or takes a verdict, or changes its decision or its comment, leaves a notice. What the notice says is only tested, and so is that other edits leave none.
- A verdict counts as standing just when `F` would find a sum on exactly its cords, so that sum is exact now and has no unknown cord. Every other verdict counts as lapsed, for the first reason that applies.
- Writing a report changes nothing on the desk, and only ever writes under a name that's free.
- That the report gives just the kept sums that stand, and counts them all correctly, is only tested. So are the order of the list, the report's number, which verdict a match shows, which one `m` and `z` act on, and where `o` goes.

**Saving**
- Turning a khipu into JSON and back gives exactly the same khipu, with its verdicts.
- No file is replaced without being read first, and a rescue replaces none. A change counts as saved only once its own file has been written.
- After your first change, no save succeeds without writing the file or checking that it still holds your work.
- That the file then holds your khipu, and that opening it brings that khipu back, are only tested. So are noticing and sparing another program's work, saving soon and on quitting, rescuing your work when a save fails, and the word "saved" on the screen.

**The sample**
- No edit, undo or redo changes whether a khipu is marked as invented, and every screen of such a khipu asks for its label to be drawn. That the sample is so marked, that the label can be read, and that a report has it too are only tested.

## What's only tested
Besides the jobs named above:
- The sums, badges and values on the screen are compared with a plain search, on generated khipus with damage, doubts and overrules.
- The list and the report are compared with a model that knows each cord by name, through random verdicts, edits, moves and undos. So are the labels after a move, and what undo and redo say.
- The report's warnings are compared with the screen's, on generated cords.
- The keys, the picture and the wording are tested, with generated input too. Each offered color is tried on a terminal of 16 colors.
- Writing the file is tested with a failing disk, crashes, two desks at once and another program's generated changes.
- The built program is run on 2,000 pendants with 500 verdicts, where a search or a report takes 0.2 to 0.5 s, and a move about 4 ms. It's also ended abruptly, sent signals while its terminal is stalled, and given files through symbolic links.

## What's checked as it runs
A file's structure is checked each time that it's opened, including that its verdicts name cords that it has, and that no sum has two. Each save compares the file with what this desk last read or wrote, and stops if they differ. After your first change, they're also compared every two seconds and on quitting. That can't see a write by another kind of program in the instant before the new file takes its place.
