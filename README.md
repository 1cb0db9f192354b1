# Khipu Transcription Desk

A khipu is an Andean record made of knotted cords. This program is for a researcher who has one on the table. You copy its cords and knots into the terminal with single keys, and the program proposes a base-ten value for each cord. It then finds cords that equal the sum of their neighbors, lets you keep or reject each sum, and writes a report.

```
         P1     P2     P3    P3s1   P3s2  P3s2s1  P3s3    P4
━━━━━━━━ = ━━━━ + ━━━━ + ━━━━ Σ ━━━━━━━━━━━━━━━━━━━━━━━━━ + ━━━
         │      │      ├──────┬──────┬─────────────╮      │
         │      │      │      │      ├──────╮      │      │
  ×100   ●×3    ●      ●×2    │      │      │      │      │
       ┈┈│┈┈┈┈┈┈│┈┈┈┈┈┈│┈┈┈┈┈┈│┈┈┈┈┈┈│┈┈┈┈┈┈│┈┈┈┈┈┈│┈┈┈┈┈┈│┈┈┈┈
   ×10   ●×4    ●×2    │      ●×3    ●×2    │      │      ●
       ┈┈│┈┈┈┈┈┈│┈┈┈┈┈┈│┈┈┈┈┈┈│┈┈┈┈┈┈│┈┈┈┈┈┈│┈┈┈┈┈┈│┈┈┈┈┈┈│┈┈┈┈
    ×1 ▶ §2     │      §5     │      ∞      §4     §9     §7
 value  342    120    205     30     21     4      9      17
```

That's part of the invented sample, which is not a real khipu. On a taller terminal, each knot is drawn.

## Running it
Build it with `stet release`, and then start it in one of these ways:

    out/main mine.json   # open mine.json, or start it if there's no such file
    out/main             # do the same with khipu.json
    out/main --sample    # explore the invented sample, and press f to see its sums

## An example
This records three pendants, keeps the sum that they make, and reports it. Run `out/main example.json`, where there's no such file yet. You'll see a bare main cord.

1. Press `p` to hang a pendant. The cursor starts on its units, at the bottom. Press `l` `5` for a long knot of five turns, ↑ ↑ to reach the hundreds, and `s` `s` for two single knots. The cord reads 205.
2. Press `p` `l` `3` ↑ ↑ `s` for a second pendant, which reads 103.
3. Press `p` `l` `2` ↑ ↑ `s` for a third, which reads 102.
4. Press `f` to find sums. The screen shows "Possible sum 1 of 1", which is P1 = P2 + P3.
5. Press `k` to keep it, `w` to write the report, and `q` to quit.

Your khipu is now in `example.json`, and `khipu-report-1.txt` says:

```
Untitled khipu

3 cords, from left to right
Cord  Color               Value  Marks
P1    color not recorded  205
P2    color not recorded  103
P3    color not recorded  102

Kept sums, which are only possibilities, since coincidences happen
P1 = P2 + P3
  205 = 103 + 102

Searching anywhere in each row, 1 sum found: 1 kept, 0 rejected and 0 unjudged.
Verdicts on sums that no longer stand: 0 lapsed.
```

## The keys
These are the main ones. Press `?` in the program to see every key and mark.

| To | Press |
|-|-|
| Choose a cord, and a position on it | ← →, and ↑ ↓ |
| Add a pendant or a subsidiary | `p`, `b` |
| Move a cord past its neighbor on the left or right, with its subsidiaries | `<`, `>` |
| Tie a single, long or figure-eight knot, or untie one | `s`, `l`, `e`, Backspace |
| Record a color or a note | `c`, `n` |
| Doubt a position or the whole cord | `d`, `D` |
| Mark a cord as broken or unreadable | `x`, `r` |
| Overrule the proposed value | `v` |
| Find sums beside their cords, or anywhere in the same row | `f`, `F`, and then `n` and `p` to step |
| Keep or reject the sum that's shown, comment on it, or forget its verdict | `k`, `j`, `m`, `z` |
| Go to the next sum with no verdict | `o` |
| List the judged sums, or write a report | `K`, `w` |
| Undo, redo, quit | `u`, `U`, `q` |

A *pendant* hangs from the main cord, and a *subsidiary* from another cord. The cords that hang from one cord are *neighbors*, and together they make a *row*. A sum that a search finds is a *match*. Each is only a possibility, since coincidences happen.

After `l`, the keys `2` to `9` tie that many turns at once. `1` opens a field with the 1 already typed, so `l` `1` `2` Enter ties twelve. For twenty or more, press `t` first, and then type the number and Enter. One turn is refused.

## Verdicts and the report
Keeping or rejecting a sum gives it a *verdict*. A verdict belongs to the very cords of its sum, and follows them when they're moved or their labels change. It *stands* while `F` would find the sum on exactly those cords, even if you've changed their order. Otherwise it has *lapsed*, and `K` says why. It keeps its comment, and can stand again. In the list, ↑ ↓ choose a sum, `z` forgets it, and PgUp and PgDn scroll.

`w` writes `khipu-report-N.txt` in the working folder, and never replaces a file. It has every cord, the kept sums that stand, and how many sums were found, kept and rejected, so that a reader can weigh coincidence. Cords and sums carry the same warnings there as on the screen.

## The file
Each change is saved within a moment. If that fails, or another program replaces what you saved while the desk is open, the screen says so within a few seconds. On quitting, your work then goes to a *rescue*, which is `rescued-khipu-N.json` in the working folder, or is printed if that fails too. SIGTERM and SIGHUP save or rescue it in the same way, even if the terminal has stopped taking output.

The file is JSON, like [the sample](src/invented_sample.json). Cords are listed from left to right, each followed by its subsidiaries, and a pendant has `depth` 0. A cord's `observed` has what you saw, with its `clusters` starting from the one farthest from the main cord. Your own reading is kept apart, in `overrule`. Proposals and matches aren't saved.

`verdicts` is a list apart from the cords, earliest judged first. Each names its `total` and its `run` by their places in `cords`, counting from 0, with `null` for a cord that was removed. A file from before there were verdicts opens with none.

## What's proved
`stet prove` shows that these hold for every khipu. They're about what the program works out. Whether each key asks for the right thing, and whether the results are shown correctly, is only tested, as the next section says.

**Reading**
- The proposal is the base-ten reading of the clusters, at any length, with units farthest from the main cord and an empty position as zero. There's no proposal just when the cord is broken or unreadable, or a position comes to more than nine.
- An overrule replaces the proposal, but a broken or unreadable cord is always unknown.
- Every unknown value has a reason to give, unless you overruled it as unknown yourself.
- A cord counts as doubted just when it or one of its positions is.

**Sums**
- A match is one cord, its *total*, and a *run* of that cord's neighbors, in order, with none skipped. None of them is unknown.
- The run's current values add up exactly to the total. No sum is trivial: its run has at least two cords, begins and ends above zero, and never counts the total itself.
- A search finds every such sum in every row, or just those beside their cords if that was asked for. The matches that you step through are always true of the khipu as it is now.

**Editing**
- Each edit makes the change that it names, and no other, on that cord or any other. So a color leaves the note, untying leaves the doubt, new knots leave the overrule, and an overrule leaves all that was observed.
- An edit is refused just when there's no cord for it, no neighbor to move past, no knot to untie or no verdict to change, and then nothing changes.
- A new cord is bare, hangs where it was asked for, and has the cursor on its units. A cord is removed with its subsidiaries and no others. Every subsidiary has a cord to hang from.
- A move swaps a cord with the next neighbor on that side, each with all of its subsidiaries in their order, and the cursor goes with it at the same position. No cord is added, lost or changed, and every cord still hangs from the cord that it hung from.
- A cord that has just moved can always move back, which leaves the khipu exactly as it was, with its verdicts. Every move is one step to undo, even past a cord that's exactly alike.
- Each change can be undone, and undo and redo bring back exactly the version before or after.
- Moving the cursor, searching and stepping change neither the khipu nor its history, and no key edits it on the screens that show the help or every term of a sum. While a match or the judged sums are shown, or a comment is typed, no key changes anything in it but the verdicts.

**Verdicts**
- Adding, removing or moving cords leaves each verdict, with its comment, on the same cords. It may still lapse. A removed cord's part in it never passes to another, and no other edit of a cord touches a verdict.
- Keeping or rejecting puts the verdict on the cords of the match that's shown, and leaves its comment. No sum has two verdicts. Judging, commenting and forgetting change no cord and no other verdict, and are undone like any edit.
- An undo or a redo that gives or takes a verdict, or changes its decision or its comment, leaves a notice.
- A verdict counts as standing just when `F` would find a sum on exactly its cords, so that sum is exact now and has no unknown cord. Every other verdict counts as lapsed, for the first reason that applies.
- Writing a report changes nothing on the desk, and only ever writes under a name that's free.

**Saving**
- Turning a khipu into JSON and back gives exactly the same khipu, with its verdicts.
- No file is replaced without being read first, and a rescue replaces none. A change counts as saved only once its own file has been written.
- After your first change, no save succeeds without writing the file or checking that it still holds your work.

**The sample**
- No edit, undo or redo changes whether a khipu is marked as invented, and every screen of such a khipu asks for its label to be drawn.

## What's only tested
`stet test --scripts` tries these on chosen and generated cases. None of them is proved.

**Keys and the screen**
- Each key asks for the right thing, with the text that you typed. That includes which verdict `m` and `z` act on, and where `o` goes.
- The screen shows the results correctly, with the right labels. Its sums, badges and values are compared with a plain search, on generated khipus with damage, doubts and overrules.
- Each match is listed once, from left to right, with its own verdict, and is called a possibility.
- Unconventional knots are called unusual, and an unknown value is given the right reason.
- The picture and the wording are right, and each offered color can be seen on a terminal of 16 colors.
- The sample is marked as invented, its label can be read, and its report has the label too.

**Verdicts and the report**
- The list of judged sums is in the right order. The report gives just the kept sums that stand, and counts all the sums correctly. Both are compared with a model that knows each cord by name, through random verdicts, edits, moves and undos, and so are the labels after a move.
- The notice after an undo or a redo says the right thing, and other edits leave none about verdicts.
- The report has the same warnings as the screen, and its name has the lowest free number.

**Saving**
- The file holds your khipu after a save, and opening it brings that khipu back.
- Work is saved soon and on quitting, it's rescued when a save fails, and the word "saved" on the screen is true.
- Another program's work is noticed and spared.
- These are tried with a failing disk, crashes, two desks at once and another program's generated changes. The built program is also ended abruptly, sent signals while its terminal is stalled, and given files through symbolic links.

**Size**
- The built program is run on 2,000 pendants with 500 verdicts, where a search or a report takes under half a second, and a move about 4 ms.

## What's checked as it runs
A file's structure is checked each time that it's opened. It's refused if a verdict names a cord that it lacks, or a sum has two. Each save compares the file with what this desk last read or wrote, and stops if they differ. After your first change, they're also compared every two seconds and on quitting.

## Limits
**The terminal**
- The screen is laid out for 80 by 24 or more, with Unicode.
- With only 16 colors, every cord can be seen, but two colors may look alike: black is drawn like gray, and light and medium brown like red. The panel always names the color of the cord at the cursor.
- With 256 colors, the black swatch is hard to see on a black terminal.
- An arrow key whose bytes arrive 0.1 s apart is read as letters, so ↑ can add a cord and ← can toggle a doubt.
- In a field, Alt-Backspace erases a word only where Backspace sends byte 127.
- If the terminal has stopped taking output, the program may take ten seconds to end after a signal. If it stalls in the very instant that Ctrl-Z hands it back to the shell, a signal can lose work that wasn't yet saved.

**Files**
- A desk that has changed nothing doesn't notice another desk's changes. It still says "saved", and reports the khipu as it opened it.
- A save can't see a write by another kind of program in the instant before the new file takes its place.
- A rescue gets the usual permissions, even if its file was private, and nothing tells of it if the terminal has closed.
- If you add, remove or reorder cords in another editor, you have to correct the numbers in `verdicts` too.
- Once a file from before there were verdicts has been saved again, an older version of the program refuses it.

**The program**
- Undo can take gigabytes after thousands of moves, with hundreds of judged sums of hundreds of terms each.
- It isn't proved that the program never crashes or hangs.
