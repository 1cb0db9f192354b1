# Reviews

## 2027-01-06, at 2a9ea22
**No bug found.** All of this was tried in the built program, through a terminal:
- 200 random sessions of 90 steps, mixing moves at any depth, new, removed and broken cords, verdicts, undo, redo and reopening. The report and the cursor's label always agreed with a separate model.
- Random keys while resizing, down to 1 by 1. Random scrolling and `z` in the list, with comments taller than the screen.
- Notes with accents, emoji, tabs and quotes, a paste of 200 KB, pasted command keys, and values of 81 digits.
- Files that were empty, cut short or oddly named, or had impossible verdicts. Files removed, cut short or relinked while open, and their folders renamed. Two desks on one file. Ctrl-C, signals and a closed terminal while saves were failing. No accepted change was lost.
- 2,000 to 8,000 cords, with many ties, zeros or subsidiaries. No search or report took more than 1.2 s.

### For the owner to decide
Each of these was seen, and could hurt a user, though no rule forbids it.
1. **The report drops a warning that the screen gives.** Tie 50 as a long knot in the tens, then 20 and 30, and press `F` `k` `w`. The screen says that the sum "rests on P1 (unusually knotted)". The report gives the cord and the sum with no mark. Its ticket asked only for doubts and overrules.
2. **Moving a zero can take a kept sum out of the report.** On 50, 20, 0 and 30, keep the sum, and then press `>` on P2. The move gives no warning, but `K` says "no longer a sum", while `F` shows 50 = 20 + 30 as unjudged, without the comment. NOTES.md has this rule.
3. **A cord that hasn't been transcribed yet supports a sum.** On 50, 20 and 30, press `p` on P2 and then `f`. It shows 50 = 20 + 0 + 30, with no caution about the new cord. This was settled as built.
4. **An overrule outlasts corrected knots.** On 1, 20 and 30, overrule P1 as 50, and then tie three tens on it. `f` still shows 50 = 20 + 30, though it does name P1 as overruled.
5. **Reordering cords in another editor silently moves a verdict.** On 50, 20, 30 and 50, keep P1 = P2 + P3, quit, and swap the two cords of 50 in the file. The verdict and its comment now stand on the other cord. README.md warns of this.
6. **A rescue can go unnoticed.** Close the terminal while it says NOT SAVED. The work goes to `rescued-khipu-1.json`, but there's no terminal left to say so on.
7. **Text that's being typed can be lost, or not canceled.** Ctrl-C drops a note that hasn't been accepted, as was settled. Esc with a key right behind it leaves the note open, so the next keys go into it.
8. **Undo can take gigabytes, in an extreme case.** With 500 judged sums of 500 terms each, carrying one cord across 2,000 pendants took 4.1 GB. With sums of two terms, it took 48 MB.

## 2027-01-06, a second review, at d08c7f6
**Three bugs found,** all in how the program meets its terminal. This review looked where the first didn't, in the built program. These showed no bug:
- 40 random khipus, read back from the picture alone. Every parent, knot, doubted position, break and note mark was right.
- Write-protected files and folders, an unreadable file, writes that fail partway and later work, and odd paths.
- Ctrl-Z and then `fg`, `bg`, `kill` or a closed terminal. A key held down on 2,000 pendants didn't hold off saving.
- Function, keypad, Alt and mouse sequences, a paste that pauses, and odd numbers such as `1,003` and 2^63 turns.
- Comments with long words, Chinese, tabs or 70 lines, and a save that fails while a note is being typed.

### Bugs
1. **A signal loses unsaved work if the terminal has stopped taking output,** as it may on a hung connection.
   - Input: open a `k.json` with one cord, replace the file from outside with `{}`, and press `p` `p` `p`. The screen says NOT SAVED. Stop the terminal's output: either call `tcflow(TCOOFF)` on it, or stop reading the pty and press `?` 40 times. Then send SIGTERM or SIGHUP.
   - Right: `rescued-khipu-1.json` has the four cords, as README.md and the screen promise. It does after SIGTERM on a working terminal, and if the stalled one is closed instead.
   - Seen: the program ends by the signal 10 to 12 s later, with no rescue, so the work is in no file. That happened in all seven tries. With a sound file, a cord added 0.1 s before SIGTERM was lost too.
2. **Black cords can't be seen on a terminal of 16 colors.**
   - Input: start with `TERM=xterm`, `screen` or `linux`, and no `COLORTERM`. Press `p` `c` `k`, `b` `c` `k` and `C` `k`.
   - Right: the main cord, the pendant and its subsidiary show. SPEC.md asks for the khipu's likeness, black is one of the colors offered, and README.md asks only for 80 by 24 and Unicode.
   - Seen: all three, and the branch, are drawn black on black (SGR 30 on 40). Their labels and values still show. With 256 colors or `NO_COLOR`, so do the cords.
3. **Backspace doesn't untie a knot on a terminal whose Backspace sends Ctrl-H.**
   - Input: after `stty erase ^H`, press `p` `l` `5` and Backspace (byte 8).
   - Right: the knot is untied, as README.md and the help say. The same key does erase a letter in a note.
   - Seen: the cord stays 5, with no message. `c` Backspace doesn't clear a color either. Byte 127 unties it.

### For the owner to decide
Each of these was seen, and could hurt a user.
1. **Undo takes back a verdict with no sign.** On 50, 20 and 30, press `f` `k` `m`, enter a comment, and press Esc `u` `u`. The screen is the same afterward, but the comment and the verdict are gone, and the next edit ends redo.
2. **A second `z` in the list forgets a second sum,** with its comment. Neither gives a message, and `u` does nothing on that screen.
3. **An arrow key that arrives in two parts edits the khipu.** With 0.1 s between its bytes, as on a poor link, ← toggles the cord's doubt and ↑ adds a cord. Both are saved.
4. **A desk that has changed nothing reports from an outdated khipu.** Open 50, 20 and 30 twice, and mark P1 as broken on one desk. The other still says "saved", and its report gives P1 as 50, with no warning.
5. **A search that finds nothing goes back to transcribing.** On 20, 30, 7 and 50, press `F` and then `f`. It says that there are no sums, but `p`, which meant "previous", now adds a pendant.
6. **The report gives no reason for a position of more than nine.** A cord with ten single knots in its units is "unknown", with no mark.
7. **A rescue of a private file isn't private.** From a file of mode 600, the rescue had mode 644.
8. **Ctrl-Z right after a change leaves it unsaved** for as long as the program is suspended. It's saved on resuming, on `kill` and on closing the terminal.
