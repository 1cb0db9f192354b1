# Reviews

## 2027-01-06, at 2a9ea22
**No bug found.** All of this was tried in the built program, through a terminal:
- 200 random sessions of 90 steps, mixing moves at any depth, new, removed and broken cords, verdicts, undo, redo and reopening. The report and the cursor's label always agreed with a separate model.
- Random keys while resizing, down to 1 by 1. Random scrolling and `z` in the list, with comments taller than the screen.
- Notes with accents, emoji, tabs and quotes, a paste of 200 KB, pasted command keys, and values of 81 digits.
- Files that were empty, cut short or oddly named, or had impossible verdicts. Files removed, cut short or relinked while open, and their folders renamed. Two desks on one file. Ctrl-C, signals and a closed terminal while saves were failing. No accepted change was lost.
- 2,000 to 8,000 cords, with many ties, zeros or subsidiaries. No search or report took more than 1.2 s.

### For the owner to decide
Each of these was seen, and could hurt a user, though no rule forbids it.
1. **The report drops a warning that the screen gives.** Tie 50 as a long knot in the tens, then 20 and 30, and press `F` `k` `w`. The screen says that the sum "rests on P1 (unusually knotted)". The report gives the cord and the sum with no mark. Its ticket asked only for doubts and overrules.
2. **Moving a zero can take a kept sum out of the report.** On 50, 20, 0 and 30, keep the sum, and then press `>` on P2. The move gives no warning, but `K` says "no longer a sum", while `F` shows 50 = 20 + 30 as unjudged, without the comment. NOTES.md has this rule.
3. **A cord that hasn't been transcribed yet supports a sum.** On 50, 20 and 30, press `p` on P2 and then `f`. It shows 50 = 20 + 0 + 30, with no caution about the new cord. This was settled as built.
4. **An overrule outlasts corrected knots.** On 1, 20 and 30, overrule P1 as 50, and then tie three tens on it. `f` still shows 50 = 20 + 30, though it does name P1 as overruled.
5. **Reordering cords in another editor silently moves a verdict.** On 50, 20, 30 and 50, keep P1 = P2 + P3, quit, and swap the two cords of 50 in the file. The verdict and its comment now stand on the other cord. README.md warns of this.
6. **A rescue can go unnoticed.** Close the terminal while it says NOT SAVED. The work goes to `rescued-khipu-1.json`, but there's no terminal left to say so on.
7. **Text that's being typed can be lost, or not canceled.** Ctrl-C drops a note that hasn't been accepted, as was settled. Esc with a key right behind it leaves the note open, so the next keys go into it.
8. **Undo can take gigabytes, in an extreme case.** With 500 judged sums of 500 terms each, carrying one cord across 2,000 pendants took 4.1 GB. With sums of two terms, it took 48 MB.
