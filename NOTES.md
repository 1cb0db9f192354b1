# Notes

## Open questions about the spec
None.

## Rules that must always hold
1. A broken or unreadable cord has an unknown value. It is never counted as zero, skipped over, or part of a match.
2. Every sum that I'm shown is exact, however large the numbers, and is about the khipu as it is now.
3. I'm shown no trivial sum, and the rest are called possibilities.
4. The proposed reading is base ten, with units farthest from the main cord and an empty position as zero.
5. Reading, overruling and searching never change what I recorded.
6. Every knot, doubt and note comes back as I entered it. An edit changes only what it names, and a save never destroys a file that I didn't mean it to.
7. The sample is always labeled as invented.
8. A verdict stays with the cords that I gave it to, until I forget it or undo it.
9. A sum is listed or reported as standing only if it's exact now and rests on no unknown cord.
10. Judging and reporting change no cord, and a report replaces no file.
11. A move adds no cord and loses none, and every cord still hangs from the cord that it hung from.
12. Moving a cord one way and then back leaves the khipu exactly as it was.
13. When SIGTERM or SIGHUP ends the program, every change that it accepted is in my file or a rescue, whatever state the terminal is in, so long as either can be written.
14. Undo and redo never give or take a verdict or a comment without saying so.
15. The report never makes a cord's value or a kept sum look surer than the screen does.

## Other rules
- `f` finds runs that touch their cord: on its left, on its right or around it. `F` also finds runs farther away.
- A cord's neighbors hang from the same cord: pendants with pendants, and subsidiaries with the other subsidiaries of their parent. A subsidiary's value is never added to its parent's.
- An overrule of a broken or unreadable cord is kept as a conjecture. The cord stays unknown until the damage mark is taken off.
- A sum is trivial if its total is zero, its run has fewer than two cords above zero, or it repeats another with zero cords added at its ends.
- A position whose knots come to more than nine isn't carried. The cord is unknown until it's overruled.
- A cord with no knots reads as zero, and so does one that was just added.
- A doubt doesn't make a cord unknown. The cord can be in a match, which then names it.
- Unconventional knots, such as a long knot in the tens, are still read, and the cord is marked as unusual.
- An overrule stays in force when the cord's knots change, until it's cleared.
- A run may pass over cords of zero, and a run that has only zeros between it and its cord counts as beside it.
- While transcribing, `<` and `>` swap the cord at the cursor with its neighbor on that side. Both take along their subsidiaries and all that's recorded on them, and the cursor goes with its cord, at the same position. With no neighbor there, the key is refused. Swapping two cords that are exactly alike is still one step to undo.
- While matches or the judged sums are shown, keys change verdicts and their comments, and nothing else in the khipu.
- A verdict belongs to a sum's total and to every cord of its run, zeros included, whichever search found it. Both searches list every match in the same order, whatever its verdict.
- The order of a run's cords is no part of a verdict, so swapping two of them leaves it standing if `F` still finds the sum. It lapses if a move puts another cord into the run, or one of its zeros at an end. A run is listed from left to right as it hangs now, and "removed" keeps its place in it.
- `k` and `j` replace each other and leave the comment. `m` and `z` are refused on a sum with no verdict. Each verdict, comment or forgetting is one change to undo, and repeating a verdict is none.
- When `u` or `U` undoes or redoes a verdict, a comment or a forgetting, the screen says which until the next key, with the sum's labels as `K` gives them. Only the sum is cut short to fit. Undoing any other edit says nothing of verdicts, even if one then lapses or stands again.
- `o` looks only among the matches of the search that's open, and stays put if the one that's shown is the last to judge.
- A judged sum stands while `F` would find it on exactly its cords. Otherwise it has lapsed, for the first reason that applies: "a cord was removed", "a cord is unknown" (one of its own), "no longer a sum". It keeps its verdict and comment, and can stand again. Only undo brings back a removed cord.
- A match shows three rows of its comment. Enter, `K` and the report show all of it.
- `K` lists the standing sums in `F`'s order, and then the lapsed ones, earliest judged first and without values. It opens with the first chosen, and Esc goes back to the match if one was shown. `f`, `F` and `q` work there too. Scrolling takes the choice along, so it's always in view.
- A sum keeps its place in "earliest judged first" when its verdict or comment changes. One that's forgotten and judged again goes last.
- `w` writes `khipu-report-N.txt` in the working folder, with the lowest N from 1 that's free. It isn't a change to the khipu, and if it fails, work goes on.
- The report cuts nothing short. It has the title and any invented label, every cord, the kept sums that stand, how many of `F`'s sums are kept, rejected and unjudged, and how many verdicts have lapsed.
- In the report, a cord's marks begin with the reason that the screen gives for an unknown value: "broken", "unreadable" or "a position comes to more than nine". Then come "doubted", "unusually knotted" and "overruled", which are also given under each kept sum that rests on the cord. As on the screen, an overruled cord isn't called unusual.
- Labels such as P2s1 follow from where a cord hangs, so adding or removing a cord renumbers those after it, and a move renumbers the two cords and their subsidiaries.
- Undo goes back to the start of the session, and isn't saved. Nor is text that hasn't been accepted with Enter.
- Backspace does the same on every screen, whether the terminal sends byte 127 or byte 8 (Ctrl-H).
- Esc and a key that arrives within 50 ms of it are read as Alt and that key, so they don't cancel.
- While the terminal takes no output, no more keys are read, and the last change isn't saved until it takes some again or a signal comes.
- A file is made at the first change. One that's damaged, has a field that this version doesn't know, or has a verdict on a cord that it lacks or two on one sum, is refused and left alone.
- A symbolic link to the file or its folder is followed, and stays a link.
- After the first change, a file that's removed or renamed while the desk is open is made again. A desk that has changed nothing writes nothing, whatever happens to its file.
- `--sample` reopens a sample that was changed, and refuses a file that holds a khipu which isn't invented.
- The exit code is 0 after `q`, 130 after Ctrl-C, 2 for a wrong option, and 1 if the file can't be opened or saved or there's no terminal.
