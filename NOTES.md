# Notes

## Open questions about the spec
None.

## Rules that must always hold
1. A broken or unreadable cord has an unknown value. It is never counted as zero, skipped over, or part of a sum.
2. Every sum that I'm shown as a match, or that's listed or reported as standing, is exact, however large the numbers. It's about the khipu as it is now, and rests on no unknown cord.
3. I'm shown no trivial sum, and the rest are called possibilities.
4. The proposed reading is base ten, with units farthest from the main cord and an empty position as zero.
5. Reading, overruling and searching never change what I recorded, and judging and reporting change no cord.
6. Every knot, doubt and note comes back as I entered it, and an edit changes only what it names.
7. A save never destroys a file that I didn't mean it to, and a report replaces no file.
8. The sample is always labeled as invented.
9. A verdict stays with the cords that I gave it to, until I forget it or undo it.
10. Undo and redo never give or take a verdict or a comment without saying so.
11. A move adds no cord and loses none, and every cord still hangs from the cord that it hung from. Moving a cord one way and then back leaves the khipu exactly as it was.
12. The report never makes a cord's value or a kept sum look surer than the screen does.
13. When SIGTERM or SIGHUP ends the program, every change that it accepted is in my file or a rescue, whatever state the terminal is in, so long as either can be written. The one gap is a terminal that stalls in the very instant that Ctrl-Z hands it back to the shell.

## Other rules
These are the ones that neither SPEC.md nor README.md gives.

### Cords and their values
- A cord with no knots reads as zero, even if it was just added. A subsidiary's value is never added to its parent's.
- A cord that's doubted or unusually knotted, such as with a long knot in the tens, is still read. It can be in a match, which then names it. An overruled cord isn't called unusual.
- An overrule of a broken or unreadable cord is kept as a conjecture, and counts once the damage mark is taken off.
- Labels such as P2s1 follow from where a cord hangs, so adding, removing or moving a cord renumbers others.

### Sums and verdicts
- A run may pass over cords of zero. It's beside its cord if it's around it, or on its left or right with only zeros between them.
- A search that finds nothing goes back to transcribing.
- A verdict belongs to a sum's total and to every cord of its run, zeros included, whichever search found it. So it lapses if another cord comes into the run, or one of its zeros is moved to an end. Only undo brings back a removed cord.
- A verdict lapses for the first reason that applies: "a cord was removed", "a cord is unknown" (one of its own), "no longer a sum".
- `k` and `j` replace each other, and repeating a verdict is no change to undo. `m` and `z` are refused on a sum with no verdict.
- `o` looks only among the matches of the search that's open, and stays put if the one that's shown is the last to judge.
- A match shows three rows of its comment. Enter, `K` and the report show all of it.
- `K` lists the standing sums in `F`'s order, and then the lapsed ones, earliest judged first and without values. A sum keeps its place in that order when its verdict or comment changes, and goes last if it's forgotten and judged again. A run is listed from left to right as it hangs now, and "removed" keeps its place in it.
- The list opens with the first sum chosen, and scrolling takes the choice along. `f`, `F`, `w` and `q` work there too, and Esc goes back to the match if one was shown. `z` forgets the chosen sum without a notice, and `u` doesn't work there.

### Undo and keys
- Undo goes back to the start of the session, and isn't saved. Nor is text that hasn't been accepted with Enter.
- When `u` or `U` undoes or redoes a verdict, a comment or a forgetting, the screen says which until the next key, with the sum's labels as `K` gives them. Only the sum is cut short to fit. Undoing any other edit says nothing of verdicts, even if one then lapses or stands again.
- Backspace does the same on every screen, whether the terminal sends byte 127 or byte 8 (Ctrl-H).
- Esc and a key that arrives within 50 ms of it are read as Alt and that key, so they don't cancel.

### The report
- Its name has the lowest N from 1 that's free. If it can't be written, work goes on.
- It cuts nothing short. It also has the title, any invented label, and how many verdicts have lapsed. The sums that it counts are `F`'s.
- A cord's marks begin with the reasons that the screen gives for an unknown value: "broken", "unreadable" or "a position comes to more than nine". Then come "doubted", "unusually knotted" and "overruled", which are also given under each kept sum that rests on the cord.

### The file and the terminal
- A file is made at the first change, and after that it's made again if it's removed or renamed while the desk is open. A desk that has changed nothing never writes it.
- A file that's damaged, or has a field that this version doesn't know, is refused and left alone.
- A symbolic link to the file or its folder is followed, and stays a link.
- `--sample` reopens a sample that was changed, and refuses a file that holds a khipu which isn't invented.
- While the terminal takes no output, no more keys are read, and the last change isn't saved until it takes some again or a signal comes. A change made just before Ctrl-Z likewise waits until the program resumes.
- The exit code is 0 after `q`, 130 after Ctrl-C, 2 for a wrong option, and 1 if the file can't be opened or saved or there's no terminal.
