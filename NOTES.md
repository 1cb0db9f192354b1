# Notes

## Open questions about the spec
- **Must a "run of neighbors" touch the cord?** The spec can be read both ways, so there are two searches. `f` finds runs that touch the cord: on its left, on its right or around it. `F` also finds runs farther away.
- **Who are a cord's neighbors?** Here they are the cords that hang from the same cord: pendants with pendants, and subsidiaries with the other subsidiaries of their parent. A subsidiary's value is never added to its parent's.
- **May a researcher overrule a broken or unreadable cord?** The spec allows overruling, and also says that such a cord never supports a match. The second rule wins: the number is kept as a conjecture, and the cord's value stays unknown until the damage mark is taken off.
- **Which sums are trivial?** Here: a total of zero, a run with fewer than two cords above zero, and a sum repeated with zero cords added at its ends.

## Rules that must always hold
1. A broken or unreadable cord has an unknown value. It is never counted as zero, skipped over, or part of a match.
2. Every sum that I'm shown is exact, however large the numbers, and is about the khipu as it is now.
3. I'm shown no trivial sum, and the rest are called possibilities.
4. The proposed reading is base ten, with units farthest from the main cord and an empty position as zero.
5. Reading, overruling and searching never change what I recorded.
6. Every knot, doubt and note comes back as I entered it. An edit changes only what it names, and a save never destroys a file that I didn't mean it to.
7. The sample is always labeled as invented.

## Other rules
- A position whose knots come to more than nine isn't carried. The cord is unknown until it's overruled.
- A cord with no knots reads as zero, and so does one that was just added.
- A doubt doesn't make a cord unknown. The cord can be in a match, which then names it.
- Unconventional knots, such as a long knot in the tens, are still read, and the cord is marked as unusual.
- An overrule stays in force when the cord's knots change, until it's cleared.
- A run may pass over cords of zero, and a run that has only zeros between it and its cord counts as beside it.
- While matches are shown, no key edits the khipu.
- Labels such as P2s1 follow from where a cord hangs, so adding or removing a cord renumbers those after it.
- Undo goes back to the start of the session, and isn't saved. Nor is text that hasn't been accepted with Enter.
- Esc and a key that arrives within 50 ms of it are read as Alt and that key, so they don't cancel.
- A file is made at the first change. One that's damaged, or has a field that this version doesn't know, is refused and left alone.
- A symbolic link to the file or its folder is followed, and stays a link.
- After the first change, a file that's removed or renamed while the desk is open is made again. A desk that has changed nothing writes nothing, whatever happens to its file.
- `--sample` reopens a sample that was changed, and refuses a file that holds a khipu which isn't invented.
- The exit code is 0 after `q`, 130 after Ctrl-C, 2 for a wrong option, and 1 if the file can't be opened or saved or there's no terminal.
