# Notes

## Open questions about the spec
- **Must a "run of neighbors" touch the cord?** The spec can be read both ways, so there are two searches. `f` finds runs that touch the cord: on its left, on its right or around it. `F` also finds runs farther away.
- **Who are a cord's neighbors?** Here they are the cords that hang from the same cord: pendants with pendants, and subsidiaries with the other subsidiaries of their parent. A subsidiary's value is never added to its parent's.
- **May a researcher overrule a broken or unreadable cord?** The spec allows overruling, and also says that such a cord never supports a match. The second rule wins: the number is kept as a conjecture, and the cord's value stays unknown until the damage mark is taken off.
- **Which sums are trivial?** Here: a total of zero, a run with fewer than two cords above zero, and a sum repeated with zero cords added at its ends.

## Rules that must always hold
1. A broken or unreadable cord has an unknown value. It is never counted as zero, skipped over, or part of a match.
2. Every sum that I'm shown is exact, however large the numbers, and is about the khipu as it is now.
3. I'm shown no trivial sum, and the rest are called possibilities.
4. The proposed reading is base ten, with units farthest from the main cord and an empty position as zero.
5. Reading, overruling and searching never change what I recorded.
6. Every knot, doubt and note comes back as I entered it, and a save never destroys a file that I didn't mean it to.
7. The sample is always labeled as invented.
