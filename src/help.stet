// The page that lists every key, and says how to read the picture.
import extra/term_ui as ui
import extra/tui { Style }

// A line that isn't indented is a heading.
const page = """
  Cords
    ← →  choose a cord (also Home, End, PgUp, PgDn)
    ↑ ↓  choose a position; keep going up for thousands and beyond
    p  add a pendant             b    branch a subsidiary from this cord
    c  record its color          a A  add a neighbor after it, or before it
    n  write a note on it        X    remove it and its subsidiaries
    < >  move it and its subsidiaries past its left or right neighbor
  Knots
    s  tie a single knot ●       Backspace  untie the last knot here
    l  tie a long knot §         i          insert an empty position here
    e  tie a figure-eight ∞      I          remove this position and its knots
  Doubts and damage (press again to take one off)
    d  doubt this position       x  the cord is broken ╳
    D  doubt the whole cord      r  the cord is unreadable ▒
  Interpreting
    v  overrule the value        f  find sums beside their cords
    K  list the judged sums      F  find sums anywhere in the same row
  The whole khipu
    T  title     C  color of the main cord     N  note
    u  undo      U  redo     w  write a report     q  quit
  While a sum is shown
    k  keep it                   z  forget its verdict
    j  reject it                 o  go to the next sum with no verdict
    m  comment on its verdict

  How a cord is read
    The lowest position has the units, and an empty position is a zero.
    A long knot counts its turns, and any other knot counts one.
    A broken or unreadable cord is unknown, even if you overrule it.
  Marks in the picture
    ●×7   seven single knots     §4  a long knot of four turns
    unk.  unknown value          ¶   the cord has a note
    ?     doubted                *   overruled
    !     unusually knotted: units are normally one long or figure-eight
          knot, and higher positions normally have only single knots
  Sums
    A cord's neighbors are those that hang from the same cord as it does.
    =  the cord in this sum      +  the cords that add up to it
    Σ  the cord in another sum
    A run needs two cords above zero, and can't include an unknown cord.
    Every sum is exact, but any of them may be a coincidence.
  Verdicts
    A verdict stays with its sum's very cords, however they're renumbered.
    It stands while F would find that sum, and has lapsed while F wouldn't.
    In the list, ↑ ↓ choose a sum, z forgets it, and PgUp and PgDn scroll.
    A report has every cord and the kept sums, in khipu-report-N.txt.
  Saving
    Each change is saved within a moment, verdicts and their comments too.
    Proposals and the results of a search are never saved.
  """

pub fn show() {
  lines = page.lines()
  ui.panel("Help", height: :fill, () => ui.scroll_list("help", lines.size, at => {
    ui.label(lines[at], style: Style { bold: not lines[at].starts_with(" ") })
  }))
}
