// Draws the khipu. Each cord has a column, and each position has a band across all of the cords, so
// that units line up. The main cord and the values stay in view while the rest scrolls.
import extra/tui { Frame, Style }
import ./desk { Cursor, Desk }
import ./khipu { Cluster, Cord, Khipu, Knot }
import ./palette { Palette, cloth }
import ./reading

const gutter_width = 7
const column_width = 7
const knot_width = 5

// The rows of labels and of the main cord.
const top_height = 2

// Units, tens and hundreds are shown even if they're empty.
const min_positions = 3

// Nine knots, and the line between bands.
const max_band_height = 10

const plain = Style { color: :numbered(255), background: cloth }
const faint = Style { color: :numbered(244), background: cloth }
const accent = Style { color: :numbered(87), background: cloth, bold: true }
const total_style = Style { color: :numbered(16), background: :numbered(220), bold: true }
const addend_style = Style { color: :numbered(16), background: :numbered(114) }
const other_total_style = Style { color: :numbered(220), background: cloth, bold: true }
const warning = Style { color: :numbered(215), background: cloth, bold: true }

// How the khipu goes on this terminal: where each part is, and in which colors.
data Layout {
  // The cords in view.
  first: Size,
  end: Size,
  positions: Size,
  band_height: Size,
  // The row where the highest band begins, counted from just below the main cord.
  bands_top: Size,
  // How many rows have scrolled up behind the main cord.
  scroll: Size,
  palette: Palette,
}

fn Layout.new(desk: Desk, columns: Size, body_rows: Size, palette: Palette) -> Layout {
  (khipu, cursor) = (desk.khipu.value, desk.cursor)

  // The last column has room for one digit of the count of cords beyond it. Any more need a margin.
  margin = "{khipu.cords.size}".size - 1
  in_view = max((columns - gutter_width - margin) / column_width, 1)
  first = max(min(first_in_view(desk, in_view), khipu.cords.size - in_view), 0)
  tallest = khipu.cords.map(cord => cord.observed.clusters.size).max() else 0
  positions = max(max(tallest, cursor.position + 1), min_positions)
  branch_rows = max(khipu.cords.map(cord => cord.depth).max() else 0, 1)
  band_height = ((body_rows - branch_rows) / positions).clamp(2, max_band_height)

  // Rows that are left over lengthen the bare top of each cord.
  bands_top = max(body_rows - positions * band_height, branch_rows)
  cursor_bottom = bands_top + (positions - cursor.position) * band_height
  Layout {
    first,
    end: min(first + in_view, khipu.cords.size),
    positions,
    band_height,
    bands_top,
    scroll: max(cursor_bottom - body_rows, 0),
    palette,
  }
}

// Centers the match that's being shown if it fits along with the cursor, or else the cursor.
fn first_in_view(desk: Desk, in_view: Size) -> Int {
  cursor = desk.cursor.cord
  if desk.findings is some(findings) {
    (left, right) = findings.current().span()
    (from, to) = (min(left, cursor), max(right, cursor))
    if to - from < in_view { return from - (in_view - 1 - (to - from)) / 2 }
  }

  cursor - in_view / 2
}

fn Layout.x(self, cord: Int) -> Int { gutter_width + (cord - @first) * column_width + 2 }

// A band has its knots and then a dividing line. Rows are those of the part that scrolls.
fn Layout.band_top(self, position: Size) -> Int {
  @bands_top + (@positions - 1 - position) * @band_height - @scroll
}

fn Layout.band_middle(self, position: Size) -> Int { @band_top(position) + (@band_height - 2) / 2 }
fn Layout.branch_row(self, depth: Size) -> Int { depth - 1 - @scroll }
fn Layout.end_row(self) -> Int { @band_top(0) + @band_height - 1 }

fn Layout.dyed(self, color: Str, step: Size) -> Style {
  Style { ..plain, color: @palette.color_along(color, step) }
}

pub fn draw(edit frame: Frame, desk: Desk, palette: Palette) {
  khipu = desk.khipu.value
  var body = Frame.new((frame.columns, max(frame.rows - top_height - 1, 0)))
  layout = Layout.new(desk, frame.columns, body.rows, palette)
  fill(edit frame)
  fill(edit body)

  draw_dividers(edit body, layout)
  for at in layout.first..layout.end {
    draw_cord(edit body, layout, at, khipu.cords[at].value, role_of(desk, at).style)
  }

  draw_branches(edit body, layout, khipu)
  draw_gutter(edit body, layout, desk.cursor)
  if not khipu.cords.is_empty() {
    body.put(layout.x(desk.cursor.cord) - 2, layout.band_middle(desk.cursor.position), "▶", accent)
  }

  frame.put_frame(0, top_height, body)
  draw_main_cord(edit frame, layout, khipu)
  draw_captions(edit frame, layout, desk)
}

fn fill(edit frame: Frame) {
  for row in 0..frame.rows { frame.put(0, row, " ".repeat(frame.columns), plain) }
}

fn draw_main_cord(edit frame: Frame, layout: Layout, khipu: Khipu) {
  for x in 0..frame.columns { frame.put(x, 1, "━", layout.dyed(khipu.main_cord_color, x)) }

  for at in layout.first..layout.end {
    if khipu.cords[at].depth == 0 {
      frame.put(layout.x(at), 1, "┯", layout.dyed(khipu.main_cord_color, 0))
    }
  }

  if layout.first > 0 { frame.put(0, 1, "◀ {layout.first} ", accent) }
  if layout.end < khipu.cords.size {
    more = " {khipu.cords.size - layout.end} ▶"
    frame.put(frame.columns - more.char_count(), 1, more, accent)
  }
}

fn draw_dividers(edit body: Frame, layout: Layout) {
  for position in 1..layout.positions {
    body.put(0, layout.band_top(position - 1) - 1, "┈".repeat(body.columns), faint)
  }
}

fn draw_gutter(edit body: Frame, layout: Layout, cursor: Cursor) {
  // This covers any branch that comes in from a cord that's out of view.
  for row in 0..body.rows { body.put(0, row, " ".repeat(gutter_width), plain) }
  for position in 0..layout.positions {
    style = if position == cursor.position { accent } else { faint }
    body.put(0, layout.band_middle(position), place_value(position).pad_start(6), style)
  }

  if layout.scroll > 0 { body.put(gutter_width - 1, 0, "▲", accent) }
  if layout.end_row() >= body.rows { body.put(gutter_width - 1, body.rows - 1, "▼", accent) }
}

pub fn place_value(position: Size) -> Text {
  if position <= 3 { "×1" + "0".repeat(position) } else { "×10^{position}" }
}

fn draw_cord(edit body: Frame, layout: Layout, at: Size, cord: Cord, knot_style: Style) {
  (x, observed) = (layout.x(at), cord.observed)
  strand = if observed.is_unreadable { "▒" } else { "│" }
  for row in max(layout.branch_row(cord.depth) + 1, 0)..min(layout.end_row(), body.rows) {
    body.put(x, row, strand, layout.dyed(observed.color, row))
  }

  if observed.is_broken {
    body.put(x, layout.end_row(), "╳", warning)
  } else {
    body.put(x, layout.end_row(), "╵", layout.dyed(observed.color, 0))
  }

  if not observed.note.is_empty() { body.put(x + 1, layout.end_row(), "¶", plain) }
  for position, cluster in observed.clusters {
    lines = cluster_lines(cluster, layout.band_height - 1)
    top = layout.band_top(position) + (layout.band_height - 1 - lines.size) / 2
    for row, line in lines { body.put(x, top + row, line, knot_style) }
    if cluster.is_doubtful { body.put(x - 1, layout.band_middle(position), "?", warning) }
  }
}

fn glyph(knot: Knot) -> Text {
  match knot {
    :single => "●"
    :long(turns) => "§{turns}"
    :figure_eight => "∞"
  }
}

// Each knot gets a row if there's room. If not, knots of a kind are counted, as in ●×7.
fn cluster_lines(cluster: Cluster, rows: Size) -> List<Text> {
  if cluster.knots.size <= rows {
    return cluster.knots.map(knot => tui.truncate(glyph(knot), knot_width))
  }

  var lines = cluster.knots.chunks_by(knot => knot).map(alike => {
    glyph(alike[0]) + if alike.size > 1 { "×{alike.size}" } else { "" }
  })

  if lines.size > rows {
    lines.truncate(rows)
    lines[rows - 1].add("…")
  }

  lines.map(line => tui.truncate(line, knot_width))
}

// Joins each subsidiary to the one before it, or to its parent if it's the first.
fn draw_branches(edit body: Frame, layout: Layout, khipu: Khipu) {
  for at in layout.first..khipu.cords.size {
    cord = khipu.cords[at]
    if cord.depth == 0 { continue }
    from = khipu.cords[..at].find_last_where(other => other.depth <= cord.depth)
      else panic("a subsidiary has a parent")
    if from >= layout.end { continue }

    row = layout.branch_row(cord.depth)
    line = "─".repeat((at - from) * column_width - 1) + if at < layout.end { "╮" } else { "─" }
    body.put(layout.x(from) + 1, row, line, layout.dyed(cord.observed.color, 0))
    joint = if khipu.cords[from].depth < cord.depth { "├" } else { "┬" }
    body.put(layout.x(from), row, joint, layout.dyed(khipu.cords[from].observed.color, 0))
  }
}

// Writes each cord's label above it, and its value below it.
fn draw_captions(edit frame: Frame, layout: Layout, desk: Desk) {
  labels = desk.khipu.labels()
  frame.put(1, frame.rows - 1, "value", faint)
  for at in layout.first..layout.end {
    (x, role) = (layout.x(at), role_of(desk, at))
    is_at_cursor = at == desk.cursor.cord
    style = Style {
      ..role.style,
      reverse: is_at_cursor and role is :bystander,
      underline: is_at_cursor,
    }

    put_centered(edit frame, x, 0, short_label(labels[at]), style)
    put_centered(edit frame, x, frame.rows - 1, short_value(desk.khipu.cords[at].value), style)
    if role is not :bystander { frame.put(x - 1, 1, role.badge, role.style) }
  }
}

// A cord's part in the search. The badges tell the parts apart on a terminal without colors.
table Role    | badge: Str | style: Style {
  total       | " = "      | total_style
  addend      | " + "      | addend_style
  other_total | " Σ "      | other_total_style
  bystander   | ""         | plain
}

fn role_of(desk: Desk, cord: Size) -> Role {
  findings = desk.findings else return :bystander
  shown = findings.current()
  if shown.cord() == cord { return :total }
  if shown.addends().any(term => term.cord == cord) { return :addend }
  if findings.totals.has(cord) { :other_total } else { :bystander }
}

fn put_centered(edit frame: Frame, x: Int, row: Int, text: Str, style: Style) {
  frame.put(x - (text.char_count() - 1) / 2, row, text, style)
}

fn short_label(label: Str) -> Text {
  if label.size < column_width { label } else { "…" + label[label.find_last('s') else 0..] }
}

fn short_value(cord: Cord) -> Text {
  number = reading.value(cord) else return "unk."
  marks = reading.caveats(cord).map(caveat => caveat.mark).join("")
  tui.truncate("{number}", column_width - 1 - marks.size) + marks
}
