import ./sketch { sketch }

fn drawn(desk: Desk, columns: Size, rows: Size) -> Text {
  var frame = Frame.new((columns, rows))
  draw(edit frame, desk, Palette(:true_color))
  frame.text().lines().map(line => line.trim_end()).join("\n")
}

test "pendants hang from the main cord, and subsidiaries branch from them" {
  expect drawn(Desk.new(sketch("205 >31 >>4? >0 72x")), 44, 14) == """
             P1    P1s1  P1s1s1  P1s2    P2
    ━━━━━━━━━┯━━━━━━━━━━━━━━━━━━━━━━━━━━━┯━━━━━━
             ├──────┬─────────────╮      │
             │      ├──────╮      │      │
      ×100   ●      │      │      │      │
             ●      │      │      │      │
           ┈┈│┈┈┈┈┈┈│┈┈┈┈┈┈│┈┈┈┈┈┈│┈┈┈┈┈┈│┈┈┈┈┈┈
       ×10   │      ●×3    │      │      ●×7
             │      │      │      │      │
           ┈┈│┈┈┈┈┈┈│┈┈┈┈┈┈│┈┈┈┈┈┈│┈┈┈┈┈┈│┈┈┈┈┈┈
        ×1 ▶ §5     ∞      §4     │      §2
             │      │      │      │      │
             ╵      ╵      ╵      ╵      ╳
     value  205     31     4?     0     unk.
    """
}

test "the cords reach down to their values at any height" {
  rows = each(10..50)
  expect drawn(Desk.new(sketch("5")), 20, rows).lines()[rows - 2].contains("╵")
}

test "a tall screen shows each knot" {
  expect drawn(Desk.new(sketch("990")), 20, 40).count("●") == 18
}

test "a cluster or a value that doesn't fit ends in an ellipsis" {
  mixed = Cluster { knots: [:single, :single, :long(3), :figure_eight] }
  expect cluster_lines(mixed, 3) == ["●×2", "§3", "∞"] and cluster_lines(mixed, 1) == ["●×2…"]
  expect short_value(sketch("1234567").cords[0].value) == "12345…"
}

test "the picture scrolls to the cursor, and counts the cords out of view" {
  var desk = Desk.new(sketch("1 2 3 4 >5 >6 >7 8 900000000"))
  desk.go_to_cord(5)
  low = drawn(desk, 30, 9)
  expect low.contains("◀ 4") and low.contains("2 ▶") and low.contains("▲") and low.contains("▶ §6")

  desk.go_to_cord(8)
  for _ in 0..8 { desk.go_up() }
  high = drawn(desk, 30, 9)
  expect high.contains("▶ ●×9") and high.contains("×10^8") and high.contains("▼")
}

test "a search marks the total, its addends and the other totals" {
  var desk = Desk.new(sketch("900 900 900 50 20 >9 30 7 37"))
  desk.find_sums(:beside)
  expect drawn(desk, 63, 12).lines()[..2] == [
    "         P2     P3     P4     P5    P5s1    P6     P7     P8",
    "◀ 1 ━━━━━┯━━━━━━┯━━━━━ = ━━━━ + ━━━━━━━━━━━ + ━━━━━┯━━━━━ Σ ━━━",
  ]
}

type Extent = Int where 0 <= it <= 60

test "any khipu can be drawn at any size" (khipu: Khipu, cord: u8, columns: Extent, rows: Extent) {
  var desk = Desk.new(khipu)
  desk.go_to_cord(cord)
  text = drawn(desk, columns, rows)
  if columns >= 14 and rows >= 5 and not khipu.cords.is_empty() {
    expect text.lines()[2..].any(line => line.contains("▶"))
  }
}

test "a doubt is drawn at its position, even an empty one" {
  var desk = Desk.new(sketch("205"))
  position = each(0..3)
  for _ in 0..position { desk.go_up() }
  desk.apply(:mark(:toggle_position_doubt))
  [marked, values] = drawn(desk, 20, 14).lines().filter(line => line.contains("?"))
    else panic("two lines have a doubt")
  expect marked.contains("{place_value(position)} ▶?") and values.ends_with("205?")
}

test "a badge doesn't cover the count of cords out of view" {
  var desk = Desk.new(sketch("0 ".repeat(8) + "1 2 3" + " 0".repeat(125)))
  desk.find_sums(:beside)
  desk.go_to_cord(0)
  lines = drawn(desk, 84, 12).lines()
  expect lines[1].ends_with(" {136 - lines[0].words().count()} ▶")
}

test "at any width, each pendant in view has its mark, and the rest are counted" {
  // These widths leave each amount of room that there can be after the last column.
  (cords, columns) = (each(9, 60, 150, 1200), each(77..84))
  var desk = Desk.new(sketch("1 1 2 ".repeat(cords / 3)))
  if each(true, false) { desk.find_sums(:beside) }
  desk.go_to_cord(each(0, cords / 2 + 1, cords - 1))

  lines = drawn(desk, columns, 12).lines()
  numbers = lines[0].words().map(label => label[1..].to_int() else panic("it's a pendant"))
  (before, after) = (numbers[0] - 1, cords - numbers[numbers.size - 1])
  expect lines[1].starts_with(if before > 0 { "◀ {before} " } else { "━" })
  expect lines[1].ends_with(if after > 0 { " {after} ▶" } else { "━" })
  expect lines[1].char_list().count(char => char is '┯' | '=' | '+' | 'Σ') == numbers.size
}
