// How a match is shown. findings_model.tests checks that the right ones are.
import ./sitting { Sitting, after }
import ./sketch { sketch }

test "at any width, a sum that's cut short never looks complete" {
  columns = each(8..40)
  var sitting = Sitting.new(sketch("1000 100 200 300 400"), columns)
  sitting.press("f")
  expect sitting.panel()[1] == match columns - 2 {
    0..=20 => "1000 = (4 more terms)".first_bytes(columns - 3) + "…"
    21..=26 => "1000 = (4 more terms)"
    27 => "1000 = 100 + (3 more terms)"
    else => "1000 = 100 + 200 + 300 + 400"
  }
}

test "numbers that no machine integer holds are shown digit for digit" {
  cords = "100000000000000000001 99999999999999999998 3"
  expect after(cords, ["f"]).panel()[1] == "100000000000000000001 = 99999999999999999998 + 3"
  expect after(cords, ["f\r"]).panel()
    == ["99999999999999999998  P2", "+                     3  P3", "= 100000000000000000001  P1"]
}
