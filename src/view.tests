import ./sitting { after }

test "an empty desk says how to begin" {
  expect after("", []).screen.contains("Press p to hang the first pendant")
  expect after("", [each("s", "l", "b", "x", "X")]).screen.contains("There's no cord yet.")
  expect not after("", ["s", "p"]).screen.contains("There's no cord yet.")
}

test "no keys break the screen" (choices: List<u8>, columns: u8, rows: u8) {
  var sitting = after("50 >2 20 30 7x", [])
  sitting.session.resize((columns / 2, rows / 4))
  for choice in choices.first_items(60) {
    sitting.choose(choice)
    expect sitting.app.desk.cursor.cord < max(sitting.khipu().cords.size, 1)
    if sitting.session.has_quit() { break }
  }
}
