// The sample's label, in the first row of every screen.
import ./app { SaveStatus }
import ./sample
import ./sitting { Sitting }
import ./sketch { sketch }

fn Sitting.is_labeled(self) -> Bool { @screen.lines()[0].contains("INVENTED SAMPLE") }

test "the sample is labeled on every screen, however its save is going" {
  var sitting = Sitting.new(sample.invented())
  sitting.app.save_status = each(SaveStatus.no_file, :saving, :saved, :failed("the disk is full"))
  sitting.press(
    each(
      "",
      "f",
      "Fn",
      "f\r",
      "K",
      "fkK",
      "fkm",
      "?",
      "l",
      "lt",
      "c",
      "n",
      "v",
      "T",
      "u",
      "X".repeat(12),
    )
  )
  expect sitting.is_labeled()
}

test "the sample's label is the last thing to give way on a narrow screen" {
  var khipu = sample.invented()
  khipu.title = "A real one ".repeat(20)
  expect Sitting.new(khipu, columns: each(17..50), rows: each(3, 24)).is_labeled()
}

test "no keys take the label off the sample, or put it on a real khipu" (
  choices: List<u8>,
  is_invented: Bool,
) {
  var sitting = Sitting.new(if is_invented { sample.invented() } else { sketch("50 20 30") })
  for choice in choices.first_items(40) {
    sitting.choose(choice)
    if sitting.session.has_quit() { break }
    expect sitting.is_labeled() == is_invented
  }
}
