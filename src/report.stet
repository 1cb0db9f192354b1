// Describes the khipu and its kept sums in plain text, for a paper. Nothing in it is cut short.
import unicode
import ./khipu { Khipu }
import ./reading
import ./review { Review, Standing }
import ./search
import ./wording

pub fn text(khipu: Khipu) -> Text {
  (labels, reviewed) = (khipu.labels(), review.of(khipu))
  kept = reviewed.standing.filter(entry => khipu.verdicts[entry.index].decision is :kept)
  [
    heading(khipu),
    cord_table(khipu, labels),
    kept_sums(khipu, labels, kept),
    counts(khipu, reviewed, kept.size),
  ].join("\n")
}

fn heading(khipu: Khipu) -> Text {
  label: Str = if khipu.is_invented { "INVENTED SAMPLE: this is not a real khipu.\n" } else { "" }
  "{wording.title(khipu)}\n{label}"
}

fn cord_table(khipu: Khipu, labels: [Text]) -> Text {
  var rows: List<List<Text>> = [["Cord", "Color", "Value", "Marks"]]
  for at, cord in khipu.cords {
    value: Text = if reading.value(cord.value) is some(number) { "{number}" } else { "unknown" }
    rows.push([labels[at], wording.color(cord.observed), value, wording.marks(cord.value)])
  }

  count = khipu.cords.size.with_noun("cord", "cords")
  "{count}, from left to right\n" + unicode.format_table(rows, [])
}

fn kept_sums(khipu: Khipu, labels: [Text], kept: [Standing]) -> Text {
  if kept.is_empty() { return "No kept sum stands.\n" }

  var section = "Kept sums, which are only possibilities, since coincidences happen\n"
  for entry in kept {
    lines = wording.judged_sum(khipu, khipu.verdicts[entry.index].value, entry.found, labels)
    section.add("{lines[0].text}\n")

    // The rest are indented, so that no line of a comment can be taken for a sum of its own.
    for line in lines[1..] { section.add("  {line.text.lines().join("\n    ")}\n") }
  }

  section
}

// Each verdict that stands is on one of the sums that are found, and no two are on the same one.
fn counts(khipu: Khipu, reviewed: Review, kept: Size) -> Text {
  (found, judged) = (search.find(khipu, :anywhere).size, reviewed.standing.size)
  "Searching anywhere in each row, {found} {if found == 1 { "sum" } else { "sums" }} found: "
    + "{kept} kept, {judged - kept} rejected and {found - judged} unjudged.\n"
    + "Verdicts on sums that no longer stand: {reviewed.lapsed.size} lapsed.\n"
}
