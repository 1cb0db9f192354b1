// These tests read the sums off the screen, and compare them with a model that shares no code with
// the search.
import random
import ./key_codes { escape, right }
import ./khipu { Cluster, Khipu }
import ./sitting { Sitting }
import ./sketch { sketch }
import ./sums { Reach }

// `parent` is the label of the cord that it hangs from, and `value` is none if it's unknown.
data ModelCord { label: Text, parent: Text, value: Int?, is_doubted: Bool }

data ModelSum { total: ModelCord, addends: List<ModelCord> }

// Hangs twelve cords. Their values are small, so that many of them add up.
fn draw_khipu(seed: u64) -> (Khipu, List<ModelCord>) {
  var rng = random.new(seed), khipu = Khipu.new(), model = List<ModelCord>(), path = List<Size>()
  for _ in 0..12 {
    // Most cords hang beside the one before, so that rows are long.
    path.truncate(if rng.chance(0.6) { max(path.size - 1, 0) } else { rng.below(3) })
    parent: Text = if path.last() is some(above) { model[above].label } else { "" }
    at = if path.last() is some(above) {
      khipu.add_cord(:below, above)
    } else {
      khipu.add_pendant()
    }

    path.push(at)

    number = model.count(cord => cord.parent == parent) + 1
    label = if parent.is_empty() { "P{number}" } else { "{parent}s{number}" }
    value = draw_value(edit rng, edit khipu, at)
    model.push(ModelCord { label, parent, value, is_doubted: khipu.cords[at].observed.is_doubtful })
  }

  (khipu, model)
}

// Records knots on the cord, with now and then a flaw or an overrule, and returns its true value.
fn draw_value(edit rng: random.Rng, edit khipu: Khipu, at: Size) -> Int? {
  (knotted, guessed) = (small_value(edit rng), small_value(edit rng))
  var observed = sketch("{knotted}").cords[0].observed, value: Int? = knotted
  observed.is_doubtful = rng.chance(0.3)
  if rng.chance(0.03) {
    (observed.clusters, value) = ([Cluster { knots: [:long(10)] }], none)
  }

  if rng.chance(0.15) {
    is_number = rng.chance(0.7)
    khipu.overrule(at, if is_number { :number("{guessed}") } else { :unknown })
    value = if is_number { guessed } else { none }
  }

  if rng.chance(0.04) { (observed.is_broken, value) = (true, none) }
  if rng.chance(0.04) { (observed.is_unreadable, value) = (true, none) }
  khipu.observe(at, observed)
  value
}

fn small_value(edit rng: random.Rng) -> Int { [0, 1, 1, 1, 1, 2, 2, 3, 4, 5][rng.below(10)] }

// Tries every cord against every run of its neighbors, from left to right.
fn model_sums(model: [ModelCord], reach: Reach) -> List<ModelSum> {
  var sums = List<ModelSum>()
  for total in model {
    wanted = total.value else continue
    row = model.filter(cord => cord.parent == total.parent)
    place = row.find(total) else panic("a cord is in its own row")
    others = row[..place] + row[place + 1..]
    for from in 0..others.size {
      for to in from + 2..=others.size {
        run = others[from..to]
        gap = if place < from { others[place..from] } else { others[min(to, place)..place] }
        if reach is :beside and gap.any(cord => cord.value != 0) { continue }
        if run.any(cord => cord.value is none) { continue }
        if run[0].value == 0 or run[run.size - 1].value == 0 { continue }
        if run.sum(cord => number(cord)) == wanted {
          sums.push(ModelSum { total, addends: copy run })
        }
      }
    }
  }

  sums
}

test "the drawn khipus have enough sums of each kind to be a test" {
  var sums = List<ModelSum>()
  for seed in 0..100 { sums.append(model_sums(draw_khipu(u64(seed)).1, :anywhere)) }
  expect sums.count(sum => sum.addends[2..].any(cord => cord.is_doubted)) >= 20
  expect sums.count(sum => not sum.total.parent.is_empty()) >= 20
  expect sums.count(sum => sum.addends.any(cord => cord.value == 0)) >= 10
}

fn number(cord: ModelCord) -> Int { cord.value else panic("it's known") }

// A column has room for six characters, so a longer label is shown by its last part.
fn column_label(cord: ModelCord) -> Text {
  if cord.label.size <= 6 { cord.label } else { "…s{cord.label.cut_last('s').1 else ""}" }
}

// The labels of the cords that have this badge on the main cord.
fn badged(sitting: Sitting, badge: Char) -> List<Text> {
  lines = sitting.screen.lines()
  labels = lines[1].words().list()
  var found = List<Text>()
  for column, char in lines[2].char_list() {
    if char == badge { found.push(labels[column / 7 - 1]) }
  }

  found
}

test "the screen shows the sums that a plain search finds, as possibilities" (
  seed: u64,
  reach: Reach,
) {
  expect_model_sums(seed, reach)
}

test "a sum is badged on a cord whose label is too long for its column" {
  seed: u64 = 15703008561856667200
  expect model_sums(draw_khipu(seed).1, :beside)
    .any(sum => { sum.addends.any(cord => cord.label == "P1s1s10") })

  expect_model_sums(seed, :beside)
}

fn expect_model_sums(seed: u64, reach: Reach) {
  (khipu, model) = draw_khipu(seed)
  sums = model_sums(model, reach)
  var sitting = Sitting.new(khipu, columns: 160)
  sitting.press(if reach is :beside { "f" } else { "F" })
  expect sitting.screen.contains("No sums") == sums.is_empty()
  for index, sum in sums {
    heading = "Possible sum {index + 1} of {sums.size} "
    expect sitting.screen.contains(heading)
    [labels, values, caution] = sitting.panel() else panic("the panel has three lines")
    expect labels == "{sum.total.label} = {sum.addends.map(cord => copy cord.label).join(" + ")}"
    expect values == "{number(sum.total)} = {sum.addends.map(cord => "{number(cord)}").join(" + ")}"
    expect caution.contains("may be a coincidence")
    for cord in [sum.total] + sum.addends {
      expect caution.contains(" {cord.label} (doubted") == cord.is_doubted or caution.ends_with("…")
    }

    expect badged(sitting, '=') == [column_label(sum.total)]
    expect badged(sitting, '+') == sum.addends.map(cord => column_label(cord))

    sitting.press("\r")
    expect sitting.screen.contains(heading)
    expect_column(sitting.panel(), sum)
    sitting.press(escape)
    sitting.press("n")
  }

  expect sitting.khipu() == khipu
}

fn expect_column(lines: [Text], sum: ModelSum) {
  terms = sum.addends + [sum.total]
  expect lines.size == terms.size
  for at, cord in terms {
    sign = if at == 0 { "" } else if at < sum.addends.size { "+ " } else { "= " }
    expect (lines[at].words().list().join(" ") + " ").starts_with(
      "{sign}{number(cord)} {cord.label} "
    )
    expect lines[at].contains("doubted") == cord.is_doubted
  }
}

test "a cord's value is shown as unknown, and never as zero, just when it is" (seed: u64) {
  (khipu, model) = draw_khipu(seed)
  var sitting = Sitting.new(khipu, columns: 100)
  for at, cord in model {
    captions = sitting.screen.lines().first_where(line => line.starts_with(" value")) else ""
    caption = captions.words().list()[at + 1].trim_chars(ascii_set("?!*"))
    expect caption == if cord.value is some(value) { "{value}" } else { "unk." }
    expect sitting.panel()[0].contains("unknown") == (cord.value is none)
    sitting.press(right)
  }
}
