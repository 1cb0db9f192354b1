import ./khipu { Cluster, Observation }
import ./verdict { SumCords }

// A file as it was written before there were verdicts, without the indentation. Later versions have
// to read it too.
const saved = `{"khipu":{"title":"Test","is_invented":false,"main_cord_color":"white","note":"",`
  + `"cords":[{"depth":0,"observed":{"color":"red","clusters":[`
  + `{"knots":[{"long":4},"figure_eight"],"is_doubtful":false},{"knots":[],"is_doubtful":true},`
  + `{"knots":["single"],"is_doubtful":false}],`
  + `"is_broken":true,"is_unreadable":false,"is_doubtful":true,"note":" ñawpa \"x\"\n"},`
  + `"overrule":{"number":"0105"}}]}}`

test "the file keeps what was seen apart from the researcher's reading" {
  var khipu = Khipu.new()
  (khipu.title, khipu.main_cord_color) = ("Test", "white")
  khipu.observe(khipu.add_pendant(), Observation {
    color: "red",
    clusters: [
      Cluster { knots: [:long(4), :figure_eight] },
      Cluster { is_doubtful: true },
      Cluster { knots: [:single] },
    ],
    is_broken: true,
    is_doubtful: true,
    note: " ñawpa \"x\"\n",
  })

  khipu.overrule(0, :number("0105"))
  expect encode(khipu) == json.pretty(saved.trim_suffix("}}") + `,"verdicts":[]}}`) + "\n"
  expect decode(saved) == khipu
}

test "a file that isn't a whole khipu is refused" {
  damaged = each(
    "",
    "\{}",
    saved[..saved.size - 9],
    saved.replace(`"depth":0`, `"depth":1`),
    saved.replace(`"long":4`, `"long":1`),
    saved.replace(`"0105"`, `"-5"`),
    saved.replace(`"is_broken"`, `"is_borken"`),
    saved.replace(`"is_unreadable":false`, `"is_broken":false`),
  )
  expect decode(damaged) fails json.Error { .. }
}

const judged = `{"khipu":{"cords":[{"depth":0},{"depth":0},{"depth":0}],"verdicts":[`
  + `{"cords":{"total":0,"run":[1,2]},"decision":"kept","comment":"same color"},`
  + `{"cords":{"total":null,"run":[1,2]},"decision":"rejected","comment":""}]}}`

test "verdicts are saved apart from the cords, even those that have lost one" {
  var khipu = Khipu.new()
  for _ in 0..3 { _ = khipu.add_pendant() }
  unjudged = encode(khipu)
  khipu.judge(SumCords { total: 0, run: [1, 2] }, :kept)
  khipu.comment(0, "same color")
  khipu.judge(SumCords { total: khipu.add_pendant(), run: [1, 2] }, :rejected)
  khipu.remove_cord(3)
  expect decode(judged) == khipu

  (cords, verdicts) = encode(khipu).cut_text(`"verdicts"`)
  expect cords == unjudged.cut_text(`"verdicts"`).0
  expect verdicts == (json.pretty(judged) + "\n").cut_text(`"verdicts"`).1
}

test "a file is refused if a verdict names a cord that isn't there, or a sum has two" {
  damaged = each(
    judged.replace(`"total":0`, `"total":3`),
    judged.replace(`[1,2]`, `[1,3]`),
    judged.replace(`[1,2]`, `[-1,2]`),
    judged.replace(`null`, `0`),
    judged.replace(`"kept"`, `"maybe"`),
    judged.replace(`"decision":"kept",`, ""),
  )
  expect decode(damaged) fails json.Error { .. }
}
