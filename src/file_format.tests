import ./khipu { Cluster, Observation }

// A file as this version writes it, without the indentation. Later versions have to read it too.
const saved = `{"khipu":{"title":"Test","is_invented":false,"main_cord_color":"white","note":"",`
  + `"cords":[{"depth":0,"observed":{"color":"red","clusters":[`
  + `{"knots":[{"long":4},"figure_eight"],"is_doubtful":false},{"knots":[],"is_doubtful":true},`
  + `{"knots":["single"],"is_doubtful":false}],`
  + `"is_broken":true,"is_unreadable":false,"is_doubtful":true,"note":" ñawpa \"x\"\n"},`
  + `"overrule":{"number":"0105"}}]}}`

test "the file keeps what was seen apart from the researcher's reading" {
  var khipu = Khipu.new()
  (khipu.title, khipu.main_cord_color) = ("Test", "white")
  khipu.observe(khipu.add_pendant(), Observation {
    color: "red",
    clusters: [
      Cluster { knots: [:long(4), :figure_eight] },
      Cluster { is_doubtful: true },
      Cluster { knots: [:single] },
    ],
    is_broken: true,
    is_doubtful: true,
    note: " ñawpa \"x\"\n",
  })

  khipu.overrule(0, :number("0105"))
  expect encode(khipu) == json.pretty(saved) + "\n"
  expect decode(saved) == khipu
}

test "a file that isn't a whole khipu is refused" {
  damaged = each(
    "",
    "\{}",
    saved[..saved.size - 9],
    saved.replace(`"depth":0`, `"depth":1`),
    saved.replace(`"long":4`, `"long":1`),
    saved.replace(`"0105"`, `"-5"`),
    saved.replace(`"is_broken"`, `"is_borken"`),
    saved.replace(`"is_unreadable":false`, `"is_broken":false`),
  )
  expect decode(damaged) fails json.Error { .. }
}
