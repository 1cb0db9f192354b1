// Makes khipus for tests.
import ./khipu { Cluster, Khipu, Knot, Observation }

// Ties a number in the conventional way.
fn knotted(digits: Str) -> List<Cluster> {
  var clusters = List<Cluster>()
  for byte in digits.bytes.reversed() {
    count = Int(byte - '0')
    knots: List<Knot> = match count {
      1 if clusters.is_empty() => [:figure_eight]
      2..=9 if clusters.is_empty() => [:long(count)]
      else => List.filled(count, Knot.single)
    }

    clusters.push(Cluster { knots })
  }

  clusters
}

// Each word is a cord's value, after a > for each level below the pendants. An x after it marks the
// cord as broken, and a ? as doubtful. So "50 >20x 7" is two pendants and a broken subsidiary.
pub fn sketch(text: Str) -> Khipu {
  var khipu = Khipu.new(), path = List<Size>()
  for word in text.words() {
    path.truncate(word.count(">"))
    at = if path.last() is some(parent) {
      khipu.add_cord(:below, parent)
    } else {
      khipu.add_pendant()
    }

    path.push(at)
    khipu.observe(at, Observation {
      clusters: knotted(word.replace(">", "").replace("x", "").replace("?", "")),
      is_broken: word.contains("x"),
      is_doubtful: word.contains("?"),
    })
  }

  khipu
}
