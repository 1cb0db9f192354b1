// Sorts the verdicts into those that stand and those that have lapsed. Like a reading, that's
// worked out when it's needed, and never stored.
import ./khipu { Khipu }
import ./reading
import ./search { Match }
import ./verdict { SumCords }

pub table Lapse | reason: Str {
  cord_removed  | "a cord was removed"
  cord_unknown  | "a cord is unknown"
  not_a_sum     | "no longer a sum"
}

// In both, `index` says which of the khipu's verdicts this is.
pub data Standing { index: Size, found: Match }
pub data Lapsed { index: Size, lapse: Lapse }

// `standing` is in the order of a search, and `lapsed` in the order that they were judged.
pub data Review { standing: List<Standing> = [], lapsed: List<Lapsed> = [] }

// A search anywhere in the row would find this match, and it's on the verdict's very cords.
pub spec fn stands_as(khipu: Khipu, index: Int, found: Match) -> Bool {
  0 <= index < khipu.verdicts.size
    and search.is_wanted(found, khipu, :anywhere)
    and search.is_on(found, khipu.verdicts[index].cords)
}

spec fn is_unknown_at(khipu: Khipu, place: Size?) -> Bool {
  place is some(at) and at < khipu.cords.size and reading.value(khipu.cords[at].value) is none
}

spec fn first_reason(khipu: Khipu, cords: SumCords) -> Lapse {
  if cords.total is none or cords.run.has(none) {
    :cord_removed
  } else if is_unknown_at(khipu, cords.total)
      or any place in cords.run { is_unknown_at(khipu, place) } {
    :cord_unknown
  } else {
    :not_a_sum
  }
}

spec fn has_lapsed(khipu: Khipu, entry: Lapsed) -> Bool {
  entry.index < khipu.verdicts.size
    and entry.lapse == first_reason(khipu, khipu.verdicts[entry.index].cords)
    and every found: Match { not stands_as(khipu, entry.index, found) }
}

pub fn of(khipu: Khipu) -> Review {
  claim every entry in result.standing { stands_as(khipu, entry.index, entry.found) }
  claim every entry in result.lapsed { has_lapsed(khipu, entry) }

  // Every verdict is listed, and only once.
  claim result.standing.size + result.lapsed.size == khipu.verdicts.size
  claim every index in 0..khipu.verdicts.size {
    result.standing.any(entry => entry.index == index)
      or result.lapsed.any(entry => entry.index == index)
  }

  // No verdict stands on a cord that's gone or unknown.
  claim every entry in result.standing {
    first_reason(khipu, khipu.verdicts[entry.index].cords) is :not_a_sum
  }

  answers = search.find_judged(khipu)
  is_unknown = khipu.cords.map(cord => reading.value(cord.value) is none)
  var review = Review {}
  for index, given in khipu.verdicts {
    invariant every done in 0..index {
      review.standing.any(entry => entry.index == done)
        or review.lapsed.any(entry => entry.index == done)
    }

    if answers[index] is some(found) {
      review.standing.push(Standing { index, found })
    } else {
      review.lapsed.push(Lapsed { index, lapse: lapse_of(given.cords, is_unknown) })
    }
  }

  review.standing.sort_by(entry => entry.found.order())
  review
}

fn lapse_of(cords: SumCords, is_unknown: [Bool]) -> Lapse {
  if cords.has_removed() { return :cord_removed }
  has_unknown = (cords.total is some(total) and is_unknown[total])
    or cords.run.any(place => place is some(at) and is_unknown[at])
  if has_unknown { :cord_unknown } else { :not_a_sum }
}
