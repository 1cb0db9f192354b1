// Proves that the terms which are shown for a match make a true sum.
part of search

spec fn is_current(term: Term, khipu: Khipu) -> Bool {
  term.cord < khipu.cords.size and reading.value(khipu.cords[term.cord].value) == term.value
}

// Each term has its cord's value, they add up, and the sum isn't trivial.
spec fn adds_up(total: Term, addends: [Term], khipu: Khipu) -> Bool {
  is_current(total, khipu)
    and (every term in addends { is_current(term, khipu) })
    and total.value.value() == addends.sum(term => term.value.value())
    and addends.size >= 2
    and addends[0].value.value() > 0
    and addends[addends.size - 1].value.value() > 0
}

// The addends are a run of the total's neighbors, with none repeated and none left out.
spec fn is_whole_run(total: Term, addends: [Term], khipu: Khipu) -> Bool {
  not addends.is_empty()
    and (every at in 1..addends.size { addends[at - 1].cord < addends[at].cord })
    and every at in addends[0].cord..=addends[addends.size - 1].cord {
      addends.any(term => term.cord == at)
        == (at != total.cord and are_neighbors(khipu, total.cord, at))
    }
}

// The terms that the researcher is shown are judged here by the khipu alone.
pub proof fn terms_make_a_true_sum(found: Match, khipu: Khipu, total: Term, addends: List<Term>) {
  require is_sound(found, khipu)
  require found.total() returns _, total == found.total()
  require found.addends() returns _, addends == found.addends()
  claim adds_up(total, addends, khipu)
  claim is_whole_run(total, addends, khipu)

  spec cords = found.row.cords
  spec sum = found.sum
  prove addends[0].cord == cords[sum.first] and addends[addends.size - 1].cord == cords[sum.last]
  prove every at in sum.first..=sum.last {
    at == sum.cord
      or addends[at - sum.first - if sum.first <= sum.cord < at { 1 } else { 0 }].cord == cords[at]
  }

  prove every at in cords[sum.first]..=cords[sum.last] {
    are_neighbors(khipu, total.cord, at) == cords.has(at)
  }
}

spec fn is_in_row(found: Match) -> Bool {
  found.sum.first <= found.sum.last < found.row.values.size
}

// The terms are the cords of the run before `end`, apart from the match's own.
spec fn lists_run(terms: [Term], found: Match, end: Int) -> Bool {
  (row, sum) = (found.row.value, found.sum)
  has_own = sum.first <= sum.cord < end
  sum.first <= end <= row.values.size
    and terms.size == end - sum.first - (if has_own { 1 } else { 0 })
    and terms.sum(term => term.value.value())
      == row.values[sum.first..end].sum(value => sums.amount(value))
        - (if has_own { sums.amount(row.values[sum.cord]) } else { 0 })
    and every index, term in terms {
      at = sum.first + index + if sum.first <= sum.cord <= sum.first + index { 1 } else { 0 }
      row.cords.get(at) == term.cord and row.values[at] == term.value
    }
}
