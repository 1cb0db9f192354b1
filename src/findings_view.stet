// Shows one match at a time, with its arithmetic and its verdict.
import extra/term_ui as ui
import extra/tui { Style }
import ./desk { Desk, Findings }
import ./khipu { Khipu }
import ./panel
import ./search { Match, Term }
import ./wording

// The panel grows by up to this many rows for a comment.
const max_comment_rows = 3

// The match that's open, and what has been said about it.
data OpenMatch { found: Match, heading: Text, comment: Text? }

fn OpenMatch.new(desk: Desk) -> OpenMatch {
  findings = desk.findings else panic("a match is open")
  verdict = desk.shown_verdict().map(index => desk.khipu.verdicts[index])
  OpenMatch {
    found: findings.current(),
    heading: heading_for(findings, verdict?.decision.name else "unjudged"),
    comment: if verdict is some(given) { wording.comment(given.value) } else { none },
  }
}

pub fn summary(desk: Desk) {
  OpenMatch { found, heading, comment } = OpenMatch(desk)
  (khipu, labels) = (desk.khipu.value, desk.khipu.labels())
  room: ui.Length = if comment is none {
    :fixed(panel.rows)
  } else {
    :at_most(panel.rows + max_comment_rows)
  }

  ui.panel(heading, height: room, () => ui.with_size(height: :fit, (columns, _) => {
    ui.label(equation(found, columns, term => copy labels[term.cord]))
    ui.label(equation(found, columns, term => "{term.value}"), style: Style { bold: true })
    ui.label(caution(khipu, found, labels), style: Style { color: :yellow })
    if comment is some(text) { ui.text(text) }
  }))
}

fn heading_for(findings: Findings, decision: Str) -> Text {
  scope = match findings.reach {
    :beside => "runs beside their cords"
    :anywhere => "runs anywhere in the row"
  }

  "Possible sum {findings.index + 1} of {findings.matches.size} · {decision} · {scope}"
}

// An equation that's too long leaves out whole terms and says how many, so it never looks complete.
fn equation(found: Match, columns: Size, name: fn(Term) -> Text) -> Text {
  names = found.addends().map(term => name(term))
  var text = "{name(found.total())} = "
  whole = text + names.join(" + ")
  if whole.size <= columns { return whole }

  var shown = 0
  while text.size + names[shown].size + " + ({names.size} more terms)".size <= columns {
    text.add("{names[shown]} + ")
    shown += 1
  }

  text + "({(names.size - shown).with_noun("more term", "more terms")})"
}

fn caution(khipu: Khipu, found: Match, labels: [Text]) -> Text {
  match wording.weak_cords(khipu, found, labels) {
    none => "The sum is exact, but it may be a coincidence."
    some(cords) => "It may be a coincidence, and rests on {cords}."
  }
}

// Lists a match of any length, as a column to add up, and then its whole comment.
pub fn every_term(desk: Desk) {
  OpenMatch { found, heading, comment } = OpenMatch(desk)
  (khipu, labels) = (desk.khipu.value, desk.khipu.labels())
  terms = found.addends() + [found.total()]
  width = "{found.total().value}".size
  count = terms.size + if comment is none { 0 } else { 1 }
  ui.panel(heading, height: :fill, () => ui.scroll_list("terms", count, at => {
    if at == terms.size and comment is some(text) { return ui.text(text) }
    term = terms[at]
    caveats = wording.caveat_words(khipu.cords[term.cord].value)
    sign = if at == 0 { " " } else if at == terms.size - 1 { "=" } else { "+" }
    ui.label("{sign} {"{term.value}".pad_start(width)}  {labels[term.cord]}  {caveats}")
  }))
}
