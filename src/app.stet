// The state of the interface: the desk, and what the user is being asked or told.
import ./desk { Desk, Edit }
import ./field { Field }
import ./khipu { Khipu }
import ./palette { Palette }
import ./reading
import ./search
import ./sums { Reach }
import ./verdict { Decision, SumCords }
import ./wording

pub type Mode =
  | transcribing
  | viewing_match
  | choosing_turns
  | choosing_color(Field)
  | typing(Field)
  | listing_terms
  | listing_verdicts(chosen: Size)
  | help

pub type SaveStatus = no_file | saving | saved | failed(Text)

// `draft` is the text that's being typed, and `notice` is shown until the next key. The view
// can't reach files, so it sets `wants_report`, and main writes the report.
pub data App {
  desk: Desk,
  mode: Mode = :transcribing,
  draft: Text = "",
  notice: Text = "",
  save_status: SaveStatus = :no_file,
  wants_report: Bool = false,
  palette: Palette = Palette {},
}

// A match is open while it's viewed, and never while cords are transcribed.
pub spec fn App.is_consistent(self) -> Bool {
  match @mode {
    :transcribing => @desk.findings is none
    :viewing_match => @desk.findings is not none
    else => true
  }
}

pub fn App.new(take khipu: Khipu) -> App {
  claim result.is_consistent()

  App { desk: Desk.new(khipu) }
}

// Leaves a question, a page or the list, for the match if one is open.
pub fn App.go_back(edit self) {
  @mode = if @desk.findings is none { :transcribing } else { :viewing_match }
}

// Makes the edit, or says why it can't. Either way, any question has been answered.
pub fn App.apply(edit self, change: Edit) {
  @desk.apply(change) catch refusal { @notice = refusal.message }
  @go_back()
}

pub fn App.remove_cord(edit self) {
  before = @desk.khipu.cords.size
  @apply(:remove_cord)
  removed = before - @desk.khipu.cords.size
  if removed > 0 {
    @notice = "Removed {removed.with_noun("cord", "cords")}. Press u to undo."
  }
}

// The verdicts differ in more than where their cords hang.
spec fn is_rejudged(was: Khipu, now: Khipu) -> Bool {
  was.verdicts.size != now.verdicts.size or any at, given in was.verdicts {
    given.decision != now.verdicts[at].decision or given.comment != now.verdicts[at].comment
  }
}

pub fn App.undo(edit self) {
  // No verdict or comment comes or goes without a notice.
  claim if is_rejudged(old @desk.khipu.value, @desk.khipu.value) { not @notice.is_empty() }

  later = @desk.khipu
  @desk.undo() catch refusal {
    @notice = refusal.message
    return
  }

  @announce(judgment_between(@desk.khipu.value, later.value), "undone")
}

pub fn App.redo(edit self) {
  claim if is_rejudged(old @desk.khipu.value, @desk.khipu.value) { not @notice.is_empty() }

  earlier = @desk.khipu
  @desk.redo() catch refusal {
    @notice = refusal.message
    return
  }

  @announce(judgment_between(earlier.value, @desk.khipu.value), "redone")
}

// One step of the history that judged a sum.
data JudgedStep { kind: JudgmentKind, cords: SumCords }
type JudgmentKind = verdict | comment | forgetting

// Takes two versions that are one step apart. Other edits may move a verdict's cords, but they
// leave its decision, its comment and its place in the list.
fn judgment_between(earlier: Khipu, later: Khipu) -> JudgedStep? {
  claim (result is not none) == is_rejudged(earlier, later)

  (was, now) = (earlier.verdicts, later.verdicts)
  if now.size > was.size {
    return JudgedStep { kind: :verdict, cords: now[was.size].cords }
  }

  if now.size < was.size {
    var at = 0
    while at < now.size and now[at] == was[at] { at += 1 }
    return JudgedStep { kind: :forgetting, cords: was[at].cords }
  }

  for at, given in was {
    if given.decision != now[at].decision {
      return JudgedStep { kind: :verdict, cords: given.cords }
    }

    if given.comment != now[at].comment { return JudgedStep { kind: :comment, cords: given.cords } }
  }

  none
}

// The picture doesn't show verdicts. The sum comes last, since a long notice loses its end.
fn App.announce(edit self, step: JudgedStep?, done: Str) {
  judged = step else return
  sum = wording.labeled_sum(judged.cords, @desk.khipu.labels())
  @notice = "A {judged.kind.name} was {done}: {sum}"
}

pub fn App.find_sums(edit self, reach: Reach) {
  @desk.find_sums(reach)
  @go_back()
  if @desk.findings is not none { return }

  @notice = match reach {
    :beside => "No sums beside their cords. F looks farther."
    :anywhere => "No sums were found."
  }

  unknown = @desk.khipu.cords.count(cord => reading.value(cord.value) is none)
  if unknown > 0 {
    @notice.add(" Left out: {unknown.with_noun("unknown cord", "unknown cords")}.")
  }
}

pub fn App.close_match(edit self) {
  @desk.close_findings()
  @mode = :transcribing
}

pub fn App.judge_match(edit self, decision: Decision) {
  // The verdict goes on the very cords of the match that's shown.
  claim if old @desk.findings is some(shown) {
    @desk.khipu.verdicts.any(given => {
      given.decision == decision and search.is_on(shown.current(), given.cords)
    })
  }

  findings = @desk.findings else panic("a match is open")
  @apply(:judgment(:decide(findings.current().cords(), decision)))
}

pub fn App.comment_on_match(edit self) {
  if @desk.shown_verdict() is none {
    @notice = desk.Refusal.no_verdict.message
  } else {
    @ask(:typing(:comment))
  }
}

pub fn App.forget_match(edit self) {
  if @desk.shown_verdict() is some(index) {
    @apply(:judgment(:forget(index)))
  } else {
    @notice = desk.Refusal.no_verdict.message
  }
}

pub fn App.step_to_unjudged(edit self) {
  if not @desk.step_to_unjudged() { @notice = "These sums are all judged." }
}

// Asks a question about the cord at the cursor, if there is one.
pub fn App.ask_about_cord(edit self, take mode: Mode) {
  if @desk.khipu.cords.is_empty() { @notice = desk.Refusal.no_cord.message } else { @ask(mode) }
}

pub fn App.ask(edit self, take mode: Mode) {
  if mode is :typing(field) { @start_typing(field, field.current(@desk)) } else { @mode = mode }
}

pub fn App.start_typing(edit self, field: Field, take draft: Text) {
  (@mode, @draft) = (:typing(field), draft)
}

// An answer that doesn't suit the field is left on the screen, to be corrected.
pub fn App.answer(edit self, field: Field, text: Str) {
  if field.to_edit(@desk, text) is some(change) {
    @apply(change)
  } else {
    @notice = "That can't be used here. Correct it, or press Esc."
  }
}
