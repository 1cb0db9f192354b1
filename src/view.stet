// Lays out the screen: a title, the picture, a panel for details or a question, and hints.
import extra/term_ui as ui
import ./app { App }
import ./details
import ./findings_view
import ./footer
import ./help
import ./keys
import ./picture
import ./questions
import ./title_bar
import ./verdicts_view

// This runs again after every key or timer, so change the state only inside a handler.
pub fn show(edit app: App) {
  claim if old app.desk.khipu.is_invented { title_bar.invented_label called }

  // No key edits the khipu while a match's terms or the help are shown.
  claim if old app.mode is :listing_terms | :help { app.desk.khipu == old app.desk.khipu }

  // While sums are being judged, no key changes anything in it but the verdicts.
  claim if old is_judging(app) {
    keys.has_same_record(app.desk.khipu.value, old app.desk.khipu.value)
  }

  // No key leads to transcribing with a match still open, which the claim above would miss.
  claim if old app.is_consistent() { app.is_consistent() }

  ui.intercept_keys(_ => {
    app.notice.clear()
    false
  })

  title_bar.show(app)
  if app.mode is not :listing_terms | :listing_verdicts(_) | :help {
    ui.canvas((edit frame) => picture.draw(edit frame, app.desk, app.palette))
  }

  match app.mode {
    :transcribing => {
      details.show(app.desk)
      footer.show(app, keys.transcribing_hints)
      keys.while_transcribing(edit app)
    }
    :viewing_match => {
      findings_view.summary(app.desk)
      footer.show(app, keys.match_hints)
      keys.on_match(edit app)
    }
    :choosing_turns => questions.choose_turns(edit app)
    :choosing_color(field) => questions.choose_color(edit app, field)
    :typing(field) => questions.type_in(edit app, field)
    :listing_terms => {
      findings_view.every_term(app.desk)
      footer.hints(keys.page_hints)
      keys.on_page(edit app)
    }
    :listing_verdicts(chosen) => {
      verdict = verdicts_view.show(edit app, chosen)
      footer.show(app, keys.list_hints)
      keys.in_list(edit app, chosen, verdict)
    }
    :help => {
      help.show()
      footer.hints(keys.page_hints)
      keys.on_page(edit app)
    }
  }
}

spec fn is_judging(app: App) -> Bool {
  app.mode is :viewing_match | :typing(:comment) | :listing_verdicts(_)
}
