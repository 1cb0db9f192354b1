// The panel below the picture, which has a cord's details, a match or a question.
import extra/term_ui as ui

// It keeps one height, so that the picture doesn't jump when a question is asked.
pub const rows = 5

pub fn show(heading: Str, contents: fn()) { ui.panel(heading, height: :fixed(rows), contents) }
