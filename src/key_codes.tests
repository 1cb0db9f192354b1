// What a terminal sends for the keys that tests press. Enter, Ctrl-J and Tab are just written as
// "\r", "\n" and "\t".
pub const up = "\x1b[A"
pub const down = "\x1b[B"
pub const right = "\x1b[C"
pub const left = "\x1b[D"
pub const home = "\x1b[H"
pub const end = "\x1b[F"
pub const page_up = "\x1b[5~"
pub const page_down = "\x1b[6~"
pub const shift_tab = "\x1b[Z"
pub const escape = "\x1b"
pub const backspace = "\x7f"
pub const ctrl_c = "\x03"
pub const ctrl_h = "\x08"
pub const clear_line = "\x15"  // Ctrl-U

pub fn pasted(text: Str) -> Text { "\x1b[200~{text}\x1b[201~" }
