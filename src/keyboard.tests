// What a terminal sends for each key that the tests press. Enter is "\r", and Tab is "\t".

pub fn ctrl(letter: u8) -> Text { "{Char(letter - 'a' + 1)}" }

pub const escape = "\x1b"
pub const backspace = "\x7f"
pub const delete_key = "\x1b[3~"
pub const f1 = "\x1bOP"
pub const page_up = "\x1b[5~"
pub const page_down = "\x1b[6~"

pub const up = "\x1b[A"
pub const down = "\x1b[B"
pub const right = "\x1b[C"
pub const left = "\x1b[D"
pub const end_key = "\x1b[F"
pub const home = "\x1b[H"

pub table Modifier | code: Int {
  plain            | 1
  shift            | 2
  alt              | 3
  ctrl             | 5
}

// The key has to be an arrow, Home or End.
pub fn holding(modifier: Modifier, key: Str) -> Text {
  "\x1b[1;{modifier.code}{key.trim_prefix("\x1b[")}"
}

// The terminal marks text that comes from another program.
pub fn pasted(text: Str) -> Text { "\x1b[200~{text}\x1b[201~" }
