// What a terminal sends for each key. A test writes Enter as "\r".

pub const backspace = "\x7f"
pub const down = "\x1b[B"
pub const page_down = "\x1b[6~"
pub const page_up = "\x1b[5~"
pub const tab = "\t"
pub const up = "\x1b[A"

// This has to come last among the keys that are sent together, or it's read as Alt with the next.
pub const escape = "\x1b"

pub const clear = "\x15"      // Ctrl-U, which empties the text
pub const interrupt = "\x03"  // Ctrl-C
pub const put_back = "\x12"   // Ctrl-R
pub const quit = "\x11"       // Ctrl-Q
pub const redraw = "\x0c"     // Ctrl-L
pub const take_out = "\x18"   // Ctrl-X
pub const undo = "\x1a"       // Ctrl-Z
pub const write = "\x13"      // Ctrl-S

// The mouse, over the list of ports. The screen's top row is 1.
pub const wheel_down = "\x1b[<65;5;5M"

pub fn click(row: Int) -> Text { "\x1b[<0;5;{row}M" }
