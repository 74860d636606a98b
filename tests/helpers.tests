// Rows are written as text, with a | between them. A dot is the filler, a digit is an item of that
// many columns, and a letter is an item of one.
import ragged { Edit, Editor, Position, Rect, Straddle, Strip }

pub fn width_of(item: u8) -> Size {
  if item is '0'..='9' { item - '0' } else { 1 }
}

pub fn editor(straddle: Straddle = :include) -> Editor<u8> {
  Editor<u8>.new('.', width_of, straddle) catch _ { panic("a dot is one column wide") }
}

pub fn parse(text: Str) -> List<List<u8>> { text.split('|').map(row => copy row.bytes) }

pub fn show(rows: [List<u8>]) -> Text { rows.map(row => row.utf8_lossy()).join("|") }

pub fn strip(offset: Int, text: Str) -> Strip<u8> { Strip { offset, items: copy text.bytes } }

pub fn at(row: Size, column: Size) -> Position { Position { row, column } }

pub const largest = 1 << 56

// These columns of every row.
pub fn columns(left: Size, width: Size) -> Rect { Rect { top: 0, left, height: largest, width } }

pub fn undone(take rows: List<List<u8>>, inverse: Edit<u8>) -> Text {
  _ = inverse.apply(edit rows)
  show(rows)
}
