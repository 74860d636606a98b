// Rows are written as text, with a | between them. A dot is the filler, a digit is an item of that
// many columns, and a letter is an item of one. Where wide items have to be told apart, they're 日,
// 本 and 語, which are two columns wide.
import ragged { Block, Edit, Editor, Position, Rect, Straddle, Strip }

pub fn width_of(item: Char) -> Size {
  if item is '日' | '本' | '語' { return 2 }
  item.to_digit(10) else 1
}

pub fn editor(straddle: Straddle = :include) -> Editor<Char> {
  Editor<Char>.new('.', width_of, straddle) catch _ { panic("a dot is one column wide") }
}

pub fn parse(text: Str) -> List<List<Char>> { text.split('|').map(row => row.char_list()) }

pub fn show(rows: [List<Char>]) -> Text {
  rows.map(row => row.map(item => "{item}").join("")).join("|")
}

pub fn block(text: Str) -> Block<Char> { editor().block_of(parse(text)) }

pub fn strip(offset: Int, text: Str) -> Strip<Char> { Strip { offset, items: text.char_list() } }

pub fn at(row: Size, column: Size) -> Position { Position { row, column } }

pub fn rect(top: Size, left: Size, height: Size, width: Size) -> Rect {
  Rect { top, left, height, width }
}

pub const largest = 1 << 56

// These columns of every row.
pub fn columns(left: Size, width: Size) -> Rect { Rect { top: 0, left, height: largest, width } }

pub fn undone(take rows: List<List<Char>>, inverse: Edit<Char>) -> Text {
  _ = inverse.apply(edit rows)
  show(rows)
}
