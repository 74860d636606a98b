// The operations on rectangles.

import ./blocks { Block, Rect, Strip }
import ./columns { Span, Straddle }

// Says how to measure and pad rows. The rows stay with the caller, so one editor serves many.
pub type Editor<T: Owned + Copy + Equal> {
  pub readonly filler: T,
  pub straddle: Straddle,
  width_of: fn(T) -> Size,
}

// A filler of any other width couldn't pad a row to every column.
pub data FillerNotOneColumn { width: Size }

FillerNotOneColumn is Shown {
  fn text(self) -> Text { "the filler has to be 1 column wide, but it's {@width}" }
}

pub fn Editor.new(take filler: T, take width_of: fn(T) -> Size, straddle: Straddle) -> Editor<T>
    fails FillerNotOneColumn {
  width = width_of(filler)
  if width != 1 { fail FillerNotOneColumn { width } }
  Editor { filler, straddle, width_of }
}

// The number of columns that the items take up.
pub fn Editor.width(self, items: [T]) -> Int { items.sum(item => Int(@width_of(item))) }

// Returns what's in the area, and changes nothing.
pub fn Editor.copy_block(self, rows: [List<T>], area: Rect) -> Block<T> {
  var strips = List<Strip<T>>()
  for index in area.top..min(area.bottom(), rows.size) {
    row = rows[index]
    strips.push(strip_of(row, @select(row, area.left, area.right()), area.left))
  }

  Block { width: area.width, height: area.height, strips }
}

fn Editor.select(self, row: [T], left: Int, right: Int) -> Span {
  columns.select(row, left, right, @straddle, item => @width_of(item))
}

// The span's items, as a row of a block whose left edge is at `left`.
fn strip_of<T: Owned + Copy + Equal>(row: [T], span: Span, left: Int) -> Strip<T> {
  if span.start.index == span.end.index { return Strip {} }
  Strip { offset: span.start.column - left, items: copy row[span.start.index..span.end.index] }
}
