// The operations on rectangles.

import ./blocks { Block, Rect, Strip }
import ./columns { Span, Straddle }
import ./edits { Edit, Splice }
import ./layout

// Says how to measure and pad rows. The rows stay with the caller, so one editor serves many.
pub type Editor<T: Owned + Copy + Equal> {
  pub readonly filler: T,
  pub straddle: Straddle,
  width_of: fn(T) -> Size,
}

// What an operation took out of the rows, and the edit that undoes the operation.
pub data Change<T: Owned + Copy + Equal> { removed: Block<T>, inverse: Edit<T> }

// A filler of any other width couldn't pad a row to every column.
pub data FillerNotOneColumn { width: Size }

FillerNotOneColumn is Shown {
  fn text(self) -> Text { "the filler has to be 1 column wide, but it's {@width}" }
}

pub fn Editor.new(take filler: T, take width_of: fn(T) -> Size, straddle: Straddle) -> Editor<T>
    fails FillerNotOneColumn {
  width = width_of(filler)
  if width != 1 { fail FillerNotOneColumn { width } }
  Editor { filler, straddle, width_of }
}

// The number of columns that the items take up.
pub fn Editor.width(self, items: [T]) -> Int { items.sum(item => Int(@width_of(item))) }

// Returns what's in the area, and changes nothing.
pub fn Editor.copy_block(self, rows: [List<T>], area: Rect) -> Block<T> {
  var strips = List<Strip<T>>()
  for index in area.top..min(area.bottom(), rows.size) {
    row = rows[index]
    strips.push(strip_of(row, @select(row, area.left, area.right()), area.left))
  }

  Block { width: area.width, height: area.height, strips }
}

// Removes what's in the area, and moves what's to its right left by the area's width, or as far as
// an excluded item allows.
pub fn Editor.cut(self, edit rows: List<List<T>>, area: Rect) -> Change<T> {
  @remove(edit rows, area, shift: -area.width)
}

// Removes what's in the area, and leaves the rest of the content in its columns.
pub fn Editor.erase(self, edit rows: List<List<T>>, area: Rect) -> Change<T> {
  @remove(edit rows, area, shift: 0)
}

fn Editor.remove(self, edit rows: List<List<T>>, area: Rect, shift: Int) -> Change<T> {
  var strips = List<Strip<T>>(), splices = Map<Size, Splice<T>>()
  for index in area.top..min(area.bottom(), rows.size) {
    row = rows[index]
    span = @select(row, area.left, area.right())
    strips.push(strip_of(row, span, area.left))
    splices[index] = layout.replace_span(row, span, [], shift, @filler)
  }

  removed = Block { width: area.width, height: area.height, strips }
  Change { removed, inverse: edits.commit(edit rows, splices) }
}

fn Editor.select(self, row: [T], left: Int, right: Int) -> Span {
  columns.select(row, left, right, @straddle, item => @width_of(item))
}

// The span's items, as a row of a block whose left edge is at `left`.
fn strip_of<T: Owned + Copy + Equal>(row: [T], span: Span, left: Int) -> Strip<T> {
  if span.start.index == span.end.index { return Strip {} }
  Strip { offset: span.start.column - left, items: copy row[span.start.index..span.end.index] }
}
