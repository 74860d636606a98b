// The operations on rectangles.

part swaps, rules, swap_rules, proofs/conservation, proofs/landing, proofs/swapping

import ./blocks { Block, Position, Rect, Strip, width_to_end }
import ./columns { Boundary, ColumnRange, Range, Ruler, Span, Straddle, without }
import ./edits { Edit, RowIndex, Splice, planned_row, row_at }
import ./grids { Arrival, Grid, Paste }
import ./layout { AimedSpan, Piece, Room }
import ./proofs/padding { is_padded }

// Says how to measure and pad rows. The rows stay with the caller, so one editor serves many.
pub type Editor<T: Owned + Copy + Equal> {
  pub readonly filler: T,
  pub straddle: Straddle,
  ruler: Ruler<T>,
}
  claim @ruler.width(@filler) == 1
  // Padding is never taken for content, as a NaN would be.
  claim @filler == @filler

// What an operation took out of the rows, and the edit that undoes the operation.
pub data Change<T: Owned + Copy + Equal> { removed: Block<T>, inverse: Edit<T> }

// A filler of any other width couldn't pad a row to every column.
pub data FillerNotOneColumn { width: Size }

FillerNotOneColumn is Shown {
  fn text(self) -> Text { "the filler has to be 1 column wide, but it's {@width}" }
}

// Filler is recognized by `==`, so one that holds a NaN would count as content.
pub data FillerNotEqualToItself {}

FillerNotEqualToItself is Shown {
  fn text(self) -> Text { "the filler has to equal itself, so it can't hold a NaN" }
}

pub fn Editor.new(take filler: T, take width_of: fn(T) -> Size, straddle: Straddle) -> Editor<T>
    fails FillerNotOneColumn | FillerNotEqualToItself {
  width = width_of(filler)
  if width != 1 { fail FillerNotOneColumn { width } }
  if filler != filler { fail FillerNotEqualToItself {} }
  Editor { filler, straddle, ruler: Ruler { width_of } }
}

fn Editor.grid(self) -> Grid<T> { Grid { ruler: @ruler, filler: @filler } }

// The number of columns that the items take up.
pub fn Editor.width(self, items: [T]) -> Int { items.sum(item => Int(@ruler.width_of(item))) }

// Makes a block of these rows, lined up on the left, that's as wide as the widest.
pub fn Editor.block_of(self, rows: [List<T>]) -> Block<T> {
  claim result.height == rows.size and result.strips.size == rows.size
  claim every down, strip in result.strips { strip.items == rows[down] and strip.offset == 0 }
  claim rows.all(row => @ruler.column_of(row, row.size) <= result.width)
  claim result.width == 0 or rows.any(row => @ruler.column_of(row, row.size) == result.width)

  width = rows.map(row => @width(row)).max() else 0
  Block { width, height: rows.size, strips: rows.map(row => Strip<T> { items: row }) }
}

// Returns what's in the area, and changes nothing.
pub fn Editor.copy_block(self, rows: [List<T>], area: Rect) -> Block<T> {
  claim @is_copy(result, rows, area)

  var strips = List<Strip<T>>()
  for index in area.top..min(area.bottom(), rows.size) {
    row = rows[index]
    strips.push(strip_of(row, @select(row, area.left, area.right()), area.left))
  }

  Block { width: area.width, height: area.height, strips }
}

// Removes what's in the area, and moves what's to its right left by the area's width. Content whose
// new column is taken goes in the first free one, and filler whose new column is taken is used up.
pub fn Editor.cut(self, edit rows: List<List<T>>, area: Rect) -> Change<T> {
  claim result.inverse.turns(rows, old rows)
  claim edits.adds_only_needed_rows(old rows, rows)
  claim @wrote_no_loose_filler(rows, result.inverse)
  claim @is_copy(result.removed, old rows, area)
  claim every index: RowIndex { @is_cleared(row_at(rows, index), old rows, index, area) }
  claim every index: RowIndex {
    @is_closed_up(row_at(rows, index), old rows, index, area, area.width)
  }

  (removed, splices) = @plan_removal(rows, area, distance: area.width)
  Change { removed, inverse: edits.commit(edit rows, splices) }
}

// Removes what's in the area, and leaves the rest of the content in its columns.
pub fn Editor.erase(self, edit rows: List<List<T>>, area: Rect) -> Change<T> {
  claim result.inverse.turns(rows, old rows)
  claim edits.adds_only_needed_rows(old rows, rows)
  claim @wrote_no_loose_filler(rows, result.inverse)
  claim @is_copy(result.removed, old rows, area)
  claim every index: RowIndex { @is_cleared(row_at(rows, index), old rows, index, area) }
  claim every index: RowIndex { @is_closed_up(row_at(rows, index), old rows, index, area, 0) }

  (removed, splices) = @plan_removal(rows, area, distance: 0)
  Change { removed, inverse: edits.commit(edit rows, splices) }
}

// Opens a gap that's wide enough for the block and anything that hangs over its edges, and puts the
// block there. An item that straddles the column moves right if it's included, and stays if it's
// excluded. Nothing is removed, so this returns just the inverse.
pub fn Editor.insert(self, edit rows: List<List<T>>, at: Position, block: Block<T>) -> Edit<T> {
  claim result.turns(rows, old rows)
  claim edits.adds_only_needed_rows(old rows, rows)
  claim @wrote_no_loose_filler(rows, result)
  claim every index: RowIndex {
    @is_inserted(row_at(rows, index), old rows, index, at, block)
  }

  (first_offset, end_offset) = @extent(block)
  var splices = Map<RowIndex, Splice<T>>()
  for index in at.row..paste_bottom(rows.size, at.row, block) {
    invariant @plans_no_loose_filler(rows, splices)
    invariant every other: RowIndex {
      if other < index {
        @is_inserted(planned_row(rows, splices, other), rows, other, at, block)
      } else {
        not splices.has(other)
      }
    }

    row = row_at(rows, index)
    (boundary, left) = @ruler.insertion_point(row, at.column, @straddle)
    piece = @trimmed_piece(block, index - at.row, left - first_offset)
    splices[index] = layout.open_up(row, boundary, piece, end_offset - first_offset, @filler)
    proof {
      (head, tail) = (row[..boundary.index], row[boundary.index..])
      padding.padded_between(head, piece.items, @pasted(block, index - at.row), tail, @filler)
    }
  }

  edits.commit(edit rows, splices)
}

// Replaces what's under the block, even where the block is blank, and under any item that hangs
// over its edges. Other content keeps its columns, unless an excluded item leaves too little room.
// Then it's pushed only as far as it must be, and uses up the filler that it lands on.
pub fn Editor.overwrite(
  self,
  edit rows: List<List<T>>,
  at: Position,
  block: Block<T>,
) -> Change<T> {
  claim result.inverse.turns(rows, old rows)
  claim edits.adds_only_needed_rows(old rows, rows)
  claim @wrote_no_loose_filler(rows, result.inverse)
  claim @is_under(result.removed, old rows, at, block)
  claim every index: RowIndex {
    @is_overwritten(row_at(rows, index), old rows, index, at, block)
  }

  claim every index: RowIndex { @is_placed(row_at(rows, index), old rows, index, at, block) } by {
    @nothing_lands(at.column, block, index - at.row, none)
  }

  var splices = Map<RowIndex, Splice<T>>()
  removed = @plan_paste(edit splices, rows, at, block, source: none)
  Change { removed, inverse: edits.commit(edit rows, splices) }
}

// Moves what's in the area so that its top left corner is at `to`. It's erased where it was, and
// overwrites what it lands on, which is the removed block. The two places may overlap.
pub fn Editor.slide(self, edit rows: List<List<T>>, area: Rect, to: Position) -> Change<T> {
  claim result.inverse.turns(rows, old rows)
  claim edits.adds_only_needed_rows(old rows, rows)
  claim every block: Block<T> {
    if @is_copy(block, old rows, area) {
      @has_slid(rows, result.removed, old rows, area, to, block)
    }
  }

  // Otherwise a block that stays where it is would lose its trailing filler.
  if to.row == area.top and to.column == area.left { return no_slide(edit rows, area) }

  var (sliding, splices) = @plan_removal(rows, area, distance: 0)
  spec erased = splices
  removed = @plan_paste(edit splices, rows, to, sliding, source: area)
  proof @plans_slide(splices, erased, removed, rows, area, to, sliding)
  Change { removed, inverse: edits.commit(edit rows, splices) }
}

// Changes nothing, and removes a blank block of the area's size.
fn no_slide<T: Owned + Copy + Equal>(edit rows: List<List<T>>, area: Rect) -> Change<T> {
  strips = List.filled(max(min(area.bottom(), rows.size) - area.top, 0), Strip<T> {})
  removed = Block { width: area.width, height: area.height, strips }
  Change { removed, inverse: edits.commit(edit rows, Map<RowIndex, Splice<T>>()) }
}

// Plans to take out what's in the area, and to move what's to its right `distance` columns left.
// Returns the block that's taken out, and the plan.
fn Editor.plan_removal(
  self,
  rows: [List<T>],
  area: Rect,
  distance: Size,
) -> (Block<T>, Map<RowIndex, Splice<T>>) {
  claim @is_copy(result.0, rows, area)
  claim @plans_no_loose_filler(rows, result.1)
  claim @plans_removal(result.1, rows, area, distance, min(area.bottom(), rows.size))

  var strips = List<Strip<T>>(), splices = Map<RowIndex, Splice<T>>()
  for index in area.top..min(area.bottom(), rows.size) {
    invariant strips.size == index - area.top
    invariant every down, strip in strips { @is_row_copy(strip, rows[area.top + down], area) }
    invariant @plans_no_loose_filler(rows, splices)

    // The rows above this one are planned, and no others.
    invariant @plans_removal(splices, rows, area, distance, index)

    row = rows[index]
    span = @select(row, area.left, area.right())
    strips.push(strip_of(row, span, area.left))
    splices[index] = layout.close_up(row, span, distance, @grid())
  }

  (Block { width: area.width, height: area.height, strips }, splices)
}

// Plans to overwrite with the block, and returns what it lands on. If it slides from `source`, a
// row that's in both places is planned again, in one step. Erasing that row first could add filler
// before content that the block then overwrites with a blank.
fn Editor.plan_paste(
  self,
  edit splices: Map<RowIndex, Splice<T>>,
  rows: [List<T>],
  at: Position,
  block: Block<T>,
  source: Rect?,
) -> Block<T> {
  spec bottom = paste_bottom(rows.size, at.row, block)

  claim has_shape(result, area_of(block, at), rows.size)
  claim @are_covered(result.strips, rows, at, block, source)
  claim @plans_paste(splices, old splices, rows, at, block, source, bottom)

  var strips = List<Strip<T>>()
  for index in at.row..paste_bottom(rows.size, at.row, block) {
    invariant strips.size == max(0, min(index, rows.size) - at.row)
    invariant @are_covered(strips, rows, at, block, source)
    invariant @plans_paste(splices, old splices, rows, at, block, source, index)

    row = row_at(rows, index)
    piece = @landing(block, index - at.row, at.column)
    covered = @select_under(row, at.column, block.width, piece)
    lifted = @select_source(row, index, source) else covered.start.gap()
    if index < rows.size { strips.push(@strip_without(row, covered, lifted, at.column)) }
    splices[index] = layout.lift_and_cover(row, lifted, covered, piece, @grid())
    proof @pastes_row(splices[index], row, index, at, block, source)
  }

  Block { width: block.width, height: block.height, strips }
}

// The items that slide away from the row at this index, or none if it isn't one of the source's.
fn Editor.select_source(self, row: [T], index: Int, source: Rect?) -> Span? {
  area = try source
  if area.top <= index < area.bottom() { @select(row, area.left, area.right()) } else { none }
}

// The items that were covered and not lifted, as a row of a block whose left edge is at `left`.
fn Editor.strip_without(self, row: [T], covered: Span, lifted: Span, left: Int) -> Strip<T> {
  claim if covered.start.index <= covered.end.index <= row.size {
    is_padded(
      result.items,
      without(row, covered.start.index, covered.end.index, lifted.range()),
      @filler,
    )
  }

  before = covered.before(lifted.start)
  after = covered.after(lifted.end)
  if before.is_empty() { return strip_of(row, after, left) }

  pieces = [layout.piece_of(row, before), layout.piece_of(row, after)]
  run = layout.join(before.start.column, pieces, @filler)
  Strip { offset: before.start.column - left, items: run.items }
}

// One row of a block whose left edge is at `left`. It keeps the filler inside it, but that at its
// ends is left off, so that it's only put back where something follows it.
fn Editor.trimmed_piece(self, block: Block<T>, index: Int, left: Int) -> Piece<T> {
  claim is_padded(result.items, @pasted(block, index), @filler) and result.items.last() != @filler
  claim result.items == @trimmed(block, index)
    and result.width == @ruler.column_of(result.items, result.items.size)
  claim result.column == left + @reach(block, index).from
  claim result.column + result.width == left + @reach(block, index).to

  blank = Piece<T> { column: left, width: 0, items: [] }
  strip = block.strips.get(index) else return blank
  proof if strip.items.all(item => item == @filler) {
    padding.trimmed_is_padded(strip.items, 0, 0, @filler)
  }

  var first = strip.items.find_where(item => item != @filler) else return blank
  last = strip.items.find_last_where(item => item != @filler) else return blank

  // An item of no width stays with the one before it, even if that's filler.
  if first > 0 and @ruler.width_of(strip.items[first]) == 0 { first -= 1 }

  // An item can equal the filler and still have another width.
  skipped = @width(strip.items[..first])
  items = strip.items[first..last + 1]
  proof padding.trimmed_is_padded(strip.items, first, last + 1, @filler)
  Piece { column: left + strip.offset + skipped, width: @width(items), items }
}

// One row of a block, where an overwrite or a slide puts it. If it would start left of column 0, it
// moves right as a whole.
fn Editor.landing(self, block: Block<T>, index: Int, left: Size) -> Piece<T> {
  piece = @trimmed_piece(block, index, left)
  Piece { ..piece, column: max(piece.column, 0) }
}

// The offsets where the block starts and ends, counting the items that hang over its edges. One
// whose width is width_to_end ends where its longest row does.
fn Editor.extent(self, block: Block<T>) -> (Int, Int) {
  var start = 0, end: Int = block.width
  if block.width == width_to_end {
    end = 0
    for strip in block.strips { end = max(end, strip.offset + @width(strip.items)) }
  }

  for index in 0..block.strips.size {
    piece = @trimmed_piece(block, index, 0)
    start = min(start, piece.column)
    end = max(end, piece.end())
  }

  (start, end)
}

// The items that one row of a block lands on.
fn Editor.select_under(self, row: [T], left: Size, width: Size, piece: Piece<T>) -> Span {
  @select(row, min(left, piece.column), max(left + width, piece.end()))
}

fn Editor.select(self, row: [T], left: Int, right: Int) -> Span {
  @ruler.select(row, left, right, @straddle)
}

// The span's items, as a row of a block whose left edge is at `left`.
fn strip_of<T: Owned + Copy + Equal>(row: [T], span: Span, left: Int) -> Strip<T> {
  if span.is_empty() { return Strip {} }
  Strip { offset: span.start.column - left, items: copy row[span.start.index..span.end.index] }
}

// The row where a paste can stop, since from there on a blank would land on nothing.
fn paste_bottom<T: Owned + Copy + Equal>(row_count: Size, top: Size, block: Block<T>) -> Int {
  max(top + block.strips.size, min(top + block.height, row_count))
}
