// The definitions that the editor's claims use. They don't call the code that they judge.

part of editor

// The items of a row that the policy selects from the columns left..right.
spec fn Editor.selection(self, row: [T], left: Int, right: Int) -> Range {
  @ruler.selection(row, left, right, @straddle)
}

// The block has the area's size, and a strip for each of the area's rows that exists.
pub spec fn has_shape<T: Owned + Copy + Equal>(
  block: Block<T>,
  area: Rect,
  row_count: Int,
) -> Bool {
  block.width == area.width
    and block.height == area.height
    and block.strips.size == max(0, min(area.height, row_count - area.top))
}

// The block holds exactly what the policy selects in each row of the area.
pub spec fn Editor.is_copy(self, block: Block<T>, rows: [List<T>], area: Rect) -> Bool {
  has_shape(block, area, rows.size)
    and every down, strip in block.strips { @is_row_copy(strip, rows[area.top + down], area) }
}

spec fn Editor.is_row_copy(self, strip: Strip<T>, row: [T], area: Rect) -> Bool {
  range = @selection(row, area.left, area.left + area.width)
  offset = if range.from < range.to { @ruler.column_of(row, range.from) - area.left } else { 0 }
  strip.items == row[range.from..range.to] and strip.offset == offset
}

// A row of the area has lost just its selected items. Any other row is as it was.
pub spec fn Editor.is_cleared(
  self,
  after: [T],
  rows: [List<T>],
  index: RowIndex,
  area: Rect,
) -> Bool {
  row = row_at(rows, index)
  if not area.top <= index < min(area.top + area.height, rows.size) { return after == row }

  taken = @selection(row, area.left, area.left + area.width)
  is_padded(after, row[..taken.from] + row[taken.to..], @filler)
}

// What an operation wrote is what its inverse would remove.
pub spec fn Editor.wrote_no_loose_filler(self, rows: [List<T>], inverse: Edit<T>) -> Bool {
  every index, splice in inverse.splices {
    row = row_at(rows, index)
    splice.fits(row) and layout.has_no_loose_filler(splice.removed, row[splice.end()..], @filler)
  }
}

spec fn Editor.plans_no_loose_filler(
  self,
  rows: [List<T>],
  splices: Map<RowIndex, Splice<T>>,
) -> Bool {
  every index, splice in splices {
    row = row_at(rows, index)
    splice.fits(row) and layout.has_no_loose_filler(splice.inserted, row[splice.end()..], @filler)
  }
}
