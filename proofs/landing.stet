// Shows that each row of a removal or a paste is planned as the rules say.

part of editor

// The plan takes the area out of each row above `bottom`, and has nothing for the rest.
spec fn Editor.plans_removal(
  self,
  splices: Map<RowIndex, Splice<T>>,
  rows: [List<T>],
  area: Rect,
  distance: Int,
  bottom: Int,
) -> Bool {
  every index: RowIndex {
    if index < bottom {
      planned = planned_row(rows, splices, index)
      @is_cleared(planned, rows, index, area)
        and @is_closed_up(planned, rows, index, area, distance)
    } else {
      not splices.has(index)
    }
  }
}

// The plan pastes the block on its rows above `bottom`, and is otherwise the earlier plan.
spec fn Editor.plans_paste(
  self,
  splices: Map<RowIndex, Splice<T>>,
  earlier: Map<RowIndex, Splice<T>>,
  rows: [List<T>],
  at: Position,
  block: Block<T>,
  source: Rect?,
  bottom: Int,
) -> Bool {
  every index: RowIndex {
    row = row_at(rows, index)
    if not at.row <= index < bottom {
      splices.get(index) == earlier.get(index)
    } else {
      splices.get(index) is some(splice)
        and splice.fits(row)
        and @is_row_pasted(
          splice.applied_to(row),
          row,
          at.column,
          block,
          index - at.row,
          @lifted_from(row, index, source),
        )
        and (source is not none
          or layout.has_no_loose_filler(splice.inserted, row[splice.end()..], @filler))
    }
  }
}

// The row has the block's content in place of what was covered, has lost what was lifted, and has
// everything in its proper column.
spec fn Editor.is_row_pasted(
  self,
  after: [T],
  row: [T],
  left: Int,
  block: Block<T>,
  down: Int,
  lifted: Range?,
) -> Bool {
  covered = @covered(row, left, block, down)
  hole = lifted else Range { from: 0, to: 0 }
  head = without(row, 0, covered.from, hole)
  tail = without(row, covered.to, row.size, hole)
  is_padded(after, head + @pasted(block, down) + tail, @filler)
    and @has_landed(after, row, left, block, down, lifted)
}

// Each strip has what the block covers in its row, apart from what's lifted.
spec fn Editor.are_covered(
  self,
  strips: [Strip<T>],
  rows: [List<T>],
  at: Position,
  block: Block<T>,
  source: Rect?,
) -> Bool {
  every down, strip in strips {
    row = row_at(rows, at.row + down)
    covered = @covered(row, at.column, block, down)
    if source is some(area) {
      lifted = @lifted(row, at.row + down, area)
      is_padded(strip.items, without(row, covered.from, covered.to, lifted), @filler)
    } else {
      @is_strip_of(strip, row, covered, at.column)
    }
  }
}

spec fn Editor.lifted_from(self, row: [T], index: Int, source: Rect?) -> Range? {
  area = try source
  if area.top <= index < area.top + area.height { @lifted(row, index, area) } else { none }
}

// An erase, and then a paste of what it took out, make a slide.
proof fn Editor.plans_slide(
  self,
  splices: Map<RowIndex, Splice<T>>,
  erased: Map<RowIndex, Splice<T>>,
  removed: Block<T>,
  rows: [List<T>],
  area: Rect,
  to: Position,
  block: Block<T>,
) {
  spec bottom = max(to.row + block.strips.size, min(to.row + block.height, rows.size))

  require to.row != area.top or to.column != area.left
  require @is_copy(block, rows, area)
  require @plans_removal(erased, rows, area, 0, min(area.top + area.height, rows.size))
  require @plans_paste(splices, erased, rows, to, block, area, bottom)
  require has_shape(removed, area_of(block, to), rows.size)
  require @are_covered(removed.strips, rows, to, block, area)

  claim every other: Block<T> {
    if @is_copy(other, rows, area) { other == block }
  }

  claim @is_landed_on(removed, rows, area, to, block)
  claim every index: RowIndex {
    planned = planned_row(rows, splices, index)
    @is_slid(planned, rows, index, area, to, block)
      and @is_placed_by_slide(planned, rows, index, area, to, block)
  } by {
    @nothing_lands(to.column, block, index - to.row, @lifted_from([], index, area))
  }
}

// What lift_and_cover claims of a row is what the rules ask of it.
proof fn Editor.pastes_row(
  self,
  splice: Splice<T>,
  row: [T],
  index: Int,
  at: Position,
  block: Block<T>,
  source: Rect?,
) {
  spec after = splice.applied_to(row)
  spec left = at.column
  spec down = index - at.row
  spec lifted = @lifted_from(row, index, source)
  spec paste = @paste(row, left, block, down, lifted)
  spec reach = @reach(block, down)
  spec head = without(row, 0, paste.covered.from, paste.lifted)
  spec tail = without(row, paste.covered.to, row.size, paste.lifted)

  require 0 <= paste.lifted.from <= paste.lifted.to <= row.size
  require @grid().is_laid_out(after, row, paste),
    @grid().width(paste.items) == reach.to - reach.from
  require is_padded(after, head + paste.items + tail, @filler)
  require is_padded(paste.items, @pasted(block, down), @filler)

  claim @is_row_pasted(after, row, left, block, down, lifted)

  padding.padded_between(head, paste.items, @pasted(block, down), tail, @filler)
  @lands(after, row, left, block, down, lifted)
}

// A row of a block has room wherever it lands under include.
proof fn Editor.lands(
  self,
  after: [T],
  row: [T],
  left: Size,
  block: Block<T>,
  down: Int,
  lifted: Range?,
) {
  spec grid = @grid()
  spec paste = @paste(row, left, block, down, lifted)
  spec reach = @reach(block, down)

  require 0 <= paste.lifted.from <= paste.lifted.to <= row.size
  require grid.is_laid_out(after, row, paste), grid.width(paste.items) == reach.to - reach.from

  claim @has_landed(after, row, left, block, down, lifted)

  if @straddle is :include {
    end = paste.column + reach.to - reach.from
    @include_clears(row, min(left, paste.column), max(left + block.width, end))
    prove grid.paste_start(row, paste)
      <= max(paste.column, @ruler.column_of(row, paste.covered.from))
    grid.room_saves_a_push(after, row, paste)
  }
}

// No item that's left unselected reaches into the columns left..right.
proof fn Editor.include_clears(self, row: [T], left: Int, right: Int) {
  require @straddle is :include, 0 <= left <= right

  spec range = @selection(row, left, right)

  claim range.to == row.size or @ruler.column_of(row, range.to) >= right
  claim range.to == row.size or left == right or @ruler.column_of(row, range.from) <= left
}

// Below the last row and the block's last strip, a blank lands on nothing.
proof fn Editor.nothing_lands(self, left: Size, block: Block<T>, down: Int, lifted: Range?) {
  require lifted is none or lifted == Range { from: 0, to: 0 }

  claim down < block.strips.size or @has_landed([], [], left, block, down, lifted)
}
