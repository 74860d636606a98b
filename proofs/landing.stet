// Shows that a row of a block has room wherever it lands under include.

part of editor

proof fn Editor.lands(
  self,
  after: [T],
  row: [T],
  left: Size,
  block: Block<T>,
  down: Int,
  lifted: Range?,
) {
  spec grid = @grid()
  spec paste = @paste(row, left, block, down, lifted)
  spec reach = @reach(block, down)

  require 0 <= paste.lifted.from <= paste.lifted.to <= row.size
  require grid.is_laid_out(after, row, paste), grid.width(paste.items) == reach.to - reach.from

  claim @has_landed(after, row, left, block, down, lifted)

  if @straddle is :include {
    end = paste.column + reach.to - reach.from
    @include_clears(row, min(left, paste.column), max(left + block.width, end))
    prove grid.paste_start(row, paste)
      <= max(paste.column, @ruler.column_of(row, paste.covered.from))
    grid.room_saves_a_push(after, row, paste)
  }
}

// No item that's left unselected reaches into the columns left..right.
proof fn Editor.include_clears(self, row: [T], left: Int, right: Int) {
  require @straddle is :include, 0 <= left <= right

  spec range = @selection(row, left, right)

  claim range.to == row.size or @ruler.column_of(row, range.to) >= right
  claim range.to == row.size or left == right or @ruler.column_of(row, range.from) <= left
}

// Below the last row and the block's last strip, a blank lands on nothing.
proof fn Editor.nothing_lands(self, left: Size, block: Block<T>, down: Int, lifted: Range?) {
  require lifted is none or lifted == Range { from: 0, to: 0 }

  claim down < block.strips.size or @has_landed([], [], left, block, down, lifted)
}

// The spacing in a row of a block is only padding, wherever that row goes.
proof fn Editor.pastes(self, row: [T], span: Span, piece: Piece<T>, block: Block<T>, down: Int) {
  require span.start.index <= span.end.index <= row.size
  require is_padded(piece.items, @pasted(block, down), @filler)

  spec head = row[..span.start.index]
  spec tail = row[span.end.index..]

  claim is_padded(head + piece.items + tail, head + @pasted(block, down) + tail, @filler)

  padding.padded_between(head, piece.items, @pasted(block, down), tail, @filler)
}
