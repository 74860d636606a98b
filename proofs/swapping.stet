// Shows that each row of a swap is planned as the rules say.

part of editor

spec fn Sides.pair(self) -> Pair {
  Pair {
    left: Range { from: @start, to: @start + @left_width },
    right: Range { from: @end - @right_width, to: @end },
  }
}

// The plan is for these rows, and has got as far as this index.
spec fn Plan.is_above(self, index: Int, rows: [List<T>]) -> Bool {
  (every other, splice in @splices { other < index and splice.fits(row_at(rows, other)) })
    and @missed_rows.all(other => other < index)
    and is_ascending(@missed_rows)
}

// What each rectangle selects is at its own end of what takes part.
proof fn Editor.groups_are_in_order(self, row: [T], pair: Pair) {
  require pair.is_in_order()

  spec whole = @selection(row, pair.left.from, pair.right.to)
  spec left = @selection(row, pair.left.from, pair.left.to)
  spec right = @selection(row, pair.right.from, pair.right.to)

  claim left.from == left.to or (left.from == whole.from and left.to <= whole.to)
  claim right.from == right.to or (whole.from <= right.from and right.to == whole.to)
}

// A row that's refilled with the pieces, once they're settled, is as the rules say.
proof fn Editor.refills(
  self,
  after: [T],
  row: [T],
  leaving: Span,
  placed: [Piece<T>],
  aimed: [Piece<T>],
  arrival: Arrival<T>,
) {
  spec grid = Grid { ruler: @ruler, filler: @filler }

  require layout.are_aimed(aimed, arrival, grid), layout.are_alike(placed, aimed)
  require layout.has_in_place_of(after, placed, row, leaving, grid)

  claim @is_refilled(
    after,
    row,
    leaving.range(),
    arrival,
    not layout.are_off_by(placed, aimed, 0, @filler),
  )

  layout.pieces_move_whole(placed, aimed, 0, grid)
}

// Side by side, what arrives is what leaves, without its spare filler. So there's room for it.
proof fn Editor.reordered_fits(self, row: [T], pair: Pair) {
  require pair.is_in_order()

  spec grid = Grid { ruler: @ruler, filler: @filler }
  spec whole = @selection(row, pair.left.from, pair.right.to)
  spec items = @reordered(row, pair).items

  claim grid.width(items) <= @ruler.column_of(row, whole.to) - @ruler.column_of(row, whole.from)
  claim grid.has_content(items) == grid.has_content(row[whole.from..whole.to])

  rest = @between(row, pair)
  @groups_are_in_order(row, pair)
  grid.only_filler_is_spare(row, whole.from, rest.from)
  grid.only_filler_is_spare(row, rest.from, rest.to)
  grid.only_filler_is_spare(row, rest.to, whole.to)
}

// If all the content that takes part is in one group, how far that aims to shift.
spec fn Editor.lone_shift(self, row: [T], pair: Pair) -> Int? {
  grid = Grid { ruler: @ruler, filler: @filler }
  Pair { left, right } = pair
  whole = @selection(row, left.from, right.to)
  rest = @between(row, pair)
  if not whole.from <= rest.from <= rest.to <= whole.to { return none }

  in_left = grid.has_content(row[whole.from..rest.from])
  in_rest = grid.has_content(row[rest.from..rest.to])
  in_right = grid.has_content(row[rest.to..whole.to])
  if not in_rest and not in_right { return right.to - left.to }
  if not in_left and not in_right { return (right.to - right.from) - (left.to - left.from) }
  if not in_left and not in_rest { return left.from - right.from }
  none
}

// If that group is settled where it already is, the row is as the rules say without any change.
proof fn Editor.needs_no_change(
  self,
  row: [T],
  pair: Pair,
  placed: [Piece<T>],
  aimed: [Piece<T>],
  shift: Int,
) {
  spec grid = Grid { ruler: @ruler, filler: @filler }
  spec whole = @selection(row, pair.left.from, pair.right.to)
  spec arrival = @reordered(row, pair)

  require layout.are_aimed(aimed, arrival, grid), layout.are_alike(placed, aimed)
  require @lone_shift(row, pair) == shift, layout.are_off_by(placed, aimed, -shift, @filler)

  claim @is_refilled(row, row, whole, arrival, not layout.are_off_by(placed, aimed, 0, @filler))

  selected = row[whole.from..whole.to]
  start = @ruler.column_of(row, whole.from)
  @lone_group_is_all(row, pair, shift)
  layout.pieces_move_whole(placed, aimed, 0, grid)
  layout.pieces_move_whole(placed, aimed, -shift, grid)
  grid.places_shift(selected, start + shift, -shift)
  prove layout.places_of(placed, grid) == grid.places(selected, start)
  grid.places_split(row, 0, whole.from, whole.to, 0)
  grid.places_split(row, 0, whole.to, row.size, 0)
  prove row == row[..whole.from] + selected + row[whole.to..]
}

proof fn Editor.lone_group_is_all(self, row: [T], pair: Pair, shift: Int) {
  require @lone_shift(row, pair) == shift

  spec grid = Grid { ruler: @ruler, filler: @filler }
  spec whole = @selection(row, pair.left.from, pair.right.to)
  spec selected = row[whole.from..whole.to]
  spec arrival = @reordered(row, pair)

  claim padding.content(arrival.items, @filler) == padding.content(selected, @filler)
  claim arrival.aims == grid.places(selected, @ruler.column_of(row, whole.from) + shift)

  Pair { left, right } = pair
  rest = @between(row, pair)
  grid.only_filler_is_spare(row, whole.from, rest.from)
  grid.only_filler_is_spare(row, rest.from, rest.to)
  grid.only_filler_is_spare(row, rest.to, whole.to)
  grid.filler_is_nowhere(row[whole.from..rest.from])
  grid.filler_is_nowhere(row[rest.from..rest.to])
  grid.filler_is_nowhere(row[rest.to..whole.to])
  grid.places_split(row, whole.from, rest.from, rest.to, shift)
  grid.places_split(row, whole.from, rest.to, whole.to, shift)
  prove selected == row[whole.from..rest.from] + row[rest.from..rest.to] + row[rest.to..whole.to]
}
