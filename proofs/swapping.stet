// Shows that each row of a swap is planned as the rules say.

part of editor

spec fn Sides.pair(self) -> Pair {
  Pair {
    left: ColumnRange { from: @start, to: @start + @left_width },
    right: ColumnRange { from: @end - @right_width, to: @end },
  }
}

// The plan is for these rows, and has got as far as this index.
spec fn Plan.is_above(self, index: Int, rows: [List<T>]) -> Bool {
  (every other, splice in @splices { other < index and splice.fits(row_at(rows, other)) })
    and @missed_rows.all(other => other < index)
    and is_ascending(@missed_rows)
}

// The three spans make up `whole`, and the middle one has what neither rectangle selects.
spec fn Editor.is_divided(
  self,
  row: [T],
  whole: Span,
  pair: Pair,
  left: Span,
  rest: Span,
  right: Span,
) -> Bool {
  rest.range() == @between(row, pair)
    and left == Span { start: whole.start, end: rest.start }
    and right == Span { start: rest.end, end: whole.end }
    and left.is_in(row, @ruler)
    and rest.is_in(row, @ruler)
    and right.is_in(row, @ruler)
}

// What each rectangle selects is at its own end of what takes part.
proof fn Editor.sides_are_in_order(self, row: [T], pair: Pair) {
  require pair.is_in_order()

  spec whole = @selection(row, pair.left.from, pair.right.to)
  spec left = @selection(row, pair.left.from, pair.left.to)
  spec right = @selection(row, pair.right.from, pair.right.to)

  claim left.from == left.to or (left.from == whole.from and left.to <= whole.to)
  claim right.from == right.to or (whole.from <= right.from and right.to == whole.to)
}

// A row that's refilled with the pieces, once they're settled, is as the rules say.
proof fn Editor.refills(
  self,
  after: [T],
  row: [T],
  leaving: Span,
  placed: [Piece<T>],
  aimed: [Piece<T>],
  arrival: Arrival<T>,
) {
  spec grid = @grid()

  require layout.are_aimed(aimed, arrival, grid), layout.are_alike(placed, aimed)
  require layout.has_in_place_of(after, placed, row, leaving, grid)

  claim @is_refilled(
    after,
    row,
    leaving.range(),
    arrival,
    not layout.are_off_by(placed, aimed, 0, @filler),
  )

  layout.pieces_move_whole(placed, aimed, 0, grid)
}

// Side by side, what arrives is what leaves, without its spare filler. So there's room for it.
proof fn Editor.reordered_fits(self, row: [T], pair: Pair) {
  require pair.is_in_order()

  spec grid = @grid()
  spec whole = @selection(row, pair.left.from, pair.right.to)
  spec items = @reordered(row, pair).items

  claim grid.width(items) <= @ruler.column_of(row, whole.to) - @ruler.column_of(row, whole.from)
  claim grid.has_content(items) == grid.has_content(row[whole.from..whole.to])

  rest = @between(row, pair)
  @sides_are_in_order(row, pair)
  grid.only_filler_is_spare(row, whole.from, rest.from)
  grid.only_filler_is_spare(row, rest.from, rest.to)
  grid.only_filler_is_spare(row, rest.to, whole.to)
}

// So the pieces are settled in their room, and the row that's refilled with them is as the rules
// say.
proof fn Editor.reorders(
  self,
  after: [T],
  row: [T],
  pair: Pair,
  whole: Span,
  room: Room,
  placed: [Piece<T>],
  aimed: [Piece<T>],
) {
  spec grid = @grid()

  require pair.is_in_order(), whole.range() == @selection(row, pair.left.from, pair.right.to)
  require room.is_around(row, whole, grid), layout.are_aimed(aimed, @reordered(row, pair), grid)
  require layout.are_alike(placed, aimed), not room.has_space_for(aimed) or room.has_settled(placed)
  require if @lone_shift(row, pair) is some(shift) {
    not layout.are_off_by(placed, aimed, -shift, @filler)
  }

  require not layout.can_replace(placed, row, whole, grid)
    or layout.has_in_place_of(after, placed, row, whole, grid)

  claim @is_row_reordered(after, row, pair, not layout.are_off_by(placed, aimed, 0, @filler))

  @reordered_fits(row, pair)
  layout.widths_add_up(aimed, grid)
  room.makes_way(placed, aimed, row, whole, grid)
  @refills(after, row, whole, placed, aimed, @reordered(row, pair))
}

// If all the content that takes part is in one of the three spans, how far that aims to shift.
spec fn Editor.lone_shift(self, row: [T], pair: Pair) -> Int? {
  grid = @grid()
  Pair { left, right } = pair
  whole = @selection(row, left.from, right.to)
  rest = @between(row, pair)
  if not whole.from <= rest.from <= rest.to <= whole.to { return none }

  in_left = grid.has_content(row[whole.from..rest.from])
  in_rest = grid.has_content(row[rest.from..rest.to])
  in_right = grid.has_content(row[rest.to..whole.to])
  if not in_rest and not in_right { return right.to - left.to }
  if not in_left and not in_right { return (right.to - right.from) - (left.to - left.from) }
  if not in_left and not in_rest { return left.from - right.from }
  none
}

// If that span is settled where it already is, the row is as the rules say without any change.
proof fn Editor.needs_no_change(
  self,
  row: [T],
  pair: Pair,
  placed: [Piece<T>],
  aimed: [Piece<T>],
  shift: Int,
) {
  spec grid = @grid()
  spec whole = @selection(row, pair.left.from, pair.right.to)
  spec arrival = @reordered(row, pair)

  require layout.are_aimed(aimed, arrival, grid), layout.are_alike(placed, aimed)
  require @lone_shift(row, pair) == shift, layout.are_off_by(placed, aimed, -shift, @filler)

  claim @is_refilled(row, row, whole, arrival, not layout.are_off_by(placed, aimed, 0, @filler))

  selected = row[whole.from..whole.to]
  start = @ruler.column_of(row, whole.from)
  @lone_span_is_all(row, pair, shift)
  layout.pieces_move_whole(placed, aimed, 0, grid)
  layout.pieces_move_whole(placed, aimed, -shift, grid)
  grid.places_shift(selected, start + shift, -shift)
  prove layout.places_of(placed, grid) == grid.places(selected, start)
  grid.places_split(row, 0, whole.from, whole.to, 0)
  grid.places_split(row, 0, whole.to, row.size, 0)
  prove row == row[..whole.from] + selected + row[whole.to..]
}

proof fn Editor.lone_span_is_all(self, row: [T], pair: Pair, shift: Int) {
  require @lone_shift(row, pair) == shift

  spec grid = @grid()
  spec whole = @selection(row, pair.left.from, pair.right.to)
  spec selected = row[whole.from..whole.to]
  spec arrival = @reordered(row, pair)

  claim padding.content(arrival.items, @filler) == padding.content(selected, @filler)
  claim arrival.aims == grid.places(selected, @ruler.column_of(row, whole.from) + shift)

  Pair { left, right } = pair
  rest = @between(row, pair)
  grid.only_filler_is_spare(row, whole.from, rest.from)
  grid.only_filler_is_spare(row, rest.from, rest.to)
  grid.only_filler_is_spare(row, rest.to, whole.to)
  grid.filler_is_nowhere(row[whole.from..rest.from])
  grid.filler_is_nowhere(row[rest.from..rest.to])
  grid.filler_is_nowhere(row[rest.to..whole.to])
  grid.places_split(row, whole.from, rest.from, rest.to, shift)
  grid.places_split(row, whole.from, rest.to, whole.to, shift)
  prove selected == row[whole.from..rest.from] + row[rest.from..rest.to] + row[rest.to..whole.to]
}

// A row that no content leaves or arrives in is as the rules say without any change.
proof fn Editor.nothing_arrives(self, row: [T], area: Rect, source_row: [T], source: Rect) {
  spec grid = @grid()
  spec leaving = @selection(row, area.left, area.left + area.width)
  spec arriving = @selection(source_row, source.left, source.left + source.width)

  require not grid.has_content(row[leaving.from..leaving.to])
  require not grid.has_content(source_row[arriving.from..arriving.to])

  claim @has_arrived(row, row, area, source_row, source, false)

  grid.filler_is_nowhere(row[leaving.from..leaving.to])
  grid.filler_is_nowhere(source_row[arriving.from..arriving.to])
  grid.places_split(row, 0, leaving.from, leaving.to, 0)
  grid.places_split(row, 0, leaving.to, row.size, 0)
  prove row == row[..leaving.from] + row[leaving.from..leaving.to] + row[leaving.to..]
}

// What's sent may stop at the index `end`, after its last content. It has to, if no content follows
// where it arrives.
proof fn Editor.arrives(
  self,
  after: [T],
  row: [T],
  area: Rect,
  source_row: [T],
  source: Rect,
  end: Int,
  is_reported: Bool,
) {
  spec grid = @grid()
  spec leaving = @selection(row, area.left, area.left + area.width)
  spec selected = @selection(source_row, source.left, source.left + source.width)
  spec arrival = grid.arrival(source_row, selected.from, end, area.left - source.left)
  spec tail = row[leaving.to..]

  require selected.from <= end <= selected.to, not grid.has_content(source_row[end..selected.to])
  require grid.has_content(tail) or end == selected.from or source_row[end - 1] != @filler
  require @is_refilled(after, row, leaving, arrival, is_reported)

  claim @has_arrived(after, row, area, source_row, source, is_reported)

  sent = @sent(source_row, source, area.left)
  head = row[..leaving.from]
  grid.only_filler_is_spare(source_row, selected.from, end)
  grid.filler_is_nowhere(source_row[end..selected.to])
  grid.places_split(source_row, selected.from, end, selected.to, area.left - source.left)
  prove source_row[selected.from..selected.to]
    == source_row[selected.from..end] + source_row[end..selected.to]
  prove sent.aims == arrival.aims
  padding.spacing_is_padding(arrival.items, tail, @filler)
  padding.padded_join(head, head, arrival.items + tail, sent.items + tail, @filler)
}

// The plan has what `earlier` had, and nothing else outside the rows top..bottom.
spec fn Plan.extends(self, earlier: Plan<T>, rows: [List<T>], top: Int, bottom: Int) -> Bool {
  every index: RowIndex {
    top <= index < bottom
      or (planned_row(rows, @splices, index) == planned_row(rows, earlier.splices, index)
        and @missed_rows.has(index) == earlier.missed_rows.has(index))
  }
}

// The plan has the source's content arrive in the area's rows, above the row `bottom`.
spec fn Editor.plans_arrivals(
  self,
  plan: Plan<T>,
  rows: [List<T>],
  area: Rect,
  source: Rect,
  bottom: Int,
) -> Bool {
  plan.is_above(max(area.top, bottom), rows) and every index: RowIndex {
    planned = planned_row(rows, plan.splices, index)
    not area.top <= index < bottom
      or @has_arrived_at(planned, rows, index, area, source, plan.missed_rows.has(index))
  }
}
