// Follows a run through a paste's lift_and_cover and a removal's close_up, to show what it keeps
// and which columns that's in.

part of layout

// The column where the run begins.
spec fn Run.start(self, grid: Grid<T>) -> Int { @end - grid.width(@items) }

spec fn Run.places(self, grid: Grid<T>) -> [Int] { grid.places(@items, @start(grid)) }

// The run is `before`, and then the row's items from the index `from` up to `to`, where it pushed
// them.
spec fn Run.has_pushed(
  self,
  before: Run<T>,
  row: [T],
  from: Int,
  to: Boundary,
  grid: Grid<T>,
) -> Bool {
  to.is_in(row, grid.ruler)
    and @start(grid) == before.start(grid)
    and @places(grid) == before.places(grid) + grid.pushed_places(row, from, to.index, before.end)
    and max(@end, to.column) == grid.pushed_column(row, from, to.index, before.end)
}

// The run is `before`, and then the piece.
spec fn Run.has_added(self, before: Run<T>, piece: Piece<T>, filler: T) -> Bool {
  @has_placed(before, piece.items, piece.column, piece.width, filler)
}

spec fn Run.has_kept(self, before: Run<T>, row: [T], span: Span, filler: T) -> Bool {
  width = span.end.column - span.start.column
  span.start.index <= span.end.index <= row.size
    and @has_placed(before, row[span.start.index..span.end.index], span.start.column, width, filler)
}

spec fn Run.has_placed(
  self,
  before: Run<T>,
  items: [T],
  column: Int,
  width: Int,
  filler: T,
) -> Bool {
  start = if items.any(item => item != filler) { max(column, before.end) } else { before.end }
  @end == start + width
    and is_padded(@items, before.items + items, filler)
    and is_spaced(@items, before.items, column - before.end, items, filler)
}

// The run is `before`, and then the row's items up to `done`, which follows the last filler that
// was used up. Either the push ends there, or there's no more to use up before the index `limit`.
spec fn Run.has_used_up(
  self,
  before: Run<T>,
  row: [T],
  from: Boundary,
  done: Boundary,
  limit: Int,
  grid: Grid<T>,
) -> Bool {
  if not from.index <= done.index <= max(from.index, limit) <= row.size { return false }

  filler = grid.filler
  is_finished = @end <= done.column
    or every index in done.index..limit { not grid.is_spare(row, index) }
  (if done.index == from.index { @items == before.items } else { row[done.index - 1] == filler })
    and content(@items, filler) == content(before.items + row[from.index..done.index], filler)
    and (not from.is_in(row, grid.ruler)
      or (is_finished and @has_pushed(before, row, from.index, done, grid)))
}

// The run and row[end..] together are `before`, the kept span and the tail.
spec fn Run.has_rejoined(
  self,
  before: Run<T>,
  row: [T],
  kept: Span,
  tail: Boundary,
  end: Int,
  grid: Grid<T>,
) -> Bool {
  (from, to) = (kept.start.index, kept.end.index)
  if not from <= to <= tail.index <= end <= row.size { return false }

  joined = @items + row[end..]
  free = grid.pushed_column(row, from, to, before.end)
  pushed = grid.pushed_places(row, from, to, before.end)
    + grid.pushed_places(row, tail.index, row.size, free)
  is_padded(joined, before.items + row[from..to] + row[tail.index..], grid.filler)
    and (not are_in_row(row, kept, tail, grid)
      or grid.places(joined, before.start(grid)) == before.places(grid) + pushed)
}

spec fn are_in_row<T: Owned + Copy + Equal>(
  row: [T],
  kept: Span,
  tail: Boundary,
  grid: Grid<T>,
) -> Bool {
  grid.ruler.width(grid.filler) == 1 and kept.is_in(row, grid.ruler) and tail.is_in(row, grid.ruler)
}

// The index `end` follows the last content outside the hole, or is 0 if there's none.
spec fn is_content_end<T: Owned + Copy + Equal>(
  end: Int,
  row: [T],
  hole: Range,
  filler: T,
) -> Bool {
  0 <= end <= row.size
    and (end == 0 or (row[end - 1] != filler and not hole.from < end <= hole.to))
    and every index in end..row.size { row[index] == filler or hole.from <= index < hole.to }
}

// The run gets the items from `done` up to the next spare filler, which is `here` and is used up.
proof fn Run.uses_up_one(
  self,
  before: Run<T>,
  previous: Run<T>,
  row: [T],
  from: Boundary,
  done: Boundary,
  here: Boundary,
  grid: Grid<T>,
) {
  require done.index <= here.index < row.size, previous.end > done.column
  require previous.has_used_up(before, row, from, done, here.index, grid)
  require @has_kept(previous, row, Span { start: done, end: here }, grid.filler)

  spec next = here.index + 1
  spec is_spare =
    from.is_in(row, grid.ruler) and here.is_in(row, grid.ruler) and grid.is_spare(row, here.index)

  claim if is_spare {
    @start(grid) == before.start(grid)
      and @places(grid)
        == before.places(grid) + grid.pushed_places(row, from.index, next, before.end)
      and max(@end, grid.ruler.column_of(row, next))
        == grid.pushed_column(row, from.index, next, before.end)
  }

  if is_spare {
    moved = row[done.index..here.index]
    prove @items == previous.items + moved
    prove grid.width(moved) == here.column - done.column
    grid.push_splits(row, from.index, done.index, here.index, before.end)
    grid.moves_as_one(row, done.index, here.index, previous.end)
    grid.places_of_join(previous.items, moved, before.start(grid))
  }
}

// Once a push has used up what filler it can before the index `limit`, the rest of the range
// follows the run as it is. That makes `items`.
proof fn Run.finish_push(
  self,
  before: Run<T>,
  items: [T],
  row: [T],
  range: Range,
  done: Boundary,
  limit: Int,
  grid: Grid<T>,
) {
  require grid.ruler.width(grid.filler) == 1,
    0 <= range.from <= done.index <= range.to <= row.size,
    limit <= range.to
  require @has_pushed(before, row, range.from, done, grid)
  require @end <= done.column or every index in done.index..range.to {
    if index < limit { not grid.is_spare(row, index) } else { row[index] == grid.filler }
  }

  require is_spaced(items, @items, done.column - @end, row[done.index..range.to], grid.filler)

  spec origin = before.start(grid)

  claim grid.places(items, origin)
    == before.places(grid) + grid.pushed_places(row, range.from, range.to, before.end)
  claim grid.width(items)
    == grid.width(@items)
      + (if grid.has_content(row[done.index..range.to]) { max(done.column - @end, 0) } else { 0 })
      + grid.ruler.column_of(row, range.to)
      - done.column
  claim if @end <= done.column or limit == range.to {
    max(origin + grid.width(items), grid.ruler.column_of(row, range.to))
      == grid.pushed_column(row, range.from, range.to, before.end)
  }

  prove grid.width(row[done.index..range.to]) == grid.ruler.column_of(row, range.to) - done.column
  grid.places_of_spaced(items, @items, done.column - @end, row[done.index..range.to], origin)
  grid.push_splits(row, range.from, done.index, range.to, before.end)
  if @end <= done.column or limit == range.to {
    grid.moves_as_one(row, done.index, range.to, max(@end, done.column))
  } else {
    grid.content_moves_as_one(row, done.index, max(limit, done.index), range.to, @end)
  }
}

// The run at each stage of `rejoin`.
spec data Stages<T: Owned + Copy + Equal> {
  before: Run<T>,
  in_kept: Run<T>,
  after_kept: Run<T>,
  in_tail: Run<T>,
}

// `stops` has the places where use_up_filler stopped, in the kept span and in the tail.
proof fn Run.stages_rejoin(
  self,
  stages: Stages<T>,
  row: [T],
  kept: Span,
  tail: Boundary,
  stops: Span,
  limit: Int,
  grid: Grid<T>,
) {
  spec filler = grid.filler
  spec kept_limit = min(limit, kept.end.index)

  require kept.start.index <= kept.end.index <= tail.index <= row.size
  require if stages.before.end > kept.start.column {
    is_content_end(limit, row, Range { from: kept.end.index, to: tail.index }, filler)
  } else {
    limit == 0
  }

  require stages.in_kept.has_used_up(stages.before, row, kept.start, stops.start, kept_limit, grid)
  require stages.after_kept.has_kept(
    stages.in_kept,
    row,
    Span { ..kept, start: stops.start },
    filler,
  )
  require stages.in_tail.has_used_up(stages.after_kept, row, tail, stops.end, limit, grid)

  spec rest = row[stops.end.index..]

  require is_padded(@items + rest, stages.in_tail.items + rest, filler)
  require is_spaced(
    @items + rest,
    stages.in_tail.items,
    stops.end.column - stages.in_tail.end,
    rest,
    filler,
  )

  claim @has_rejoined(stages.before, row, kept, tail, stops.end.index, grid)

  Stages { before, in_kept, after_kept, in_tail } = stages
  pushed = row[kept.start.index..stops.start.index]
  unpushed = row[stops.start.index..kept.end.index]
  whole_tail = row[tail.index..]
  padding.same_before_content(in_kept.items, before.items + pushed, unpushed + whole_tail, filler)
  padding.padded_join(after_kept.items, in_kept.items + unpushed, whole_tail, whole_tail, filler)
  pushed_tail = row[tail.index..stops.end.index]
  padding.same_before_content(in_tail.items, after_kept.items + pushed_tail, rest, filler)
  if are_in_row(row, kept, tail, grid) {
    in_kept.finish_push(before, after_kept.items, row, kept.range(), stops.start, kept_limit, grid)
    prove after_kept.start(grid) == before.start(grid)
    prove kept.end.column <= tail.column
    to_end = Range { from: tail.index, to: row.size }
    in_tail.finish_push(after_kept, @items + rest, row, to_end, stops.end, limit, grid)
    free = grid.pushed_column(row, kept.start.index, kept.end.index, before.end)
    grid.pushes_alike(row, tail.index, after_kept.end, free)
  }
}

// How lift_and_cover divides a row. Its own items follow the run from the index `end` on.
spec data Parts { whole: Span, kept_before: Span, kept_after: Span, end: Int }

// `led` is what's kept before the piece, `pasted` has the piece too, and the run has the rest.
spec fn Run.is_built(
  self,
  led: Run<T>,
  pasted: Run<T>,
  row: [T],
  parts: Parts,
  piece: Piece<T>,
  grid: Grid<T>,
) -> Bool {
  empty = Run<T> { items: [], end: parts.whole.start.column }
  parts.whole.start.index <= parts.kept_before.start.index
    and led.has_kept(empty, row, parts.kept_before, grid.filler)
    and pasted.has_added(led, piece, grid.filler)
    and @has_rejoined(pasted, row, parts.kept_after, parts.whole.end, parts.end, grid)
}

proof fn Run.keeps_content(
  self,
  led: Run<T>,
  pasted: Run<T>,
  row: [T],
  parts: Parts,
  piece: Piece<T>,
  grid: Grid<T>,
) {
  require @is_built(led, pasted, row, parts, piece, grid)

  spec head = row[..parts.whole.start.index]
  spec before = row[parts.kept_before.start.index..parts.kept_before.end.index]
  spec tail =
    row[parts.kept_after.start.index..parts.kept_after.end.index] + row[parts.whole.end.index..]

  claim is_padded(head + @items + row[parts.end..], head + before + piece.items + tail, grid.filler)

  padding.padded_join(led.items, before, piece.items, piece.items, grid.filler)
  padding.padded_between(head, pasted.items, before + piece.items, tail, grid.filler)
  padding.padded_join(head, head, @items + row[parts.end..], pasted.items + tail, grid.filler)
}

proof fn Run.lays_out(
  self,
  led: Run<T>,
  pasted: Run<T>,
  row: [T],
  parts: Parts,
  piece: Piece<T>,
  paste: Paste<T>,
  grid: Grid<T>,
) {
  spec whole = parts.whole
  spec kept = parts.kept_before

  require @is_built(led, pasted, row, parts, piece, grid)
  require is_measured(row, whole, kept, piece, grid), parts.kept_after.is_in(row, grid.ruler)
  require paste.items == piece.items, paste.column == piece.column
  require paste.covered == Range { from: kept.end.index, to: parts.kept_after.start.index }
  require paste.lifted.before(paste.covered.from)
    == Range { from: whole.start.index, to: kept.start.index }
  require paste.lifted.after(paste.covered.to)
    == Range { from: parts.kept_after.end.index, to: whole.end.index }

  spec head = row[..whole.start.index]

  claim grid.is_laid_out(head + @items + row[parts.end..], row, paste)

  before = row[kept.start.index..kept.end.index]
  origin = whole.start.column
  prove origin <= kept.start.column
  prove grid.width(before) == kept.end.column - kept.start.column
  grid.places_of_spaced(led.items, [], kept.start.column - origin, before, origin)
  prove led.start(grid) == origin
  grid.places_of_spaced(pasted.items, led.items, piece.column - led.end, piece.items, origin)
  prove pasted.start(grid) == origin
  prove pasted.end == grid.paste_start(row, paste) + piece.width
  grid.filler_has_no_places(piece.items, led.end)
  prove grid.places(head, 0) + pasted.places(grid) == grid.places_through(row, paste)
  prove grid.places(@items + row[parts.end..], origin)
    == pasted.places(grid) + grid.places_after(row, paste)
  grid.places_of_join(head, @items + row[parts.end..], 0)
}

// A run that began empty, and was rejoined to what follows the span, closes up the row.
proof fn Run.closes_up(self, row: [T], span: Span, distance: Int, end: Int, grid: Grid<T>) {
  spec empty = Run<T> { items: [], end: span.start.column + distance }

  require span.start.index <= span.end.index
  require @has_rejoined(empty, row, span.end.gap(), span.end, end, grid)

  spec head = row[..span.start.index]
  spec rest = @items + row[end..]
  spec room = span.end.column - empty.end

  require room < 0 or is_spaced(rest, [], room, row[span.end.index..], grid.filler)

  claim is_padded(head + rest, head + row[span.end.index..], grid.filler)
  claim if grid.ruler.width(grid.filler) == 1 and span.is_in(row, grid.ruler) {
    grid.is_closed_up(head + rest, row, span.range(), distance)
  }

  padding.padded_join(head, head, rest, row[span.end.index..], grid.filler)
  grid.push_splits(row, span.end.index, span.end.index, row.size, empty.end)
  prove (head + rest)[span.start.index..] == rest
}
