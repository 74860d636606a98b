// Puts runs of items at their columns. This is the only place where filler is added or used up.

import ./columns { Boundary, Range, Ruler, Span, without }
import ./edits { Splice }
import ./padding { content, is_padded, is_spaced }
import ./places { Grid, Paste }

// A run of items that's `width` columns wide, and should start at `column`.
pub data Piece<T: Owned + Copy + Equal> { column: Int, width: Int, items: [T] }

pub fn Piece.end(self) -> Int { @column + @width }

// The span's items, at the column where they are now.
pub fn piece_of<T: Owned + Copy + Equal>(row: [T], span: Span) -> Piece<T> {
  column = span.start.column
  Piece { column, width: span.end.column - column, items: row[span.start.index..span.end.index] }
}

// Joins the pieces into a run that begins at the column `start`. Each goes at its own column, or if
// that's taken, at the first free one.
pub fn join<T: Owned + Copy + Equal>(start: Int, pieces: [Piece<T>], filler: T) -> Run<T> {
  claim if pieces.all(piece => piece.items.last() != filler) { result.items.last() != filler }
  claim is_padded(result.items, items_of(pieces), filler)
  claim if pieces.is_empty() { result.items.is_empty() and result.end == start }

  var run = Run<T> { items: [], end: start }
  for at, piece in pieces {
    // The run is the pieces so far, with padding only before content.
    invariant is_padded(run.items, items_of(pieces[..at]), filler)

    proof padding.padded_join(run.items, items_of(pieces[..at]), piece.items, piece.items, filler)
    run.add(piece, filler)
  }

  run
}

// Items, and the column that follows them.
pub data Run<T: Owned + Copy + Equal> { items: List<T>, end: Int }

// Adds the piece at its own column, or if that's taken, at the first free one.
fn Run.add(edit self, piece: Piece<T>, filler: T) {
  claim is_padded(@items, old @items + piece.items, filler)
  claim is_spaced(@items, old @items, piece.column - old @end, piece.items, filler)
  claim @end - piece.width
    == if piece.items.any(item => item != filler) { max(piece.column, old @end) } else { old @end }

  @pad_for(piece.items, piece.column, filler)
  @items.extend(piece.items)
  @end += piece.width
}

// Adds the span `kept`, and leads up to the rest of the row, which starts at `tail`. Both keep
// their columns if they can. Returns the index from which the row's own items follow the run.
fn Run.rejoin(edit self, row: [T], kept: Span, tail: Boundary, ruler: Ruler<T>, filler: T) -> Size {
  require kept.start.index <= kept.end.index <= tail.index <= row.size

  claim tail.index <= result <= row.size
  claim is_padded(
    @items + row[result..],
    old @items + row[kept.start.index..kept.end.index] + row[tail.index..],
    filler,
  )

  claim if kept.is_empty() and (old @items).last() != filler {
    has_no_loose_filler(@items, row[result..], filler)
  }

  spec grid = Grid { ruler, filler }
  spec is_measured = ruler.width(filler) == 1 and kept.is_in(row, ruler) and tail.is_in(row, ruler)
  spec after_kept = grid.pushed_column(row, kept.start.index, kept.end.index, old @end)

  claim if is_measured {
    grid.places(@items + row[result..], (old self).start(grid))
      == (old self).places(grid)
        + grid.pushed_places(row, kept.start.index, kept.end.index, old @end)
        + grid.pushed_places(row, tail.index, row.size, after_kept)
  }

  // Filler is only used up if content follows it in the new row.
  is_pushing = @end > kept.start.column
  lifted = Span { start: kept.end, end: tail }
  limit = if is_pushing { kept_content_end(row, lifted, filler) } else { 0 }

  spec rest = row[tail.index..]
  start = @use_up_filler(row, kept.start, min(limit, kept.end.index), ruler, filler)
  unpushed = piece_of(row, Span { ..kept, start })
  spec pushed = self
  prove start.index == kept.start.index
    or unpushed.items.any(item => item != filler)
    or rest.any(item => item != filler)
  proof padding.same_before_content(
    @items,
    old @items + row[kept.start.index..start.index],
    unpushed.items + rest,
    filler,
  )
  prove is_padded(
    pushed.items + unpushed.items + rest,
    old @items + row[kept.start.index..kept.end.index] + rest,
    filler,
  )
  @add(unpushed, filler)
  proof padding.padded_join(@items, pushed.items + unpushed.items, rest, rest, filler)

  spec joined = self
  end = @use_up_filler(row, tail, limit, ruler, filler)
  prove end.index == tail.index or row[end.index..].any(item => item != filler)
  proof padding.same_before_content(
    @items,
    joined.items + row[tail.index..end.index],
    row[end.index..],
    filler,
  )
  prove is_padded(@items + row[end.index..], joined.items + rest, filler)
  spec last = self
  @pad_for(row[end.index..], end.column, filler)
  proof if is_measured {
    pushed.finish_push(
      old self,
      joined.items,
      row,
      kept.range(),
      start,
      min(limit, kept.end.index),
      grid,
    )
    prove joined.start(grid) == (old self).start(grid)
    prove kept.end.column <= tail.column
    prove is_pushing or last.end <= end.column
    last.finish_push(
      joined,
      @items + row[end.index..],
      row,
      Range { from: tail.index, to: row.size },
      end,
      limit,
      grid,
    )
    grid.pushes_alike(row, tail.index, joined.end, after_kept)
  }

  end.index
}

// If the run reaches past `from`, it pushes the row's items from there. This adds those that it
// pushes, without the bare filler that's landed on before the index `limit`. It stops after the
// last such filler, and returns that place.
fn Run.use_up_filler(
  edit self,
  row: [T],
  from: Boundary,
  limit: Int,
  ruler: Ruler<T>,
  filler: T,
) -> Boundary {
  require from.index <= row.size, limit <= row.size

  claim if result.index == from.index {
    @items == old @items
  } else {
    from.index < result.index <= limit and row[result.index - 1] == filler
  }

  claim content(@items, filler) == content(old @items + row[from.index..result.index], filler)

  spec grid = Grid { ruler, filler }
  spec is_measured = from.is_in(row, ruler)
  spec origin = old @end - grid.width(old @items)

  claim if is_measured { @has_pushed(old self, row, from.index, result, grid) }
  claim not is_measured
    or @end <= result.column
    or every index in result.index..limit { not grid.is_spare(row, index) }

  var done = from, column = from.column
  for index in from.index..limit {
    invariant if done.index == from.index {
      @items == old @items
    } else {
      from.index < done.index <= index and row[done.index - 1] == filler
    }

    invariant content(@items, filler) == content(old @items + row[from.index..done.index], filler)

    invariant if is_measured { column == ruler.column_of(row, index) }
    invariant if is_measured { @has_pushed(old self, row, from.index, done, grid) }
    invariant not is_measured or every other in done.index..index { not grid.is_spare(row, other) }

    if @end <= done.column { break }

    here = Boundary { index, column }
    column += ruler.width_of(row[index])
    if row[index] == filler and ruler.is_bare(row, index, here.column) {
      spec before = self
      @add(piece_of(row, Span { start: done, end: here }), filler)
      proof if is_measured {
        prove grid.is_spare(row, index)
        prove @items == before.items + row[done.index..index]
        prove grid.width(row[done.index..index]) == here.column - done.column
        grid.push_splits(row, from.index, done.index, index, old @end)
        grid.moves_as_one(row, done.index, index, before.end)
        grid.places_of_join(before.items, row[done.index..index], origin)
        prove grid.pushed_column(row, from.index, index + 1, old @end) == max(@end, column)
      }

      done = Boundary { index: index + 1, column }
    }
  }

  done
}

// Pads up to the column where `next` should start, unless there's nothing in it but filler.
fn Run.pad_for(edit self, next: [T], column: Int, filler: T) {
  claim is_padded(@items + next, old @items + next, filler)
  claim is_spaced(@items + next, old @items, column - old @end, next, filler)

  if column > @end and next.any(item => item != filler) {
    @items.grow_by(column - @end, filler)
    @end = column
    spec gap = @items[(old @items).size..]
    proof padding.padded_before_content(old @items, gap, next, filler)
  }
}

// Plans to replace the span with the pieces, and to move the rest of the row `shift` columns right.
pub fn replace_span<T: Owned + Copy + Equal>(
  row: [T],
  span: Span,
  pieces: [Piece<T>],
  shift: Int,
  filler: T,
) -> Splice<T> {
  claim result.fits(row)
  claim is_padded(
    result.applied_to(row),
    row[..span.start.index] + items_of(pieces) + row[span.end.index..],
    filler,
  ) by {
    head = row[..span.start.index]
    tail = row[span.end.index..]
    padding.padded_join(head, head, result.inserted + tail, items_of(pieces) + tail, filler)
  }

  claim if pieces.all(piece => piece.items.last() != filler) {
    has_no_loose_filler(result.inserted, row[result.end()..], filler)
  }

  claim if pieces.is_empty() {
    gap = span.end.column + shift - span.start.column
    is_spaced(result.applied_to(row), row[..span.start.index], gap, row[span.end.index..], filler)
  }

  var run = join(span.start.column, pieces, filler)
  tail = row[span.end.index..]
  proof padding.padded_join(run.items, items_of(pieces), tail, tail, filler)
  run.pad_for(tail, span.end.column + shift, filler)
  edits.splice_of(row, span.start.index, span.end.index, run.items)
}

// Plans to take out both spans, which may overlap, and to put the piece where `covered` was. What's
// between and after them keeps its columns if it can, and uses up filler if it's pushed.
pub fn lift_and_cover<T: Owned + Copy + Equal>(
  row: [T],
  lifted: Span,
  covered: Span,
  piece: Piece<T>,
  ruler: Ruler<T>,
  filler: T,
) -> Splice<T> {
  claim result.fits(row)
  claim if lifted.start.index <= lifted.end.index <= row.size
      and covered.start.index <= covered.end.index <= row.size {
    head = without(row, 0, covered.start.index, lifted.range())
    tail = without(row, covered.end.index, row.size, lifted.range())
    is_padded(result.applied_to(row), head + piece.items + tail, filler)
  }

  claim if lifted == covered.start.gap() and piece.items.last() != filler {
    has_no_loose_filler(result.inserted, row[result.end()..], filler)
  }

  spec grid = Grid { ruler, filler }
  spec paste = Paste<T> {
    lifted: lifted.range(),
    covered: covered.range(),
    items: piece.items,
    column: piece.column,
  }

  spec is_measured = ruler.width(filler) == 1
    and lifted.is_in(row, ruler)
    and covered.is_in(row, ruler)
    and piece.width == grid.width(piece.items)

  claim if is_measured { grid.is_laid_out(result.applied_to(row), row, paste) }

  whole = lifted.hull(covered)

  // At most one of these has any items.
  kept_before = whole.before(covered.start).after(lifted.end)
  kept_after = whole.after(covered.end).before(lifted.start)

  var run = Run<T> { items: [], end: whole.start.column }
  run.add(piece_of(row, kept_before), filler)
  spec led = run
  run.add(piece, filler)
  spec pasted = run
  end = run.rejoin(row, kept_after, whole.end, ruler, filler)
  proof {
    head = row[..whole.start.index]
    before = row[kept_before.start.index..kept_before.end.index]
    tail = row[kept_after.start.index..kept_after.end.index] + row[whole.end.index..]
    padding.padded_join(led.items, before, piece.items, piece.items, filler)
    padding.padded_between(head, pasted.items, before + piece.items, tail, filler)
    padding.padded_join(head, head, run.items + row[end..], pasted.items + tail, filler)
    prove is_padded(head + run.items + row[end..], head + before + piece.items + tail, filler)
    if lifted.start.index <= lifted.end.index <= row.size
        and covered.start.index <= covered.end.index <= row.size {
      prove head + before == without(row, 0, covered.start.index, lifted.range())
      prove tail == without(row, covered.end.index, row.size, lifted.range())
    }
  }

  proof if is_measured {
    head = row[..whole.start.index]
    before = row[kept_before.start.index..kept_before.end.index]
    origin = whole.start.column
    prove whole.is_in(row, ruler) and kept_before.is_in(row, ruler) and kept_after.is_in(row, ruler)
    prove paste.lifted.before(paste.covered.from)
      == Range { from: whole.start.index, to: kept_before.start.index }
    prove paste.lifted.after(paste.covered.to)
      == Range { from: kept_after.end.index, to: whole.end.index }
    prove kept_before.end.index == covered.start.index
      and kept_after.start.index == covered.end.index
    prove origin <= kept_before.start.column
    prove grid.width(before) == kept_before.end.column - kept_before.start.column
    grid.places_of_spaced(led.items, [], kept_before.start.column - origin, before, origin)
    prove led.start(grid) == origin
    prove led.places(grid) == grid.own_places(row, kept_before.start.index, kept_before.end.index)
    grid.places_of_spaced(pasted.items, led.items, piece.column - led.end, piece.items, origin)
    prove pasted.start(grid) == origin
    prove pasted.end == grid.paste_start(row, paste) + piece.width
    grid.filler_has_no_places(piece.items, led.end)
    grid.filler_has_no_places(piece.items, piece.column)
    prove grid.places(head, 0) + pasted.places(grid) == grid.places_through(row, paste)
    prove grid.places(run.items + row[end..], origin)
      == pasted.places(grid) + grid.places_after(row, paste)
    grid.places_of_join(head, run.items + row[end..], 0)
    prove grid.is_laid_out(head + run.items + row[end..], row, paste)
  }

  edits.splice_of(row, whole.start.index, end, run.items)
}

// The index that follows the row's last content that isn't lifted, or 0 if there's none.
fn kept_content_end<T: Owned + Copy + Equal>(row: [T], lifted: Span, filler: T) -> Int {
  claim 0 <= result <= row.size
  claim result == 0
    or (row[result - 1] != filler and not lifted.start.index < result <= lifted.end.index)
  claim every index in result..row.size {
    row[index] == filler or lifted.start.index <= index < lifted.end.index
  }

  for index in reverse 0..row.size {
    if not lifted.start.index <= index < lifted.end.index and row[index] != filler {
      return index + 1
    }
  }

  0
}

// The column where the run begins.
spec fn Run.start(self, grid: Grid<T>) -> Int { @end - grid.width(@items) }

spec fn Run.places(self, grid: Grid<T>) -> [Int] { grid.places(@items, @start(grid)) }

// The run is `before`, and then the row's items from the index `from` up to `to`, where it pushed
// them.
spec fn Run.has_pushed(
  self,
  before: Run<T>,
  row: [T],
  from: Int,
  to: Boundary,
  grid: Grid<T>,
) -> Bool {
  to.is_in(row, grid.ruler)
    and @start(grid) == before.start(grid)
    and @places(grid) == before.places(grid) + grid.pushed_places(row, from, to.index, before.end)
    and max(@end, to.column) == grid.pushed_column(row, from, to.index, before.end)
}

// Once a push has used up what filler it can before the index `limit`, the rest of the range
// follows the run as it is. That makes `items`.
proof fn Run.finish_push(
  self,
  before: Run<T>,
  items: [T],
  row: [T],
  range: Range,
  done: Boundary,
  limit: Int,
  grid: Grid<T>,
) {
  require grid.ruler.width(grid.filler) == 1,
    0 <= range.from <= done.index <= range.to <= row.size,
    limit <= range.to
  require @has_pushed(before, row, range.from, done, grid)
  require @end <= done.column or every index in done.index..range.to {
    if index < limit { not grid.is_spare(row, index) } else { row[index] == grid.filler }
  }

  require is_spaced(items, @items, done.column - @end, row[done.index..range.to], grid.filler)

  spec origin = before.start(grid)

  claim grid.places(items, origin)
    == before.places(grid) + grid.pushed_places(row, range.from, range.to, before.end)
  claim grid.width(items)
    == grid.width(@items)
      + (if grid.has_content(row[done.index..range.to]) { max(done.column - @end, 0) } else { 0 })
      + grid.ruler.column_of(row, range.to)
      - done.column
  claim if @end <= done.column or limit == range.to {
    max(origin + grid.width(items), grid.ruler.column_of(row, range.to))
      == grid.pushed_column(row, range.from, range.to, before.end)
  }

  prove grid.width(row[done.index..range.to]) == grid.ruler.column_of(row, range.to) - done.column
  grid.places_of_spaced(items, @items, done.column - @end, row[done.index..range.to], origin)
  grid.push_splits(row, range.from, done.index, range.to, before.end)
  if @end <= done.column or limit == range.to {
    grid.moves_as_one(row, done.index, range.to, max(@end, done.column))
  } else {
    grid.content_moves_as_one(row, done.index, max(limit, done.index), range.to, @end)
  }
}

pub spec fn items_of<T: Owned + Copy + Equal>(pieces: [Piece<T>]) -> [T] {
  pieces.flat_map(piece => piece.items)
}

// What replace_span's claim comes to when it's given a single piece.
pub proof fn one_piece<T: Owned + Copy + Equal>(
  row: [T],
  span: Span,
  piece: Piece<T>,
  plain: [T],
  filler: T,
) {
  require span.start.index <= span.end.index <= row.size, is_padded(piece.items, plain, filler)

  spec head = row[..span.start.index]
  spec tail = row[span.end.index..]

  claim is_padded(head + items_of([piece]) + tail, head + plain + tail, filler)

  padding.padded_between(head, piece.items, plain, tail, filler)
}

// Every filler that was written has content somewhere after it, there or in the rest of the row.
pub spec fn has_no_loose_filler<T: Owned + Copy + Equal>(
  written: [T],
  rest: [T],
  filler: T,
) -> Bool {
  written.last() != filler or rest.any(item => item != filler)
}
