// Puts runs of items at their columns. This is the only place where filler is added or used up.

part fitting, proofs/pushing, proofs/refilling

import ./columns { Boundary, Range, Ruler, Span, without }
import ./edits { Splice }
import ./grids { Arrival, Grid, Paste, has_content, shifted }
import ./proofs/padding { content, is_padded, is_spaced }

// A run of items that's `width` columns wide, and should start at `column`.
pub data Piece<T: Owned + Copy + Equal> { column: Int, width: Int, items: [T] }

pub fn Piece.end(self) -> Int { @column + @width }

// The span's items, at the column where they are now.
pub fn piece_of<T: Owned + Copy + Equal>(row: [T], span: Span) -> Piece<T> {
  column = span.start.column
  Piece { column, width: span.end.column - column, items: row[span.start.index..span.end.index] }
}

// Joins the pieces into a run that begins at the column `start`. Each goes at its own column, or if
// that's taken, at the first free one.
pub fn join<T: Owned + Copy + Equal>(start: Int, pieces: [Piece<T>], filler: T) -> Run<T> {
  claim if pieces.all(piece => piece.items.last() != filler) { result.items.last() != filler }
  claim is_padded(result.items, items_of(pieces), filler)
  claim if pieces.is_empty() { result.items.is_empty() and result.end == start }

  var run = Run<T> { items: [], end: start }
  for at, piece in pieces {
    // The run is the pieces so far, with padding only before content.
    invariant is_padded(run.items, items_of(pieces[..at]), filler)

    proof padding.padded_join(run.items, items_of(pieces[..at]), piece.items, piece.items, filler)
    run.add(piece, filler)
  }

  run
}

// Items, and the column that follows them.
pub data Run<T: Owned + Copy + Equal> { items: List<T>, end: Int }

// Adds the piece at its own column, or if that's taken, at the first free one.
fn Run.add(edit self, piece: Piece<T>, filler: T) {
  claim @has_added(old self, piece, filler)

  @pad_for(piece.items, piece.column, filler)
  @items.extend(piece.items)
  @end += piece.width
}

// Adds the span `kept`, and leads up to the rest of the row, which starts at `tail`. Both keep
// their columns if they can. Returns the index from which the row's own items follow the run.
fn Run.rejoin(edit self, row: [T], kept: Span, tail: Boundary, grid: Grid<T>) -> Size {
  require kept.start.index <= kept.end.index <= tail.index <= row.size

  claim @has_rejoined(old self, row, kept, tail, result, grid)
  claim if kept.is_empty() and (old @items).last() != grid.filler {
    has_no_loose_filler(@items, row[result..], grid.filler)
  }

  claim if kept == tail.gap() and old @end <= tail.column {
    result == tail.index
      and is_spaced(
        @items + row[result..],
        old @items,
        tail.column - old @end,
        row[result..],
        grid.filler,
      )
  }

  // Filler is only used up if content follows it in the new row.
  is_pushing = @end > kept.start.column
  lifted = Span { start: kept.end, end: tail }
  limit = if is_pushing { kept_content_end(row, lifted, grid.filler) } else { 0 }

  start = @use_up_filler(row, kept.start, min(limit, kept.end.index), grid)
  spec in_kept = self
  @add(piece_of(row, Span { ..kept, start }), grid.filler)
  spec after_kept = self

  end = @use_up_filler(row, tail, limit, grid)
  spec in_tail = self
  @pad_for(row[end.index..], end.column, grid.filler)
  proof {
    stages = Stages { before: old self, in_kept, after_kept, in_tail }
    @stages_rejoin(stages, row, kept, tail, Span { start, end }, limit, grid)
  }

  end.index
}

// If the run reaches past `from`, it pushes the row's items from there. This adds those that it
// pushes, without the bare filler that's landed on before the index `limit`. It stops after the
// last such filler, and returns that place.
fn Run.use_up_filler(edit self, row: [T], from: Boundary, limit: Int, grid: Grid<T>) -> Boundary {
  require from.index <= row.size, limit <= row.size

  claim @has_used_up(old self, row, from, result, limit, grid)
  claim if limit <= from.index { result == from and identical(self, old self) }

  var done = from, column = from.column
  for index in from.index..limit {
    invariant if from.is_in(row, grid.ruler) { column == grid.ruler.column_of(row, index) }
    invariant @has_used_up(old self, row, from, done, index, grid)

    if @end <= done.column { break }

    here = Boundary { index, column }
    column += grid.ruler.width_of(row[index])
    if grid.is_spare_at(row, here) {
      spec previous = self
      @add(piece_of(row, Span { start: done, end: here }), grid.filler)
      proof @uses_up_one(old self, previous, row, from, done, here, grid)
      done = Boundary { index: index + 1, column }
    }
  }

  done
}

// Pads up to the column where `next` should start, unless there's nothing in it but filler.
fn Run.pad_for(edit self, next: [T], column: Int, filler: T) {
  claim is_padded(@items + next, old @items + next, filler)
  claim is_spaced(@items + next, old @items, column - old @end, next, filler)

  if column > @end and has_content(next, filler) {
    @items.grow_by(column - @end, filler)
    @end = column
    spec gap = @items[(old @items).size..]
    proof padding.padded_before_content(old @items, gap, next, filler)
  }
}

// Plans to move the row from `at` on `distance` columns right, and to put the piece in the gap.
pub fn open_up<T: Owned + Copy + Equal>(
  row: [T],
  at: Boundary,
  piece: Piece<T>,
  distance: Int,
  filler: T,
) -> Splice<T> {
  claim result.fits(row)
  claim is_padded(
    result.applied_to(row),
    row[..at.index] + piece.items + row[at.index..],
    filler,
  ) by {
    (head, tail) = (row[..at.index], row[at.index..])
    padding.padded_join(head, head, result.inserted + tail, piece.items + tail, filler)
  }

  claim if piece.items.last() != filler {
    has_no_loose_filler(result.inserted, row[result.end()..], filler)
  }

  var run = Run<T> { items: [], end: at.column }
  run.add(piece, filler)
  tail = row[at.index..]
  proof padding.padded_join(run.items, piece.items, tail, tail, filler)
  run.pad_for(tail, at.column + distance, filler)
  edits.splice_of(row, at.index, at.index, run.items)
}

// Plans to take out the span, and to move the rest of the row `distance` columns left. What can't
// go that far is pushed back, and uses up filler.
pub fn close_up<T: Owned + Copy + Equal>(
  row: [T],
  span: Span,
  distance: Size,
  grid: Grid<T>,
) -> Splice<T> {
  require span.start.index <= span.end.index <= row.size

  spec head = row[..span.start.index]
  spec tail = row[span.end.index..]

  claim result.fits(row)
  claim is_padded(result.applied_to(row), head + tail, grid.filler)
  claim has_no_loose_filler(result.inserted, row[result.end()..], grid.filler)
  claim if grid.ruler.width(grid.filler) == 1 and span.is_in(row, grid.ruler) {
    grid.is_closed_up(result.applied_to(row), row, span.range(), distance)
  }

  // The run is counted in the columns from before the move, so the rest has only to keep its own.
  var run = Run<T> { items: [], end: span.start.column + distance }
  end = run.rejoin(row, span.end.gap(), span.end, grid)
  proof run.closes_up(row, span, distance, end, grid)
  edits.splice_of(row, span.start.index, end, run.items)
}

// Plans to take out both spans, which may overlap, and to put the piece where `covered` was. What's
// between and after them keeps its columns if it can, and uses up filler if it's pushed.
pub fn lift_and_cover<T: Owned + Copy + Equal>(
  row: [T],
  lifted: Span,
  covered: Span,
  piece: Piece<T>,
  grid: Grid<T>,
) -> Splice<T> {
  claim result.fits(row)
  claim if lifted.start.index <= lifted.end.index <= row.size
      and covered.start.index <= covered.end.index <= row.size {
    head = without(row, 0, covered.start.index, lifted.range())
    tail = without(row, covered.end.index, row.size, lifted.range())
    is_padded(result.applied_to(row), head + piece.items + tail, grid.filler)
  }

  claim if lifted == covered.start.gap() and piece.items.last() != grid.filler {
    has_no_loose_filler(result.inserted, row[result.end()..], grid.filler)
  }

  claim if is_measured(row, lifted, covered, piece, grid) {
    grid.is_laid_out(result.applied_to(row), row, paste_of(lifted, covered, piece))
  }

  whole = lifted.hull(covered)

  // At most one of these has any items.
  kept_before = whole.before(covered.start).after(lifted.end)
  kept_after = whole.after(covered.end).before(lifted.start)

  var run = Run<T> { items: [], end: whole.start.column }
  run.add(piece_of(row, kept_before), grid.filler)
  spec led = run
  run.add(piece, grid.filler)
  spec pasted = run
  end = run.rejoin(row, kept_after, whole.end, grid)
  proof {
    parts = Parts { whole, kept_before, kept_after, end }
    run.keeps_content(led, pasted, row, parts, piece, grid)
    if is_measured(row, lifted, covered, piece, grid) {
      run.lays_out(led, pasted, row, parts, piece, paste_of(lifted, covered, piece), grid)
    }
  }

  edits.splice_of(row, whole.start.index, end, run.items)
}

// The index that follows the row's last content that isn't lifted, or 0 if there's none.
fn kept_content_end<T: Owned + Copy + Equal>(row: [T], lifted: Span, filler: T) -> Int {
  claim is_content_end(result, row, lifted.range(), filler)

  for index in reverse 0..row.size {
    if not lifted.start.index <= index < lifted.end.index and row[index] != filler {
      return index + 1
    }
  }

  0
}

// The spans' columns and the piece's width are the true ones.
pub spec fn is_measured<T: Owned + Copy + Equal>(
  row: [T],
  lifted: Span,
  covered: Span,
  piece: Piece<T>,
  grid: Grid<T>,
) -> Bool {
  grid.ruler.width(grid.filler) == 1
    and lifted.is_in(row, grid.ruler)
    and covered.is_in(row, grid.ruler)
    and piece.width == grid.width(piece.items)
}

pub spec fn paste_of<T: Owned + Copy + Equal>(
  lifted: Span,
  covered: Span,
  piece: Piece<T>,
) -> Paste<T> {
  Paste {
    lifted: lifted.range(),
    covered: covered.range(),
    items: piece.items,
    column: piece.column,
  }
}

pub spec fn items_of<T: Owned + Copy + Equal>(pieces: [Piece<T>]) -> [T] {
  pieces.flat_map(piece => piece.items)
}

// Every filler that was written has content somewhere after it, there or in the rest of the row.
pub spec fn has_no_loose_filler<T: Owned + Copy + Equal>(
  written: [T],
  rest: [T],
  filler: T,
) -> Bool {
  written.last() != filler or rest.any(item => item != filler)
}
