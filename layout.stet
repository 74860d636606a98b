// Puts runs of items at their columns. This is the only place where filler is added.

import ./columns { Span, without }
import ./edits { Splice }
import ./padding { is_padded }

// A run of items that's `width` columns wide, and should start at `column`.
pub data Piece<T: Owned + Copy + Equal> { column: Int, width: Int, items: [T] }

pub fn Piece.end(self) -> Int { @column + @width }

// The span's items, at the column where they are now.
pub fn piece_of<T: Owned + Copy + Equal>(row: [T], span: Span) -> Piece<T> {
  column = span.start.column
  Piece { column, width: span.end.column - column, items: row[span.start.index..span.end.index] }
}

// Joins the pieces into a run that begins at the column `start`. Each goes at its own column, or if
// that's taken, at the first free one.
pub fn join<T: Owned + Copy + Equal>(start: Int, pieces: [Piece<T>], filler: T) -> Run<T> {
  claim if pieces.all(piece => piece.items.last() != filler) { result.items.last() != filler }
  claim is_padded(result.items, items_of(pieces), filler)
  claim if pieces.is_empty() { result.items.is_empty() and result.end == start }

  var run = Run<T> { items: [], end: start }
  for at, piece in pieces {
    // The run is the pieces so far, with padding only before content.
    invariant is_padded(run.items, items_of(pieces[..at]), filler)

    proof padding.padded_join(run.items, items_of(pieces[..at]), piece.items, piece.items, filler)
    run.pad_for(piece.items, piece.column, filler)
    run.items.extend(piece.items)
    run.end += piece.width
  }

  run
}

// Items, and the column that follows them.
pub data Run<T: Owned + Copy + Equal> { items: List<T>, end: Int }

// Pads up to the column where `next` should start, unless there's nothing in it but filler.
fn Run.pad_for(edit self, next: [T], column: Int, filler: T) {
  claim is_padded(@items + next, old @items + next, filler)

  if column > @end and next.any(item => item != filler) {
    @items.grow_by(column - @end, filler)
    @end = column
    spec gap = @items[(old @items).size..]
    proof padding.padded_before_content(old @items, gap, next, filler)
  }
}

// Plans to replace the span with the pieces, and to move the rest of the row `shift` columns right.
pub fn replace_span<T: Owned + Copy + Equal>(
  row: [T],
  span: Span,
  pieces: [Piece<T>],
  shift: Int,
  filler: T,
) -> Splice<T> {
  claim result.fits(row)
  claim is_padded(
    result.applied_to(row),
    row[..span.start.index] + items_of(pieces) + row[span.end.index..],
    filler,
  ) by {
    head = row[..span.start.index]
    tail = row[span.end.index..]
    padding.padded_join(head, head, result.inserted + tail, items_of(pieces) + tail, filler)
  }

  claim if pieces.all(piece => piece.items.last() != filler) {
    has_no_loose_filler(result.inserted, row[result.end()..], filler)
  }

  claim if pieces.is_empty() {
    gap = span.end.column + shift - span.start.column
    padding.is_spaced(
      result.applied_to(row),
      row[..span.start.index],
      gap,
      row[span.end.index..],
      filler,
    )
  }

  var run = join(span.start.column, pieces, filler)
  tail = row[span.end.index..]
  proof padding.padded_join(run.items, items_of(pieces), tail, tail, filler)
  run.pad_for(tail, span.end.column + shift, filler)
  edits.splice_of(row, span.start.index, span.end.index, run.items)
}

// Plans to take out both spans, which may overlap, and to put the piece where `covered` was. What's
// between and after them keeps its columns if it can.
pub fn lift_and_cover<T: Owned + Copy + Equal>(
  row: [T],
  lifted: Span,
  covered: Span,
  piece: Piece<T>,
  filler: T,
) -> Splice<T> {
  claim result.fits(row)
  claim if lifted.start.index <= lifted.end.index <= row.size
      and covered.start.index <= covered.end.index <= row.size {
    head = without(row, 0, covered.start.index, lifted.range())
    tail = without(row, covered.end.index, row.size, lifted.range())
    is_padded(result.applied_to(row), head + piece.items + tail, filler)
  }

  whole = lifted.hull(covered)

  // At most one of these has any items.
  kept_before = piece_of(row, whole.before(covered.start).after(lifted.end))
  kept_after = piece_of(row, whole.after(covered.end).before(lifted.start))
  replace_span(row, whole, [kept_before, piece, kept_after], 0, filler)
}

pub spec fn items_of<T: Owned + Copy + Equal>(pieces: [Piece<T>]) -> [T] {
  pieces.flat_map(piece => piece.items)
}

// What replace_span's claim comes to when it's given a single piece.
pub proof fn one_piece<T: Owned + Copy + Equal>(
  row: [T],
  span: Span,
  piece: Piece<T>,
  plain: [T],
  filler: T,
) {
  require span.start.index <= span.end.index <= row.size, is_padded(piece.items, plain, filler)

  spec head = row[..span.start.index]
  spec tail = row[span.end.index..]

  claim is_padded(head + items_of([piece]) + tail, head + plain + tail, filler)

  padding.padded_between(head, piece.items, plain, tail, filler)
}

// Every filler that was written has content somewhere after it, there or in the rest of the row.
pub spec fn has_no_loose_filler<T: Owned + Copy + Equal>(
  written: [T],
  rest: [T],
  filler: T,
) -> Bool {
  written.last() != filler or rest.any(item => item != filler)
}
