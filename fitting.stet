// Fits the content that a swap moves into a row, between the content that stays.

part of layout

// A span whose items all aim for `shift` columns right of where they are.
pub data AimedSpan { span: Span, shift: Int }

// The span's runs of items between spare filler, each at the column that it aims for. Items that
// touch are pushed and backed equally far, so a run never has to be taken apart.
pub fn pieces_of<T: Owned + Copy + Equal>(
  row: [T],
  aimed: AimedSpan,
  grid: Grid<T>,
) -> List<Piece<T>> {
  spec from = aimed.span.start.index
  spec is_true_span = aimed.span.is_in(row, grid.ruler)

  claim if is_true_span {
    are_aimed(result, grid.arrival(row, from, aimed.span.end.index, aimed.shift), grid)
  }

  claim if aimed.span.is_empty() { result.is_empty() }

  AimedSpan { span, shift } = aimed
  var pieces = List<Piece<T>>(), start = span.start, column = span.start.column
  for index in span.start.index..span.end.index {
    invariant if is_true_span {
      from <= start.index <= index
        and start.is_in(row, grid.ruler)
        and column == grid.ruler.column_of(row, index)
    }

    invariant not is_true_span
      or every other in start.index..index { not grid.is_spare(row, other) }
    invariant if is_true_span {
      are_aimed(pieces, grid.arrival(row, from, start.index, shift), grid)
    }

    proof if is_true_span { grid.arrival_grows(row, from, start.index, index, shift) }
    here = Boundary { index, column }
    column += grid.ruler.width_of(row[index])
    if grid.is_spare_at(row, here) {
      if start.index < index {
        pieces.push(piece_of(row, Span { start, end: here }).moved(shift))
      }

      start = Boundary { index: index + 1, column }
    }
  }

  proof if is_true_span {
    grid.arrival_grows(row, from, start.index, span.end.index, shift)
  }

  if start.index < span.end.index {
    pieces.push(piece_of(row, Span { ..span, start }).moved(shift))
  }

  pieces
}

fn Piece.moved(self, shift: Int) -> Piece<T> { Piece { ..self, column: @column + shift } }

// The columns that content may take up. They have no end if no content follows them.
pub data Room { start: Int, end: Int? }

// The room in a row once the span is gone. The span was selected from the column `left` on.
pub fn room_around<T: Owned + Copy + Equal>(
  row: [T],
  span: Span,
  left: Int,
  grid: Grid<T>,
) -> Room {
  claim if span.is_in(row, grid.ruler) { result.is_around(row, span, grid) }

  // An excluded item on the left edge is kept, even if it's filler.
  is_straddled = span.start.column > left
  start = if is_straddled { span.start } else { back_over_filler(row, span.start, 0, grid) }

  if not has_content(row[span.end.index..], grid.filler) {
    return Room { start: start.column, end: none }
  }

  end = skip_filler(row, span.end, Int.max_value(), grid)
  Room { start: start.column, end: end.column }
}

pub fn Room.holds<T: Owned + Copy + Equal>(self, pieces: [Piece<T>]) -> Bool {
  end = @end else return true
  total_width(pieces) <= end - @start
}

// Puts each piece where it aims, or else just after the one before it, but never so far right that
// those after it wouldn't fit.
pub fn Room.settle<T: Owned + Copy + Equal>(self, aimed: [Piece<T>]) -> List<Piece<T>> {
  spec has_room = @has_space_for(aimed)

  claim are_alike(result, aimed)
  claim if has_room { @has_settled(result) }

  var placed = List<Piece<T>>(), free = @start, needed = total_width(aimed)
  for at, piece in aimed {
    invariant are_alike(placed, aimed[..at]) and free == end_of(placed, at, @start)
    invariant needed == aimed[at..].sum(later => later.width)
    invariant if has_room and @end is some(end) { free + needed <= end }

    var column = max(piece.column, free)
    if @end is some(end) { column = min(column, end - needed) }
    placed.push(Piece { ..piece, column })
    free = column + piece.width
    needed -= piece.width
  }

  placed
}

fn total_width<T: Owned + Copy + Equal>(pieces: [Piece<T>]) -> Int {
  pieces.sum(piece => piece.width)
}

// Whether all the content was placed just this far right of its aim.
pub fn is_off_by<T: Owned + Copy + Equal>(
  placed: [Piece<T>],
  aimed: [Piece<T>],
  distance: Int,
  filler: T,
) -> Bool {
  claim if placed.size == aimed.size { result == are_off_by(placed, aimed, distance, filler) }

  every at, piece in placed {
    piece.column == aimed[at].column + distance or not has_content(piece.items, filler)
  }
}

// Plans to replace the span with pieces that were settled in the room around it. They use up the
// filler that they land on or pass, unless no content follows it.
pub fn refill<T: Owned + Copy + Equal>(
  row: [T],
  span: Span,
  placed: [Piece<T>],
  grid: Grid<T>,
) -> Splice<T> {
  claim result.fits(row)
  claim if can_replace(placed, row, span, grid) {
    has_in_place_of(result.applied_to(row), placed, row, span, grid)
  }

  var used = span
  if placed.first() is some(first) and placed.last() is some(last) {
    used.start = back_over_filler(row, span.start, first.column, grid)
    if has_content(row[span.end.index..], grid.filler) {
      used.end = skip_filler(row, span.end, last.end(), grid)
    }
  }

  tail = row[used.end.index..]
  var run = space_out(used.start.column, placed, tail, grid)
  spec spaced = run
  run.pad_for(tail, used.end.column, grid.filler)
  proof if can_replace(placed, row, span, grid) {
    spaced.refills(run.items, placed, row, span, used, grid)
  }

  edits.splice_of(row, used.start.index, used.end.index, run.items)
}

// Joins pieces that don't overlap into a run that begins at the column `start`. Unlike `join`, this
// pads up to a piece that's all filler, if there's content in a later one or in the tail.
fn space_out<T: Owned + Copy + Equal>(
  start: Int,
  pieces: [Piece<T>],
  tail: [T],
  grid: Grid<T>,
) -> Run<T> {
  spec is_sound = grid.ruler.width(grid.filler) == 1
    and are_measured(pieces, grid)
    and are_in_order(pieces, start)

  claim if is_sound {
    is_padded(result.items + tail, items_of(pieces) + tail, grid.filler)
  }

  claim if is_sound { result.has_pieces(pieces, start, grid) }

  last_padded = if has_content(tail, grid.filler) {
    pieces.size - 1
  } else {
    pieces.find_last_where(piece => has_content(piece.items, grid.filler)) else -1
  }

  var run = Run<T> { items: [], end: start }
  for at, piece in pieces {
    invariant if is_sound {
      is_padded(run.items + items_of(pieces[at..]) + tail, items_of(pieces) + tail, grid.filler)
    }

    invariant if is_sound { run.has_pieces(pieces[..at], start, grid) }

    spec before = run
    gap = if at <= last_padded { piece.column - run.end } else { 0 }
    run.items.grow_by(gap, grid.filler)
    run.items.extend(piece.items)
    run.end += gap + piece.width
    proof if is_sound {
      content_is_in_a_piece(pieces[at..], grid)
      run.spaces_one(before, pieces, at, gap, tail, start, grid)
    }
  }

  run
}

// Goes left over spare filler, until it's at the column or left of it.
fn back_over_filler<T: Owned + Copy + Equal>(
  row: [T],
  from: Boundary,
  column: Int,
  grid: Grid<T>,
) -> Boundary {
  claim if from.is_in(row, grid.ruler) {
    is_all_spare(row, Span { start: result, end: from }, grid)
      and (result.column <= column or result.index == 0 or not grid.is_spare(row, result.index - 1))
  }

  var here = from
  while here.index > 0 and here.column > column {
    index = here.index - 1
    previous = Boundary { index, column: here.column - grid.ruler.width_of(row[index]) }
    if not grid.is_spare_at(row, previous) { break }
    here = previous
  }

  here
}

// Goes right over spare filler, until it's at the column or right of it.
fn skip_filler<T: Owned + Copy + Equal>(
  row: [T],
  from: Boundary,
  column: Int,
  grid: Grid<T>,
) -> Boundary {
  claim if from.is_in(row, grid.ruler) {
    is_all_spare(row, Span { start: from, end: result }, grid)
      and (result.column >= column
        or result.index == row.size
        or not grid.is_spare(row, result.index))
  }

  var here = from
  while here.index < row.size and here.column < column and grid.is_spare_at(row, here) {
    here = Boundary {
      index: here.index + 1,
      column: here.column + grid.ruler.width_of(row[here.index]),
    }
  }

  here
}
