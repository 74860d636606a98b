// Fits the content that a swap moves into a row, between the content that stays.

part of layout

// Items that all aim for `shift` columns right of where they are.
pub data Group { span: Span, shift: Int }

// The group's runs of items between spare filler, each at the column that it aims for. Items that
// touch are pushed and backed equally far, so a run never has to be taken apart.
pub fn pieces_of<T: Owned + Copy + Equal>(
  row: [T],
  group: Group,
  ruler: Ruler<T>,
  filler: T,
) -> List<Piece<T>> {
  Group { span, shift } = group
  var pieces = List<Piece<T>>(), start = span.start, column = span.start.column
  for index in span.start.index..span.end.index {
    here = Boundary { index, column }
    column += ruler.width_of(row[index])
    if is_spare(row, here, ruler, filler) {
      if start.index < index {
        pieces.push(piece_of(row, Span { start, end: here }).moved(shift))
      }

      start = Boundary { index: index + 1, column }
    }
  }

  if start.index < span.end.index {
    pieces.push(piece_of(row, Span { ..span, start }).moved(shift))
  }

  pieces
}

fn Piece.moved(self, shift: Int) -> Piece<T> { Piece { ..self, column: @column + shift } }

// The columns that content may take up. They have no end if no content follows them.
pub data Room { start: Int, end: Int? }

// The room in a row once the span is gone. The span was selected from the column `left` on.
pub fn room_around<T: Owned + Copy + Equal>(
  row: [T],
  span: Span,
  left: Int,
  ruler: Ruler<T>,
  filler: T,
) -> Room {
  // An excluded item on the left edge is kept, even if it's filler.
  is_straddled = span.start.column > left
  start = if is_straddled {
    span.start
  } else {
    back_over_filler(row, span.start, 0, ruler, filler)
  }

  if not has_content(row[span.end.index..], filler) {
    return Room { start: start.column, end: none }
  }

  end = skip_filler(row, span.end, Int.max_value(), ruler, filler)
  Room { start: start.column, end: end.column }
}

pub fn Room.holds<T: Owned + Copy + Equal>(self, pieces: [Piece<T>]) -> Bool {
  end = @end else return true
  total_width(pieces) <= end - @start
}

// Puts each piece where it aims, or else just after the one before it, but never so far right that
// those after it wouldn't fit.
pub fn Room.settle<T: Owned + Copy + Equal>(self, aimed: [Piece<T>]) -> List<Piece<T>> {
  var placed = List<Piece<T>>(), free = @start, needed = total_width(aimed)
  for piece in aimed {
    var column = max(piece.column, free)
    if @end is some(end) { column = min(column, end - needed) }
    placed.push(Piece { ..piece, column })
    free = column + piece.width
    needed -= piece.width
  }

  placed
}

fn total_width<T: Owned + Copy + Equal>(pieces: [Piece<T>]) -> Int {
  pieces.sum(piece => piece.width)
}

// Whether all the content was placed just this far right of its aim.
pub fn is_off_by<T: Owned + Copy + Equal>(
  placed: [Piece<T>],
  aimed: [Piece<T>],
  distance: Int,
  filler: T,
) -> Bool {
  every at, piece in placed {
    piece.column == aimed[at].column + distance or not has_content(piece.items, filler)
  }
}

// Plans to replace the span with pieces that were settled in the room around it. They use up the
// filler that they land on or pass, unless no content follows it.
pub fn refill<T: Owned + Copy + Equal>(
  row: [T],
  span: Span,
  placed: [Piece<T>],
  ruler: Ruler<T>,
  filler: T,
) -> Splice<T> {
  var used = span
  if placed.first() is some(first) and placed.last() is some(last) {
    used.start = back_over_filler(row, span.start, first.column, ruler, filler)
    if has_content(row[span.end.index..], filler) {
      used.end = skip_filler(row, span.end, last.end(), ruler, filler)
    }
  }

  tail = row[used.end.index..]
  var run = space_out(used.start.column, placed, tail, filler)
  run.pad_for(tail, used.end.column, filler)
  edits.splice_of(row, used.start.index, used.end.index, run.items)
}

// Joins pieces that don't overlap into a run that begins at the column `start`. Unlike `join`, this
// pads up to a piece that's all filler, if there's content in a later one or in the tail.
fn space_out<T: Owned + Copy + Equal>(
  start: Int,
  pieces: [Piece<T>],
  tail: [T],
  filler: T,
) -> Run<T> {
  last_padded = if has_content(tail, filler) {
    pieces.size - 1
  } else {
    pieces.find_last_where(piece => has_content(piece.items, filler)) else -1
  }

  var run = Run<T> { items: [], end: start }
  for at, piece in pieces {
    gap = if at <= last_padded { piece.column - run.end } else { 0 }
    run.items.grow_by(gap, filler)
    run.items.extend(piece.items)
    run.end += gap + piece.width
  }

  run
}

// Goes left over spare filler, until it's at the column or left of it.
fn back_over_filler<T: Owned + Copy + Equal>(
  row: [T],
  from: Boundary,
  column: Int,
  ruler: Ruler<T>,
  filler: T,
) -> Boundary {
  var here = from
  while here.index > 0 and here.column > column {
    index = here.index - 1
    previous = Boundary { index, column: here.column - ruler.width_of(row[index]) }
    if not is_spare(row, previous, ruler, filler) { break }
    here = previous
  }

  here
}

// Goes right over spare filler, until it's at the column or right of it.
fn skip_filler<T: Owned + Copy + Equal>(
  row: [T],
  from: Boundary,
  column: Int,
  ruler: Ruler<T>,
  filler: T,
) -> Boundary {
  var here = from
  while here.index < row.size and here.column < column and is_spare(row, here, ruler, filler) {
    here = Boundary { index: here.index + 1, column: here.column + ruler.width_of(row[here.index]) }
  }

  here
}

// Whether the item that starts here is filler that carries nothing.
fn is_spare<T: Owned + Copy + Equal>(row: [T], here: Boundary, ruler: Ruler<T>, filler: T) -> Bool {
  row[here.index] == filler and ruler.is_bare(row, here.index, here.column)
}

pub fn has_content<T: Owned + Copy + Equal>(items: [T], filler: T) -> Bool {
  items.any(item => item != filler)
}
