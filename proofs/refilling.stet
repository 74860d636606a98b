// Follows the pieces of a swap into their row, to show what it holds and which columns that's in.

part of layout

// The column of each item of content in the pieces.
pub spec fn places_of<T: Owned + Copy + Equal>(pieces: [Piece<T>], grid: Grid<T>) -> [Int] {
  pieces.flat_map(piece => grid.places(piece.items, piece.column))
}

pub spec fn are_measured<T: Owned + Copy + Equal>(pieces: [Piece<T>], grid: Grid<T>) -> Bool {
  every piece in pieces { piece.width == grid.width(piece.items) }
}

// The pieces have the arrival's items, and their content is at its aims.
pub spec fn are_aimed<T: Owned + Copy + Equal>(
  pieces: [Piece<T>],
  arrival: Arrival<T>,
  grid: Grid<T>,
) -> Bool {
  are_measured(pieces, grid)
    and items_of(pieces) == arrival.items
    and places_of(pieces, grid) == arrival.aims
}

// The pieces differ only in their columns.
pub spec fn are_alike<T: Owned + Copy + Equal>(a: [Piece<T>], b: [Piece<T>]) -> Bool {
  a.size == b.size
    and every at in 0..a.size { a[at].items == b[at].items and a[at].width == b[at].width }
}

// The room takes in the span, and nothing else but spare filler.
pub spec fn Room.is_around<T: Owned + Copy + Equal>(
  self,
  row: [T],
  span: Span,
  grid: Grid<T>,
) -> Bool {
  span.is_in(row, grid.ruler)
    and 0 <= @start <= span.start.column
    and is_clear_from(@start, row, span, grid)
    and if @end is some(end) {
      span.end.column <= end and is_clear_up_to(end, row, span, grid)
    } else {
      not grid.has_content(row[span.end.index..])
    }
}

pub spec fn Room.has_space_for<T: Owned + Copy + Equal>(self, pieces: [Piece<T>]) -> Bool {
  pieces.all(piece => piece.width >= 0)
    and if @end is some(end) { @start + pieces.sum(piece => piece.width) <= end } else { true }
}

// The pieces are in the room, in order, and don't overlap.
pub spec fn Room.has_settled<T: Owned + Copy + Equal>(self, pieces: [Piece<T>]) -> Bool {
  last = pieces.last() else return true
  are_in_order(pieces, @start)
    and if @end is some(end) { last.column + last.width <= end } else { true }
}

spec fn are_in_order<T: Owned + Copy + Equal>(pieces: [Piece<T>], start: Int) -> Bool {
  every at, piece in pieces { piece.column >= end_of(pieces, at, start) }
}

// The pieces are in order, and cover nothing outside the span but spare filler. They won't leave
// the row ending in filler where it's used some up.
pub spec fn can_replace<T: Owned + Copy + Equal>(
  pieces: [Piece<T>],
  row: [T],
  span: Span,
  grid: Grid<T>,
) -> Bool {
  if grid.ruler.width(grid.filler) != 1 or not span.is_in(row, grid.ruler) { return false }
  first = pieces.first() else return true
  tail = row[span.end.index..]
  are_measured(pieces, grid)
    and are_in_order(pieces, 0)
    and grid.has_content(items_of(pieces) + tail)
    and is_clear_from(first.column, row, span, grid)
    and (is_clear_up_to(end_of(pieces, pieces.size, 0), row, span, grid)
      or not grid.has_content(tail))
}

// Before the span, only spare filler reaches past the column.
spec fn is_clear_from<T: Owned + Copy + Equal>(
  column: Int,
  row: [T],
  span: Span,
  grid: Grid<T>,
) -> Bool {
  every index in 0..min(span.start.index, row.size) {
    grid.is_spare(row, index) or grid.ruler.column_of(row, index + 1) <= column
  }
}

// After the span, only spare filler starts left of the column.
spec fn is_clear_up_to<T: Owned + Copy + Equal>(
  column: Int,
  row: [T],
  span: Span,
  grid: Grid<T>,
) -> Bool {
  every index in span.end.index..row.size {
    grid.is_spare(row, index) or grid.ruler.column_of(row, index) >= column
  }
}

spec fn is_all_spare<T: Owned + Copy + Equal>(row: [T], span: Span, grid: Grid<T>) -> Bool {
  span.is_in(row, grid.ruler)
    and every index in span.start.index..span.end.index { grid.is_spare(row, index) }
}

// The column that follows the first `count` pieces.
spec fn end_of<T: Owned + Copy + Equal>(pieces: [Piece<T>], count: Int, start: Int) -> Int {
  if 0 < count <= pieces.size { pieces[count - 1].column + pieces[count - 1].width } else { start }
}

// The run has the pieces' content in their columns, and begins at the column `start`.
spec fn Run.has_pieces(self, pieces: [Piece<T>], start: Int, grid: Grid<T>) -> Bool {
  @start(grid) == start
    and @end <= end_of(pieces, pieces.size, start)
    and grid.places(@items, start) == places_of(pieces, grid)
}

// The new row has the pieces in place of the span, and all its other content is where it was.
pub spec fn has_in_place_of<T: Owned + Copy + Equal>(
  after: [T],
  pieces: [Piece<T>],
  row: [T],
  span: Span,
  grid: Grid<T>,
) -> Bool {
  (from, to) = (span.start.index, span.end.index)
  from <= to <= row.size
    and is_padded(after, row[..from] + items_of(pieces) + row[to..], grid.filler)
    and grid.places(after, 0)
      == grid.own_places(row, 0, from)
        + places_of(pieces, grid)
        + grid.own_places(row, to, row.size)
}

pub proof fn widths_add_up<T: Owned + Copy + Equal>(pieces: [Piece<T>], grid: Grid<T>) {
  require are_measured(pieces, grid)

  claim pieces.sum(piece => piece.width) == grid.width(items_of(pieces))

  if pieces.size > 0 { widths_add_up(pieces[..pieces.size - 1], grid) }
}

// To compare the columns of all the content, it's enough to compare those of its pieces.
pub proof fn pieces_move_whole<T: Owned + Copy + Equal>(
  placed: [Piece<T>],
  aimed: [Piece<T>],
  distance: Int,
  grid: Grid<T>,
) {
  require are_alike(placed, aimed)

  claim items_of(placed) == items_of(aimed)
  claim places_of(placed, grid).size == places_of(aimed, grid).size
  claim are_off_by(placed, aimed, distance, grid.filler)
    == (places_of(placed, grid) == shifted(places_of(aimed, grid), distance))

  if placed.size > 0 {
    last = placed.size - 1
    pieces_move_whole(placed[..last], aimed[..last], distance, grid)
    items = placed[last].items
    grid.places_shift(items, aimed[last].column, distance)
    grid.places_shift(
      items,
      aimed[last].column + distance,
      placed[last].column - aimed[last].column - distance,
    )
  }
}

pub spec fn are_off_by<T: Owned + Copy + Equal>(
  placed: [Piece<T>],
  aimed: [Piece<T>],
  distance: Int,
  filler: T,
) -> Bool {
  placed.size == aimed.size and every at, piece in placed {
    piece.column == aimed[at].column + distance or not piece.items.any(item => item != filler)
  }
}

// `used` is the span and the spare filler around it that was used up, and `items` replace that.
proof fn Run.refills(
  self,
  items: [T],
  pieces: [Piece<T>],
  row: [T],
  span: Span,
  used: Span,
  grid: Grid<T>,
) {
  require grid.ruler.width(grid.filler) == 1,
    span.is_in(row, grid.ruler),
    used.is_in(row, grid.ruler)
  require used.start.index <= span.start.index, span.end.index <= used.end.index

  spec head = row[..used.start.index]
  spec tail = row[used.end.index..]
  spec left = row[used.start.index..span.start.index]
  spec right = row[span.end.index..used.end.index]

  require not grid.has_content(left),
    left.is_empty() or grid.has_content(items_of(pieces) + row[span.end.index..])
  require not grid.has_content(right), right.is_empty() or grid.has_content(tail)
  require @has_pieces(pieces, used.start.column, grid),
    @end <= used.end.column or not grid.has_content(tail)
  require is_padded(items + tail, items_of(pieces) + tail, grid.filler)
  require is_spaced(items + tail, @items, used.end.column - @end, tail, grid.filler)

  claim has_in_place_of(head + items + tail, pieces, row, span, grid)

  filler = grid.filler
  plain = items_of(pieces) + row[span.end.index..]
  prove row[span.end.index..] == right + tail
  prove row[..span.start.index] == head + left
  prove content(left, filler).size == 0 and content(right, filler).size == 0
  padding.same_before_content(items_of(pieces), items_of(pieces) + right, tail, filler)
  padding.padded_join(head, head, items + tail, plain, filler)
  padding.same_before_content(head, head + left, plain, filler)
  grid.places_of_spaced(items + tail, @items, used.end.column - @end, tail, used.start.column)
  grid.places_of_join(head, items + tail, 0)
  grid.places_of_join(head, left, 0)
  prove grid.width(right) == used.end.column - span.end.column
  grid.places_of_join(right, tail, span.end.column)
  grid.filler_has_no_places(left, used.start.column)
  grid.filler_has_no_places(right, span.end.column)
  grid.filler_has_no_places(tail, used.end.column)
  grid.filler_has_no_places(tail, @end)
}

// The run is `before`, then `gap` fillers, and then the piece at this index.
proof fn Run.spaces_one(
  self,
  before: Run<T>,
  pieces: [Piece<T>],
  at: Int,
  gap: Int,
  tail: [T],
  start: Int,
  grid: Grid<T>,
) {
  require 0 <= at < pieces.size, gap >= 0

  spec piece = pieces[at]
  spec rest = items_of(pieces[at..]) + tail

  require @items.size == before.items.size + gap + piece.items.size

  spec fillers = @items[before.items.size..before.items.size + gap]

  require @items == before.items + fillers + piece.items, fillers.all(item => item == grid.filler)
  require @end == before.end + gap + piece.width
  require gap == if grid.has_content(rest) { piece.column - before.end } else { 0 }

  claim is_padded(@items + items_of(pieces[at + 1..]) + tail, before.items + rest, grid.filler)
  claim if grid.ruler.width(grid.filler) == 1
      and are_measured(pieces, grid)
      and are_in_order(pieces, start)
      and before.has_pieces(pieces[..at], start, grid) {
    @has_pieces(pieces[..at + 1], start, grid)
  }

  prove items_of(pieces[at..]) == piece.items + items_of(pieces[at + 1..])
  if gap > 0 {
    padding.padded_before_content(before.items, fillers, rest, grid.filler)
  }

  prove if grid.ruler.width(grid.filler) == 1 { grid.width(fillers) == gap }
  grid.places_of_join(before.items + fillers, piece.items, start)
  grid.filler_has_no_places(fillers, before.end)
  grid.filler_has_no_places(piece.items, before.end)
}

proof fn content_is_in_a_piece<T: Owned + Copy + Equal>(pieces: [Piece<T>], grid: Grid<T>) {
  claim grid.has_content(items_of(pieces)) == pieces.any(piece => grid.has_content(piece.items))

  if pieces.size > 0 { content_is_in_a_piece(pieces[..pieces.size - 1], grid) }
}

// Pieces that are settled in the room around a span can take its place.
pub proof fn Room.makes_way<T: Owned + Copy + Equal>(
  self,
  placed: [Piece<T>],
  aimed: [Piece<T>],
  row: [T],
  span: Span,
  grid: Grid<T>,
) {
  require grid.ruler.width(grid.filler) == 1, @is_around(row, span, grid)
  require are_measured(aimed, grid), are_alike(placed, aimed), @has_settled(placed)
  require aimed.is_empty()
    or grid.has_content(items_of(aimed))
    or grid.has_content(row[span.end.index..])

  claim can_replace(placed, row, span, grid)

  pieces_move_whole(placed, aimed, 0, grid)
}
