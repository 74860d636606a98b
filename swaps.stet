// The operations that reorder content, and remove none.

part of editor

// The edit that undoes a swap or a move, and the rows where some content missed the column that it
// aimed for, in ascending order.
pub data Reorder<T: Owned + Copy + Equal> { inverse: Edit<T>, missed_rows: List<RowIndex> }

// The rectangles are neither side by side, nor of the same size and in different rows.
pub data UnswappablePair {}

UnswappablePair is Shown {
  fn text(self) -> Text {
    "the rectangles have to be side by side, or have the same size and share no row"
  }
}

// What would arrive in this row doesn't fit between the content that stays, or column 0. It's the
// topmost such row.
pub data NoRoom { row: RowIndex }

NoRoom is Shown {
  fn text(self) -> Text { "there's no room for the swap in row {@row}" }
}

// Exchanges what's in two rectangles, which may be given in either order. If they're side by side,
// what's between them shifts by the difference in their widths. Other content keeps its columns.
pub fn Editor.swap(self, edit rows: List<List<T>>, a: Rect, b: Rect) -> Reorder<T>
    fails UnswappablePair | NoRoom {
  claim if succeeds { result.inverse.turns(rows, old rows) } else { rows == old rows }
  claim edits.adds_only_needed_rows(old rows, rows)
  claim if succeeds { is_ascending(result.missed_rows) }
  claim if succeeds { @is_swapped(rows, old rows, a, b, result.missed_rows) }
  claim (fails UnswappablePair) == not (are_side_by_side(a, b) or are_in_different_rows(a, b))
  claim if are_side_by_side(a, b) { succeeds }

  if (@sides_of(rows, a, b) else @sides_of(rows, b, a)) is some(sides) {
    return @swap_sides(edit rows, a.top, a.bottom(), sides)
  }

  (upper, lower) = if a.top <= b.top { (a, b) } else { (b, a) }
  if a.width != b.width or a.height != b.height or upper.bottom() > lower.top {
    fail UnswappablePair {}
  }

  @swap_rows(edit rows, upper, lower)
}

// Moves what's in the area sideways, so that its left edge is at the column. What it passes shifts
// the other way.
pub fn Editor.move(self, edit rows: List<List<T>>, area: Rect, column: Size) -> Reorder<T> {
  claim result.inverse.turns(rows, old rows)
  claim edits.adds_only_needed_rows(old rows, rows)
  claim is_ascending(result.missed_rows)
  claim @is_moved(rows, old rows, area, column, result.missed_rows)

  width = @side_width(rows, area)
  sides = if column < area.left {
    Sides { start: column, left_width: 0, right_width: width, end: area.left + width }
  } else {
    Sides { start: area.left, left_width: width, right_width: 0, end: column + width }
  }

  @swap_sides(edit rows, area.top, area.bottom(), sides)
}

// Two rectangles that are side by side, one at each end of the columns start..end. These aren't
// Rects, since the far side of a move, or a row's end, can be past a Size's range.
data Sides { start: Size, left_width: Int, right_width: Int, end: Int }
  where left_width >= 0 and right_width >= 0 and start + left_width + right_width <= end

fn Editor.sides_of(self, rows: [List<T>], left: Rect, right: Rect) -> Sides? {
  if left.top != right.top or left.height != right.height or left.right() > right.left {
    return none
  }

  // The left one stops at the right one, even if a row is longer than width_to_end.
  left_width = min(@side_width(rows, left), right.left - left.left)
  right_width = @side_width(rows, right)
  Sides { start: left.left, left_width, right_width, end: right.left + right_width }
}

// How wide a rectangle is when it's moved, or swapped side by side. One whose width is
// width_to_end ends where its longest row does.
fn Editor.side_width(self, rows: [List<T>], area: Rect) -> Int {
  claim result >= 0 and area.left + result == @columns_of(rows, area).to

  if area.width != width_to_end { return area.width }

  var end: Int = area.left
  for index in area.top..min(area.bottom(), rows.size) {
    invariant end == max(area.left, @longest(rows, area.top, index))

    end = max(end, @width(rows[index]))
  }

  end - area.left
}

// What a swap will do to one row.
data RowPlan<T: Owned + Copy + Equal> { splice: Splice<T>, has_missed: Bool }

// What a swap will do to the rows, from the top down.
data Plan<T: Owned + Copy + Equal> {
  splices: Map<RowIndex, Splice<T>> = Map(),
  missed_rows: List<RowIndex> = [],
}

fn Plan.add(edit self, index: RowIndex, take row_plan: RowPlan<T>) {
  if row_plan.has_missed { @missed_rows.push(index) }
  @splices[index] = row_plan.splice
}

fn Plan.commit(take self, edit rows: List<List<T>>) -> Reorder<T> {
  Reorder { inverse: edits.commit(edit rows, @splices), missed_rows: @missed_rows }
}

fn Editor.swap_sides(
  self,
  edit rows: List<List<T>>,
  top: Size,
  bottom: Int,
  sides: Sides,
) -> Reorder<T> {
  spec band = RowRange { from: top, to: bottom }

  claim result.inverse.turns(rows, old rows)
  claim edits.adds_only_needed_rows(old rows, rows)
  claim is_ascending(result.missed_rows)
  claim @are_reordered(rows, old rows, band, sides.pair(), result.missed_rows)

  var plan = Plan<T> {}
  for index in top..min(bottom, rows.size) {
    invariant plan.is_above(index, rows)
    invariant every other: RowIndex {
      planned = planned_row(rows, plan.splices, other)
      other >= index
        or @is_reordered_at(planned, rows, other, band, sides.pair(), plan.missed_rows.has(other))
    }

    plan.add(index, @plan_sides(rows[index], sides))
  }

  plan.commit(edit rows)
}

// There's always room, since the content goes back between the same neighbors.
fn Editor.plan_sides(self, row: [T], sides: Sides) -> RowPlan<T> {
  claim result.splice.fits(row)
  claim @is_row_reordered(result.splice.applied_to(row), row, sides.pair(), result.has_missed)

  whole = @select(row, sides.start, sides.end)
  (left, rest, right) = @divide(row, whole, sides)
  aimed = @pieces(row, right) + @pieces(row, rest) + @pieces(row, left)
  prove layout.are_aimed(aimed, @reordered(row, sides.pair()), @grid())
  room = layout.room_around(row, whole, sides.start, @grid())
  placed = room.settle(aimed)
  has_missed = not layout.is_off_by(placed, aimed, 0, @filler)

  // The spans change places, so all the content can only keep its columns if it's in one of them.
  if @lone_span(row, left, rest, right) is some(lone)
      and layout.is_off_by(placed, aimed, -lone.shift, @filler) {
    proof @needs_no_change(row, sides.pair(), placed, aimed, lone.shift)
    return RowPlan { splice: no_change(row), has_missed }
  }

  splice = layout.refill(row, whole, placed, @grid())
  proof @reorders(splice.applied_to(row), row, sides.pair(), whole, room, placed, aimed)
  RowPlan { splice, has_missed }
}

// The one span of the three that has all their content, if there is one.
fn Editor.lone_span(self, row: [T], a: AimedSpan, b: AimedSpan, c: AimedSpan) -> AimedSpan? {
  match (@has_content(row, a.span), @has_content(row, b.span), @has_content(row, c.span)) {
    (_, false, false) => a
    (false, _, false) => b
    (false, false, _) => c
    else => none
  }
}

// Divides what's between the outer edges into the left side's items, the rest and the right side's.
// An item that both sides select belongs to the left.
fn Editor.divide(self, row: [T], whole: Span, sides: Sides) -> (AimedSpan, AimedSpan, AimedSpan) {
  claim if whole.is_in(row, @ruler) and whole.range() == @selection(row, sides.start, sides.end) {
    @is_divided(row, whole, sides.pair(), result.0.span, result.1.span, result.2.span)
  }

  Sides { start, left_width, right_width, end } = sides
  left = @select(row, start, start + left_width)
  right = @select(row, end - right_width, end)

  var rest = whole
  if not left.is_empty() { rest = rest.after(left.end) }
  if not right.is_empty() { rest = rest.before(right.start) }
  (
    AimedSpan { span: whole.before(rest.start), shift: end - left_width - start },
    AimedSpan { span: rest, shift: right_width - left_width },
    AimedSpan { span: whole.after(rest.end), shift: start + right_width - end },
  )
}

fn Editor.swap_rows(self, edit rows: List<List<T>>, upper: Rect, lower: Rect) -> Reorder<T>
    fails NoRoom {
  require upper.height == lower.height, upper.bottom() <= lower.top

  claim if succeeds { result.inverse.turns(rows, old rows) } else { rows == old rows }
  claim edits.adds_only_needed_rows(old rows, rows)
  claim if succeeds { is_ascending(result.missed_rows) }
  claim if succeeds {
    every index: RowIndex {
      @is_exchanged_at(
        row_at(rows, index),
        old rows,
        index,
        upper,
        lower,
        result.missed_rows.has(index),
      )
    }
  }

  // Any further down, a blank would be swapped for a blank.
  height = min(upper.height, rows.size - upper.top)
  proof @nothing_arrives([], upper, [], lower)

  var plan = Plan<T> {}
  @plan_arrivals(edit plan, rows, upper, lower, height)
  @plan_arrivals(edit plan, rows, lower, upper, height)
  plan.commit(edit rows)
}

// Plans for the area's first `height` rows to get what's in the source's.
fn Editor.plan_arrivals(
  self,
  edit plan: Plan<T>,
  rows: [List<T>],
  area: Rect,
  source: Rect,
  height: Int,
) fails NoRoom {
  spec is_next = (old plan).is_above(area.top, rows)

  claim plan.extends(old plan, rows, area.top, area.top + height)
  claim if succeeds and is_next { @plans_arrivals(plan, rows, area, source, area.top + height) }

  for index in area.top..area.top + height {
    invariant if is_next { @plans_arrivals(plan, rows, area, source, index) }

    source_row = row_at(rows, source.top + index - area.top)
    row_plan = @plan_arrival(row_at(rows, index), area, source_row, source)
      else fail NoRoom { row: index }
    plan.add(index, row_plan)
  }
}

// Returns none if there's no room.
fn Editor.plan_arrival(self, row: [T], area: Rect, source_row: [T], source: Rect) -> RowPlan<T>? {
  claim if result is some(planned) {
    planned.splice.fits(row)
      and @has_arrived(
        planned.splice.applied_to(row),
        row,
        area,
        source_row,
        source,
        planned.has_missed,
      )
  }

  leaving = @select(row, area.left, area.right())
  var arriving = @select(source_row, source.left, source.right())
  if not @has_content(row, leaving) and not @has_content(source_row, arriving) {
    proof @nothing_arrives(row, area, source_row, source)
    return RowPlan { splice: no_change(row), has_missed: false }
  }

  // No filler goes to a row's end, even if it carries filler of no width.
  if not grids.has_content(row[leaving.end.index..], @filler) {
    arriving = @through_content(source_row, arriving)
  }

  aimed = @pieces(source_row, AimedSpan { span: arriving, shift: area.left - source.left })
  room = layout.room_around(row, leaving, area.left, @grid())
  if not room.holds(aimed) { return none }

  placed = room.settle(aimed)
  splice = layout.refill(row, leaving, placed, @grid())
  has_missed = not layout.is_off_by(placed, aimed, 0, @filler)
  proof {
    grid = @grid()
    Range { from, to } = arriving.range()
    arrival = grid.arrival(source_row, from, to, area.left - source.left)
    prove arriving.is_in(source_row, @ruler)
    grid.only_filler_is_spare(source_row, from, to)
    room.makes_way(placed, aimed, row, leaving, grid)
    @refills(splice.applied_to(row), row, leaving, placed, aimed, arrival)
    @arrives(splice.applied_to(row), row, area, source_row, source, to, has_missed)
  }

  RowPlan { splice, has_missed }
}

// The span without the filler at its end.
fn Editor.through_content(self, row: [T], span: Span) -> Span {
  items = row[span.start.index..span.end.index]
  last = items.find_last_where(item => item != @filler) else return span.start.gap()
  column = span.end.column - @width(items[last + 1..])
  Span { ..span, end: Boundary { index: span.start.index + last + 1, column } }
}

fn Editor.pieces(self, row: [T], aimed: AimedSpan) -> List<Piece<T>> {
  layout.pieces_of(row, aimed, @grid())
}

fn Editor.has_content(self, row: [T], span: Span) -> Bool {
  grids.has_content(row[span.start.index..span.end.index], @filler)
}

// A splice that `commit` leaves out.
fn no_change<T: Owned + Copy + Equal>(row: [T]) -> Splice<T> { edits.splice_of(row, 0, 0, []) }
