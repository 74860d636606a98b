// Compares every operation with a slow model that gives each item a column, and checks the rules in
// NOTES.md without the model.
import ragged { Block, Edit, Editor, Position, Rect, Straddle, Strip }
import ./helpers/notation { at, editor, largest, parse, show, width_of }
import ./helpers/operations { Edited, Operation }

// An item at its column. It's selected as if it covered left..right, which for an item of no width
// are the columns of the item that it goes with.
data Cell { item: Char, column: Int, left: Int, right: Int }

fn cells_of(row: [Char], start: Int = 0) -> List<Cell> {
  var cells = List<Cell>(), column = start, left = start
  var right = start + (row.map(width_of).first_where(width => width > 0) else 0)
  for item in row {
    if width_of(item) > 0 {
      left = column
      right = column + width_of(item)
    }

    cells.push(Cell { item, column, left, right })
    column += width_of(item)
  }

  cells
}

fn Cell.is_in(self, left: Int, right: Int, straddle: Straddle) -> Bool {
  if @left == @right { return left <= @left < right }
  inside = min(@right, right) - max(@left, left)
  if straddle is :include { inside > 0 } else { inside == @right - @left }
}

fn moved(cells: [Cell], distance: Int) -> List<Cell> {
  cells.map(cell => Cell { ..cell, column: cell.column + distance })
}

fn render(cells: [Cell], start: Int = 0) -> List<Char> {
  var row = List<Char>()
  for cell in cells {
    while cell.item != '.' and start + row.sum(width_of) < cell.column { row.push('.') }
    row.push(cell.item)
  }

  row
}

// The cells, as a row of a block whose left edge is at `left`.
fn strip_of(cells: [Cell], left: Int) -> Strip<Char> {
  first = cells.first() else return Strip {}
  Strip { offset: first.column - left, items: render(cells, first.column) }
}

// Drops the filler at both ends, unless it carries an item of no width.
fn trimmed(take cells: List<Cell>) -> List<Cell> {
  while cells.last()?.item == '.' { _ = cells.pop() }
  while cells.first()?.item == '.' and cells[1].item != '0' { _ = cells.remove(0) }
  cells
}

// The columns 0..width, widened to hold the cells.
fn widened(cells: [Cell], width: Int) -> (Int, Int) {
  left = cells.map(cell => cell.column).min() else 0
  right = cells.map(cell => cell.column + width_of(cell.item)).max() else 0
  (min(left, 0), max(right, width))
}

// swap_model.tests has the model of the other two.
type Modeled = Operation where it is not :move | :swap

// A paste puts the clipboard at `to`, or if there's none, a copy of the area.
data Step {
  operation: Modeled,
  straddle: Straddle,
  area: Rect,
  to: Position,
  clipboard: Block<Char>? = none,
}

// The block that the step removes, pastes or slides.
fn Step.block(self, rows: [List<Char>]) -> Block<Char> {
  if @operation is :insert | :overwrite and @clipboard is some(block) { return block }
  @model_copy(rows)
}

fn Step.selects(self, index: Int, cell: Cell) -> Bool {
  @area.top <= index < @area.top + @area.height
    and cell.is_in(@area.left, @area.left + @area.width, @straddle)
}

fn Step.model_copy(self, rows: [List<Char>]) -> Block<Char> {
  var strips = List<Strip<Char>>()
  for index, row in rows {
    if @area.top <= index < @area.top + @area.height {
      strips.push(strip_of(cells_of(row).filter(cell => @selects(index, cell)), @area.left))
    }
  }

  Block { width: @area.width, height: @area.height, strips }
}

// What each row of a block pastes, with columns counted from its left edge.
data Pasted { width: Size, rows: List<List<Cell>> }

fn pasted_of(block: Block<Char>) -> Pasted {
  var rows = block.strips.map(strip => trimmed(cells_of(strip.items, strip.offset)))
  rows.grow_to(block.height, [])
  Pasted { width: block.width, rows }
}

// Returns a row's new cells, and those that were removed.
fn Step.model_row(self, index: Int, cells: [Cell], block: Pasted) -> (List<Cell>, List<Cell>) {
  selected = cells.filter(cell => @selects(index, cell))
  unselected = cells.filter(cell => not @selects(index, cell))
  match @operation {
    :erase => (unselected, selected)
    :cut => {
      distance = if @area.top <= index < @area.top + @area.height { -@area.width } else { 0 }
      tail = moved(unselected.filter(cell => cell.left >= @area.left), distance)
      (followed_by(unselected.filter(cell => cell.left < @area.left), tail), selected)
    }
    :insert => (@model_insert(index, cells, block), [])
    :overwrite => @model_overwrite(index, cells, block)
    :slide => @model_overwrite(index, unselected, block)
    :move | :swap => panic("this model has no {@operation}")
  }
}

fn Step.model_insert(self, index: Int, cells: [Cell], block: Pasted) -> List<Cell> {
  pasted = block.rows.get(index - @to.row) else return copy cells
  (left, right) = widened(block.rows.flat_map(row => row), block.width)
  var column: Int = @to.column
  if cells.first_where(cell => cell.left < @to.column < cell.right) is some(wide) {
    column = if @straddle is :include { wide.left } else { wide.right }
  }

  tail = moved(cells.filter(cell => cell.left >= column), right - left)
  cells.filter(cell => cell.left < column) + moved(pasted, column - left) + tail
}

fn Step.model_overwrite(
  self,
  index: Int,
  cells: [Cell],
  block: Pasted,
) -> (List<Cell>, List<Cell>) {
  content = block.rows.get(index - @to.row) else return (copy cells, [])
  var pasted = copy content
  while pasted.any(cell => @to.column + cell.column < 0) { pasted = moved(pasted, 1) }

  (start, end) = widened(pasted, block.width)
  (left, right) = (@to.column + start, @to.column + end)
  kept = cells.filter(cell => not cell.is_in(left, right, @straddle))
  head = kept.filter(cell => cell.left < left)
  tail = kept.filter(cell => cell.left >= left)
  (
    followed_by(head + moved(pasted, @to.column), tail),
    cells.filter(cell => cell.is_in(left, right, @straddle)),
  )
}

// Adds the cells that are right of a paste or a cut, without the filler that's used up.
fn followed_by(take cells: List<Cell>, tail: [Cell]) -> List<Cell> {
  for place, cell in tail {
    is_used_up = cell.item == '.'
      and render(cells).sum(width_of) > cell.column
      and tail[place..].any(later => later.item != '.')
      and not tail.any(other => other.item == '0' and other.left == cell.left)
    if not is_used_up { cells.push(cell) }
  }

  cells
}

// Returns the new rows, and the removed block.
fn Step.model(self, rows: [List<Char>]) -> (List<List<Char>>, Block<Char>?) {
  block = @block(rows)
  var pasted = pasted_of(block)
  if @operation is :insert and block.width == largest {
    ends = block.strips.map(strip => strip.offset + strip.items.sum(width_of))
    pasted.width = max(ends.max() else 0, 0)
  }

  corner = if @operation is :cut | :erase { at(@area.top, @area.left) } else { @to }
  var new_rows = List<List<Char>>(), strips = List<Strip<Char>>()
  for index in 0..max(rows.size, @to.row + block.height) {
    cells = if index < rows.size { cells_of(rows[index]) } else { List<Cell>() }
    (kept, gone) = @model_row(index, cells, pasted)
    new_rows.push(render(kept))
    if corner.row <= index < min(corner.row + block.height, rows.size) {
      strips.push(strip_of(gone, corner.column))
    }
  }

  while new_rows.size > rows.size and new_rows[new_rows.size - 1].is_empty() { _ = new_rows.pop() }
  if @operation is :slide and @to == at(@area.top, @area.left) { new_rows = copy rows }
  if @operation is :insert { return (new_rows, none) }
  (new_rows, Block { ..block, strips })
}

fn without_filler(rows: [List<Char>]) -> List<Char> {
  rows.flat_map(row => row.filter(item => item != '.'))
}

fn trailing_filler(row: [Char]) -> Int {
  row.size - 1 - (row.find_last_where(item => item != '.') else -1)
}

// An item that knows whether it was in the rows before the edit. The editor can't see the mark.
type Marked { item: Char, is_old: Bool }

Marked is Equal {
  fn equals(self, other: Marked) -> Bool { @item == other.item }
}

fn marked_width(marked: Marked) -> Size { width_of(marked.item) }

fn mark(items: [Char], is_old: Bool) -> List<Marked> { items.map(item => Marked { item, is_old }) }

// Whether the step leaves any padding, or any of a pasted block's filler, with no content after it.
fn Step.adds_loose_filler(self, before: [List<Char>]) -> Bool {
  real = Editor<Marked>.new(Marked { item: '.', is_old: false }, marked_width, @straddle)
  block = @block(before)
  strips =
    block.strips.map(strip => Strip { offset: strip.offset, items: mark(strip.items, false) })

  // What a slide moves counts as new too.
  var rows = before.map(row => mark(row, true))
  if @operation is :slide and @to != at(@area.top, @area.left) {
    for index, row in before {
      for place, cell in cells_of(row) { rows[index][place].is_old = not @selects(index, cell) }
    }
  }

  pasted = Block { width: block.width, height: block.height, strips }
  _ = @operation.run(real, edit rows, @area, @to, pasted)
  rows.any(row => row.last_where(marked => marked.item != '.' or not marked.is_old)?.item == '.')
}

fn Step.run_and_check(self, edit rows: List<List<Char>>) -> (Edit<Char>, Block<Char>?) {
  expect editor(@straddle).copy_block(rows, @area) == @model_copy(rows)

  before = rows
  Edited { inverse, removed } =
    @operation.run(editor(@straddle), edit rows, @area, @to, @block(before))
  (expected_rows, expected_removed) = @model(before)
  expect (show(rows), rows.size, removed)
    == (show(expected_rows), expected_rows.size, expected_removed)

  // No content is lost or doubled.
  var supplied = without_filler(before)
  if @operation is :insert | :overwrite { supplied += without_filler(@block(before).rows()) }

  var found = without_filler(rows)
  if removed is some(block) { found += without_filler(block.rows()) }
  expect found.sorted() == supplied.sorted()

  // A row can only end in filler that it already had.
  expect not @adds_loose_filler(before)
  for index, row in rows {
    expect trailing_filler(row) <= (before.get(index)?.count(item => item == '.') else 0)
  }

  (inverse, removed)
}

type Kind = Int where 0 <= it < 9
type Down = Int where 0 <= it <= 3
type Across = Int where 0 <= it <= 7
type Width = Int where 0 <= it <= 9  // 8 and 9 stand for the largest.
type ShortRow = List<Kind> where it.size <= 8
type FewRows = List<ShortRow> where it.size <= 4

type Sideways = Int where -9 <= it <= 9
type FewStrips = List<(Sideways, ShortRow)> where it.size <= 4

fn row_of(kinds: [Kind]) -> List<Char> { kinds.map(kind => "abc..2340".char_list()[kind]) }

// Each way that a user can come by a block.
type Source =
  | fresh_copy
  | copy_under(Straddle)
  | last_removed
  | own_rows(FewRows)
  | by_hand(FewStrips)

data SmallStep {
  source: Source,
  operation: Modeled,
  straddle: Straddle,
  from: (Down, Across),
  size: (Down, Width),
  to: (Down, Across),
}

fn SmallStep.step(self, rows: [List<Char>], last_removed: Block<Char>?) -> Step {
  width = if @size.1 >= 8 { largest } else { @size.1 }
  area = Rect { top: @from.0, left: @from.1, height: @size.0, width }
  clipboard: Block<Char>? = match @source {
    :fresh_copy => none
    :copy_under(straddle) => editor(straddle).copy_block(rows, area)
    :last_removed => last_removed
    :own_rows(kinds) => editor().block_of(kinds.map(row => row_of(row)))
    :by_hand(pairs) => {
      strips = pairs.map(((offset, kinds)) => Strip<Char> { offset, items: row_of(kinds) })
      Block { width: area.width, height: max(area.height, strips.size), strips }
    }
  }

  Step { operation: @operation, straddle: @straddle, area, to: at(@to.0, @to.1), clipboard }
}

test "a series of edits matches the model, and can be undone and redone" (
  kinds: FewRows,
  steps: List<SmallStep>,
) {
  var rows = kinds.map(row => row_of(row)), last_removed: Block<Char>? = none
  var undos = List<(Edit<Char>, List<List<Char>>)>(), redos = List<Edit<Char>>()
  for step in steps {
    before = rows
    (undo, removed) = step.step(rows, last_removed).run_and_check(edit rows)
    undos.push((undo, before))
    if removed is not none { last_removed = removed }
  }

  edited = rows
  for (undo, before) in reverse undos {
    redos.push(undo.apply(edit rows))
    expect rows == before
  }

  for redo in reverse redos { _ = redo.apply(edit rows) }
  expect rows == edited
}

// Every row of up to three items of five kinds.
fn all_short_rows() -> List<List<Char>> {
  var rows = parse("")
  for _ in 0..3 {
    rows = parse("") + rows.flat_map(row => "a.230".char_list().map(item => row + [item]))
  }

  rows
}

test "every small edit of every short row matches the model, and can be undone" {
  original = all_short_rows()
  area = Rect { top: 1, left: each(0..5), height: original.size, width: each(0..4) }
  operation = each(Operation.cut, :erase, :insert, :overwrite, :slide)
  step = Step { operation, straddle: each(Straddle.all), area, to: at(0, 0) }
  to = if step.operation is :cut | :erase { step.to } else { at(each(0..3), each(0..5)) }

  var rows = copy original
  (inverse, _) = Step { ..step, to }.run_and_check(edit rows)
  _ = inverse.apply(edit rows)
  expect rows == original
}

test "a block with any offset can be pasted on every short row, and be undone" {
  original = all_short_rows()
  items = each("x", "2", ".x.", "x.2", "0x", "..0", "..").char_list()
  strips = List.filled(original.size, Strip<Char> { offset: each(-4..5), items })
  step = Step {
    operation: each(Operation.insert, :overwrite),
    straddle: each(Straddle.all),
    area: Rect { top: 0, left: 0, height: 0, width: 0 },
    to: at(1, each(0..4)),
    clipboard: Block { width: each(0, 1, 2, largest), height: strips.size, strips },
  }

  var rows = copy original
  (inverse, _) = step.run_and_check(edit rows)
  _ = inverse.apply(edit rows)
  expect rows == original
}

// A push has to get past several items before the rules for filler differ.
test "a push through every short row matches the model, and can be undone" {
  prefix = each("3", "a4", "23.", "3a.b")
  original = all_short_rows().map(row => prefix.char_list() + row)
  area = Rect { top: 0, left: each(3..8), height: original.size, width: each(1..5) }
  to = at(each(0..2), each(0..2))
  step = Step { operation: each(Operation.overwrite, :slide), straddle: :exclude, area, to }

  var rows = copy original
  (inverse, _) = step.run_and_check(edit rows)
  _ = inverse.apply(edit rows)
  expect rows == original
}

test "a cut before every short row matches the model, and can be undone" {
  prefix = each("3", "a4", "23.", "3a.b")
  original = all_short_rows().map(row => prefix.char_list() + row)
  area = Rect { top: 0, left: each(0..4), height: original.size, width: each(1..5) }
  step = Step { operation: :cut, straddle: :exclude, area, to: at(0, 0) }

  var rows = copy original
  (inverse, _) = step.run_and_check(edit rows)
  _ = inverse.apply(edit rows)
  expect rows == original
}

test "erasing a block and overwriting with it puts all content back in its columns" {
  original = all_short_rows()
  area = Rect { top: 0, left: each(0..6), height: original.size, width: each(0..6) }
  real = editor(each(Straddle.all))

  var rows = copy original
  erased = real.erase(edit rows, area)
  _ = real.overwrite(edit rows, at(0, area.left), erased.removed)
  expect rows.map(row => row[..row.size - trailing_filler(row)])
    == original.map(row => row[..row.size - trailing_filler(row)])
}
