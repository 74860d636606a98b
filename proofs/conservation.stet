// Adds up what the editor's claims say of each row, to show that no content is lost or doubled.

part of editor

// How often an item occurs in each row from `top` down.
spec data Tally { top: Int = 0, counts: List<Int> = [] }

spec fn Tally.at(self, index: Int) -> Int { @counts.get(index - @top) else 0 }

spec fn Tally.above(self, index: Int) -> Int {
  @counts[..max(0, min(index - @top, @counts.size))].sum()
}

spec fn Tally.is_within(self, bottom: Int) -> Bool { @top >= 0 and @top + @counts.size <= bottom }

spec fn rows_tally(rows: [List<Int>], item: Int) -> Tally {
  claim result.counts.sum() == rows.sum(row => row.count_of(item))

  Tally { counts: rows.map(row => row.count_of(item)) }
}

spec fn block_tally(block: Block<Int>, top: Int, item: Int) -> Tally {
  claim result.counts.sum() == block.strips.sum(strip => strip.items.count_of(item))

  Tally { top, counts: block.strips.map(strip => strip.items.count_of(item)) }
}

// Where an item was and where it went. What a slide lifts from one row, it pastes in another.
spec data Ledger {
  before: Tally,
  after: Tally,
  pasted: Tally = Tally {},
  removed: Tally = Tally {},
  lifted: Tally = Tally {},
}

spec fn Ledger.balances_at(self, index: Int) -> Bool {
  @after.at(index) + @removed.at(index) + @lifted.at(index) == @before.at(index) + @pasted.at(index)
}

// No row of a block is this far down, since its top and its height are Sizes.
const below_all_rows = 1 << 57

proof fn Ledger.add_up(self) {
  require [@before, @after, @pasted, @removed, @lifted].all(
    tally => tally.is_within(below_all_rows)
  )
  require every index in 0..below_all_rows { @balances_at(index) }

  claim @after.counts.sum() + @removed.counts.sum() + @lifted.counts.sum()
    == @before.counts.sum() + @pasted.counts.sum()

  @add_up_to(below_all_rows)
}

proof fn Ledger.add_up_to(self, bottom: Int) {
  require bottom >= 0, [@before, @after, @pasted, @removed, @lifted].all(tally => tally.top >= 0)
  require every index in 0..bottom { @balances_at(index) }

  claim @after.above(bottom) + @removed.above(bottom) + @lifted.above(bottom)
    == @before.above(bottom) + @pasted.above(bottom)

  if bottom > 0 {
    @add_up_to(bottom - 1)
    prove @balances_at(bottom - 1)
  }
}

proof fn count_of_content(items: [Int], filler: Int, item: Int) {
  require item != filler

  claim padding.content(items, filler).count_of(item) == items.count_of(item)
}

proof fn count_of_padded(padded: [Int], plain: [Int], filler: Int, item: Int) {
  require item != filler, is_padded(padded, plain, filler)

  claim padded.count_of(item) == plain.count_of(item)

  count_of_content(padded, filler, item)
}

// Counts an item in a row whose range was replaced.
proof fn count_of_replaced(
  after: [Int],
  row: [Int],
  range: Range,
  pasted: [Int],
  filler: Int,
  item: Int,
) {
  require item != filler, 0 <= range.from <= range.to <= row.size
  require is_padded(after, row[..range.from] + pasted + row[range.to..], filler)

  claim after.count_of(item) + row[range.from..range.to].count_of(item)
    == row.count_of(item) + pasted.count_of(item)

  count_of_padded(after, row[..range.from] + pasted + row[range.to..], filler, item)
}

proof fn count_of_pasted(editor: Editor<Int>, block: Block<Int>, top: Int, index: Int, item: Int) {
  require item != editor.filler

  claim editor.pasted(block, index - top).count_of(item) == block_tally(block, top, item).at(index)
}

pub proof fn clearing_conserves(
  editor: Editor<Int>,
  before: [List<Int>],
  after: [List<Int>],
  area: Rect,
  removed: Block<Int>,
  item: Int,
) {
  require item != editor.filler, editor.is_copy(removed, before, area)
  require every index: RowIndex { editor.is_cleared(row_at(after, index), before, index, area) }

  claim count_in_rows(after, item) + count_in_block(removed, item) == count_in_rows(before, item)

  ledger = Ledger {
    before: rows_tally(before, item),
    after: rows_tally(after, item),
    removed: block_tally(removed, area.top, item),
  }

  prove every index in 0..below_all_rows { ledger.balances_at(index) } by {
    if area.top <= index < min(area.top + area.height, before.size) {
      taken = editor.selection(before[index], area.left, area.left + area.width)
      count_of_replaced(row_at(after, index), before[index], taken, [], editor.filler, item)
    }
  }

  ledger.add_up()
}

pub proof fn inserting_conserves(
  editor: Editor<Int>,
  before: [List<Int>],
  after: [List<Int>],
  at: Position,
  block: Block<Int>,
  item: Int,
) {
  require item != editor.filler
  require every index: RowIndex {
    editor.is_inserted(row_at(after, index), before, index, at, block)
  }

  claim count_in_rows(after, item) == count_in_rows(before, item) + count_in_block(block, item)

  ledger = Ledger {
    before: rows_tally(before, item),
    after: rows_tally(after, item),
    pasted: block_tally(block, at.row, item),
  }

  prove every index in 0..below_all_rows { ledger.balances_at(index) } by {
    if at.row <= index < at.row + block.height {
      row = row_at(before, index)
      split = editor.ruler.insertion_index(row, at.column, editor.straddle)
      pasted = editor.pasted(block, index - at.row)
      gap = Range { from: split, to: split }
      count_of_replaced(row_at(after, index), row, gap, pasted, editor.filler, item)
    }
  }

  ledger.add_up()
}

pub proof fn overwriting_conserves(
  editor: Editor<Int>,
  before: [List<Int>],
  after: [List<Int>],
  at: Position,
  block: Block<Int>,
  removed: Block<Int>,
  item: Int,
) {
  require item != editor.filler, editor.is_under(removed, before, at, block)
  require every index: RowIndex {
    editor.is_overwritten(row_at(after, index), before, index, at, block)
  }

  claim count_in_rows(after, item) + count_in_block(removed, item)
    == count_in_rows(before, item) + count_in_block(block, item)

  ledger = Ledger {
    before: rows_tally(before, item),
    after: rows_tally(after, item),
    pasted: block_tally(block, at.row, item),
    removed: block_tally(removed, at.row, item),
  }

  prove every index in 0..below_all_rows { ledger.balances_at(index) } by {
    if at.row <= index < at.row + block.height {
      row = row_at(before, index)
      down = index - at.row
      covered = editor.covered(row, at.column, block, down)
      pasted = editor.pasted(block, down)
      count_of_replaced(row_at(after, index), row, covered, pasted, editor.filler, item)
    }
  }

  ledger.add_up()
}

pub proof fn sliding_conserves(
  editor: Editor<Int>,
  before: [List<Int>],
  after: [List<Int>],
  area: Rect,
  to: Position,
  block: Block<Int>,
  removed: Block<Int>,
  item: Int,
) {
  require item != editor.filler, editor.is_copy(block, before, area)
  require editor.is_landed_on(removed, before, area, to, block)
  require every index: RowIndex {
    editor.is_slid(row_at(after, index), before, index, area, to, block)
  }

  claim count_in_rows(after, item) + count_in_block(removed, item) == count_in_rows(before, item)

  ledger = Ledger {
    before: rows_tally(before, item),
    after: rows_tally(after, item),
    pasted: block_tally(block, to.row, item),
    removed: block_tally(removed, to.row, item),
    lifted: block_tally(block, area.top, item),
  }

  prove every index in 0..below_all_rows { ledger.balances_at(index) } by {
    row = row_at(before, index)
    slid = row_at(after, index)
    down = index - to.row
    lifted = editor.lifted(row, index, area)
    prove editor.is_slid(slid, before, index, area, to, block)
    prove ledger.before.at(index) == row.count_of(item)
      and ledger.after.at(index) == slid.count_of(item)
    prove ledger.lifted.at(index) == row[lifted.from..lifted.to].count_of(item)
    count_of_pasted(editor, block, to.row, index, item)
    if 0 <= down < removed.strips.size {
      prove editor.is_row_landed_on(removed.strips[down], row, area, to, block, down)
    }

    if to.row != area.top or to.column != area.left {
      if 0 <= down < area.height {
        covered = editor.covered(row, to.column, block, down)
        head = without(row, 0, covered.from, lifted)
        gone = without(row, covered.from, covered.to, lifted)
        tail = without(row, covered.to, row.size, lifted)
        count_of_padded(slid, head + editor.pasted(block, down) + tail, editor.filler, item)

        prove ledger.removed.at(index) == gone.count_of(item)
        count_without(row, covered.from, covered.to, lifted, item)
        count_without(row, covered.to, row.size, lifted, item)
      } else {
        count_of_replaced(slid, row, lifted, [], editor.filler, item)
      }
    }
  }

  ledger.add_up()
}

// As a difference of counts from the row's start, so that neighboring stretches add up.
proof fn count_without(row: [Int], from: Int, to: Int, hole: Range, item: Int) {
  require 0 <= from <= to <= row.size, 0 <= hole.from <= hole.to <= row.size

  claim without(row, from, to, hole).count_of(item)
    == without(row, 0, to, hole).count_of(item) - without(row, 0, from, hole).count_of(item)
}

proof fn count_of_refilled(
  editor: Editor<Int>,
  after: [Int],
  row: [Int],
  leaving: Range,
  arrival: Arrival<Int>,
  is_reported: Bool,
  item: Int,
) {
  require item != editor.filler, editor.is_refilled(after, row, leaving, arrival, is_reported)
  require 0 <= leaving.from <= leaving.to <= row.size

  claim after.count_of(item) + row[leaving.from..leaving.to].count_of(item)
    == row.count_of(item) + arrival.items.count_of(item)

  count_of_content(after, editor.filler, item)
}

proof fn count_without_spare(grid: Grid<Int>, row: [Int], from: Int, to: Int, item: Int) {
  require item != grid.filler, 0 <= from <= to <= row.size

  claim grid.without_spare(row, from, to).count_of(item) == row[from..to].count_of(item)

  if to > from { count_without_spare(grid, row, from, to - 1, item) }
}

proof fn reordering_conserves(
  editor: Editor<Int>,
  before: [List<Int>],
  after: [List<Int>],
  band: RowRange,
  pair: Pair,
  missed_rows: [RowIndex],
  item: Int,
) {
  require item != editor.filler, pair.is_in_order()
  require editor.are_reordered(after, before, band, pair, missed_rows)

  claim count_in_rows(after, item) == count_in_rows(before, item)

  ledger = Ledger { before: rows_tally(before, item), after: rows_tally(after, item) }
  prove every index in 0..below_all_rows { ledger.balances_at(index) } by {
    is_reported = missed_rows.has(index)
    if band.from <= index < min(band.to, before.size) {
      row = before[index]
      grid = editor.grid()
      whole = editor.selection(row, pair.left.from, pair.right.to)
      rest = editor.between(row, pair)
      editor.sides_are_in_order(row, pair)
      count_of_refilled(
        editor,
        row_at(after, index),
        row,
        whole,
        editor.reordered(row, pair),
        is_reported,
        item,
      )
      count_without_spare(grid, row, whole.from, rest.from, item)
      count_without_spare(grid, row, rest.from, rest.to, item)
      count_without_spare(grid, row, rest.to, whole.to, item)
    }
  }

  ledger.add_up()
}

pub proof fn moving_conserves(
  editor: Editor<Int>,
  before: [List<Int>],
  after: [List<Int>],
  area: Rect,
  column: Size,
  missed_rows: [RowIndex],
  item: Int,
) {
  require item != editor.filler, editor.is_moved(after, before, area, column, missed_rows)

  claim count_in_rows(after, item) == count_in_rows(before, item)

  pair = editor.pair_for_move(before, area, column)
  reordering_conserves(editor, before, after, rows_of(area), pair, missed_rows, item)
}

// How often an item occurs in what the area selects, this many rows below its top.
spec fn count_selected(
  editor: Editor<Int>,
  rows: [List<Int>],
  area: Rect,
  down: Int,
  item: Int,
) -> Int {
  opaque
  row = rows.get(area.top + down) else []
  Range { from, to } = editor.selection(row, area.left, area.left + area.width)
  row[from..to].count_of(item)
}

proof fn count_of_arrived(
  editor: Editor<Int>,
  after: [Int],
  rows: [List<Int>],
  index: RowIndex,
  area: Rect,
  source: Rect,
  is_reported: Bool,
  item: Int,
) {
  require item != editor.filler,
    editor.has_arrived_at(after, rows, index, area, source, is_reported)

  spec down = index - area.top
  spec row = row_at(rows, index)

  claim after.count_of(item) + count_selected(editor, rows, area, down, item)
    == row.count_of(item) + count_selected(editor, rows, source, down, item)

  source_row = rows.get(source.top + down) else []
  leaving = editor.selection(row, area.left, area.left + area.width)
  sent = editor.sent(source_row, source, area.left)
  count_of_refilled(editor, after, row, leaving, sent, is_reported, item)
}

pub proof fn swapping_conserves(
  editor: Editor<Int>,
  before: [List<Int>],
  after: [List<Int>],
  a: Rect,
  b: Rect,
  missed_rows: [RowIndex],
  item: Int,
) {
  require item != editor.filler, editor.is_swapped(after, before, a, b, missed_rows)

  claim count_in_rows(after, item) == count_in_rows(before, item)

  if are_side_by_side(a, b) {
    pair = editor.pair_of(before, a, b)
    reordering_conserves(editor, before, after, rows_of(a), pair, missed_rows, item)
  } else {
    // What each row of one rectangle gains, the same row of the other loses.
    counts = range_list(0, a.height).map(
      down => count_selected(editor, before, b, down, item)
        - count_selected(editor, before, a, down, item)
    )
    ledger = Ledger {
      before: rows_tally(before, item),
      after: rows_tally(after, item),
      pasted: Tally { top: a.top, counts },
      lifted: Tally { top: b.top, counts },
    }

    prove every index in 0..below_all_rows { ledger.balances_at(index) } by {
      (row, is_reported) = (row_at(after, index), missed_rows.has(index))
      if a.top <= index < a.top + a.height {
        count_of_arrived(editor, row, before, index, a, b, is_reported, item)
      }

      if b.top <= index < b.top + b.height {
        count_of_arrived(editor, row, before, index, b, a, is_reported, item)
      }
    }

    ledger.add_up()
  }
}
