// Exact, reversible changes to rows. These count items, and know nothing of columns or filler.

// A block's top row and its height are Sizes, so its last row can be past a Size's range.
pub type RowIndex = Int where it >= 0

// How many items an undo checks on either side of what it would replace.
const context_size = 16

// In a row of row_size items, replaces `removed`, which starts at the index `at`, with `inserted`.
// It only fits between the items `leading` and `trailing`. A plan needs none, since it's committed
// before the row can change.
pub data Splice<T: Owned + Copy + Equal> {
  row_size: Size,
  at: Size,
  removed: List<T>,
  inserted: List<T>,
  leading: List<T> = [],
  trailing: List<T> = [],
}

// Plans to replace row[from..to].
pub fn splice_of<T: Owned + Copy + Equal>(
  row: [T],
  from: Size,
  to: Size,
  take inserted: List<T>,
) -> Splice<T> {
  require from <= to <= row.size

  Splice { row_size: row.size, at: from, removed: copy row[from..to], inserted }
}

// The index that follows the removed items.
pub fn Splice.end(self) -> Int { @at + @removed.size }

fn Splice.new_row_size(self) -> Int { @row_size - @removed.size + @inserted.size }

pub fn Splice.fits(self, row: [T]) -> Bool {
  row.size == @row_size
    and @end() <= row.size
    and items_match(row[@at..@end()], @removed)
    and items_match(row[..@at].last_items(@leading.size), @leading)
    and items_match(row[@end()..].first_items(@trailing.size), @trailing)
}

// An item that holds a NaN doesn't equal itself, so `==` alone would refuse to undo moving one.
fn items_match<T: Owned + Copy + Equal>(a: [T], b: [T]) -> Bool {
  a.size == b.size
    and every at in 0..a.size { a[at] == b[at] or (a[at] != a[at] and b[at] != b[at]) }
}

// Makes the change, and returns the splice that undoes it.
fn Splice.apply(self, edit row: List<T>) -> Splice<T> {
  claim if @fits(old row) { @turns(old row, row) and result.turns(row, old row) }
  claim result.has_context()

  tail = row.split_off(@end())
  removed = row.split_off(@at)
  leading = copy row.last_items(context_size)
  trailing = copy tail.first_items(context_size)
  row.extend(@inserted)
  row.append(tail)
  Splice { row_size: row.size, at: @at, removed: @inserted, inserted: removed, leading, trailing }
}

// A change to row_count rows that leaves new_row_count of them. The splices are keyed by row.
pub type Edit<T: Owned + Copy + Equal> {
  pub readonly row_count: Size,
  pub readonly new_row_count: Size,
  pub readonly splices: Map<RowIndex, Splice<T>>,
}
  claim every _, splice in @splices { splice.has_context() }

// The rows aren't the ones that the edit was made for.
pub data StaleEdit {}

StaleEdit is Shown {
  fn text(self) -> Text { "the rows have changed since this edit was made" }
}

// Whether `apply` would accept these rows. A row may only be dropped once it's empty, or whatever
// was put in it since would be lost.
pub fn Edit.fits(self, rows: [List<T>]) -> Bool {
  rows.size == @row_count
    and all_fit(@splices, rows)
    and @splices.all((index, splice) => index < @new_row_count or splice.new_row_size() == 0)
    and every index in @new_row_count..rows.size { @splices.has(index) or rows[index].is_empty() }
}

fn all_fit<T: Owned + Copy + Equal>(splices: Map<RowIndex, Splice<T>>, rows: [List<T>]) -> Bool {
  splices.all((index, splice) => splice.fits(row_at(rows, index)))
}

// Makes the change, and returns its inverse. So applying an undo returns the redo.
pub fn Edit.apply(self, edit rows: List<List<T>>) -> Edit<T> fails StaleEdit {
  claim succeeds == @fits(old rows)
  claim if succeeds { @turns(old rows, rows) } else { rows == old rows }
  claim if succeeds { result.turns(rows, old rows) }

  if not @fits(rows) { fail StaleEdit {} }
  inverse = commit(edit rows, @splices)
  rows.grow_to(@new_row_count, [])
  rows.truncate(@new_row_count)
  Edit { ..inverse, row_count: rows.size }
}

// Applies splices that were planned for these rows, adds any rows that they need at the bottom, and
// returns the edit that undoes it all. An empty splice is left out, and adds no row.
pub fn commit<T: Owned + Copy + Equal>(
  edit rows: List<List<T>>,
  splices: Map<RowIndex, Splice<T>>,
) -> Edit<T> {
  // As a `proved require`, this would have to be proved in each user's program, for their own type
  // of item, and that fails for one that holds a float.
  spec were_planned = all_fit(splices, old rows)

  claim if were_planned {
    splices_turn(splices, old rows, rows) and result.turns(rows, old rows)
  }

  claim not were_planned
    or every index: RowIndex { row_at(rows, index) == planned_row(old rows, splices, index) }
  claim removes_what_was_inserted(result.splices, splices)
  claim if were_planned { adds_only_needed_rows(old rows, rows) }

  original_count = rows.size
  var inverses = Map<RowIndex, Splice<T>>()
  for index, splice in splices {
    invariant if were_planned { splices_turn(inverses, rows, old rows) }
    invariant removes_what_was_inserted(inverses, splices)
    invariant not were_planned or every other: RowIndex {
      if splices.get(other) is some(done) and not _rest.has(other) {
        done.turns(row_at(old rows, other), row_at(rows, other))
      } else {
        row_at(rows, other) == row_at(old rows, other)
      }
    }

    // Equal items are still written, since they may differ in ways that `==` doesn't see.
    if splice.removed.is_empty() and splice.inserted.is_empty() { continue }
    if index >= rows.size { rows.grow_to(index + 1, []) }
    inverses[index] = splice.apply(edit rows[index])
  }

  Edit { row_count: rows.size, new_row_count: original_count, splices: inverses }
}

// Rows below the last one count as empty.
pub fn row_at<T: Owned>(rows: [List<T>], index: RowIndex) -> [T] {
  if index < rows.size { rows[index] } else { [] }
}

// The claims say what a change does with these definitions.

pub spec fn Splice.turns(self, before: [T], after: [T]) -> Bool {
  @fits(before) and after == before[..@at] + @inserted + before[@end()..]
}

// It checks context_size items on either side, or as many as there are.
spec fn Splice.has_context(self) -> Bool {
  @leading.size == min(context_size, @at)
    and @trailing.size == min(context_size, @row_size - @at - @removed.size)
}

pub spec fn Splice.applied_to(self, row: [T]) -> [T] {
  end = @at + @removed.size
  if end <= row.size { row[..@at] + @inserted + row[end..] } else { row }
}

// What a row will be once the splices are committed.
pub spec fn planned_row<T: Owned + Copy + Equal>(
  rows: [List<T>],
  splices: Map<RowIndex, Splice<T>>,
  index: RowIndex,
) -> [T] {
  splice = splices.get(index) else return row_at(rows, index)
  splice.applied_to(row_at(rows, index))
}

pub spec fn splices_turn<T: Owned + Copy + Equal>(
  splices: Map<RowIndex, Splice<T>>,
  before: [List<T>],
  after: [List<T>],
) -> Bool {
  every index: RowIndex {
    if splices.get(index) is some(splice) {
      splice.turns(row_at(before, index), row_at(after, index))
    } else {
      row_at(after, index) == row_at(before, index)
    }
  }
}

pub spec fn Edit.turns(self, before: [List<T>], after: [List<T>]) -> Bool {
  before.size == @row_count
    and after.size == @new_row_count
    and splices_turn(@splices, before, after)
}

pub spec fn removes_what_was_inserted<T: Owned + Copy + Equal>(
  inverses: Map<RowIndex, Splice<T>>,
  splices: Map<RowIndex, Splice<T>>,
) -> Bool {
  every index, inverse in inverses {
    splices.get(index) is some(splice)
      and inverse.at == splice.at
      and inverse.removed == splice.inserted
  }
}

// No row is dropped, and the last one that's added isn't empty.
pub spec fn adds_only_needed_rows<T: Owned>(before: [List<T>], after: [List<T>]) -> Bool {
  after.size == before.size or (after.size > before.size and after[after.size - 1].size > 0)
}
