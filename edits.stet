// Exact, reversible changes to rows. These count items, and know nothing of columns or filler.

// A block's top row and its height are Sizes, so its last row can be past a Size's range.
pub type RowIndex = Int where it >= 0

// In a row of row_size items, replaces `removed`, which starts at the index `at`, with `inserted`.
pub data Splice<T: Owned + Copy + Equal> {
  row_size: Size,
  at: Size,
  removed: List<T>,
  inserted: List<T>,
}

// Plans to replace row[from..to].
pub fn splice_of<T: Owned + Copy + Equal>(
  row: [T],
  from: Size,
  to: Size,
  take inserted: List<T>,
) -> Splice<T> {
  require from <= to <= row.size

  Splice { row_size: row.size, at: from, removed: copy row[from..to], inserted }
}

fn Splice.end(self) -> Int { @at + @removed.size }

fn Splice.new_row_size(self) -> Int { @row_size - @removed.size + @inserted.size }

fn Splice.fits(self, row: [T]) -> Bool {
  row.size == @row_size and @end() <= row.size and row[@at..@end()] == @removed
}

// Makes the change, and returns the splice that undoes it.
fn Splice.apply(self, edit row: List<T>) -> Splice<T> {
  tail = row.split_off(@end())
  removed = row.split_off(@at)
  row.extend(@inserted)
  row.append(tail)
  Splice { row_size: row.size, at: @at, removed: @inserted, inserted: removed }
}

// A change to row_count rows that leaves new_row_count of them. The splices are keyed by row.
pub type Edit<T: Owned + Copy + Equal> {
  pub readonly row_count: Size,
  pub readonly new_row_count: Size,
  pub readonly splices: Map<RowIndex, Splice<T>>,
}

// The rows aren't the ones that the edit was made for.
pub data StaleEdit {}

StaleEdit is Shown {
  fn text(self) -> Text { "the rows have changed since this edit was made" }
}

// Whether `apply` would accept these rows.
pub fn Edit.fits(self, rows: [List<T>]) -> Bool {
  if rows.size != @row_count { return false }

  // A row may only be dropped once it's empty, or whatever was put in it since would be lost.
  for index in @new_row_count..rows.size {
    size = if @splices.get(index) is some(splice) {
      splice.new_row_size()
    } else {
      rows[index].size
    }

    if size != 0 { return false }
  }

  @splices.all((index, splice) => splice.fits(row_at(rows, index)))
}

// Makes the change, and returns its inverse. So applying an undo returns the redo.
pub fn Edit.apply(self, edit rows: List<List<T>>) -> Edit<T> fails StaleEdit {
  if not @fits(rows) { fail StaleEdit {} }
  inverse = commit(edit rows, @splices)
  rows.truncate(@new_row_count)
  Edit { ..inverse, row_count: rows.size }
}

// Applies splices that were planned for these rows, adds any rows that they need at the bottom, and
// returns the edit that undoes it all. A splice that changes nothing is left out, and adds no row.
pub fn commit<T: Owned + Copy + Equal>(
  edit rows: List<List<T>>,
  splices: Map<RowIndex, Splice<T>>,
) -> Edit<T> {
  original_count = rows.size
  var inverses = Map<RowIndex, Splice<T>>()
  for index, splice in splices {
    if splice.removed == splice.inserted { continue }
    if index >= rows.size { rows.grow_to(index + 1, []) }
    inverses[index] = splice.apply(edit rows[index])
  }

  Edit { row_count: rows.size, new_row_count: original_count, splices: inverses }
}

// Rows below the last one count as empty.
pub fn row_at<T: Owned>(rows: [List<T>], index: RowIndex) -> [T] {
  if index < rows.size { rows[index] } else { [] }
}
