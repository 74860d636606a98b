// Several inverses that are undone and redone as one.

import ./edits { Edit, RowIndex, StaleEdit }

// The inverses are in the order that their edits were made, so the last is applied first.
pub type EditGroup<T: Owned + Copy + Equal> { pub readonly inverses: List<Edit<T>> }

// Joins inverses, which are given in the order that their edits were made.
pub fn EditGroup.of(take inverses: List<Edit<T>>) -> EditGroup<T> {
  claim identical(result.inverses, inverses)

  EditGroup { inverses }
}

// Joins the inverse of a later edit.
pub fn EditGroup.push(edit self, take inverse: Edit<T>) {
  claim identical(@inverses, old @inverses + [inverse])

  @inverses.push(inverse)
}

// Joins the inverses in a later group.
pub fn EditGroup.append(edit self, take later: EditGroup<T>) {
  claim identical(@inverses, old @inverses + later.inverses)

  @inverses.append(later.inverses)
}

// The rows that any of the inverses has a splice for, in ascending order, each once.
pub fn EditGroup.written_rows(self) -> List<RowIndex> {
  claim every at in 1..result.size { result[at - 1] < result[at] }
  claim every index: RowIndex {
    result.has(index) == @inverses.any(inverse => inverse.splices.has(index))
  }

  var indexes = @inverses.flat_map(inverse => inverse.splices.keys())
  indexes.sort()
  indexes.dedup()
  indexes
}

// Applies the inverses, latest first, and returns the group that redoes them all. If one is refused
// when its turn comes, the rows are left as they were before the first.
pub fn EditGroup.apply(self, edit rows: List<List<T>>) -> EditGroup<T> fails StaleEdit {
  claim if succeeds { all_turn(@inverses, old rows, rows) } else { rows == old rows }
  claim if succeeds { all_turn(result.inverses, rows, old rows) }
  claim every after: List<List<T>> {
    if all_turn(@inverses, old rows, after) { succeeds and rows == after }
  }

  var redos = List<Edit<T>>()
  for at, inverse in reverse @inverses {
    invariant all_turn(redos, rows, old rows)
    invariant every after: List<List<T>> {
      all_turn(@inverses[..at], rows, after) == all_turn(@inverses, old rows, after)
    }

    redo = inverse.apply(edit rows) catch stale {
      roll_back(edit rows, redos)
      fail stale
    }

    redos.push(redo)
  }

  EditGroup { inverses: redos }
}

// Redoes what has just been undone, which is never refused. Keeping a copy to go back to instead
// would take time for every row.
fn roll_back<T: Owned + Copy + Equal>(edit rows: List<List<T>>, redos: [Edit<T>]) fails StaleEdit {
  claim every after: List<List<T>> {
    if all_turn(redos, old rows, after) { succeeds and rows == after }
  }

  for at, redo in reverse redos {
    invariant every after: List<List<T>> {
      if all_turn(redos, old rows, after) { all_turn(redos[..at], rows, after) }
    }

    _ = redo.apply(edit rows)
  }
}

// From the last to the first, each inverse fits the rows when its turn comes, and they end as
// `after`. The limit on sizes holds for any real list, but a proof's lists have none.
pub spec fn all_turn<T: Owned + Copy + Equal>(
  inverses: [Edit<T>],
  before: [List<T>],
  after: [List<T>],
) -> Bool {
  latest = inverses.last() else return before == after
  any between: List<List<T>> {
    max(before.size, between.size) <= Size.max_items()
      and latest.turns(before, between)
      and all_turn(inverses[..inverses.size - 1], between, after)
  }
}
