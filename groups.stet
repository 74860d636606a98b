// Several inverses that are undone and redone as one.

import ./edits { Edit, RowIndex, StaleEdit }

// The inverses are in the order that their edits were made, so the last is applied first.
pub type EditGroup<T: Owned + Copy + Equal> { pub readonly inverses: List<Edit<T>> }

// Joins inverses, which are given in the order that their edits were made.
pub fn EditGroup.of(take inverses: List<Edit<T>>) -> EditGroup<T> { EditGroup { inverses } }

// Joins the inverse of a later edit.
pub fn EditGroup.push(edit self, take inverse: Edit<T>) { @inverses.push(inverse) }

// Joins the inverses in a later group.
pub fn EditGroup.append(edit self, take later: EditGroup<T>) { @inverses.append(later.inverses) }

// The rows that any of the inverses has a splice for, in ascending order, each once.
pub fn EditGroup.written_rows(self) -> List<RowIndex> {
  var indexes = @inverses.flat_map(inverse => inverse.splices.keys())
  indexes.sort()
  indexes.dedup()
  indexes
}

// Applies the inverses, latest first, and returns the group that redoes them all. If one is refused
// when its turn comes, the rows are left as they were before the first.
pub fn EditGroup.apply(self, edit rows: List<List<T>>) -> EditGroup<T> fails StaleEdit {
  var redos = List<Edit<T>>()
  for inverse in reverse @inverses {
    redo = inverse.apply(edit rows) catch stale {
      roll_back(edit rows, redos)
      fail stale
    }

    redos.push(redo)
  }

  EditGroup { inverses: redos }
}

// Redoes what has just been undone. Keeping a copy to go back to would take time for every row.
fn roll_back<T: Owned + Copy + Equal>(edit rows: List<List<T>>, redos: [Edit<T>]) {
  for redo in reverse redos {
    _ = redo.apply(edit rows) catch _ { panic("a redo fits the rows that its undo left") }
  }
}
