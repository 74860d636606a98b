// Runs any kind of edit, on any type of item.
import ragged { Block, Edit, Editor, Position, Rect }

pub type Operation = cut | erase | insert | overwrite | slide | move | swap

// An insert, a move and a swap remove nothing.
pub data Edited<T: Owned + Copy + Equal> { inverse: Edit<T>, removed: Block<T>? = none }

// A paste puts the block at `to`. A slide or a move takes the area there, and a swap exchanges it
// with a rectangle of the same size there. Only a swap can fail.
pub fn Operation.run<T: Owned + Copy + Equal>(
  self,
  editor: Editor<T>,
  edit rows: List<List<T>>,
  area: Rect,
  to: Position,
  block: Block<T>,
) -> Edited<T> {
  change = match self {
    :cut => editor.cut(edit rows, area)
    :erase => editor.erase(edit rows, area)
    :overwrite => editor.overwrite(edit rows, to, block)
    :slide => editor.slide(edit rows, area, to)
    :insert => return Edited { inverse: editor.insert(edit rows, to, block) }
    :move => return Edited { inverse: editor.move(edit rows, area, to.column).inverse }
    :swap => {
      other = Rect { ..area, top: to.row, left: to.column }
      return Edited { inverse: editor.swap(edit rows, area, other).inverse }
    }
  }

  Edited { inverse: change.inverse, removed: change.removed }
}
