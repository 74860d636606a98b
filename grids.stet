// Tells content from filler.

part proofs/places

import ./columns { Boundary, Range, Ruler }
import ./proofs/padding { is_spaced }

// How to measure a row's items, and what to pad it with. Both are borrowed from an editor.
pub data Grid<T: Owned + Copy + Equal> { ruler: read Ruler<T>, filler: read T }

// Whether the item that starts here is filler that carries nothing, and so can be used up.
pub fn Grid.is_spare_at(self, row: [T], here: Boundary) -> Bool {
  row[here.index] == @filler and @ruler.is_bare(row, here.index, here.column)
}

pub fn has_content<T: Owned + Copy + Equal>(items: [T], filler: T) -> Bool {
  items.any(item => item != filler)
}
