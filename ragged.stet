// Cuts, pastes, slides and swaps rectangular blocks in rows of unequal length, whose items may be
// several columns wide.

pub module

import ./blocks
import ./columns
import ./editor
import ./edits
import ./groups

pub type Editor<T: Owned + Copy + Equal> = editor.Editor<T>
pub type FillerNotOneColumn = editor.FillerNotOneColumn
pub type FillerNotEqualToItself = editor.FillerNotEqualToItself
pub type Straddle = columns.Straddle

pub type Position = blocks.Position
pub type Rect = blocks.Rect
pub type Offset = blocks.Offset
pub type Block<T: Owned + Copy + Equal> = blocks.Block<T>
pub type Strip<T: Owned + Copy + Equal> = blocks.Strip<T>

pub type Change<T: Owned + Copy + Equal> = editor.Change<T>
pub type Reorder<T: Owned + Copy + Equal> = editor.Reorder<T>
pub type Edit<T: Owned + Copy + Equal> = edits.Edit<T>
pub type EditGroup<T: Owned + Copy + Equal> = groups.EditGroup<T>
pub type Splice<T: Owned + Copy + Equal> = edits.Splice<T>
pub type RowIndex = edits.RowIndex
pub type StaleEdit = edits.StaleEdit
pub type UnswappablePair = editor.UnswappablePair
pub type NoRoom = editor.NoRoom
