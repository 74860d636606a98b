// Cuts, pastes and slides rectangular blocks in rows of unequal length, whose items may be several
// columns wide.

pub module

import ./edits

pub type Edit<T: Owned + Copy + Equal> = edits.Edit<T>
pub type Splice<T: Owned + Copy + Equal> = edits.Splice<T>
pub type StaleEdit = edits.StaleEdit
