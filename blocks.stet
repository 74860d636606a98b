// Rectangles, and the items that come out of them.

// Rows and columns are counted from 0. A position may be past a row's end, or below the last row.
pub data Position { row: Size, column: Size }

// The largest width. For a rectangle or a block, it means "to the end of every row".
pub const width_to_end: Size = 1 << 56

// A rectangle may reach past the end of any row, and below the last one. The largest width,
// `1 << 56`, takes it to the end of every row.
pub data Rect { top: Size, left: Size, height: Size, width: Size }

// The first row below the rectangle.
pub fn Rect.bottom(self) -> Int { @top + @height }

// The first column to the right of the rectangle.
pub fn Rect.right(self) -> Int { @left + @width }

// A distance in columns, either way. It has a Size's range, so that adding it can't overflow.
pub type Offset = Int where -(1 << 56) <= it <= 1 << 56

// One row of a block. Its first item is `offset` columns from the block's left edge. That's
// negative for an included item that hangs over the edge, and positive after an excluded one.
pub data Strip<T: Owned + Copy + Equal> { offset: Offset = 0, items: List<T> = [] }

// The contents of a rectangle. It has a strip for each row from the top, and the rest of its height
// is blank, so a rectangle that reaches far below the last row costs no memory.
pub data Block<T: Owned + Copy + Equal> { width: Size, height: Size, strips: List<Strip<T>> }
  where strips.size <= height

// The items of each strip, without their offsets.
pub fn Block.rows(self) -> List<List<T>> { @strips.map(strip => strip.items) }
