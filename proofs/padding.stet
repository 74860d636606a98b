// What it means for two runs of items to differ only in their padding. Only proofs use this.

// The same content in the same order, with the same amount of filler after the last of it. So no
// content was lost or doubled, and any filler that was added has content after it.
pub spec fn is_padded<T: Owned + Copy + Equal>(padded: [T], plain: [T], filler: T) -> Bool {
  content(padded, filler) == content(plain, filler)
    and trailing_filler(padded, filler) == trailing_filler(plain, filler)
}

// The row is the head, `gap` fillers and the tail. A tail with no content gets no filler before it.
pub spec fn is_spaced<T: Owned + Copy + Equal>(
  row: [T],
  head: [T],
  gap: Int,
  tail: [T],
  filler: T,
) -> Bool {
  opaque
  end = head.size + if tail.any(item => item != filler) { max(gap, 0) } else { 0 }
  row.size == end + tail.size
    and row[..head.size] == head
    and row[head.size..end].all(item => item == filler)
    and row[end..] == tail
}

pub spec fn content<T: Owned + Copy + Equal>(items: [T], filler: T) -> [T] {
  opaque
  items.filter(item => item != filler)
}

pub spec fn trailing_filler<T: Owned + Copy + Equal>(items: [T], filler: T) -> Int {
  opaque
  if items.last() == filler { trailing_filler(items[..items.size - 1], filler) + 1 } else { 0 }
}

proof fn trailing_filler_of_join<T: Owned + Copy + Equal>(a: [T], b: [T], filler: T) {
  claim trailing_filler(a + b, filler)
    == trailing_filler(b, filler)
      + if content(b, filler).size == 0 { trailing_filler(a, filler) } else { 0 }

  if b.size > 0 { trailing_filler_of_join(a, b[..b.size - 1], filler) }
}

pub proof fn padded_join<T: Owned + Copy + Equal>(
  a: [T],
  plain_a: [T],
  b: [T],
  plain_b: [T],
  filler: T,
) {
  require is_padded(a, plain_a, filler), is_padded(b, plain_b, filler)

  claim is_padded(a + b, plain_a + plain_b, filler)

  trailing_filler_of_join(a, b, filler)
}

pub proof fn padded_before_content<T: Owned + Copy + Equal>(
  head: [T],
  gap: [T],
  tail: [T],
  filler: T,
) {
  require gap.all(item => item == filler), tail.any(item => item != filler)

  claim is_padded(head + gap + tail, head + tail, filler)

  prove content(gap, filler).size == 0
  prove content(tail, filler).size > 0

  trailing_filler_of_join(gap, tail, filler)
}

// Filler can be used up before content, as well as added.
pub proof fn same_before_content<T: Owned + Copy + Equal>(a: [T], b: [T], tail: [T], filler: T) {
  require content(a, filler) == content(b, filler), a == b or tail.any(item => item != filler)

  claim is_padded(a + tail, b + tail, filler)
}

// Leaving the filler off both ends of a strip loses none of its content.
pub proof fn trimmed_is_padded<T: Owned + Copy + Equal>(items: [T], from: Int, to: Int, filler: T) {
  require 0 <= from <= to <= items.size, items[from..to].last() != filler
  require every index, item in items { from <= index < to or item == filler }

  claim is_padded(items[from..to], content(items, filler), filler)

  prove content(items[..from], filler).size == 0

  content_is_bare(items, filler)
}

proof fn content_is_bare<T: Owned + Copy + Equal>(items: [T], filler: T) {
  claim content(content(items, filler), filler) == content(items, filler)
  claim trailing_filler(content(items, filler), filler) == 0
}

pub proof fn padded_between<T: Owned + Copy + Equal>(
  head: [T],
  middle: [T],
  plain: [T],
  tail: [T],
  filler: T,
) {
  require is_padded(middle, plain, filler)

  claim is_padded(head + middle + tail, head + plain + tail, filler)

  padded_join(head, head, middle, plain, filler)
}

// Filler among the items is only padding, if there's content after all of it.
pub proof fn spacing_is_padding<T: Owned + Copy + Equal>(items: [T], tail: [T], filler: T) {
  require items.last() != filler or tail.any(item => item != filler)

  claim is_padded(items + tail, content(items, filler) + tail, filler)

  if items.last() != filler {
    padded_join(items, content(items, filler), tail, tail, filler)
  }
}
