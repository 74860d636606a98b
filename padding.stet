// What it means for two runs of items to differ only in their padding. Only proofs use this.

// The same content in the same order, with the same amount of filler after the last of it. So no
// content was lost or doubled, and any filler that was added has content after it.
pub spec fn is_padded<T: Owned + Copy + Equal>(padded: [T], plain: [T], filler: T) -> Bool {
  content(padded, filler) == content(plain, filler)
    and trailing_filler(padded, filler) == trailing_filler(plain, filler)
}

pub spec fn content<T: Owned + Copy + Equal>(items: [T], filler: T) -> [T] {
  opaque
  items.filter(item => item != filler)
}

pub spec fn trailing_filler<T: Owned + Copy + Equal>(items: [T], filler: T) -> Int {
  opaque
  if items.last() == filler { trailing_filler(items[..items.size - 1], filler) + 1 } else { 0 }
}

pub proof fn content_of_join<T: Owned + Copy + Equal>(a: [T], b: [T], filler: T) {
  claim content(a + b, filler) == content(a, filler) + content(b, filler)
}

proof fn trailing_filler_of_join<T: Owned + Copy + Equal>(a: [T], b: [T], filler: T) {
  claim trailing_filler(a + b, filler)
    == trailing_filler(b, filler)
      + if content(b, filler).size == 0 { trailing_filler(a, filler) } else { 0 }

  if b.size > 0 {
    trailing_filler_of_join(a, b[..b.size - 1], filler)
    prove (a + b)[..(a + b).size - 1] == a + b[..b.size - 1]
  }
}

pub proof fn padded_join<T: Owned + Copy + Equal>(
  a: [T],
  plain_a: [T],
  b: [T],
  plain_b: [T],
  filler: T,
) {
  require is_padded(a, plain_a, filler), is_padded(b, plain_b, filler)

  claim is_padded(a + b, plain_a + plain_b, filler)

  content_of_join(a, b, filler)
  content_of_join(plain_a, plain_b, filler)
  trailing_filler_of_join(a, b, filler)
  trailing_filler_of_join(plain_a, plain_b, filler)
}

pub proof fn padded_before_content<T: Owned + Copy + Equal>(
  head: [T],
  gap: [T],
  tail: [T],
  filler: T,
) {
  require gap.all(item => item == filler), tail.any(item => item != filler)

  claim is_padded(head + gap + tail, head + tail, filler)

  prove content(gap, filler).size == 0
  prove content(tail, filler).size > 0

  content_of_join(gap, tail, filler)
  trailing_filler_of_join(gap, tail, filler)
  padded_join(head, head, gap + tail, tail, filler)
  prove head + gap + tail == head + (gap + tail)
}
