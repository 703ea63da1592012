test "a rectangle covers its share of each pixel" {
  spans = rectangle(Sides { top: 20, right: 36, bottom: 99, left: -8 }, 1)
  expect [-2, -1, 0, 1, 2, 3].map(column => Int(spans.coverage(column)))
    == [0, 192, 384, 384, 96, 0]
  expect spans.columns() == Columns { first: -1, steady_first: 0, steady_end: 2, end: 3 }
}

test "coverage stays the same until the next change" (starts: [i8; 16], lengths: [u8; 16]) {
  var spans = rectangle(Sides { top: 0, right: 0, bottom: 0, left: 0 }, 0)
  for k in 0..lines {
    spans.starts[k] = starts[k]
    spans.ends[k] = i32(starts[k])
      + if lengths[k] < 9 { -i32(lengths[k]) } else { i32(lengths[k]) * 4 }
  }

  for column in -6..40 {
    next = spans.columns().next_change(column)
    expect next > column
    for later in column..min(next, 40) { expect spans.coverage(later) == spans.coverage(column) }
  }
}
