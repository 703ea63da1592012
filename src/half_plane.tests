import ./spans

test "a sample is kept, dropped or halved by its side of the line" (x: i8, y: i8, a: i8, b: i8) {
  if a == 0 and b == 0 { return }

  // The same line is given by a near point and by a distant one.
  away = each(0, 2_000_000)
  plane = HalfPlane {
    x: x + away * b,
    y: y - away * a,
    normal_x: a * (away + 1),
    normal_y: b * (away + 1),
  }

  var kept = spans.rectangle(Sides { top: 0, right: 64, bottom: 16, left: -64 }, 0)
  plane.trim(edit kept, 0)

  for column in -4..4 {
    var expected = 0
    for sample_y in 1..32 by 2 {
      for sample_x in 32 * column + 1..32 * column + 32 by 2 {
        expected += 1 + ((sample_x - 2 * Int(x)) * a + (sample_y - 2 * Int(y)) * b).sign()
      }
    }

    expect kept.coverage(column) == expected
  }
}
