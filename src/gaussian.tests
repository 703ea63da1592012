fn level(blur: BlurSize, start: Int) -> Int {
  var levels = List<Level>()
  add_levels(edit levels, blur, start, 1)
  levels[0]
}

test "a level is the true blur's average, but for the tail that's cut off" {
  blur = each(1, 5, 16, 17, 128, 1000, 4096)
  for start in -reach(blur) - 300..reach(blur) + 300 by reach(blur) / 23 {
    var total = 0.0
    for tick in start..start + ticks_per_pixel {
      total += 1.0 + ((F64(tick) + 0.5) / F64(deviation(blur)) / 2.0.sqrt()).erf()
    }

    expect (F64(level(blur, start)) / F64(full_level)).is_near(total / 512.0, 0.0016)
  }
}

test "levels mirror each other exactly" (size: u16, start: i16) {
  blur = 1 + Int(size) % 4096
  expect level(blur, start) + level(blur, -Int(start) - ticks_per_pixel) == full_level
}

test "a pixel beyond the blur's reach is wholly on one side" (size: u16, further: u32) {
  blur = 1 + Int(size) % 4096
  expect level(blur, reach(blur) + each(0, Int(further))) == full_level
}
