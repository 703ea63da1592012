import colors

fn any_source(rgba: [u8; 4]) -> u32 {
  pixels.from_color(colors.rgb(rgba[0], rgba[1], rgba[2]).with_alpha(rgba[3]))
}

test "scaling rounds to the nearest value" {
  for value in 0..256 {
    for factor in 0..256 {
      expect Int(scaled(u16(value), u16(factor))) == (2 * value * factor + 255) / 510
    }
  }
}

test "a block is blended as its pixels would be" (tints: [[u8; 4]; 8], backdrop: Block) {
  var source = backdrop
  for k in 0..block_width { source[k] = any_source(tints[k]) }
  for k, pixel in over(source, backdrop) { expect pixel == pixels.over(source[k], backdrop[k]) }
}

test "a fill blends each pixel of its run once, and no other" (rgba: [u8; 4], seed: u32) {
  source = any_source([rgba[0], rgba[1], rgba[2], each(rgba[3], 0, 255)])
  before = List.filled_by(60, at => seed *% u32(at + 1))
  for end in 3..=before.size {
    var canvas = copy before
    fill(edit canvas[3..end], source, 99)
    for at, pixel in canvas {
      expect pixel == if 3 <= at < end { pixels.over(source, before[at]) } else { before[at] }
    }
  }
}
