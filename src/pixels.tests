import colors
import ./blocks

expect from_color(colors.rgb(0x12, 0x34, 0x56)) == 0xff12_3456
expect from_color(colors.rgb(255, 100, 0).with_alpha(128)) == 0x8080_3200
expect from_color(colors.rgb(255, 100, 9).with_alpha(0)) == 0

test "scaling rounds every channel to the nearest value" {
  for value in 0..256 {
    for factor in 0..256 {
      nearest = (2 * value * factor + 255) / 510
      expect scaled(u32(value * 0x0101_0101), u8(factor)) == u32(nearest * 0x0101_0101)
    }
  }
}

test "a fill blends each channel by itself" (rgba: [u8; 4], backdrop: u32) {
  source = from_color(colors.rgb(rgba[0], rgba[1], rgba[2]).with_alpha(rgba[3]))
  var run = [backdrop]
  blocks.fill(edit run, source, 0)
  for shift in [0, 8, 16, 24] {
    showing = Int((backdrop >> shift) & 0xff) * (255 - Int(rgba[3]))
    expect Int((run[0] >> shift) & 0xff) == Int((source >> shift) & 0xff) + (showing + 127) / 255
  }
}

test "opaque colors that share a whole pixel make an opaque one" {
  for share in 0..=full_coverage {
    var mix = Mix {}
    mix.add(0xffff_0000, share)
    mix.add(0xff00_00ff, full_coverage - share)
    expect alpha(mix.pixel()) == 255
  }
}

test "the part of a pixel that nothing covers stays clear" {
  var mix = Mix {}
  mix.add(0xffff_0000, 128)
  mix.add(0xff00_00ff, 128)
  expect mix.pixel() == 0x8040_0040
}
