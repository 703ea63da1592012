// Arithmetic on pixels. A pixel is 0xAARRGGBB, with its color already multiplied by its alpha.

import colors { Color }

// Coverage is counted in 512ths of a pixel.
pub const full_coverage = 512

pub type Coverage = Int where 0 <= it <= full_coverage

// Channels are numbered from the lowest byte, so blue is 0 and alpha is 3.
pub spec fn channel(pixel: u32, index: Int) -> Int {
  Int(match index {
    0 => pixel & 0xff
    1 => (pixel >> 8) & 0xff
    2 => (pixel >> 16) & 0xff
    else => pixel >> 24
  })
}

// The whole number that's nearest to value * factor / 255.
pub spec fn times(value: Int, factor: Int) -> Int {
  claim if 0 <= value <= 255 and factor >= 0 { 0 <= result <= factor }

  (2 * value * factor + 255) / 510
}

pub spec fn is_premultiplied(pixel: u32) -> Bool {
  channel(pixel, 0) <= channel(pixel, 3)
    and channel(pixel, 1) <= channel(pixel, 3)
    and channel(pixel, 2) <= channel(pixel, 3)
}

pub inline fn from_color(color: Color) -> u32 {
  claim channel(result, 0) == times(color.blue(), color.alpha())
  claim channel(result, 1) == times(color.green(), color.alpha())
  claim channel(result, 2) == times(color.red(), color.alpha())
  claim channel(result, 3) == color.alpha()
  claim is_premultiplied(result)

  opaque = 0xff00_0000 | (color.rgba >> 8)
  scaled(opaque, color.alpha())
}

pub inline fn alpha(pixel: u32) -> u8 { u8(pixel >> 24) }

// Lays one pixel over another.
pub inline fn over(source: u32, backdrop: u32) -> u32 {
  claim if source >= 0xff00_0000 { result == source }
  claim if source == 0 { result == backdrop }

  // No channel carries into the next, whatever the backdrop holds.
  claim if is_premultiplied(source) {
    every c in 0..4 {
      channel(result, c) == channel(source, c) + times(channel(backdrop, c), 255 - alpha(source))
    }
  }

  claim if is_premultiplied(source) and is_premultiplied(backdrop) { is_premultiplied(result) }
  claim if is_premultiplied(source) and alpha(backdrop) == 255 { alpha(result) == 255 }

  showing = scaled(backdrop, 255 - alpha(source))

  // What shows is at most 255 less the source's alpha, and the source's channels at most that
  // alpha.
  prove every c in 0..4 { channel(showing, c) <= 255 - alpha(source) }
  prove if is_premultiplied(source) {
    every c in 0..4 {
      channel(source +% showing, c) == channel(source, c) + channel(showing, c)
    }
  } by {
    adds_by_channel(source, showing)
  }

  source +% showing
}

proof fn adds_by_channel(a: u32, b: u32) {
  require channel(a, 0) + channel(b, 0) <= 255, channel(a, 1) + channel(b, 1) <= 255
  require channel(a, 2) + channel(b, 2) <= 255, channel(a, 3) + channel(b, 3) <= 255

  claim every c in 0..4 { channel(a +% b, c) == channel(a, c) + channel(b, c) }
}

// Multiplies every channel by factor / 255, to the nearest whole number.
pub inline fn scaled(pixel: u32, factor: u8) -> u32 {
  claim every c in 0..4 { channel(result, c) == times(channel(pixel, c), factor) }

  scaled_pair(pixel, factor) | (scaled_pair(pixel >> 8, factor) << 8)
}

// Does that to the first and third bytes, with one multiplication.
inline fn scaled_pair(pixel: u32, factor: u8) -> u32 {
  claim Int(result)
    == times(channel(pixel, 0), factor) + 0x1_0000 * times(channel(pixel, 2), factor)

  products = (pixel & 0x00ff_00ff) * u32(factor) + 0x0080_0080
  ((products + ((products >> 8) & 0x00ff_00ff)) >> 8) & 0x00ff_00ff
}

// The colors that lie side by side in one pixel. They're added up and laid over the backdrop once,
// since laying two halves over it in turn would let a quarter of it through.
// Each word holds the sums of two channels, 32 bits apart.
pub data Mix { red_blue: u64 = 0, alpha_green: u64 = 0 }

pub spec fn Mix.sum(self, index: Int) -> Int {
  word = Int(if index % 2 == 0 { @red_blue } else { @alpha_green })
  if index < 2 { word % (1 << 32) } else { word / (1 << 32) }
}

// Whether it holds no more than a whole pixel's worth of any channel.
pub spec fn Mix.is_in_range(self) -> Bool {
  every c in 0..4 { @sum(c) <= 255 * full_coverage }
}

pub inline fn Mix.add(edit self, pixel: u32, coverage: Coverage) {
  claim if (old self).is_in_range() {
    every c in 0..4 { @sum(c) == (old self).sum(c) + channel(pixel, c) * coverage }
  }

  prove Int(unpacked_pair(pixel >> 8)) == channel(pixel, 1) + (1 << 32) * channel(pixel, 3)
  @red_blue += unpacked_pair(pixel) * u64(coverage)
  @alpha_green += unpacked_pair(pixel >> 8) * u64(coverage)
}

// The coverages that were added must come to no more than a whole pixel.
pub inline fn Mix.pixel(self) -> u32 {
  claim if @is_in_range() {
    every c in 0..4 {
      channel(result, c) == (@sum(c) + full_coverage / 2) / full_coverage
    }
  }

  packed_pair(@red_blue) | (packed_pair(@alpha_green) << 8)
}

// Puts the first and third bytes 32 bits apart.
inline fn unpacked_pair(pixel: u32) -> u64 { (u64(pixel & 0x00ff_0000) << 16) | u64(pixel & 0xff) }

// Divides two sums by a whole pixel's coverage, and puts them in the first and third bytes.
inline fn packed_pair(sums: u64) -> u32 {
  rounded = (sums + 0x1_0000_0001 * (full_coverage / 2)) / full_coverage
  u32(((rounded >> 16) & 0x00ff_0000) | (rounded & 0xff))
}
