// Arithmetic on pixels. A pixel is 0xAARRGGBB, with its color already multiplied by its alpha.

import colors { Color }

// Coverage is counted in 512ths of a pixel.
pub const full_coverage = 512

pub type Coverage = Int where 0 <= it <= full_coverage

pub inline fn from_color(color: Color) -> u32 {
  opaque = 0xff00_0000 | (color.rgba >> 8)
  scaled(opaque, color.alpha())
}

pub inline fn alpha(pixel: u32) -> u8 { u8(pixel >> 24) }

// Lays one pixel over another.
pub inline fn over(source: u32, backdrop: u32) -> u32 {
  claim if source >= 0xff00_0000 { result == source }
  claim if source == 0 { result == backdrop }

  // No channel carries, since none of the source's is above its alpha.
  source +% scaled(backdrop, 255 - alpha(source))
}

// Multiplies every channel by factor / 255, to the nearest whole number.
inline fn scaled(pixel: u32, factor: u8) -> u32 {
  scaled_pair(pixel, factor) | (scaled_pair(pixel >> 8, factor) << 8)
}

// Does that to the first and third bytes, with one multiplication.
inline fn scaled_pair(pixel: u32, factor: u8) -> u32 {
  products = (pixel & 0x00ff_00ff) * u32(factor) + 0x0080_0080
  ((products + ((products >> 8) & 0x00ff_00ff)) >> 8) & 0x00ff_00ff
}

// The colors that lie side by side in one pixel. They're added up and laid over the backdrop once,
// since laying two halves over it in turn would let a quarter of it through.
// Each word holds the sums of two channels, 32 bits apart.
pub data Mix { red_blue: u64 = 0, alpha_green: u64 = 0 }

pub inline fn Mix.add(edit self, pixel: u32, coverage: Coverage) {
  @red_blue += spread(pixel) * u64(coverage)
  @alpha_green += spread(pixel >> 8) * u64(coverage)
}

// The coverages that were added must come to no more than a whole pixel.
pub inline fn Mix.pixel(self) -> u32 { gathered(@red_blue) | (gathered(@alpha_green) << 8) }

inline fn spread(pixel: u32) -> u64 { (u64(pixel & 0x00ff_0000) << 16) | u64(pixel & 0xff) }

// Divides two sums by a whole pixel's coverage, and puts them in the first and third bytes.
inline fn gathered(sums: u64) -> u32 {
  rounded = (sums + 0x1_0000_0001 * (full_coverage / 2)) / full_coverage
  u32(((rounded >> 16) & 0x00ff_0000) | (rounded & 0xff))
}
