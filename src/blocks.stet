// Blends and fills eight pixels at a time, with just the answers of `pixels.over`.

must only panic explicitly

import ./pixels { channel }

pub const block_width = 8

pub type Block = [u32; block_width]

// How far one pixel is from another in memory.
pub type Offset = Int where -(1 << 60) <= it <= 1 << 60

// The pixels in a line of the cache. Long runs are filled this many at a time.
const line_width = 2 * block_width

pub inline fn load<n>(canvas: [u32], at: Size) -> [u32; n] {
  require at + n <= canvas.size

  claim every k in 0..n { result[k] == canvas[at + k] }

  var block = [u32(0); n]
  for k in 0..n { block[k] = canvas[at + k] }
  block
}

pub inline fn store<n>(edit canvas: [u32], at: Size, block: [u32; n]) {
  require at + n <= canvas.size

  claim every i in 0..canvas.size {
    canvas[i] == if at <= i < at + n { block[i - at] } else { (old canvas)[i] }
  }

  for k in 0..n { canvas[at + k] = block[k] }
}

pub inline fn reversed(block: Block) -> Block {
  claim every k in 0..block_width { result[k] == block[block_width - 1 - k] }

  var image = block
  for k in 0..block_width { image[k] = block[block_width - 1 - k] }
  image
}

pub inline fn is_opaque(block: Block) -> Bool {
  var common: u32 = 0xffff_ffff
  for pixel in block { common &= pixel }
  pixels.alpha(common) == 255
}

// Clears all but the first `count` pixels.
inline fn first_pixels(block: Block, count: Size) -> Block {
  claim every k in 0..block_width {
    result[k] == if k < count { block[k] } else { 0 }
  }

  kept = i32(min(count, block_width))
  var found = block
  for k in 0..block_width {
    found[k] = if i32(k) < kept { block[k] } else { 0 }
  }

  found
}

// Lays each pixel of one block over that of another.
pub inline fn over<n>(source: [u32; n], backdrop: [u32; n]) -> [u32; n] {
  claim every k in 0..n { result[k] == pixels.over(source[k], backdrop[k]) }

  (above, below) = (halves(source), halves(backdrop))
  var showing = [u16(0); n + n]
  for k in 0..n + n {
    invariant every j in 0..k { showing[j] == showing_half(above[j | 1], below[j]) }

    showing[k] = showing_half(above[k | 1], below[k])
  }

  // As in `pixels.over`, no channel carries.
  var blended = source
  for k in 0..n {
    prove ((2 * k) | 1) == 2 * k + 1 and ((2 * k + 1) | 1) == 2 * k + 1
    proof halves_blend_alike(source[k], backdrop[k], showing[2 * k], showing[2 * k + 1])
    blended[k] = source[k] +% joined(showing[2 * k], showing[2 * k + 1])
  }

  blended
}

// Returns what shows of two of a backdrop's channels, through a source's red and alpha.
inline fn showing_half(above: u16, below: u16) -> u16 {
  factor = 255 - (above >> 8)
  scaled(below & 0xff, factor) | (scaled(below >> 8, factor) << 8)
}

inline fn joined(low: u16, high: u16) -> u32 { u32(low) | (u32(high) << 16) }

spec fn low_half(pixel: u32) -> u16 { u16.wrap(pixel) }
spec fn high_half(pixel: u32) -> u16 { u16.wrap(pixel >> 16) }

proof fn halves_blend_alike(source: u32, backdrop: u32, low: u16, high: u16) {
  require low == showing_half(high_half(source), low_half(backdrop))
  require high == showing_half(high_half(source), high_half(backdrop))

  claim source +% joined(low, high) == pixels.over(source, backdrop)

  factor = 255 - pixels.alpha(source)
  halves_scale_alike(backdrop, factor)
}

proof fn halves_scale_alike(pixel: u32, factor: u8) {
  spec (low, high) = (low_half(pixel), high_half(pixel))
  spec (blue, green) = (scaled(low & 0xff, factor), scaled(low >> 8, factor))
  spec (red, alpha) = (scaled(high & 0xff, factor), scaled(high >> 8, factor))
  claim joined(blue | (green << 8), red | (alpha << 8)) == pixels.scaled(pixel, factor)

  joins_channels(pixels.scaled(pixel, factor), blue, green, red, alpha)
}

proof fn joins_channels(pixel: u32, blue: u16, green: u16, red: u16, alpha: u16) {
  require Int(blue) == channel(pixel, 0), Int(green) == channel(pixel, 1)
  require Int(red) == channel(pixel, 2), Int(alpha) == channel(pixel, 3)

  claim joined(blue | (green << 8), red | (alpha << 8)) == pixel
}

// Gives each pixel two lanes: its blue and green, and then its red and alpha.
pub inline fn halves<n>(block: [u32; n]) -> [u16; n + n] {
  claim every k in 0..n {
    result[2 * k] == low_half(block[k]) and result[2 * k + 1] == high_half(block[k])
  }

  var found = [u16(0); n + n]
  for k in 0..n + n { found[k] = u16.wrap(block[k / 2] >> (16 * (k % 2))) }
  found
}

// Multiplies a channel by factor / 255, to the nearest whole number.
inline fn scaled(value: u16, factor: u16) -> u16 {
  require value <= 255, factor <= 255

  claim Int(result) == pixels.times(value, factor)

  u16((u32(value * factor + 128) * 257) >> 16)
}

// Lays one color over a run of pixels, and starts to fetch those that are `ahead` further on. A
// frame is far larger than the cache, and the processor can't guess where the next row starts.
pub inline fn fill(edit run: [u32], source: u32, ahead: Offset) {
  claim every at in 0..run.size { run[at] == pixels.over(source, (old run)[at]) }

  if run.size < block_width {
    for edit pixel in run { pixel = pixels.over(source, pixel) }
  } else if run.size < line_width {
    fill_blocks<block_width>(edit run, source, false, ahead)
  } else if pixels.alpha(source) == 255 {
    fill_blocks<line_width>(edit run, source, true, ahead)
  } else if source != 0 {
    fill_blocks<line_width>(edit run, source, false, ahead)
  }
}

inline fn fill_blocks<n>(edit run: [u32], source: u32, is_opaque_run: Bool, ahead: Offset) {
  require n <= run.size
  proved require not is_opaque_run or source >= 0xff00_0000

  claim every k in 0..run.size { run[k] == pixels.over(source, (old run)[k]) }

  // The last block may overlap the one before it, so it's read before that one is changed.
  last_start = run.size - n
  last = covered(source, is_opaque_run, load<n>(run, last_start))
  for at in 0..last_start by n {
    invariant every k in 0..min(at, last_start) { run[k] == pixels.over(source, (old run)[k]) }
    invariant every k in at..run.size { run[k] == (old run)[k] }

    run.prefetch(at + ahead)
    store(edit run, at, covered(source, is_opaque_run, load<n>(run, at)))
  }

  run.prefetch(last_start + ahead)
  run.prefetch(run.size - 1 + ahead)
  store(edit run, last_start, last)
}

inline fn covered<n>(source: u32, is_opaque_run: Bool, backdrop: [u32; n]) -> [u32; n] {
  proved require not is_opaque_run or source >= 0xff00_0000

  claim every k in 0..n { result[k] == pixels.over(source, backdrop[k]) }

  if is_opaque_run { [source; n] } else { over([source; n], backdrop) }
}

// Lays whole blocks of pixels over as many others, and fetches ahead as `fill` does.
pub inline fn blend(edit run: [u32], sources: [u32], ahead: Offset) {
  require run.size == sources.size

  claim every k in 0..run.size - run.size % block_width {
    run[k] == pixels.over(sources[k], (old run)[k])
  }

  var at = 0
  while at + block_width <= run.size {
    invariant every k in at..run.size { run[k] == (old run)[k] }

    run.prefetch(at + ahead)
    store(edit run, at, over(load<block_width>(sources, at), load<block_width>(run, at)))
    at += block_width
  }
}

// Blends the first `count` pixels of a block. The whole block is written, but the rest as they
// were.
pub inline fn blend_first(edit canvas: [u32], at: Size, source: Block, count: Size) {
  proved require at <= canvas.size

  claim every i in 0..canvas.size { at <= i < at + count or canvas[i] == (old canvas)[i] }
  claim every i in at..min(at + min(count, block_width), canvas.size) {
    canvas[i] == pixels.over(source[i - at], (old canvas)[i])
  }

  blend_one(edit canvas, at, first_pixels(source, count))
}

// Blends their mirror image, so that it ends before `end`.
pub inline fn blend_reversed(edit canvas: [u32], end: Int, source: Block, count: Size) {
  proved require block_width <= end <= canvas.size

  claim every i in 0..canvas.size { end - count <= i < end or canvas[i] == (old canvas)[i] }
  claim every i in end - min(count, block_width)..end {
    canvas[i] == pixels.over(source[end - 1 - i], (old canvas)[i])
  }

  blend_one(edit canvas, end - block_width, reversed(first_pixels(source, count)))
}

// The block may reach past the canvas's end.
inline fn blend_one(edit canvas: [u32], at: Size, source: Block) {
  proved require at <= canvas.size

  claim every i in 0..canvas.size {
    canvas[i]
      == if at <= i < at + block_width {
        pixels.over(source[i - at], (old canvas)[i])
      } else {
        (old canvas)[i]
      }
  }

  claim every i in 0..canvas.size {
    (at <= i < at + block_width and source[i - at] != 0) or canvas[i] == (old canvas)[i]
  }

  if at + block_width <= canvas.size {
    store(edit canvas, at, over(source, load<block_width>(canvas, at)))
  } else {
    blend_each(edit canvas[at..], source)
  }
}

fn blend_each(edit run: [u32], source: Block) {
  require run.size <= block_width

  claim every k in 0..run.size { run[k] == pixels.over(source[k], (old run)[k]) }

  for at, edit pixel in run { pixel = pixels.over(source[at], pixel) }
}
