// Blends and fills eight pixels at a time, with just the answers of `pixels.over`.

import ./pixels

pub const block_width = 8

pub type Block = [u32; block_width]

// How far one pixel is from another in memory.
pub type Offset = Int where -(1 << 60) <= it <= 1 << 60

// The pixels in a line of the cache. Long runs are filled this many at a time.
const line_width = 2 * block_width

pub inline fn load<n>(canvas: [u32], at: Size) -> [u32; n] {
  require at + n <= canvas.size

  var block = [u32(0); n]
  for k in 0..n { block[k] = canvas[at + k] }
  block
}

pub inline fn store<n>(edit canvas: [u32], at: Size, block: [u32; n]) {
  require at + n <= canvas.size

  for k in 0..n { canvas[at + k] = block[k] }
}

pub inline fn reversed(block: Block) -> Block {
  var image = block
  for k in 0..block_width { image[k] = block[block_width - 1 - k] }
  image
}

pub inline fn is_opaque(block: Block) -> Bool {
  var common: u32 = 0xffff_ffff
  for pixel in block { common &= pixel }
  pixels.alpha(common) == 255
}

// Clears all but the first `count` pixels.
pub inline fn first_pixels(block: Block, count: Size) -> Block {
  kept = i32(min(count, block_width))
  var found = block
  for k in 0..block_width {
    found[k] = if i32(k) < kept { block[k] } else { 0 }
  }

  found
}

// Lays each pixel of one block over that of another.
pub inline fn over<n>(source: [u32; n], backdrop: [u32; n]) -> [u32; n] {
  claim every k in 0..n {
    if source[k] >= 0xff00_0000 { result[k] == source[k] }
  }

  claim every k in 0..n {
    if source[k] == 0 { result[k] == backdrop[k] }
  }

  (above, below) = (halves(source), halves(backdrop))
  var showing = [u16(0); n + n]
  for k in 0..n + n {
    factor = 255 - (above[k | 1] >> 8)
    showing[k] = scaled(below[k] & 0xff, factor) | (scaled(below[k] >> 8, factor) << 8)
  }

  // As in `pixels.over`, no channel carries.
  var blended = source
  for k in 0..n {
    blended[k] = source[k] +% (u32(showing[2 * k]) | (u32(showing[2 * k + 1]) << 16))
  }

  blended
}

// Gives each pixel two lanes: its blue and green, and then its red and alpha.
pub inline fn halves<n>(block: [u32; n]) -> [u16; n + n] {
  var found = [u16(0); n + n]
  for k in 0..n + n { found[k] = u16.wrap(block[k / 2] >> (16 * (k % 2))) }
  found
}

// Multiplies a channel by factor / 255, to the nearest whole number.
inline fn scaled(channel: u16, factor: u16) -> u16 {
  require channel <= 255, factor <= 255

  u16((u32(channel * factor + 128) * 257) >> 16)
}

// Lays one color over a run of pixels, and starts to fetch those that are `ahead` further on. A
// frame is far larger than the cache, and the processor can't guess where the next row starts.
pub inline fn fill(edit run: [u32], source: u32, ahead: Offset) {
  if run.size < block_width {
    for edit pixel in run { pixel = pixels.over(source, pixel) }
  } else if run.size < line_width {
    block = [source; block_width]
    change_run<block_width>(edit run, ahead, backdrop => over(block, backdrop))
  } else if pixels.alpha(source) == 255 {
    change_run<line_width>(edit run, ahead, _ => [source; line_width])
  } else if source != 0 {
    line = [source; line_width]
    change_run<line_width>(edit run, ahead, backdrop => over(line, backdrop))
  }
}

inline fn change_run<n>(edit run: [u32], ahead: Offset, change: fn([u32; n]) -> [u32; n]) {
  require n <= run.size

  // The last block may overlap the one before it, so it's read before that one is changed.
  last_start = run.size - n
  last = change(load<n>(run, last_start))
  for at in 0..last_start by n {
    run.prefetch(at + ahead)
    store(edit run, at, change(load<n>(run, at)))
  }

  run.prefetch(last_start + ahead)
  run.prefetch(run.size - 1 + ahead)
  store(edit run, last_start, last)
}

// Lays whole blocks of pixels over as many others, and fetches ahead as `fill` does.
pub inline fn blend(edit run: [u32], sources: [u32], ahead: Offset) {
  require run.size == sources.size

  var at = 0
  while at + block_width <= run.size {
    run.prefetch(at + ahead)
    store(edit run, at, over(load<block_width>(sources, at), load<block_width>(run, at)))
    at += block_width
  }
}

// The block may reach past the canvas's end, if it's clear there.
pub inline fn blend_one(edit canvas: [u32], at: Size, source: Block) {
  if at + block_width <= canvas.size {
    store(edit canvas, at, over(source, load<block_width>(canvas, at)))
  } else {
    blend_each(edit canvas[at..], source)
  }
}

fn blend_each(edit run: [u32], source: Block) {
  for at, edit pixel in run { pixel = pixels.over(source[at], pixel) }
}
