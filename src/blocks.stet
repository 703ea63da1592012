// Blends and fills eight pixels at a time, with just the answers of `pixels.over`.

import ./pixels

pub const block_width = 8

pub type Block = [u32; block_width]

// How far one pixel is from another in memory.
pub type Offset = Int where -(1 << 60) <= it <= 1 << 60

// Each pixel as two lanes: its blue and green, and then its red and alpha.
type Halves = [u16; 2 * block_width]

pub inline fn load(canvas: [u32], at: Size) -> Block {
  require at + block_width <= canvas.size

  var block = [u32(0); block_width]
  for k in 0..block_width { block[k] = canvas[at + k] }
  block
}

pub inline fn store(edit canvas: [u32], at: Size, block: Block) {
  require at + block_width <= canvas.size

  for k in 0..block_width { canvas[at + k] = block[k] }
}

pub inline fn reversed(block: Block) -> Block {
  var image = block
  for k in 0..block_width { image[k] = block[block_width - 1 - k] }
  image
}

// Clears all but the first `count` pixels.
pub inline fn first_pixels(block: Block, count: Size) -> Block {
  kept = i32(min(count, block_width))
  var found = block
  for k in 0..block_width {
    found[k] = if i32(k) < kept { block[k] } else { 0 }
  }

  found
}

// Lays each pixel of one block over that of another.
pub inline fn over(source: Block, backdrop: Block) -> Block {
  (above, below) = (halves(source), halves(backdrop))
  var showing = [u16(0); 2 * block_width]
  for k in 0..2 * block_width {
    factor = 255 - (above[k | 1] >> 8)
    showing[k] = scaled(below[k] & 0xff, factor) | (scaled(below[k] >> 8, factor) << 8)
  }

  // As in `pixels.over`, no channel carries.
  var blended = source
  for k in 0..block_width {
    blended[k] = source[k] +% (u32(showing[2 * k]) | (u32(showing[2 * k + 1]) << 16))
  }

  blended
}

inline fn halves(block: Block) -> Halves {
  var found = [u16(0); 2 * block_width]
  for k in 0..2 * block_width { found[k] = u16.wrap(block[k / 2] >> (16 * (k % 2))) }
  found
}

// Multiplies a channel by factor / 255, to the nearest whole number.
inline fn scaled(channel: u16, factor: u16) -> u16 {
  require channel <= 255, factor <= 255

  u16((u32(channel * factor + 128) * 257) >> 16)
}

// Lays one color over the pixels in `first..end`, and starts to fetch those that are `ahead`
// further on. A frame is far larger than the cache, and the processor can't guess where the next
// row starts.
pub inline fn fill(edit canvas: [u32], first: Size, end: Size, source: u32, ahead: Offset) {
  require first <= end <= canvas.size

  block = [source; block_width]
  if end - first < block_width {
    for at in first..end { canvas[at] = pixels.over(source, canvas[at]) }
  } else if pixels.alpha(source) == 255 {
    change_run(edit canvas, first, end, ahead, _ => block)
  } else if source != 0 {
    change_run(edit canvas, first, end, ahead, backdrop => over(block, backdrop))
  }
}

inline fn change_run(
  edit canvas: [u32],
  first: Size,
  end: Size,
  ahead: Offset,
  change: fn(Block) -> Block,
) {
  require first + block_width <= end <= canvas.size

  // The last block may overlap the one before it, so it's read before that one is changed.
  last = change(load(canvas, end - block_width))
  var at = first
  while at + 2 * block_width < end {
    canvas.prefetch(at + ahead)
    store(edit canvas, at, change(load(canvas, at)))
    store(edit canvas, at + block_width, change(load(canvas, at + block_width)))
    at += 2 * block_width
  }

  canvas.prefetch(at + ahead)
  canvas.prefetch(end - 1 + ahead)
  if at + block_width < end { store(edit canvas, at, change(load(canvas, at))) }
  store(edit canvas, end - block_width, last)
}

// Lays whole blocks of pixels over the canvas from `first` on, and fetches ahead as `fill` does.
pub inline fn blend(edit canvas: [u32], first: Size, sources: [u32], ahead: Offset) {
  for done in 0..sources.size by block_width {
    canvas.prefetch(first + done + ahead)
    blend_one(edit canvas, first + done, load(sources, done))
  }
}

// The block may reach past the canvas's end, if it's clear there.
pub inline fn blend_one(edit canvas: [u32], at: Size, source: Block) {
  if at + block_width <= canvas.size {
    store(edit canvas, at, over(source, load(canvas, at)))
  } else {
    blend_each(edit canvas[at..], source)
  }
}

fn blend_each(edit run: [u32], source: Block) {
  for at, edit pixel in run { pixel = pixels.over(source[at], pixel) }
}
