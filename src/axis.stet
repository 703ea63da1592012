// Divides the visible pixels along one axis into a head, a middle and a tail. The corners lie in
// the head and the tail. Every pixel of the middle is alike, so only one of them is worked out.

must only panic explicitly

import ./blocks { block_width }
import ./grid { Distance, Pixel }

// The head starts at the pixel `first`. In a mirrored axis, the tail is the head's mirror image.
pub data Axis { first: Pixel, head: Pixel, middle: Pixel, tail: Pixel, is_mirrored: Bool }
  where first + head + middle + tail < 1 << 25

// Whether the head and the tail are whole blocks, or else the head is all that there is.
pub spec fn Axis.is_in_blocks(self) -> Bool {
  @head > 0 and (@head % block_width == 0 and @tail % block_width == 0 or @middle + @tail == 0)
}

// The visible pixels are `first..end`, and those in `steady_first..steady_end` are alike.
pub data Extent { first: Pixel, steady_first: Distance, steady_end: Distance, end: Pixel }
  where first < end

pub inline fn Axis.of_rows(extent: Extent, is_mirrored: Bool) -> Axis {
  claim if result.is_mirrored { result.tail <= result.head }
  claim result.first == extent.first and result.first + result.size() == extent.end

  size = extent.end - extent.first
  most = if is_mirrored { size.ceil_div(2) } else { size }
  head = min(max(extent.steady_first - extent.first, 0), most)
  tail = min(if is_mirrored { head } else { max(extent.end - extent.steady_end, 0) }, size - head)
  Axis { first: extent.first, head, middle: size - head - tail, tail, is_mirrored }
}

// The head and the tail are whole blocks, and the head's last pixel is like those of the middle. If
// there isn't room for that, all the pixels are in the head, and its last block may reach past
// them.
pub inline fn Axis.of_columns(extent: Extent, is_mirrored: Bool) -> Axis {
  claim result.is_in_blocks() and min(extent.steady_first, extent.end) <= result.head_end()
  claim if result.is_mirrored { is_mirrored and result.size() >= block_width }
  claim result.first == extent.first and result.first + result.size() == extent.end

  size = extent.end - extent.first
  head = whole_blocks(max(extent.steady_first - extent.first, 0) + 1)
  tail = if is_mirrored { head } else { whole_blocks(max(extent.end - extent.steady_end, 0)) }
  if head + tail <= size {
    Axis { first: extent.first, head, middle: size - head - tail, tail, is_mirrored }
  } else {
    Axis {
      first: extent.first,
      head: size,
      middle: 0,
      tail: 0,
      is_mirrored: is_mirrored and size >= block_width,
    }
  }
}

pub inline fn Axis.head_end(self) -> Pixel { @first + @head }
pub inline fn Axis.tail_start(self) -> Pixel { @first + @head + @middle }
pub inline fn Axis.size(self) -> Pixel { @head + @middle + @tail }

// Rounds a number of pixels up to fill its last block.
pub inline fn whole_blocks(pixels: Size) -> Size { (pixels + block_width - 1) & -block_width }
