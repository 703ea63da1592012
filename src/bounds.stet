// What it means for a painter to stay within a rectangle of pixels. This is only for proofs.

import ./grid { Pixel }
import ./sides { Sides }

// Whether an index of the canvas is that of a pixel in an area.
pub spec fn is_within(at: Int, stride: Int, area: Sides<Pixel>) -> Bool {
  opaque
  stride > 0 and area.top <= at / stride < area.bottom and area.left <= at % stride < area.right
}

pub spec fn is_same_outside(after: [u32], before: [u32], stride: Int, area: Sides<Pixel>) -> Bool {
  after.size == before.size
    and every at in 0..after.size { is_within(at, stride, area) or after[at] == before[at] }
}

// Whether an area's rows neither start before the canvas nor run over into the next row.
pub spec fn is_in_frame(area: Sides<Pixel>, stride: Int) -> Bool {
  0 <= area.top and 0 <= area.left < area.right <= stride
}

// Whether a canvas of this size has every pixel of an area. Its last row needs no padding.
pub spec fn fits(area: Sides<Pixel>, stride: Int, size: Int) -> Bool {
  is_in_frame(area, stride)
    and (area.bottom <= area.top or (area.bottom - 1) * stride + area.right <= size)
}

pub proof fn row_fits(row: Int, stride: Int, area: Sides<Pixel>, size: Int) {
  require fits(area, stride, size), area.top <= row < area.bottom

  claim 0 <= row * stride and row * stride + area.right <= size
}

pub spec fn contains(outer: Sides<Pixel>, inner: Sides<Pixel>) -> Bool {
  outer.top <= inner.top
    and inner.bottom <= outer.bottom
    and outer.left <= inner.left
    and inner.right <= outer.right
}

pub proof fn row_is_within(row: Int, stride: Int, area: Sides<Pixel>) {
  require is_in_frame(area, stride), area.top <= row < area.bottom

  claim every at in row * stride + area.left..row * stride + area.right {
    is_within(at, stride, area)
  }
}

pub proof fn splits(at: Int, row: Int, stride: Int) {
  require row >= 0, row * stride <= at < row * stride + stride

  claim at / stride == row and at % stride == at - row * stride
}

// Whether an index is in one of an area's columns, in any row.
pub spec fn is_in_columns(at: Int, stride: Int, area: Sides<Pixel>) -> Bool {
  opaque
  stride > 0 and area.left <= at % stride < area.right
}

// The canvas is cut into bands of `rows` rows, and `inner` is measured in the one at `start`.
pub proof fn band_is_in_columns(
  start: Int,
  rows: Int,
  stride: Int,
  inner: Sides<Pixel>,
  area: Sides<Pixel>,
) {
  require stride > 0, rows > 0, start >= 0, start % (rows * stride) == 0
  require inner.left == area.left, inner.right == area.right

  claim every at: Int {
    if at >= start and is_within(at - start, stride, inner) { is_in_columns(at, stride, area) }
  }
}

// The same terms for an area that a shadow reaches, which may be beyond the last Pixel.
pub spec fn is_within_wide(at: Int, stride: Int, area: Sides<Int>) -> Bool {
  opaque
  stride > 0 and area.top <= at / stride < area.bottom and area.left <= at % stride < area.right
}

pub spec fn is_same_outside_wide(
  after: [u32],
  before: [u32],
  stride: Int,
  area: Sides<Int>,
) -> Bool {
  after.size == before.size
    and every at in 0..after.size { is_within_wide(at, stride, area) or after[at] == before[at] }
}

pub spec fn fits_wide(area: Sides<Int>, stride: Int, size: Int) -> Bool {
  0 <= area.top < area.bottom
    and 0 <= area.left < area.right <= stride
    and (area.bottom - 1) * stride + area.right <= size
}
