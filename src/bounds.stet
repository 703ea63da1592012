// What it means for a painter to stay within a rectangle of pixels. This is only for proofs.

import ./grid { Pixel }
import ./sides { Sides }

// The slices measure an area in `Pixel`s, whose range spares them guards. A shadow can reach beyond
// the last of those, so its area is in plain Ints. These terms take either kind.
pub trait Coordinate { value(self) -> Int }

pub Int is Coordinate {
  fn value(self) -> Int { self }
}

// Whether an index of the canvas is that of a pixel in an area.
pub spec fn is_within<T: Coordinate>(at: Int, stride: Int, area: Sides<T>) -> Bool {
  opaque
  stride > 0
    and area.top.value() <= at / stride < area.bottom.value()
    and area.left.value() <= at % stride < area.right.value()
}

pub spec fn is_same_outside<T: Coordinate>(
  after: [u32],
  before: [u32],
  stride: Int,
  area: Sides<T>,
) -> Bool {
  after.size == before.size
    and every at in 0..after.size { is_within(at, stride, area) or after[at] == before[at] }
}

// Whether an area's rows neither start before the canvas nor run over into the next row.
pub spec fn is_in_frame<T: Coordinate>(area: Sides<T>, stride: Int) -> Bool {
  0 <= area.top.value() and 0 <= area.left.value() < area.right.value() <= stride
}

// Whether a canvas of this size has every pixel of an area. Its last row needs no padding.
pub spec fn fits<T: Coordinate>(area: Sides<T>, stride: Int, size: Int) -> Bool {
  (top, right, bottom) = (area.top.value(), area.right.value(), area.bottom.value())
  is_in_frame(area, stride) and (bottom <= top or (bottom - 1) * stride + right <= size)
}

pub proof fn row_fits(row: Int, stride: Int, area: Sides<Pixel>, size: Int) {
  require fits(area, stride, size), area.top <= row < area.bottom

  claim 0 <= row * stride and row * stride + area.right <= size
}

pub proof fn row_is_within(row: Int, stride: Int, area: Sides<Pixel>) {
  require is_in_frame(area, stride), area.top <= row < area.bottom

  claim every at in row * stride + area.left..row * stride + area.right {
    is_within(at, stride, area)
  }
}

pub proof fn splits(at: Int, row: Int, stride: Int) {
  require row >= 0, row * stride <= at < row * stride + stride

  claim at / stride == row and at % stride == at - row * stride
}

// Whether an index is in one of an area's columns, in any row.
pub spec fn is_in_columns(at: Int, stride: Int, area: Sides<Pixel>) -> Bool {
  opaque
  stride > 0 and area.left <= at % stride < area.right
}

// The canvas is cut into bands of `rows` rows, and `inner` is measured in the one at `start`.
pub proof fn band_is_in_columns(
  start: Int,
  rows: Int,
  stride: Int,
  inner: Sides<Pixel>,
  area: Sides<Pixel>,
) {
  require stride > 0, rows > 0, start >= 0, start % (rows * stride) == 0
  require inner.left == area.left, inner.right == area.right

  claim every at: Int {
    if at >= start and is_within(at - start, stride, inner) { is_in_columns(at, stride, area) }
  }
}
