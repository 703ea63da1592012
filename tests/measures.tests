// Tools that measure dots and dashes in painted pixels, for styles.tests.

import boxpaint { RoundedBox }
import math { pi }
import ./middles { Middle }
import ./pictures { painted, sheet, small }

// Shows a row's pixels as opaque (#), clear (.) or in between (+).
pub fn row_text(box: RoundedBox, row: Int) -> Text {
  painted(box)[row * small..(row + 1) * small]
    .map(pixel => match pixel >> 24 {
      255 => "#"
      0 => "."
      else => "+"
    })
    .join("")
}

// A patch of touching pixels that have some red in them, with its center of gravity.
pub data Blob { x: F64, y: F64, area: F64 }

pub fn Blob.distance(self, other: Blob) -> F64 { (@x - other.x).hypot(@y - other.y) }

pub fn blobs(box: RoundedBox) -> List<Blob> {
  var pixels = painted(box, sheet).map(pixel => (pixel >> 16) & 0xff), found = List<Blob>()
  for start in 0..pixels.size {
    if pixels[start] == 0 { continue }
    var pending: List<Int> = [start], x = 0.0, y = 0.0, area = 0.0
    while pending.pop() is some(at) {
      if (pixels.get(at) else 0) == 0 { continue }
      weight = F64(replace(edit pixels[at], 0)) / 255.0
      x += weight * (F64(at % sheet) + 0.5)
      y += weight * (F64(at / sheet) + 0.5)
      area += weight
      pending.extend([at - 1, at + 1, at - sheet, at + sheet])
    }

    found.push(Blob { x: x / area, y: y / area, area })
  }

  found
}

// A small dot's ink isn't in the middle of its pixels, which moves its center of gravity. So this
// returns the center of the circle that would be measured just as the blob was.
pub fn Blob.as_dot(self) -> Blob {
  radius = (@area / pi).sqrt()
  var dot = self
  for _ in 0..8 {
    dot.x += @x - measured_center(dot.x, radius)
    dot.y += @y - measured_center(dot.y, radius)
  }

  dot
}

// Returns a circle's center of gravity along one axis, going by the middles of its pixels.
fn measured_center(center: F64, radius: F64) -> F64 {
  var total = 0.0
  for pixel in (center - radius).floor().to_int_clamped()..=(center + radius).to_int_clamped() {
    start = F64(pixel) - center
    share = share_before((start + 1.0) / radius) - share_before(start / radius)
    total += (F64(pixel) + 0.5) * share
  }

  total
}

// How much of a circle with a radius of 1 lies before a line that's some way past its center.
fn share_before(offset: F64) -> F64 {
  x = offset.clamp(-1.0, 1.0)
  0.5 + (x.asin() + x * (1.0 - x * x).sqrt()) / pi
}

// Returns how far along a border each blob is, in order. A speck has no exact center, and nor has a
// dot that a miter cuts in half, so those are left out.
pub fn places(marks: [Blob], middle: Middle, end_room: F64) -> List<F64> {
  marks
    .filter(blob => blob.area > 2.0)
    .map(blob => middle.locate(blob.x, blob.y))
    .filter(place => end_room < place < middle.length() - end_room)
    .sorted_by(place => place)
}

pub fn count_spaces(places: [F64], room: F64) -> F64 {
  stride = (places[places.size - 1] - places[0]) / F64(places.size - 1)
  (room / stride).round()
}

// A dash that tapers has its center of gravity toward its thick end. Returns how far along a border
// that is, for a dash that reaches `half` each way from its center.
pub fn measured_place(middle: Middle, center: F64, half: F64) -> F64 {
  slices = List.filled_by(16, at => middle.point(center + half * (F64(at) - 7.5) / 8.0))
  area = slices.sum(slice => slice.thickness)
  middle.locate(
    slices.sum(slice => slice.x * slice.thickness) / area,
    slices.sum(slice => slice.y * slice.thickness) / area,
  )
}

// Whether a dot would be a pixel clear of both neighbors, going by their pixels when they're solid.
pub fn has_room_for_dot(take box: RoundedBox, middle: Middle) -> Bool {
  (box.borders.left.style, box.borders.right.style) = (:solid, :solid)
  pixels = painted(box, sheet)
  radius = middle.width / 2.0
  middle.points.any(dot => {
    (left, top) = ((dot.x - radius).to_int_clamped(0), (dot.y - radius).to_int_clamped(0))
    across = middle.width.to_int_clamped() + 2
    dot.x - radius >= box.borders.left.width
      and List
        .filled_by(across, row => top + row)
        .all(row => pixels[row * sheet + left..][..across].all(pixel => (pixel & 0xff) == 0))
  })
}
