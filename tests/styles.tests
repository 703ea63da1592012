// What each style of border looks like.

import boxpaint { Border, Borders, Radii, Radius, Rect, RoundedBox, Style }
import math { pi }
import random
import ./measures { Blob, blobs, count_spaces, has_room_for_dot, measured_place, places, row_text }
import ./middles { End, Middle }
import ./pictures { painted, quarter_circle, white }

fn framed(width: F64, height: F64, border_width: F64, style: Style) -> RoundedBox {
  RoundedBox {
    rect: Rect { x: 0.0, y: 0.0, width, height },
    borders: Borders.all(Border { width: border_width, color: white, style }),
  }
}

test "a double border's lines are whole pixels" {
  expect row_text(framed(16.0, 16.0, 3.0, :double), 8) == "#.#..........#.#"
  expect row_text(framed(16.0, 16.0, 4.0, :double), 8) == "#..#........#..#"
  expect row_text(framed(16.0, 16.0, 5.0, :double), 8) == "##.##......##.##"
  expect row_text(framed(16.0, 16.0, 5.0, :double), 3) == "##.##########.##"
}

test "the measuring tools find a circle's center, whatever its size" (x: u8, y: u8, extra: u8) {
  // The smallest is just larger than a speck.
  diameter = 1.625 + F64(extra % 28) / 8.0
  rect = Rect { x: F64(x) / 16.0, y: F64(y) / 16.0, width: diameter, height: diameter }
  dot = blobs(RoundedBox { rect, radii: Radii.all(999.0), background: white })[0].as_dot()
  expect dot.x.is_near(rect.x + diameter / 2.0, 0.01)
  expect dot.y.is_near(rect.y + diameter / 2.0, 0.01)
}

test "a side's dots are round and evenly spaced, from corner to corner" (extra: u8) {
  width = 30.0 + F64(extra) / 4.0
  dots = blobs(framed(width, 40.0, 6.0, :dotted)).filter(dot => dot.y < 4.0).sorted_by(dot => dot.x)
  stride = (width - 6.0) / F64(dots.size - 1)
  expect 10.0 <= stride <= 15.0
  for index, dot in dots {
    expect dot.x.is_near(3.0 + F64(index) * stride, 0.03) and dot.area.is_near(9.0 * pi, 0.1)
  }
}

fn blobs_around_circle(diameter: F64, style: Style) -> List<Blob> {
  blobs(RoundedBox { ..framed(diameter, diameter, 5.0, style), radii: Radii.all(999.0) })
    .sorted_by(blob => (blob.y - diameter / 2.0).atan2(blob.x - diameter / 2.0))
}

test "dots keep their spacing around a circle" (extra: u8) {
  diameter = 60.0 + F64(extra) / 4.0
  dots = blobs_around_circle(diameter, :dotted)
  expect F64(dots.size).is_near(pi * (diameter - 5.0) / 10.0, 2.1)
  chord = (diameter - 5.0) * (pi / F64(dots.size)).sin()
  for index, dot in dots {
    expect dot.distance(dots[(index + 1) % dots.size]).is_near(chord, 0.06)
  }
}

// Returns a box with just its top border showing, between two elliptical corners and two clear
// neighbors of any width and style. The middle of that border is in pixels.
fn arch(seed: u64, style: Style) -> (RoundedBox, Middle) {
  var rng = random.new(seed)
  top = Border { width: F64(rng.between(6, 10)) / 2.0, color: white, style }
  radii =
    List.filled_by(2, _ => Radius { x: F64(rng.between(25, 55)), y: F64(rng.between(25, 90)) })
  neighbors = List.filled_by(2, _ => Border {
    width: [top.width, 0.0, 2.0, 7.5][rng.below(4)],
    color: boxpaint.transparent,
    style: Style.all[rng.below(4)],
  })

  box = RoundedBox {
    rect: Rect { x: 0.0, y: 0.0, width: 110.0 + F64(rng.below(256)) / 16.0, height: 120.0 },
    radii: Radii { top_left: radii[0], top_right: radii[1] },
    borders: Borders { top, left: neighbors[0], right: neighbors[1] },
  }

  ends = List.filled_by(2, at => End {
    along: radii[at].x,
    across: radii[at].y,
    neighbor: neighbors[at].width,
    is_neighbor_dotted: neighbors[at].style is :dotted,
  })

  (box, Middle(box.rect.width, top.width, ends))
}

// The marks have to divide the room equally, into the number of spaces that best suits their
// period.
fn expect_even(places: [F64], room: F64, period: F64, tolerance: F64) {
  expect places.size >= 2
  spaces = count_spaces(places, room)
  expect spaces.is_near(room / period, 0.51)
  for at in 1..places.size {
    expect (places[at] - places[at - 1]).is_near(room / spaces, tolerance)
  }
}

fn expect_even_dots(seed: u64) {
  (box, middle) = arch(seed, :dotted)
  room = middle.length() - middle.ends.sum(end => middle.margin(end))
  dots = places(blobs(box).map(blob => blob.as_dot()), middle, middle.width / 4.0)
  expect_even(dots, room, 2.0 * middle.width, 0.1)

  // None is missing, but for those at the two ends and those that have shrunk to specks.
  expect dots.size >= middle.dots(-0.1).count(dot => dot.thickness > 2.0) - 2
}

test "dots keep their spacing around elliptical corners, beside any neighbors" (seed: u64) {
  expect_even_dots(seed)
}

test "dots keep their spacing on an arch whose first dot's center is hard to measure" {
  expect_even_dots(5_761_280_134_620_125_336)
}

test "dots keep their spacing on an arch where two small ones lie differently on the pixels" {
  expect_even_dots(16_345_683_690_413_291_020)
}

fn expect_even_dashes(seed: u64) {
  (box, middle) = arch(seed, :dashed)
  centers = places(blobs(box), middle, 2.5 * middle.width)
  half = 0.3 * middle.length() / count_spaces(centers, middle.length())
  dashes = centers.map(place => {
    var center = place
    for _ in 0..4 { center += place - measured_place(middle, center, half) }
    center
  })

  expect_even(dashes, middle.length(), 5.0 * middle.width, 0.25)
  expect dashes.size
    >= middle.gaps(-0.1).count(gap => min(gap.0.thickness, gap.1.thickness) > 0.5) - 1
}

test "dashes keep their spacing around elliptical corners, beside any neighbors" (seed: u64) {
  expect_even_dashes(seed)
}

test "dashes keep their spacing if their side's length is a tie between two numbers of them" {
  expect_even_dashes(each(11_193, 45_747, 104_826, 142_339))
}

test "a dotted underline begins and ends with a whole dot" {
  box = framed(44.0, 20.0, 4.0, :dotted)
  dots = blobs(RoundedBox { ..box, borders: Borders { bottom: box.borders.bottom } })
  expect dots.map(dot => dot.x.round_to(3)) == [2.0, 10.0, 18.0, 26.0, 34.0, 42.0]
  expect dots.all(dot => dot.area.is_near(4.0 * pi, 0.1))
}

test "a side with room for one dot has it in the middle" {
  box = framed(8.0, 20.0, 4.0, :dotted)
  dots = blobs(RoundedBox { ..box, borders: Borders { top: box.borders.top } })
  expect dots.map(dot => dot.x.round_to(3)) == [4.0]
}

test "a lone dot isn't cut by a thick neighbor" {
  box = framed(30.0, 20.0, 4.0, :dotted)
  left = Border { width: 21.0, color: boxpaint.transparent }
  dots = blobs(RoundedBox { ..box, borders: Borders { top: box.borders.top, left } })
  expect dots.size == 1 and dots[0].area.is_near(4.0 * pi, 0.1)
  expect dots[0].x.round_to(3) == 23.0
}

test "if a dot fits between a side's neighbors, all its dots are whole and between them" (
  seed: u64,
) {
  var rng = random.new(seed)
  top = Border { width: F64(rng.between(4, 8)), color: white, style: :dotted }

  // These are never as wide as the top, so they share no dot with it.
  neighbors = List.filled_by(2, _ => Border {
    width: if rng.chance(0.3) { 0.0 } else { F64(rng.below(40)) + 0.5 },
    color: boxpaint.transparent,
    style: Style.all[rng.below(4)],
  })

  (left, right) = (neighbors[0], neighbors[1])
  (room, radius) = (top.width * F64(rng.between(8, 40)) / 8.0, top.width / 2.0)
  dots = blobs(RoundedBox {
    rect: Rect { x: 0.0, y: 0.0, width: left.width + room + right.width, height: 20.0 },
    borders: Borders { top, left, right },
  })

  expect not dots.is_empty()
  for dot in dots {
    expect radius - 0.01 <= dot.x - left.width <= room - radius + 0.01
    expect dot.area.is_near(pi * radius * radius, 0.15)
  }
}

test "a thick neighbor neither cuts nor hides a lone dot on a curve that passes it" {
  dots = blobs(each(quarter_circle(48.0, 24.0), quarter_circle(100.0, 61.0)))
  expect dots.size == 1 and dots[0].area.is_near(4.0 * pi, 0.1)
}

test "a lone dot on a curve is whole if it only just fits between its neighbors" {
  dots = blobs(quarter_circle(100.0, 65.75))
  expect dots.size == 1 and dots[0].area.is_near(4.0 * pi, 0.1)
}

test "a thick neighbor doesn't cut the first of two dots on a curve that passes it" {
  dots = blobs(quarter_circle(100.0, 55.0))
  expect dots.size == 2 and dots.all(dot => dot.area.is_near(4.0 * pi, 0.1))
}

test "if a dot fits on a curve beside a thick neighbor, there is one, and none is cut" (seed: u64) {
  box = pictures.thick_sided_box(seed)
  ends = [(box.radii.top_left, box.borders.left), (box.radii.top_right, box.borders.right)].map(
    ((radius, neighbor)) => End {
      along: radius.x,
      across: radius.y,
      neighbor: neighbor.width,
      is_neighbor_dotted: neighbor.style is :dotted,
    }
  )

  middle = Middle(box.rect.width, box.borders.top.width, ends)
  if not has_room_for_dot(box, middle) { return }

  dots = blobs(box)
  expect not dots.is_empty()
  for dot in dots {
    diameter = min(middle.point(middle.locate(dot.x, dot.y)).thickness, middle.width)
    expect (4.0 * dot.area / pi).sqrt().is_near(diameter, 0.0625)
  }
}

// A box with a dotted top, whose corners are as high as it is.
fn dome(height: F64, radii: (F64, F64), straight: F64, dot_width: F64) -> RoundedBox {
  RoundedBox {
    rect: Rect { x: 0.0, y: 0.0, width: radii.0 + straight + radii.1, height },
    radii: Radii {
      top_left: Radius { x: radii.0, y: height },
      top_right: Radius { x: radii.1, y: height },
    },
    borders: Borders { top: Border { width: dot_width, color: white, style: :dotted } },
  }
}

fn unseen(width: F64) -> Border { Border { width, color: boxpaint.transparent } }

test "a side has a dot though a thick neighbor leaves it only a curve that tapers to nothing" {
  var box = dome(72.0, (8.0, 104.0), 0.0, 1.0)
  box.radii.top_left.y = 64.0
  box.borders.right = unseen(88.0)
  expect blobs(box) is [dot] and dot.area.is_near(pi / 4.0, 0.05)
}

test "a side has a dot though the opposite border covers its corners" {
  var box = dome(20.0, (8.0, 8.0), 0.0, 6.0)
  (box.radii.top_left.y, box.radii.top_right.y, box.borders.bottom) = (10.0, 10.0, unseen(14.0))
  expect blobs(box) is [dot] and dot.x.is_near(8.0, 0.01) and dot.area.is_near(9.0 * pi, 0.1)
}

test "a side has a whole dot though the opposite border would leave only the rim of one" {
  var box = dome(14.0, (7.0, 20.0), 4.3125, 3.0)
  (box.borders.right, box.borders.bottom) = (unseen(20.0), unseen(11.0))
  expect blobs(box) is [dot] and dot.area.is_near(2.25 * pi, 0.1)
}

fn circle_beside(right_width: F64) -> RoundedBox {
  var box = dome(20.0, (10.0, 10.0), 0.0, 6.0)
  (box.radii, box.borders.right) = (Radii.all(10.0), unseen(right_width))
  box
}

test "a side's only dot shrinks to nothing as a neighbor takes up the box's whole width" {
  expect blobs(circle_beside(18.0)) is [dot] and dot.area.round() == 2.0
  expect blobs(circle_beside(20.0)).is_empty()
}

test "a side with room for a dot between its curves has one, whatever is around it" (seed: u64) {
  var rng = random.new(seed)
  (height, dot_width) = (F64(rng.between(8, 100)), F64(rng.between(1, 6)))
  radii = (F64(rng.between(1, 16)), F64(rng.between(1, 100)))
  var box = dome(height, radii, dot_width * (1.0 + rng.float()), dot_width)
  box.borders.right = unseen(radii.1 * [0.0, 1.0, rng.float()][rng.below(3)])
  box.borders.bottom = unseen((height - dot_width) * [0.0, 1.0, rng.float()][rng.below(3)])
  expect not blobs(box).is_empty()
}

test "dashes are three widths long and gaps two, with a dash around each corner" {
  box = framed(16.0, 11.0, 1.0, :dashed)
  expect row_text(box, each(0, 10)) == "##..###..###..##"
  expect row_text(box, each(1, 4, 5, 6, 9)) == "#..............#"
  expect row_text(box, each(2, 3, 7, 8)) == "................"
}

test "dashes keep their size and spacing around a circle" (extra: u8) {
  diameter = 60.0 + F64(extra) / 4.0
  dashes = blobs_around_circle(diameter, :dashed)
  share = 0.6 * pi * (diameter - 5.0) * 5.0 / F64(dashes.size)
  expect F64(dashes.size).is_near(pi * (diameter - 5.0) / 25.0, 2.1)
  stride = dashes[0].distance(dashes[1])
  for index, dash in dashes {
    expect dash.area.is_near(share, 0.6)
    expect dash.distance(dashes[(index + 1) % dashes.size]).is_near(stride, 0.125)
  }
}

test "a side that's too short for a gap is solid" {
  expect painted(framed(9.0, 9.0, 3.0, :dashed)) == painted(framed(9.0, 9.0, 3.0, :solid))
}

test "the middle of the longest side has its dots and dashes in the right places" {
  longest = F64(boxpaint.max_length)
  var dotted = framed(longest - 4.0, longest, 4.0, :dotted)
  dotted.rect.x = -longest / 2.0
  expect row_text(dotted, 1) == "+##+....+##+...."

  var dashed = framed(longest - 4.0, longest, 1.0, :dashed)
  dashed.rect.x = -longest / 2.0
  expect row_text(dashed, 0) == "##..###..###..##"
}
