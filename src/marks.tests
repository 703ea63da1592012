import ./fixtures { equal_corners }
import ./outline { Outline, Radii }

fn top_track(size: Int, radii: Radii, width: Int, neighbor_width: Int) -> Track {
  outer = Outline.new(Sides { top: 0, right: size, bottom: size, left: 0 }, radii)
  Track.new(
    outer,
    Sides { top: width, right: neighbor_width, bottom: 0, left: neighbor_width },
    :top,
  )
}

test "a small view of a huge box keeps only the marks in it" {
  track = top_track(160_000, equal_corners(80_000, 80_000), 16, 40_000)
  visible: Sides<Pixel> = Sides { top: 0, right: 4910, bottom: 10, left: 4900 }
  var marks = List<Mark>()
  add_dots(edit marks, track, dots.evenly(track, (0, 0), (0, 0)), visible)
  add_gaps(edit marks, track, gap_spacing(track.length(), track.width()), visible)
  expect 1 <= marks.size <= 10
}

test "leaping along a track misses no position" (
  x: u8,
  y: u8,
  radius_x: u8,
  radius_y: u8,
  width: u8,
) {
  radii = equal_corners(16 * Int(radius_x), 16 * Int(radius_y))
  track = top_track(4096, radii, Int(width) % 32 + 1, 8)
  spacing = dots.evenly(track, (0, 0), (0, 0))
  visible: Sides<Pixel> = Sides {
    top: Int(y) / 4,
    right: Int(x) + 9,
    bottom: Int(y) + 9,
    left: Int(x),
  }

  var visited = List<Int>()
  each_nearby(track, spacing, 0, visible, (distance, _) => visited.push(distance))
  expect visited
    == List.filled_by(spacing.count, index => index * spacing.stride).filter(distance => {
      station = track.station(distance, spacing.divisor)
      32 * visible.left <= station.x <= 32 * visible.right
        and 32 * visible.top <= station.y <= 32 * visible.bottom
    })
}
