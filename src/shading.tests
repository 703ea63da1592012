import ./curves { Arc, Strip }
import ./pixels { Mix }

fn finished(edit shader: Shader) -> List<Block> {
  var rows = List<Block>()
  shader.finish((_, block) => rows.push(block))
  rows
}

test "a pixel gets the share of a color that's between two curves" (
  x: u8,
  radius: u8,
  y: u8,
  color: u32,
) {
  strip = Strip { start: 0, limit: 200, is_mirrored: false }
  curve = strip.trace(Arc { x: 2 * Int(x), y: 0, radius_x: 100, radius_y: 2 * Int(radius) })

  // The top may be above the strip, and the bottom below it.
  top = 2 * Int(y) - 400
  bottom = top + 2 * max(curve.deepest, 100)
  var shader = Shader(12)
  places = [Place { y: top, is_bottom: false }, Place { y: bottom, is_bottom: true }]
  shader.add(curve, places, 0, color)

  for row, block in finished(edit shader) {
    for column, pixel in block {
      var mix = Mix {}
      for depths in curve.depths {
        for depth in depths[2 * column..][..2] {
          mix.add(color, max(min(bottom - depth, 32 * row + 32) - max(top + depth, 32 * row), 0))
        }
      }

      expect pixel == mix.pixel()
    }
  }

  expect finished(edit shader).all(block => block == [0; block_width])
}
