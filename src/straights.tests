import ./figure { Ink }
import ./fixtures { equal_corners }
import ./outline { Outline }
import ./painter
import ./sides { Side }

const size = 160

data Trim { width: u8, radius: u8, inset: u8, style_is_dotted: Bool }

// A square box that's in the middle of the canvas.
fn Trim.figure(self) -> Figure {
  (near, far) = (Int(@inset) % 32, size * steps_per_pixel - Int(@inset) % 32)
  radii = equal_corners(@radius, @radius)
  width = Int(@width) % 160 + 1
  ink = Ink { color: 0xf012_e034, style: if @style_is_dotted { :dotted } else { :dashed } }
  Figure {
    outer: Outline.new(Sides { top: near, right: far, bottom: far, left: near }, radii),
    background: 0x8070_0560,
    underlay: each(0x8070_0560, 0),
    widths: Sides { top: width, right: width, bottom: width, left: width },
    inks: Sides { top: ink, right: ink, bottom: ink, left: ink },
  }
}

// The pixels of a side's border, in the part that's steady. The last `cut` lines are left out.
fn steady_area(figure: Figure, pattern: Pattern, side: Side, cut: Int) -> Sides<Pixel> {
  (low, high) = figure.outer.extent(side, pattern.track.width())
  (first_line, end_line) = (grid.pixel_at(low), grid.pixel_from(high) - cut)
  start = grid.pixel_from(max(pattern.steady_first / 2 + 1, 32 + pattern.track.width()))
  if side.is_level {
    Sides { top: first_line, right: size - start, bottom: end_line, left: start }
  } else {
    Sides { top: start, right: end_line, bottom: size - start, left: first_line }
  }
}

test "a straight side gets the general painter's pixels" (trim: Trim, cut: Bool) {
  (figure, side) = (trim.figure(), each(Side.all))
  pattern = Pattern.new(figure, side)
  area = steady_area(figure, pattern, side, Int(cut))
  var sliced = List.filled(size * size, u32(0xff33_6699)), general = copy sliced
  paint(figure, pattern, area, false, edit sliced, size, area)
  painter.paint(figure, edit general, size, area)
  expect sliced == general
}
