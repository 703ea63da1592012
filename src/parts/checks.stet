// Refuses a box whose numbers are beyond the limits. `is_valid` states those apart from this code.

part of boxpaint

inline fn RoundedBox.check(self) {
  if not (is_length(@rect.x.abs()) and is_length(@rect.y.abs())) { fail InvalidBox.position }
  if not (is_length(@rect.width) and is_length(@rect.height)) { fail InvalidBox.size }
  for radius in [@radii.top_left, @radii.top_right, @radii.bottom_right, @radii.bottom_left] {
    if not radius.is_valid() { fail InvalidBox.radius }
  }

  for border in [@borders.top, @borders.right, @borders.bottom, @borders.left] {
    if not is_length(border.width) { fail InvalidBox.border_width }
  }

  if @shadows.size > max_shadows { fail InvalidBox.shadow_count }
  for shadow in @shadows {
    if not (is_length(shadow.offset_x.abs()) and is_length(shadow.offset_y.abs())) {
      fail InvalidBox.shadow_offset
    }

    if not is_length(shadow.spread.abs()) { fail InvalidBox.shadow_spread }
    if not (0.0 <= shadow.blur <= F64(max_blur)) { fail InvalidBox.shadow_blur }
  }
}

fn is_length(pixels: F64) -> Bool { 0.0 <= pixels <= F64(max_length) }

fn Radius.is_valid(self) -> Bool {
  0.0 <= @x <= F64.max_value() and 0.0 <= @y <= F64.max_value()
}
