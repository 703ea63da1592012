test "the gallery's first button is blue, on a gray page" {
  pixels = gallery()
  expect pixels[0] == 0xffe8_ecf2
  expect pixels[75 * frame.width + 100] == 0xff3b_82f6
}

test "the gallery's focused button has a white ring inside a navy one" {
  expect gallery()[675 * frame.width..][540..546]
    == [0xffe8_ecf2, 0xff1e_2959, 0xff1e_2959, 0xffff_ffff, 0xffff_ffff, 0xff3b_82f6]
}

test "a menu's border darkens the stripe behind it only if its background stops" {
  row = copy gallery()[915 * frame.width..][..frame.width]
  expect row[29..33] == [0xfff5_aa14, 0xffc1_c4d1, 0xffc1_c4d1, 0xffff_ffff]
  expect row[199..203] == [0xfff5_aa14, 0xffba_8627, 0xffba_8627, 0xffff_ffff]
}
