test "the gallery's first button is blue, on a gray page" {
  pixels = gallery()
  expect pixels[0] == 0xffe8_ecf2
  expect pixels[75 * frame.width + 100] == 0xff3b_82f6
}
