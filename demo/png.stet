// Writes opaque pixels as a PNG file, without compressing them.

import crc

const signature: [u8; 8] = [0x89, 'P', 'N', 'G', '\r', '\n', 0x1a, '\n']
const max_block = 0xffff

pub fn encode(pixels: [u32], width: Size, height: Size) -> List<u8> {
  require width > 0, height > 0, pixels.size == width * height

  var rows = List<u8>()
  for row in pixels.chunks(width) {
    rows.push(0)  // The row isn't filtered.
    for pixel in row { rows.extend(pixel.be_bytes()[1..]) }
  }

  var header = List<u8>()
  header.put_be32(u32(width))
  header.put_be32(u32(height))
  header.extend([8, 2, 0, 0, 0])  // Eight bits each of red, green and blue.
  concat([signature, chunk("IHDR", header), chunk("IDAT", zlib_stored(rows)), chunk("IEND", [])])
}

fn chunk(kind: Str, body: [u8]) -> List<u8> {
  named = concat([kind, body])
  concat([u32(body.size).be_bytes(), named, crc.crc32(0, named).be_bytes()])
}

fn zlib_stored(bytes: [u8]) -> List<u8> {
  var out: List<u8> = [0x78, 0x01]
  for start in 0..bytes.size by max_block {
    block = bytes[start..].first_items(max_block)
    out.push(if start + block.size == bytes.size { 1 } else { 0 })
    out.put_le16(u16(block.size))
    out.put_le16(~u16(block.size))
    out.extend(block)
  }

  out.put_be32(adler32(bytes))
  out
}

fn adler32(bytes: [u8]) -> u32 {
  var low: u32 = 1, high: u32 = 0
  for byte in bytes {
    low = (low + byte) % 65_521
    high = (high + low) % 65_521
  }

  (high << 16) | low
}

expect adler32("Wikipedia") == 0x11e6_0398
expect chunk("IEND", []) == [0, 0, 0, 0, 'I', 'E', 'N', 'D', 0xae, 0x42, 0x60, 0x82]
