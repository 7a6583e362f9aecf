// A PNG without compression, which is how an SVG carries its pixels.
import crc
import ./picture { Picture }

const largest_block = 65_535  // Deflate's limit for a block that's stored as it is.

pub fn encode(picture: Picture) -> List<u8> {
  var header = List<u8>()
  header.put_be32(u32(picture.view.width))
  header.put_be32(u32(picture.view.height))
  header.extend([8, 2, 0, 0, 0])  // Eight bits each of red, green and blue, and no interlacing.

  var file: List<u8> = [0x89, 'P', 'N', 'G', '\r', '\n', 0x1a, '\n']
  add_chunk(edit file, "IHDR", header)
  add_chunk(edit file, "IDAT", zlib_stored(scanlines(picture)))
  add_chunk(edit file, "IEND", [])
  file
}

fn scanlines(picture: Picture) -> List<u8> {
  var bytes = List<u8>()
  for row in picture.pixels.chunks(picture.view.width) {
    bytes.push(0)  // The row has no filter.
    for pixel in row { bytes.extend([pixel.red, pixel.green, pixel.blue]) }
  }

  bytes
}

fn zlib_stored(bytes: [u8]) -> List<u8> {
  var stream: List<u8> = [0x78, 0x01], left = bytes.size
  for block in bytes.chunks(largest_block) {
    left -= block.size
    stream.push(if left == 0 { 1 } else { 0 })
    stream.put_le16(u16(block.size))
    stream.put_le16(~u16(block.size))
    stream.extend(block)
  }

  stream.put_be32(adler32(bytes))
  stream
}

fn adler32(bytes: [u8]) -> u32 {
  var low = 1, high = 0
  for byte in bytes {
    low = (low + Int(byte)) % 65_521
    high = (high + low) % 65_521
  }

  u32(high * 65_536 + low)
}

fn add_chunk(edit file: List<u8>, name: Str, contents: [u8]) {
  file.put_be32(u32(contents.size))
  file.extend(name)
  file.extend(contents)
  file.put_be32(crc.crc32(crc.crc32(0, name), contents))
}

expect adler32("Wikipedia") == 0x11e6_0398
expect zlib_stored("a") == [0x78, 1, 1, 1, 0, 0xfe, 0xff, 'a', 0, 0x62, 0, 0x62]
