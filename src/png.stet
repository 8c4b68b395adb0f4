// One-bit PNG. It records its resolution, so that a page layout program can place it dot for dot.
// The pixels are stored without compression.
import crc
import ./mask { Mask }

pub type Dpi = u16 where it > 0

const signature: [u8] = [0x89, 'P', 'N', 'G', '\r', '\n', 0x1a, '\n']
const max_block_size = 65_535

pub fn encode(ink: Mask, dpi: Dpi) -> List<u8> {
  var file = copy signature

  // One bit of gray, with the standard compression and filters, and no interlacing.
  add_chunk(edit file, "IHDR", concat([
    u32(ink.width).be_bytes(),
    u32(ink.bottom).be_bytes(),
    [1, 0, 0, 0, 0],
  ]))
  dots_per_meter = u32((Int(dpi) * 10_000 + 127) / 254).be_bytes()
  add_chunk(edit file, "pHYs", concat([dots_per_meter, dots_per_meter, [1]]))
  add_chunk(edit file, "IDAT", zlib_stored(scanlines(ink)))
  add_chunk(edit file, "IEND", [])
  file
}

fn add_chunk(edit file: List<u8>, kind: Str, body: [u8]) {
  file.put_be32(u32(body.size))
  file.extend(kind)
  file.extend(body)
  file.put_be32(crc.crc32(crc.crc32(0, kind), body))
}

fn scanlines(ink: Mask) -> List<u8> {
  var bytes = List<u8>()
  for y in 0..ink.bottom {
    bytes.push(0)  // This row has no filter.
    start = bytes.size
    ink.pack_row(y, edit bytes)
    for edit byte in bytes[start..] { byte = ~byte }  // In a PNG, 0 is black.
  }

  bytes
}

fn zlib_stored(bytes: [u8]) -> List<u8> {
  require bytes.size > 0

  var stream: List<u8> = [0x78, 0x01]
  for start in 0..bytes.size by max_block_size {
    block = bytes[start..].first_items(max_block_size)
    stream.push(if start + block.size == bytes.size { 1 } else { 0 })  // 1 marks the last block.
    stream.put_le16(u16(block.size))
    stream.put_le16(~u16(block.size))
    stream.extend(block)
  }

  stream.put_be32(adler32(bytes))
  stream
}

fn adler32(bytes: [u8]) -> u32 {
  var sum = 1, sum_of_sums = 0
  for block in bytes.chunks(max_block_size) {
    for byte in block {
      sum += byte
      sum_of_sums += sum
    }

    sum %= 65_521
    sum_of_sums %= 65_521
  }

  u32((sum_of_sums << 16) | sum)
}
