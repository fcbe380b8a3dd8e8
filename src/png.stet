// Writes an image as a PNG file.
import crc
import ./grid { Side }
import ./zlib

pub const bytes_per_pixel = 4

// Red, green, blue and opacity for each pixel, by rows.
pub data Image { width: Side, height: Side, bytes: List<u8> }
  where bytes.size == width * height * bytes_per_pixel

pub fn Image.pixel(self, x: Int, y: Int) -> [u8] { @bytes.chunk(y * @width + x, bytes_per_pixel) }

const signature: [u8; 8] = [0x89, 'P', 'N', 'G', '\r', '\n', 0x1a, '\n']
const paeth_filter = 4
const max_chunk_size = 1 << 20

pub fn encode(image: Image) -> List<u8> {
  var header = List<u8>()
  header.put_be32(u32(image.width))
  header.put_be32(u32(image.height))
  header.extend([8, 6, 0, 0, 0])  // 8 bits each of RGBA, and not interlaced.

  var out = copy signature[..]
  put_chunk(edit out, "IHDR", header)
  compressed = zlib.compress(filtered(image))
  for piece in compressed.chunks(max_chunk_size) { put_chunk(edit out, "IDAT", piece) }
  put_chunk(edit out, "IEND", [])
  out
}

fn put_chunk(edit out: List<u8>, kind: Str, contents: [u8]) {
  out.put_be32(u32(contents.size))
  out.extend(kind)
  out.extend(contents)
  out.put_be32(crc.crc32(crc.crc32(0, kind), contents))
}

fn filtered(image: Image) -> List<u8> {
  row_size = image.width * bytes_per_pixel
  above_top = List.filled(row_size, u8(0))
  var out = List.filled((row_size + 1) * image.height, u8(0))
  out.parallel_chunks(row_size + 1, (start, edit line) => {
    y = start / (row_size + 1)
    above = if y == 0 { above_top[..] } else { image.bytes.chunk(y - 1, row_size) }
    line[0] = paeth_filter
    filter_row(above, image.bytes.chunk(y, row_size), edit line[1..])
  })

  out
}

simd fn filter_row(above: [u8], row: [u8], edit out: [u8]) {
  require above.size == row.size, out.size == row.size, row.size >= bytes_per_pixel

  for i in 0..bytes_per_pixel { out[i] = row[i] -% above[i] }
  for i in bytes_per_pixel..row.size {
    out[i] = row[i] -% predicted(row[i - bytes_per_pixel], above[i], above[i - bytes_per_pixel])
  }
}

// Paeth's predictor: whichever of the three is nearest to left + above - corner.
inline fn predicted(left: u8, above: u8, corner: u8) -> u8 {
  (down, across) = (i16(above) - i16(corner), i16(left) - i16(corner))
  (from_left, from_above, from_corner) = (down.abs(), across.abs(), (down + across).abs())
  if from_left <= min(from_above, from_corner) {
    left
  } else if from_above <= from_corner {
    above
  } else {
    corner
  }
}
