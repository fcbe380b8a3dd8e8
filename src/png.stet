// Writes an image as a PNG file.
import crc
import ./grid { Side }
import ./zlib

pub const bytes_per_pixel = 4

// Red, green, blue and opacity for each pixel, by rows.
pub data Image { width: Side, height: Side, bytes: List<u8> }
  where bytes.size == width * height * bytes_per_pixel

pub fn Image.pixel(self, x: Int, y: Int) -> [u8] { @bytes.chunk(y * @width + x, bytes_per_pixel) }

// The same picture, facing the other way.
pub fn Image.flipped(take self) -> Image {
  var image = self
  width = image.width
  image.bytes.parallel_chunks(width * bytes_per_pixel, (_, edit row) => {
    for x in 0..width / 2 {
      (left, right) = (x * bytes_per_pixel, (width - 1 - x) * bytes_per_pixel)
      pixel = row.load_le32(left)
      row.store_le32(left, row.load_le32(right))
      row.store_le32(right, pixel)
    }
  })

  image
}

const signature: [u8; 8] = [0x89, 'P', 'N', 'G', '\r', '\n', 0x1a, '\n']
const paeth_filter = 4
const max_chunk_size = 1 << 20

pub fn encode(image: Image) -> List<u8> {
  var header = List<u8>()
  header.put_be32(u32(image.width))
  header.put_be32(u32(image.height))
  header.extend([8, 6, 0, 0, 0])  // 8 bits each of RGBA, and not interlaced.

  var out = copy signature[..]
  put_chunk(edit out, "IHDR", header)
  line_size = image.width * bytes_per_pixel + 1
  compressed = zlib.compress(line_size * image.height, (start, edit block) => {
    fill_filtered(image, start, edit block)
  })

  out.reserve(compressed.size + 12 * (compressed.size / max_chunk_size + 2))
  for piece in compressed.chunks(max_chunk_size) { put_chunk(edit out, "IDAT", piece) }
  put_chunk(edit out, "IEND", [])
  out
}

fn put_chunk(edit out: List<u8>, kind: Str, contents: [u8]) {
  out.put_be32(u32(contents.size))
  out.extend(kind)
  out.extend(contents)
  out.put_be32(crc.crc32(crc.crc32(0, kind), contents))
}

// Fills `out` with part of the filtered image, in which each row starts with its filter's number.
fn fill_filtered(image: Image, start: Int, edit out: [u8]) {
  row_size = image.width * bytes_per_pixel
  above_top = List.filled(if start <= row_size { row_size } else { 0 }, u8(0))
  var done = 0
  while done < out.size {
    (y, place) = ((start + done) / (row_size + 1), (start + done) % (row_size + 1))
    if place == 0 {
      out[done] = paeth_filter
      done += 1
      continue
    }

    count = min(row_size + 1 - place, out.size - done)
    above = if y == 0 { above_top[..] } else { image.bytes.chunk(y - 1, row_size) }
    filter_row(above, image.bytes.chunk(y, row_size), place - 1, edit out[done..][..count])
    done += count
  }
}

// Filters a row's bytes from `start` on, until `out` is full.
simd fn filter_row(above: [u8], row: [u8], start: Size, edit out: [u8]) {
  leading = (bytes_per_pixel - start).clamp(0, out.size)
  for i in 0..leading { out[i] = row[start + i] -% above[start + i] }
  if leading == out.size { return }

  edit rest = out[leading..]
  (at, count) = (start + leading, rest.size)
  (own, left) = (row[at..][..count], row[at - bytes_per_pixel..][..count])
  (up, corner) = (above[at..][..count], above[at - bytes_per_pixel..][..count])
  for i in 0..count { rest[i] = own[i] -% predicted(left[i], up[i], corner[i]) }
}

// Paeth's predictor: whichever of the three is nearest to left + above - corner.
inline fn predicted(left: u8, above: u8, corner: u8) -> u8 {
  (down, across) = (i16(above) - i16(corner), i16(left) - i16(corner))
  (from_left, from_above, from_corner) = (down.abs(), across.abs(), (down + across).abs())
  if from_left <= min(from_above, from_corner) {
    left
  } else if from_above <= from_corner {
    above
  } else {
    corner
  }
}
