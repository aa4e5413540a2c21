// Multiplies spectra by 16 vectors at once, which is most of the arithmetic in packing a scan.

import ./shape { max_spectra }

// How many vectors are worked on side by side. Each basis spectrum needs a lane.
pub const lanes = 16

expect max_spectra <= lanes

// One number for each of the vectors.
pub type Row = [F32; lanes]

// Pixels are taken several at a time, so that each row that's loaded is used several times.
pub const group_pixels = 4

// Returns a row for each channel, given up to 16 vectors with a value for each channel.
pub fn to_rows(vectors: [List<F64>], channels: Size) -> List<Row> {
  require vectors.size <= lanes

  var rows = List.filled(channels, [F32(0); lanes])
  for lane, vector in vectors {
    for channel, x in vector { rows[channel][lane] = F32(x) }
  }

  rows
}

// The spectra of a few pixels, as floats. Pixels that it wasn't given are zeros.
pub type Group { channels: Size, spectra: List<F32> }

pub fn Group.new(channels: Size) -> Group {
  Group { channels, spectra: List.filled(group_pixels * channels, F32(0)) }
}

pub simd fn Group.load(edit self, counts: [u16]) {
  edit spectra = @spectra[..counts.size]
  for at, count in counts { spectra[at] = F32(count) }
  @spectra[counts.size..].fill(0.0)
}

pub fn Group.spectrum(self, pixel: Size) -> [F32] { @spectra[pixel * @channels..][..@channels] }

// Returns each pixel's dot product with each vector.
pub simd fn Group.scores(self, rows: [Row]) -> [Row; group_pixels] {
  require rows.size == @channels

  (a, b, c, d) = (@spectrum(0), @spectrum(1), @spectrum(2), @spectrum(3))
  var scores = [[F32(0); lanes]; group_pixels]
  for channel, row in rows {
    counts = [a[channel], b[channel], c[channel], d[channel]]
    for pixel in 0..group_pixels {
      for k in 0..lanes {
        scores[pixel][k] = counts[pixel].mul_add(row[k], scores[pixel][k])
      }
    }
  }

  scores
}

// Adds each pixel's spectrum to each vector, times that pixel's factor for that vector.
pub simd fn Group.add_to(self, edit rows: [Row], factors: [Row; group_pixels]) {
  require rows.size == @channels

  (a, b, c, d) = (@spectrum(0), @spectrum(1), @spectrum(2), @spectrum(3))
  var held = [[F32(0); lanes]; group_pixels]
  for pixel in 0..group_pixels {
    for k in 0..lanes { held[pixel][k] = factors[pixel][k] }
  }

  for channel in 0..rows.size {
    counts = [a[channel], b[channel], c[channel], d[channel]]
    var row = rows[channel]
    for pixel in 0..group_pixels {
      for k in 0..lanes { row[k] = counts[pixel].mul_add(held[pixel][k], row[k]) }
    }

    rows[channel] = row
  }
}
