// Averages a map's counts over the square around each pixel.
//
// The part of a square that's in the scan is a rectangle, so its mean is the mean of its rows'
// means. Each of those is added up afresh. A running sum would be quicker, but it would carry a
// bright pixel's rounding errors to pixels that are out of its reach.

import parallel
import ./shape { Side }

pub spec fn is_flat(counts: [F64], level: F64) -> Bool {
  every count in counts { count == level }
}

// Returns each pixel's mean over the pixels that are at most `radius` from it both across and down.
pub fn square_means(counts: [F64], width: Side, height: Side, radius: Size) -> List<F64> {
  require counts.size == width * height
  claim result.size == counts.size
  claim every level: F64 {
    if is_flat(counts, level) { is_flat(result, level) }
  }

  across = transposed_row_means(counts, width, height, radius)
  transposed_row_means(across, height, width, radius)
}

// Averages along the rows, and returns the result column by column. So a second call averages along
// the columns, and puts the pixels back in their places.
fn transposed_row_means(counts: [F64], width: Side, height: Side, radius: Size) -> List<F64> {
  require counts.size == width * height
  claim result.size == counts.size
  claim every level: F64 {
    if is_flat(counts, level) { is_flat(result, level) }
  }

  parallel.filled_by(counts.size, at => {
    (x, y) = (at / height, at % height)
    row = counts[y * width..][..width]
    mean(row[max(x - radius, 0)..min(x + radius + 1, width)])
  })
}

fn mean(values: [F64]) -> F64 {
  require values.size > 0
  claim every level: F64 {
    if is_flat(values, level) { result == level }
  }

  // Adding and dividing can round, which would make a flat map uneven at its edges.
  if values.all(value => value == values[0]) { return values[0] }
  values.sum() / F64(values.size)
}
