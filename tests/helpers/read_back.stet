// Reads every pixel of a packed scan back, and compares it with its raw counts.

import parallel
import ../../specmap { Packed, Point }
import ../plain
import ./cubes { Cube }

// Returns each promise that the scan breaks: that it has the cube's shape and sum spectrum, that
// each pixel is exact or within noise, and that just the exact ones are listed.
pub fn faults(scan: Packed, cube: Cube) -> List<Text> {
  if scan.shape != cube.shape { return ["the shape differs"] }

  bands = plain.channels_of(scan.shape, scan.kept_bands)
  pixels = parallel.filled_by(cube.shape.pixels(), pixel => {
    match scan.spectrum(pixel % cube.shape.width, pixel / cube.shape.width) {
      :exact(counts) => Reading { is_exact: true, fault: exact_fault(cube, pixel, counts) }
      :estimated(estimate) => Reading {
        is_exact: false,
        fault: estimate_fault(scan, cube, bands, pixel, estimate),
      }
    }
  })

  var found = pixels.filter_map(reading => reading.fault)
  if scan.sum_spectrum != cube.totals() { found.push("the sum spectrum differs") }

  exact = cube.pixels_where(pixel => pixels[pixel].is_exact)
  if scan.exceptions()
      != exact.map(i => Point { x: i % cube.shape.width, y: i / cube.shape.width }) {
    found.push("the exceptions aren't the exact pixels")
  }

  found
}

data Reading { is_exact: Bool, fault: Text? }

fn exact_fault(cube: Cube, pixel: Int, counts: [u16]) -> Text? {
  if counts == cube.spectrum(pixel) { none } else { "pixel {pixel} has the wrong counts" }
}

// An estimate has the raw count in each kept band and the mixture elsewhere, and the pixel passes
// the noise test against both.
fn estimate_fault(
  scan: Packed,
  cube: Cube,
  bands: [(Int, Int)],
  pixel: Int,
  estimate: [F32],
) -> Text? {
  raw = cube.spectrum(pixel)
  if plain.fails_noise_test(raw, estimate) { return "pixel {pixel} fails the noise test" }
  if bands.is_empty() { return none }

  mixed = scan.mixture_at(pixel)
  if plain.fails_noise_test(raw, mixed) { return "pixel {pixel} fails against its mixture" }

  for (first, end) in bands {
    (shown, held) =
      (estimate[first..end].sum(count => F64(count)), cube.count_in(pixel, first, end))
    if not ((shown - held).abs() <= max(0.01, 1e-4 * held)) {
      return "pixel {pixel} has {shown} counts in a kept band, and not {held}"
    }
  }

  for channel, value in estimate {
    if value != mixed[channel] and not bands.any(((first, end)) => first <= channel < end) {
      return "pixel {pixel} doesn't have its mixture in channel {channel}"
    }
  }

  none
}

// Returns a pixel's spectrum, whether it's exact or estimated.
pub fn values(scan: Packed, pixel: Int) -> List<F64> {
  match scan.spectrum(pixel % scan.shape.width, pixel / scan.shape.width) {
    :exact(counts) => counts.map(count => F64(count))
    :estimated(estimate) => estimate.map(value => F64(value))
  }
}

// Returns the exceptions' pixel numbers.
pub fn listed(scan: Packed) -> List<Int> {
  scan.exceptions().map(point => point.y * scan.shape.width + point.x)
}
