// Packs scans of real sizes, and compares every pixel with its raw counts. That would take too long
// unoptimized, so test/real_sizes.py builds and runs this.

import parallel
import random
import ../../specmap { Packed, Point, Shape }
import ../plain

// None of these is a whole number of tiles, or of batches.
const shapes: List<Shape> = [
  Shape { width: 181, height: 97, channels: 2048 },   // 5 batches of 16 tiles
  Shape { width: 61, height: 101, channels: 4099 },   // 4 batches of 7, and a block that's not full
  Shape { width: 31, height: 17, channels: 65_536 },  // 3 batches of 1, and the most channels
]

fn main() {
  for shape in shapes {
    for brightness in [20.0, 3000.0] { compare(shape, brightness) }
  }
}

// The first and last pixel of every tile have a speck, and so does a scattering of others.
fn has_speck(shape: Shape, pixel: Int) -> Bool {
  pixel % 256 is 0 | 255 or pixel % 89 == 7 or pixel == shape.pixels() - 1
}

// Three materials lie in stripes, and each has a peak of its own on a flat background. A speck
// takes one channel, which may be the first or the last.
fn raw_spectrum(shape: Shape, brightness: F64, pixel: Int) -> List<u16> {
  var rng = random.stream(1, pixel)
  peak = shape.channels * (1 + pixel % shape.width * 3 / shape.width) / 4
  var counts = List.filled_by(shape.channels, channel => {
    height = (-(F64(channel - peak) / 20.0).powi(2)).exp()
    plain.noisy_count(edit rng, brightness * (0.01 + height))
  })

  if has_speck(shape, pixel) {
    channel = match pixel {
      0 => shape.channels - 1
      255 => 0
      else => rng.below(shape.channels)
    }

    counts[channel] = if pixel % 5 == 0 { 65_535 } else { counts[channel] + 600 }
  }

  counts
}

fn compare(shape: Shape, brightness: F64) {
  spectra = parallel.filled_by(shape.pixels(), pixel => raw_spectrum(shape, brightness, pixel))
  scan = specmap.open(specmap.pack_counts(shape, spectra.flatten())) catch e { panic("{e}") }
  if scan.shape != shape { panic("the shape differs") }

  var totals = List.filled(shape.channels, 0)
  for spectrum in spectra {
    for channel, count in spectrum { totals[channel] += count }
  }

  if scan.sum_spectrum != totals { panic("the sum spectrum differs") }

  end = shape.channels
  bands = [(0, 1), (end - 1, end), (end / 2 - 15, end / 2 + 18), (0, end)]
  maps = bands.map(band => scan.channel_map(band.0, band.1))
  exact = parallel
    .filled_by(shape.pixels(), pixel => {
      point = Point { x: pixel % shape.width, y: pixel / shape.width }
      (is_exact, values) = read_back(scan, point, spectra[pixel])
      for i, (first, last) in bands {
        expected = values[first..last].sum()
        tolerance = if is_exact { 0.0 } else { 1e-6 * (values.sum(value => value.abs()) + 1.0) }
        if not ((maps[i].at(point.x, point.y) - expected).abs() <= tolerance) {
          panic("pixel {pixel} differs on the map from channel {first} to {last}")
        }
      }

      if is_exact { some(point) } else { none }
    })
    .filter_map(point => point)

  if scan.exceptions() != exact { panic("the exceptions aren't the exact pixels") }
  if not (0 < exact.size < shape.pixels() / 8) { panic("too few pixels of one kind were compared") }

  // Among a few hundred pixels, a speck may get a basis spectrum, or skew one so that others fail.
  if shape.pixels() > shape.channels {
    specks = List.filled_by(shape.pixels(), pixel => pixel).filter(pixel => has_speck(shape, pixel))
    if exact.map(point => point.y * shape.width + point.x) != specks {
      panic("the exceptions aren't the specks")
    }
  }

  Console.print("{shape.channels} channels at {brightness}: {exact.size} exceptions")
}

// Returns whether a pixel came back exactly, and its values. It panics if they aren't faithful.
fn read_back(scan: Packed, point: Point, raw: [u16]) -> (Bool, List<F64>) {
  match scan.spectrum(point.x, point.y) {
    :exact(counts) => {
      if counts != raw { panic("{point} has the wrong counts") }
      (true, counts.map(count => F64(count)))
    }
    :estimated(estimate) => {
      if plain.fails_noise_test(raw, estimate) { panic("{point} fails the noise test") }
      (false, estimate.map(value => F64(value)))
    }
  }
}
