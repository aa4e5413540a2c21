// Packs scans of up to the most channels, and compares every pixel with its raw counts.

import parallel
import random
import ../../specmap { Packed, Shape }
import ../helpers/checks { check }
import ../helpers/cubes { Cube }
import ../helpers/read_back

// None of these is a whole number of tiles, or of batches.
const shapes: List<Shape> = [
  Shape { width: 181, height: 97, channels: 2048 },   // 5 batches of 16 tiles
  Shape { width: 61, height: 101, channels: 4099 },   // 4 batches of 7, and a block that's not full
  Shape { width: 31, height: 17, channels: 65_536 },  // 3 batches of 1, and the most channels
]

fn main() {
  for shape in shapes {
    for brightness in [20.0, 3000.0] { compare(shape, brightness) }
  }
}

// The first and last pixel of every tile have a speck, and so does a scattering of others.
fn has_speck(shape: Shape, pixel: Int) -> Bool {
  pixel % 256 is 0 | 255 or pixel % 89 == 7 or pixel == shape.pixels() - 1
}

// Three materials lie in stripes, and each has a peak of its own on a flat background. A speck
// takes one channel, which may be the first or the last.
fn speckled_stripes(shape: Shape, brightness: F64) -> Cube {
  var rng = random.new(1)
  var cube = Cube.noisy(shape, 1, (pixel, channel) => {
    peak = shape.channels * (1 + pixel % shape.width * 3 / shape.width) / 4
    brightness * (0.01 + (-(F64(channel - peak) / 20.0).powi(2)).exp())
  })

  specks = cube.pixels_where(pixel => has_speck(shape, pixel))
  for pixel in specks {
    channel = match pixel {
      0 => shape.channels - 1
      255 => 0
      else => rng.below(shape.channels)
    }

    edit count = cube.counts[pixel * shape.channels + channel]
    count = if pixel % 5 == 0 { 65_535 } else { count + 600 }
  }

  cube
}

fn compare(shape: Shape, brightness: F64) {
  cube = speckled_stripes(shape, brightness)
  scan = cube.packed()
  listed = read_back.listed(scan)
  Console.print("{shape.channels} channels at {brightness}: {listed.size} exceptions")

  faults = read_back.faults(scan, cube)
  check(faults.is_empty(), "the scan comes back: {faults.first_items(3)}")
  check(0 < listed.size < shape.pixels() / 8, "both exact pixels and estimates were compared")
  check_maps(scan, listed)

  // Among a few hundred pixels, a speck may get a basis spectrum, or skew one so that others fail.
  if shape.pixels() > shape.channels {
    check(listed == cube.pixels_where(pixel => has_speck(shape, pixel)), "just specks are listed")
  }
}

fn check_maps(scan: Packed, listed: [Int]) {
  last = scan.shape.channels
  bands = [(0, 1), (last - 1, last), (last / 2 - 15, last / 2 + 18), (0, last)]
  maps = bands.map(band => scan.channel_map(band.0, band.1))
  agrees = parallel.filled_by(scan.shape.pixels(), pixel => {
    values = read_back.values(scan, pixel)
    tolerance = if listed.has(pixel) {
      0.0
    } else {
      1e-6 * (values.sum(value => value.abs()) + 1.0)
    }

    for i, (first, end) in bands {
      if not ((maps[i].counts[pixel] - values[first..end].sum()).abs() <= tolerance) {
        return false
      }
    }

    true
  })

  if agrees.find(false) is some(pixel) { check(false, "the maps agree with pixel {pixel}") }
}
