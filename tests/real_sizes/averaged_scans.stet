// Averages the maps of real-sized scans. That would take too long unoptimized, so
// test/real_sizes.py builds and runs this.

import parallel
import random
import ../../specmap { KeptBand, Point, Shape }
import ../plain

fn main() {
  dim_film()
  million_pixels(1024, 1024)
  million_pixels(1 << 20, 1)
  million_pixels(1, 1 << 20)
}

fn check(holds: Bool, rule: Str) {
  if holds { return }

  Console.print("it isn't true that {rule}")
  panic("a check failed")
}

// Whether a pixel of a scan that's 128 wide has both x and y from `low` to `high`.
fn is_within(pixel: Int, low: Int, high: Int) -> Bool {
  low <= pixel % 128 <= high and low <= pixel / 128 <= high
}

// The film has 0.73 counts of chlorine in a pixel, and the rest has 0.33.
fn dim_film() {
  shape = Shape { width: 128, height: 128, channels: 1024 }
  spectra = parallel.filled_by(shape.pixels(), pixel => {
    var rng = random.stream(1, pixel)
    List.filled_by(shape.channels, channel => {
      film = if is_within(pixel, 40, 87) and 254 <= channel <= 270 { 0.4 / 17.0 } else { 0.0 }
      plain.noisy_count(edit rng, 20.0 / 1024.0 + film)
    })
  })

  bands = [KeptBand { name: "Cl", low_ev: 2540.0, high_ev: 2710.0 }]
  scan = specmap.open(specmap.pack_counts_with_bands(shape, bands, spectra.flatten()))
  map = scan.kept_map("Cl").averaged(7)

  pixels = List.filled_by(shape.pixels(), pixel => pixel)
  inside = pixels.filter(pixel => is_within(pixel, 47, 80)).map(pixel => map.counts[pixel])
  outside = pixels.filter(pixel => not is_within(pixel, 33, 94)).map(pixel => map.counts[pixel])
  check(100 * inside.count(count => count > 0.53) >= 95 * inside.size, "the film shows")
  check(100 * outside.count(count => count > 0.53) <= outside.size, "the rest doesn't")
}

// Noise, with a speck in the last pixel.
fn million_pixels(width: Int, height: Int) {
  shape = Shape { width, height, channels: 4 }
  var rng = random.new(1)
  var counts = List.filled_by(4 * shape.pixels(), _ => plain.noisy_count(edit rng, 2.0))
  counts[counts.size - 1] = 40

  bands = [KeptBand { name: "upper", low_ev: 20.0, high_ev: 40.0 }]
  scan = specmap.open(specmap.pack_counts_with_bands(shape, bands, counts))
  map = scan.kept_map("upper")
  listed = scan.exceptions()
  check(listed.has(Point { x: width - 1, y: height - 1 }), "the speck is listed")

  for radius in [1, 7, 32] {
    start = Clock.monotonic()
    averaged = map.averaged(radius)
    taken = Clock.monotonic() - start
    Console.print("{width} by {height}, with a radius of {radius}: {taken}")
    check(taken < 1s, "a million pixels take under a second")

    // The plain mean is slow, so this takes every 31st pixel, ending with the speck.
    for pixel in (shape.pixels() - 1) % 31..shape.pixels() by 31 {
      shown = averaged.counts[pixel]
      if listed.has(Point { x: pixel % width, y: pixel / width }) {
        check(shown == map.counts[pixel], "a listed pixel keeps its counts")
      } else {
        mean = plain.square_mean(map.counts, width, pixel, radius)
        check((shown - mean).abs() <= 1e-12, "a pixel has its square's mean")
      }
    }
  }
}
