// Averages the maps of a dim film, and of a million pixels.

import ../../specmap { KeptBand, Point, Shape }
import ../helpers/checks { check }
import ../helpers/cubes { Cube }
import ../plain

fn main() {
  dim_film()
  million_pixels(1024, 1024)
  million_pixels(1 << 20, 1)
  million_pixels(1, 1 << 20)
}

// Whether a pixel of a scan that's 128 wide has both x and y from `low` to `high`.
fn is_within(pixel: Int, low: Int, high: Int) -> Bool {
  low <= pixel % 128 <= high and low <= pixel / 128 <= high
}

// The film has 0.73 counts of chlorine in a pixel, and the rest has 0.33.
fn dim_film() {
  cube = Cube.noisy(Shape { width: 128, height: 128, channels: 1024 }, 1, (pixel, channel) => {
    film = if is_within(pixel, 40, 87) and 254 <= channel <= 270 { 0.4 / 17.0 } else { 0.0 }
    20.0 / 1024.0 + film
  })

  scan = cube.packed([KeptBand { name: "Cl", low_ev: 2540.0, high_ev: 2710.0 }])
  map = scan.kept_map("Cl").averaged(7)
  inside = cube.pixels_where(pixel => is_within(pixel, 47, 80)).map(pixel => map.counts[pixel])
  outside = cube.pixels_where(pixel => not is_within(pixel, 33, 94)).map(pixel => map.counts[pixel])
  check(100 * inside.count(count => count > 0.53) >= 95 * inside.size, "the film shows")
  check(100 * outside.count(count => count > 0.53) <= outside.size, "the rest doesn't")
}

// Noise, with a speck in the last pixel.
fn million_pixels(width: Int, height: Int) {
  shape = Shape { width, height, channels: 4 }
  var cube = Cube.noisy(shape, 1, (_, _) => 2.0)
  cube.counts[4 * shape.pixels() - 1] = 40

  scan = cube.packed([KeptBand { name: "upper", low_ev: 20.0, high_ev: 40.0 }])
  map = scan.kept_map("upper")
  listed = scan.exceptions()
  check(listed.has(Point { x: width - 1, y: height - 1 }), "the speck is listed")

  for radius in [1, 7, 32] {
    start = Clock.monotonic()
    averaged = map.averaged(radius)
    taken = Clock.monotonic() - start
    Console.print("{width} by {height}, with a radius of {radius}: {taken}")
    check(taken < 1s, "a million pixels take under a second")

    // The plain mean is slow, so this takes every 31st pixel, ending with the speck.
    for pixel in (shape.pixels() - 1) % 31..shape.pixels() by 31 {
      shown = averaged.counts[pixel]
      if listed.has(Point { x: pixel % width, y: pixel / width }) {
        check(shown == map.counts[pixel], "a listed pixel keeps its counts")
      } else {
        mean = plain.square_mean(map.counts, width, pixel, radius)
        check((shown - mean).abs() <= 1e-12, "a pixel has its square's mean")
      }
    }
  }
}
