// Packs scans of several bright materials, and counts the pixels that are listed.

import ../../demo/specimen { spectrum_of }
import ../../specmap { Packed, Point, Shape }
import ../helpers/checks { check }
import ../helpers/cubes { Cube }

fn main() {
  for seed in 1..=3 {
    for dose in [2000.0, 20_000.0] { silicon_and_molybdenum(seed, dose) }
  }

  for seed in 1..=2 {
    stripes(seed, 16, 260_000)
    stripes(seed, 17, 1_100_000)
    stripes(seed, 18, 1_500_000)
  }
}

// Returns the opened scan and its file's size.
fn packed(cube: Cube) -> (Packed, Int) {
  file = cube.file()
  scan = specmap.open(file)
  Console.print("{scan.basis.size} spectra, {scan.exceptions().size} listed, {file.size} bytes")
  (scan, file.size)
}

// Molybdenum's upper line lies where silicon has almost no background.
fn silicon_and_molybdenum(seed: Int, dose: F64) {
  shape = Shape { width: 128, height: 128, channels: 2048 }
  silicon = spectrum_of(shape, [(1740.0, 0.7)], 0.3)
  molybdenum = spectrum_of(shape, [(2293.0, 0.35), (17_479.0, 0.35)], 0.3)
  chlorine = spectrum_of(shape, [(2622.0, 1.0)], 0.0)
  cube = Cube.noisy(shape, seed, (pixel, channel) => {
    speck = if pixel == 30 * 128 + 30 { 300.0 * chlorine[channel] } else { 0.0 }
    speck + dose * if pixel < 64 * 128 { silicon[channel] } else { molybdenum[channel] }
  })

  (scan, bytes) = packed(cube)
  check(scan.exceptions().has(Point { x: 30, y: 30 }), "the speck is listed")
  check(scan.exceptions().size <= 4, "at most three other pixels are listed")
  check(bytes < 60_000, "the file is small")
}

// Each material fills eight rows, and has ten channels of its own.
fn stripes(seed: Int, materials: Int, most_bytes: Int) {
  shape = Shape { width: 8 * materials, height: 8 * materials, channels: 1024 }
  stripe = 8 * shape.width
  cube = Cube.noisy(shape, seed, (pixel, channel) => {
    first = 100 + 30 * (pixel / stripe)
    2000.0 * (0.3 / 1024.0 + if first <= channel < first + 10 { 0.07 } else { 0.0 })
  })

  (scan, bytes) = packed(cube)
  check(scan.exceptions().size <= (materials - 16) * stripe + 3, "only those left over are listed")
  check(bytes < most_bytes, "the file is small")
}
