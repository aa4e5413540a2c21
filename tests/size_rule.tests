// A basis spectrum after the first is kept only if it makes the file smaller.

import random
import ../specmap { KeptBand, Point, Shape }
import ./helpers/cubes { Cube }
import ./helpers/scans
import ./helpers/stages { expect_each_spectrum_pays, file_with, model_of }
import ./plain

fn expect_smallest_file(cube: Cube, bands: [KeptBand]) {
  file = cube.file(bands)

  found = model_of(cube, bands)
  chosen =
    specmap.open(file).basis.map(spectrum => found.basis.find(spectrum) else panic("it was found"))
  model = found.keeping(chosen)
  expect file_with(cube, model) == file
  expect_each_spectrum_pays(cube, model, file.size)
}

// Materials that only just fail the noise test without their own spectrum make for close decisions.
test "every later basis spectrum makes the written file smaller, in a dim scan" (seed: u32) {
  var rng = random.new(seed)
  cube = scans.striped(8 + rng.below(17), 2 + rng.below(4), 10.0.pow(0.3 + 1.2 * rng.float()), seed)
  expect_smallest_file(cube, [])
}

test "every later basis spectrum makes the file smaller, counting kept bands" (seed: u32) {
  var rng = random.new(seed)
  cube = scans.striped(8 + rng.below(9), 2 + rng.below(4), 10.0.pow(0.3 + 1.2 * rng.float()), seed)
  expect_smallest_file(cube, cube.random_bands(edit rng))
}

// A scan with no noise, whose left columns hold (0, count), and the rest (count, 0).
fn two_stripes(left_columns: Int, count: u16) -> Cube {
  Cube.of(Shape { width: 64, height: 64, channels: 2 }, (pixel, channel) => {
    if (pixel % 64 < left_columns) == (channel == 1) { count } else { 0 }
  })
}

test "two dim stripes share a basis spectrum, since their average passes the noise test" {
  cube = two_stripes(32, 20)
  file = cube.file()
  scan = specmap.open(file)

  expect scan.basis.size == 1 and scan.exceptions() == []
  expect file.size <= 602
  expect scan.sum_spectrum == [40_960, 40_960]

  // The second spectrum loses on its merits, and not because its file has grown.
  expect file_with(cube, model_of(cube).keeping([0, 1])).size <= 2415
}

test "two bright stripes get a basis spectrum each" {
  cube = two_stripes(32, 200)
  file = cube.file()
  scan = specmap.open(file)

  expect scan.basis.size == 2 and scan.exceptions() == []
  expect file.size <= 3285
}

test "a stripe that's one pixel wide is kept as exceptions" {
  cube = two_stripes(1, 200)
  file = cube.file()
  scan = specmap.open(file)

  expect scan.basis.size == 1 and file.size <= 1860
  expect scan.exceptions() == List.filled_by(64, y => Point { x: 0, y })
  for y in 0..64 { expect scan.spectrum(0, y) == :exact([0, 200]) }
}

// Without any one of the three, the file is larger. It's smallest without them all.
test "three rare phases get no basis spectra, since together those cost more than they save" {
  cube = Cube.of(Shape { width: 32, height: 32, channels: 5 }, (pixel, channel) => {
    phase = if pixel % 14 < 3 { 2 + pixel % 14 } else { pixel / 512 }
    if channel == phase { 100 } else { 0 }
  })

  expect cube.file().size <= 3959
  expect cube.packed().basis.size == 2
}

test "even a few particles get a basis spectrum, if that's smaller than keeping them exactly" {
  (particles, spectra, exceptions) = each((1, 1, 1), (12, 2, 0))
  var rng = random.new(1)
  var cube = scans.one_material(Shape { width: 16, height: 16, channels: 256 }, 5.0, edit rng)
  for pixel in 0..particles {
    for channel in 32..256 {
      cube.counts[pixel * 256 + channel] += plain.noisy_count(edit rng, 900.0)
    }
  }

  scan = cube.packed()
  expect scan.basis.size == spectra and scan.exceptions().size == exceptions
}
