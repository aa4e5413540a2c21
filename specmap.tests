// Every pixel comes back exactly or within noise, and the sum spectrum exactly. The package's other
// subjects each have a file in tests/.

import random
import ./tests/helpers/cubes { Cube }
import ./tests/helpers/read_back
import ./tests/helpers/scans
import ./tests/plain

fn expect_faithful(cube: Cube, bands: [KeptBand] = []) {
  expect read_back.faults(cube.packed(bands), cube) == []
}

test "every pixel comes back exactly or within noise, and the sum exactly" (seed: u32) {
  expect_faithful(scans.random_striped(seed))
}

test "every pixel comes back exactly or within noise, whatever bands are kept" (seed: u32) {
  var rng = random.new(Int(seed) + 1)
  cube = scans.random_striped(seed)
  expect_faithful(cube, cube.random_bands(edit rng))
}

test "a nearly empty scan with negative estimates comes back" {
  expect_faithful(scans.random_striped(65_536))
}

test "a nearly empty scan comes back, and its first basis spectrum has no negative value" {
  cube = scans.striped(each(3, 7, 12), 5, 0.1, each(1..=4))
  expect cube.packed().basis[0].all(value => value >= 0.0)
  expect_faithful(cube)
}

test "counts that are nothing like a scan come back" (counts: List<u16>, channels: u8) {
  shape = Shape { width: 1 + counts.size / 4, height: 2, channels: 1 + Int(channels) % 20 }
  cube = Cube.of(shape, (pixel, channel) => counts.get(pixel * 3 + channel) else 0)
  var rng = random.new(counts.size)
  expect_faithful(cube)
  expect_faithful(cube, cube.random_bands(edit rng))
}

test "a blank scan, a saturated one and one that's half of each come back" {
  shape = Shape { width: each(1, 17), height: each(1, 16), channels: each(1, 33) }
  (even, odd) = each((0, 0), (65_535, 65_535), (0, 65_535))
  cube = Cube.of(shape, (pixel, channel) => u16([even, odd][(pixel + channel) % 2]))
  expect_faithful(cube)
  expect_faithful(cube, [KeptBand { name: "low", low_ev: 0.0, high_ev: 100.0 }])
}

// tests/real_sizes/large_scans.stet has both at once.
test "a scan of several batches comes back, and so does one of thousands of channels" {
  (width, channels) = each((4100, 5), (9, 2051))
  var rng = random.new(1)
  var cube = Cube.of(Shape { width, height: 2, channels }, (pixel, channel) => {
    plain.noisy_count(edit rng, if channel % 5 == pixel % 2 { 60.0 } else { 0.2 })
  })

  for pixel in [0, width - 5, width - 4, 2 * width - 1] { cube.add_speck(pixel, channels - 2, 90) }
  expect cube.packed().exceptions().size >= 4
  expect_faithful(cube)
}
