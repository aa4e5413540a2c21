// What a map shows, against the pixels' own spectra and against the scan's raw counts.

import random
import ../specmap { Shape }
import ./helpers/cubes { Cube }
import ./helpers/read_back
import ./helpers/scans
import ./plain

test "a map shows what each pixel's spectrum holds in the band" (seed: u32) {
  var rng = random.new(seed), cube = scans.striped(17, 3, 100.0, seed)
  for _ in 0..3 { cube.add_speck(rng.below(17 * 17), 1 + rng.below(46), 500) }
  scan = cube.packed()
  first = rng.below(48)
  end = rng.between(first + 1, 48)
  map = scan.channel_map(first, end)

  for pixel in 0..17 * 17 {
    (x, y) = (pixel % 17, pixel / 17)
    match scan.spectrum(x, y) {
      :exact(_) => expect map.at(x, y) == cube.count_in(pixel, first, end)
      :estimated(estimate) => {
        expect (map.at(x, y) - estimate[first..end].sum(count => F64(count))).abs() < 0.01
      }
    }
  }
}

// The scans go from nearly empty, where mixtures are zero or negative, to blinding.
test "with kept bands, a map agrees with the spectra, and an exact one has the raw counts" (
  seed: u32,
) {
  var rng = random.new(Int(seed) + 1)
  cube = scans.random_striped(seed)
  scan = cube.packed(cube.random_bands(edit rng))
  kept = plain.channels_of(cube.shape, scan.kept_bands)
  spectra = List.filled_by(cube.shape.pixels(), pixel => read_back.values(scan, pixel))

  for i, (first, end) in kept {
    map = scan.kept_map(scan.kept_bands[i].name)
    expect map.is_exact and map.counts == scan.channel_map(first, end).counts
  }

  edges = Set.of(kept.flat_map(band => [band.0, band.1]) + [rng.below(49), rng.below(49)]).keys()
  for first in edges {
    for end in edges.filter(edge => edge > first) {
      map = scan.channel_map(first, end)
      expect map.is_exact == plain.is_exact(kept, first, end)
      for pixel, shown in map.counts {
        expect (shown - spectra[pixel][first..end].sum()).abs() <= max(0.01, 1e-5 * shown)
        if map.is_exact { expect shown == cube.count_in(pixel, first, end) }
      }
    }
  }
}

test "a map is closer to the truth than the raw counts are, and a speck leaves no ghost on it" {
  var cube = scans.striped(20, 2, 50.0)
  cube.add_speck(399, 45, 60_000)
  scan = cube.packed()
  channel = each(4, 12, 45)
  map = scan.channel_map(channel, channel + 1)

  var map_error = 0.0, raw_error = 0.0
  for pixel in 0..399 {
    truth = 50.0 * scans.material(pixel % 20 / 10, channel)
    map_error += (map.counts[pixel] - truth).powi(2)
    raw_error += (F64(cube.spectrum(pixel)[channel]) - truth).powi(2)
  }

  expect map_error < 0.5 * raw_error
}

// A fit that trusts a dim pixel's empty channels too much loses a large share of its counts.
test "a dim scan's map adds up to nearly what the scan holds" {
  cube = scans.striped(40, each(1, 3), each(0.5, 1.0, 3.0))
  total = F64(cube.totals().sum())
  expect (cube.packed().channel_map(0, 48).counts.sum() - total).abs() < 0.03 * total
}

test "a scan with one count in each pixel keeps them on its maps" {
  cube = Cube.of(Shape { width: 64, height: 64, channels: 16 }, (pixel, channel) => {
    if channel == pixel % 16 { 1 } else { 0 }
  })

  expect cube.packed().channel_map(0, 16).counts.all(count => (count - 1.0).abs() < 0.01)
}

// A detector that's busy with one photon misses the next, so its counts vary less than Poisson's.
test "a map holds the scan's counts, however few of them share a pixel" (seed: u32) {
  var rng = random.new(seed)
  shape = Shape { width: 10 + rng.below(70), height: 32, channels: 2 + rng.below(12) }
  (tries, chance) = (1 + rng.below(3), rng.float())
  var cube = Cube.of(shape, (_, _) => 0)
  for pixel in 0..shape.pixels() {
    for _ in 0..tries {
      channel = rng.below(1 + rng.below(shape.channels))
      if rng.chance(chance) { cube.counts[pixel * shape.channels + channel] += 1 }
    }
  }

  scan = cube.packed()
  for channel, total in cube.totals() {
    shown = scan.channel_map(channel, channel + 1).counts.sum()
    expect (shown - F64(total)).abs() <= 6.0 * F64(total).sqrt() + 6.0
  }
}
