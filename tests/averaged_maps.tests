// Averaged maps, as a user of the package sees them. Channel c is centered on 10c eV.

import ../specmap { BadRadius, BandMap, Packed, Point, Shape }
import ./plain
import ./helpers/cubes { Cube }
import ./helpers/scans { chlorine }

fn is_near(shown: F64, expected: F64) -> Bool { (shown - expected).abs() <= 0.001 }

test "averaging blurs a film's edge, and leaves the scan and the given map as they were" {
  scan = scans.corner_film().packed([chlorine])
  map = scan.kept_map("Cl")
  points = [(0, 0), (7, 0), (8, 3), (7, 7), (8, 8), (9, 9), (31, 31)]
  results = [
    (map.averaged(1), [15.0, 13.333, 11.667, 12.222, 10.556, 10.0, 10.0]),
    (map.averaged(2), [15.0, 13.0, 12.0, 11.8, 10.8, 10.2, 10.0]),
    (map.averaged(1).averaged(1), [15.0, 13.333, 11.667, 12.222, 10.556, 10.062, 10.0]),
  ]

  for (averaged, expected) in results {
    expect averaged.width == 32 and averaged.height == 32 and not averaged.is_exact
    for i, (x, y) in points { expect is_near(averaged.at(x, y), expected[i]) }
  }

  expect map.is_exact and map.at(7, 7) == 15.0 and map == scan.kept_map("Cl")
}

test "the radius is from 1 to 32" {
  map = scans.corner_film().packed([chlorine]).kept_map("Cl")
  expect map.averaged(32).counts.all(count => is_near(count, 10.3125))
  for radius in [0, -1, 33, Int.min_value(), Int.max_value()] {
    expect map.averaged(radius) fails BadRadius { radius }
  }
}

test "a square stops at the scan's edge, and doesn't reach around to the next row" {
  cube = Cube.of(Shape { width: 40, height: 10, channels: 1024 }, (pixel, channel) => {
    if pixel % 40 == 39 and 260 <= channel <= 264 { 3 } else { 2 }
  })

  averaged = cube.packed([chlorine]).kept_map("Cl").averaged(1)
  expect averaged.width == 40 and averaged.height == 10
  for pixel, shown in averaged.counts {
    x = pixel % 40
    expect is_near(shown, if x == 39 { 12.5 } else if x == 38 { 11.667 } else { 10.0 })
  }
}

test "an estimated map is averaged too" {
  wide = scans.corner_film().packed([chlorine]).band_map(2500.0, 2750.0)
  mean = [6, 7, 8].sum(y => wide.at(6, y) + wide.at(7, y) + wide.at(8, y)) / 9.0
  expect is_near(wide.averaged(1).at(7, 7), mean) and (mean - 52.2).abs() <= 0.5

  lost = scans.corner_film().packed().band_map(2600.0, 2650.0)
  for map in [lost, lost.averaged(1)] {
    expect not map.is_exact and map.counts.all(count => (count - 10.3).abs() <= 0.1)
  }
}

test "a faint speck is never smoothed away, and its neighbors have their plain means" {
  cube = scans.chlorine_speck()
  scan = cube.packed([chlorine])
  expect scan.exceptions() == [Point { x: 7, y: 20 }]

  // The first map is exact, and the second is estimated.
  for (map, speck) in [(scan.kept_map("Cl"), 48.0), (scan.band_map(2500.0, 2750.0), 88.0)] {
    expect_averaged(map, 1, speck)
    expect_averaged(map, 7, speck)
    expect_averaged(map.averaged(32), 2, speck)
  }
}

fn expect_averaged(map: BandMap, radius: Int, speck: F64) {
  for pixel, shown in map.averaged(radius).counts {
    if pixel == 20 * 32 + 7 {
      expect shown == speck
    } else {
      expect is_near(shown, plain.square_mean(map.counts, 32, pixel, radius))
    }
  }
}

test "a speck is averaged like any other pixel once its element has a basis spectrum" {
  (corner, spectra, listed, shown): (Int, Int, List<Point>, F64) =
    each((0, 1, [Point { x: 40, y: 40 }], 48.0), (8, 2, [], 10.169))

  cube = scans.flat(64, (x, y, channel) => {
    if channel == 262 and ((x, y) == (40, 40) or (x < corner and y < corner)) { 38 } else { 0 }
  })

  scan = cube.packed([chlorine])
  map = scan.kept_map("Cl")
  expect scan.basis.size == spectra and scan.exceptions() == listed
  expect map.at(40, 40) == 48.0 and is_near(map.averaged(7).at(40, 40), shown)
}

// Returns the shades of some pixels in the picture of the chlorine map, at a radius of 1.
fn shades_at(scan: Packed, points: [(Int, Int)]) -> List<u8> {
  picture = scan.kept_map("Cl").averaged(1).to_pgm()
  points.map(((x, y)) => picture.last_items(32 * 32)[y * 32 + x])
}

test "a bright speck sets the picture's white, and darkens a film" {
  var cube = scans.corner_film()
  expect shades_at(cube.packed([chlorine]), [(0, 0), (31, 31)]) == [255, 208]

  cube.counts[(20 * 32 + 20) * 1024 + 262] += 1990
  scan = cube.packed([chlorine])
  expect scan.exceptions() == [Point { x: 20, y: 20 }]
  expect shades_at(scan, [(20, 20), (21, 20), (0, 0), (31, 31)]) == [255, 87, 22, 18]
}
