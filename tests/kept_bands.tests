// Kept bands, as a user of the package sees them. Channel c is centered on 10c eV.

import ../specmap { KeptBand, Packed, Point, Shape }
import ./helpers/cubes { Cube }
import ./helpers/scans { chlorine }

fn copies_of_chlorine(count: Int) -> List<KeptBand> {
  List.filled_by(count, i => KeptBand { ..chlorine, name: "Cl {count - i}" })
}

test "a file lists its kept bands as they were given" {
  bands = copies_of_chlorine(each(0, 32))
  expect scans.corner_film().packed(bands).kept_bands == bands
}

test "bad bands are refused before anything is read or written" {
  cube = scans.corner_film()
  long_name = "x".repeat(33)
  refusals: List<(List<KeptBand>, specmap.BadBands)> = [
    ([KeptBand { ..chlorine, low_ev: 20_000.0, high_ev: 21_000.0 }], :no_channel("Cl")),
    ([KeptBand { ..chlorine, low_ev: 2601.0, high_ev: 2609.0 }], :no_channel("Cl")),
    ([chlorine, chlorine], :repeated_name("Cl")),
    ([KeptBand { ..chlorine, name: "" }], :bad_name("")),
    ([KeptBand { ..chlorine, name: long_name }], :bad_name(long_name)),
    (copies_of_chlorine(33), :too_many(33)),
  ]

  for (bands, expected) in refusals {
    expect specmap.pack_with_bands(
      cube.shape,
      bands,
      (_, edit _) => panic("the scan was read"),
      _ => panic("the file was written"),
    ) fails specmap.BadBands(_)

    var refusal: specmap.BadBands? = none
    _ = specmap.pack_counts_with_bands(cube.shape, bands, cube.counts) catch e { refusal = e }
    expect refusal == expected
  }
}

fn estimate_at(scan: Packed, x: Int, y: Int) -> List<F64> {
  :estimated(estimate) = scan.spectrum(x, y) else panic("the pixel is an estimate")
  estimate.map(value => F64(value))
}

test "a film that the mixture loses is kept" {
  scan = scans.corner_film().packed([chlorine])
  expect scan.exceptions() == []
  expect (estimate_at(scan, 0, 0)[260..265].sum() - 15.0).abs() <= 0.01

  in_film = List.filled_by(1024, pixel => pixel % 32 < 8 and pixel / 32 < 8)
  for map in [scan.kept_map("Cl"), scan.band_map(2595.0, 2645.0), scan.channel_map(260, 265)] {
    expect map.is_exact and map.counts == in_film.map(is_in => if is_in { 15.0 } else { 10.0 })
  }

  (wide, narrow) = (scan.band_map(2500.0, 2750.0), scan.band_map(2600.0, 2630.0))
  expect not wide.is_exact and not narrow.is_exact
  for pixel, is_in in in_film {
    expect (wide.counts[pixel] - if is_in { 55.0 } else { 50.0 }).abs() <= 0.5
    held = estimate_at(scan, pixel % 32, pixel / 32)[260..263].sum()
    expect (narrow.counts[pixel] - held).abs() <= 0.01
  }

  expect scan.kept_map("Br") fails specmap.UnknownBand { name: "Br" }
}

test "with no kept band, the film is lost, and the map says that it's estimated" {
  scan = scans.corner_film().packed()
  map = scan.band_map(2600.0, 2650.0)
  expect not map.is_exact and map.counts.all(count => (count - 10.3).abs() < 0.05)
  expect scan.kept_map("Cl") fails
}

test "a speck in a kept band is still listed" {
  cube = scans.chlorine_speck()
  scan = cube.packed([KeptBand { ..chlorine, low_ev: 2620.0, high_ev: 2630.0 }])

  expect scan.exceptions() == [Point { x: 7, y: 20 }]
  expect scan.spectrum(7, 20) == :exact(copy cube.spectrum(20 * 32 + 7))
  expect scan.kept_map("Cl").counts
    == List.filled_by(1024, pixel => if pixel == 20 * 32 + 7 { 40.0 } else { 2.0 })
}

test "overlapping lines have exact maps, and so do their overlap and their union" {
  cube = scans.flat(32, (x, y, channel) => {
    if y == 0 and (x, channel) is (3, 223..=225) | (4, 230..=233) | (5, 239..=242) { 1 } else { 0 }
  })

  scan = cube.packed([
    KeptBand { name: "S", low_ev: 2230.0, high_ev: 2390.0 },
    KeptBand { name: "Pb", low_ev: 2260.0, high_ev: 2430.0 },
  ])

  expect scan.kept_bands.map(band => band.name) == ["S", "Pb"] and scan.exceptions() == []
  expect not scan.band_map(2230.0, 2400.0).is_exact

  // The counts are for (3, 0), (4, 0), (5, 0) and elsewhere.
  maps = [
    (scan.kept_map("S"), 223, 239, [35.0, 36.0, 32.0, 32.0]),
    (scan.kept_map("Pb"), 226, 243, [34.0, 38.0, 38.0, 34.0]),
    (scan.band_map(2230.0, 2430.0), 223, 243, [43.0, 44.0, 44.0, 40.0]),
    (scan.band_map(2260.0, 2390.0), 226, 239, [26.0, 30.0, 26.0, 26.0]),
  ]

  for pixel in 0..1024 {
    estimate = estimate_at(scan, pixel % 32, pixel / 32)
    for (map, first, end, counts) in maps {
      expected = counts[if 3 <= pixel <= 5 { pixel - 3 } else { 3 }]
      expect map.is_exact and map.counts[pixel] == expected
      expect (estimate[first..end].sum() - expected).abs() <= 0.01
    }
  }
}

test "a pixel that only passes against its mixture is listed" {
  cube = Cube.of(Shape { width: 32, height: 32, channels: 512 }, (pixel, channel) => {
    is_odd = pixel == 5 * 32 + 5 and 256 <= channel < 384
    if not is_odd { 100 } else if 304 <= channel < 336 { 91 } else { 109 }
  })

  expect cube.packed().exceptions() == []
  scan = cube.packed([KeptBand { name: "dip", low_ev: 3040.0, high_ev: 3360.0 }])
  expect scan.exceptions() == [Point { x: 5, y: 5 }]
  expect scan.spectrum(5, 5) == :exact(copy cube.spectrum(5 * 32 + 5))
}

// Every pixel has 40 counts in the narrow band.
test "a narrow map inside a wide kept band shows a share of its neighbor's element" {
  cube = scans.flat(32, (_, y, channel) => if y < 4 and 226 <= channel <= 235 { 1 } else { 0 })
  (bands, top, bottom): (List<KeptBand>, F64, F64) = each(
    ([KeptBand { name: "wide", low_ev: 2200.0, high_ev: 2750.0 }], 43.1, 39.6),
    ([], 40.2, 40.0),
  )

  scan = cube.packed(bands)
  map = scan.band_map(2550.0, 2750.0)
  expect scan.exceptions() == [] and not map.is_exact
  expect (map.at(0, 0) - top).abs() <= 0.1 and (map.at(31, 31) - bottom).abs() <= 0.1
}

test "a band that starts below the scan is listed as it was given" {
  cube = Cube.of(Shape { width: 2, height: 2, channels: 8 }, (pixel, c) => u16(1 + pixel + c))
  bands = [KeptBand { name: "Cl:Kα", low_ev: -50.0, high_ev: 25.0 }]
  scan = cube.packed(bands)
  expect scan.kept_bands == bands and scan.kept_map("Cl:Kα").counts == [6.0, 9.0, 12.0, 15.0]
}
