// Kept bands, as a user of the package sees them. Channel c is centered on 10c eV.

import ../specmap { KeptBand, Packed, Point, Shape }
import ./scans { Cube }

const chlorine = KeptBand { name: "Cl", low_ev: 2600.0, high_ev: 2650.0 }

fn packed(cube: Cube, bands: [KeptBand]) -> Packed {
  specmap.open(specmap.pack_counts_with_bands(cube.shape, bands, cube.counts))
}

// Every channel has 2 counts, and whatever `extra` gives for a pixel's x and y and that channel.
fn flat_scan(extra: fn(Int, Int, Int) -> u16) -> Cube {
  Cube.of(Shape { width: 32, height: 32, channels: 1024 }, (pixel, channel) => {
    2 + extra(pixel % 32, pixel / 32, channel)
  })
}

fn film() -> Cube {
  flat_scan((x, y, channel) => if x < 8 and y < 8 and 260 <= channel <= 264 { 1 } else { 0 })
}

fn copies_of_chlorine(count: Int) -> List<KeptBand> {
  List.filled_by(count, i => KeptBand { ..chlorine, name: "Cl {count - i}" })
}

test "a file lists its kept bands as they were given" {
  bands = copies_of_chlorine(each(0, 32))
  expect packed(film(), bands).kept_bands == bands
}

test "bad bands are refused before anything is read or written" {
  cube = film()
  long_name = "x".repeat(33)
  refusals: List<(List<KeptBand>, specmap.BadBands)> = [
    ([KeptBand { ..chlorine, low_ev: 20_000.0, high_ev: 21_000.0 }], :no_channel("Cl")),
    ([KeptBand { ..chlorine, low_ev: 2601.0, high_ev: 2609.0 }], :no_channel("Cl")),
    ([chlorine, chlorine], :repeated_name("Cl")),
    ([KeptBand { ..chlorine, name: "" }], :bad_name("")),
    ([KeptBand { ..chlorine, name: long_name }], :bad_name(long_name)),
    (copies_of_chlorine(33), :too_many(33)),
  ]

  for (bands, expected) in refusals {
    expect specmap.pack_with_bands(
      cube.shape,
      bands,
      (_, edit _) => panic("the scan was read"),
      _ => panic("the file was written"),
    ) fails specmap.BadBands(_)

    var refusal: specmap.BadBands? = none
    _ = specmap.pack_counts_with_bands(cube.shape, bands, cube.counts) catch e { refusal = e }
    expect refusal == expected
  }
}

test "a file with a kept band is refused if it's cut short, or any one byte is changed" {
  cube = film()
  file = specmap.pack_counts_with_bands(cube.shape, [chlorine], cube.counts)
  for at in 0..file.size {
    expect specmap.open(file[..at]) fails
    for flipped in [u8(1), 3, 0xff] {
      var damaged = copy file
      damaged[at] ^= flipped
      expect specmap.open(damaged) fails
    }
  }
}

test "a scan that changes in any pass is refused, though bands are kept" {
  cube = scans.striped(8, 2, 50.0)
  changed_pass = each(1..=9)
  var passes_made = 0, file = List<u8>()
  expect specmap.pack_with_bands(
    cube.shape,
    [KeptBand { name: "peak", low_ev: 20.0, high_ev: 100.0 }],
    (first, edit counts) => {
      cube.read(first, edit counts)
      passes_made += 1
      if passes_made == changed_pass { counts[9] += 1 }
    },
    bytes => file.extend(bytes),
  ) fails specmap.ScanChanged {}

  expect specmap.open(file) fails
}

fn estimate_at(scan: Packed, x: Int, y: Int) -> List<F64> {
  :estimated(estimate) = scan.spectrum(x, y) else panic("the pixel is an estimate")
  estimate.map(value => F64(value))
}

test "a film that the mixture loses is kept" {
  scan = packed(film(), [chlorine])
  expect scan.exceptions() == []
  expect (estimate_at(scan, 0, 0)[260..265].sum() - 15.0).abs() <= 0.01
}

test "a speck in a kept band is still listed" {
  cube = flat_scan((x, y, channel) => if (x, y, channel) == (7, 20, 262) { 38 } else { 0 })
  scan = packed(cube, [KeptBand { ..chlorine, low_ev: 2620.0, high_ev: 2630.0 }])

  expect scan.exceptions() == [Point { x: 7, y: 20 }]
  expect scan.spectrum(7, 20) == :exact(copy cube.spectrum(20 * 32 + 7))
}

test "a pixel that only passes against its mixture is listed" {
  cube = Cube.of(Shape { width: 32, height: 32, channels: 512 }, (pixel, channel) => {
    is_odd = pixel == 5 * 32 + 5 and 256 <= channel < 384
    if not is_odd { 100 } else if 304 <= channel < 336 { 91 } else { 109 }
  })

  expect packed(cube, []).exceptions() == []
  scan = packed(cube, [KeptBand { name: "dip", low_ev: 3040.0, high_ev: 3360.0 }])
  expect scan.exceptions() == [Point { x: 5, y: 5 }]
  expect scan.spectrum(5, 5) == :exact(copy cube.spectrum(5 * 32 + 5))
}
