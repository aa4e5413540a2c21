// Packs scans with kept bands, and compares their maps and their pixels with the raw counts.

import parallel
import ../../specmap { KeptBand, Packed, Point, Shape }
import ../helpers/checks { check }
import ../helpers/cubes { Cube }
import ../helpers/read_back
import ../plain

const elements: List<KeptBand> = [
  KeptBand { name: "O", low_ev: 450.0, high_ev: 600.0 },
  KeptBand { name: "Al", low_ev: 1410.0, high_ev: 1570.0 },
  KeptBand { name: "S", low_ev: 2230.0, high_ev: 2390.0 },
  KeptBand { name: "Cl", low_ev: 2520.0, high_ev: 2720.0 },
  KeptBand { name: "Cr", low_ev: 5280.0, high_ev: 5550.0 },
  KeptBand { name: "Mn", low_ev: 5760.0, high_ev: 6040.0 },
  KeptBand { name: "Fe", low_ev: 6250.0, high_ev: 6550.0 },
  KeptBand { name: "Ni", low_ev: 7340.0, high_ev: 7620.0 },
]

fn main() {
  odd_pixel()
  steel_in_carbon()
  _ = checked(cubes.demo_part(10.0), elements)

  part = checked(cubes.demo_part(2000.0), elements)
  check(part.basis.size == 4, "the part has four basis spectra")
  check(part.exceptions().has(Point { x: 204, y: 128 }), "the speck is listed")
  check(part.exceptions().size <= 3, "at most two other pixels are listed")
  check(part.kept_map("Cl").at(204, 128) == 250.0, "the speck has its chlorine")

  most_bands()
}

fn raw_map(cube: Cube, first: Int, end: Int) -> List<F64> {
  parallel.filled_by(cube.shape.pixels(), pixel => cube.count_in(pixel, first, end))
}

// Packs a scan, and checks each kept band's map and each pixel's spectrum.
fn checked(cube: Cube, bands: [KeptBand]) -> Packed {
  scan = cube.packed(bands)
  Console.print("{bands.size} bands: {scan.basis.size} spectra, {scan.exceptions().size} listed")

  for i, (first, end) in plain.channels_of(cube.shape, bands) {
    map = scan.kept_map(bands[i].name)
    check(map.is_exact and map.counts == raw_map(cube, first, end), "{bands[i].name} is exact")
  }

  faults = read_back.faults(scan, cube)
  check(faults.is_empty(), "the scan comes back: {faults.first_items(3)}")
  scan
}

// One pixel passes against its mixture, and fails once the dip in its hump is put right.
fn odd_pixel() {
  cube = Cube.of(Shape { width: 128, height: 128, channels: 512 }, (pixel, channel) => {
    is_odd = pixel == 5 * 128 + 5 and 256 <= channel < 384
    if not is_odd { 100 } else if 304 <= channel < 336 { 91 } else { 109 }
  })

  check(checked(cube, []).exceptions() == [], "the odd pixel passes with no band")
  scan = checked(cube, [KeptBand { name: "dip", low_ev: 3040.0, high_ev: 3360.0 }])
  check(scan.exceptions() == [Point { x: 5, y: 5 }], "only the odd pixel is listed")
  check(scan.spectrum(5, 5) is :exact(_), "the odd pixel is exact")
}

// The two halves are so dim that they share a basis spectrum, which gives them both iron.
fn steel_in_carbon() {
  cube = Cube.noisy(Shape { width: 128, height: 128, channels: 1024 }, 1, (pixel, channel) => {
    (first, end) = if pixel % 128 < 64 { (630, 650) } else { (23, 33) }
    peak = if first <= channel < end { 0.7 / F64(end - first) } else { 0.0 }
    40.0 * (0.3 / 1024.0 + peak)
  })

  scan = checked(cube, [KeptBand { name: "Fe", low_ev: 6300.0, high_ev: 6500.0 }])
  (map, raw) = (scan.band_map(6000.0, 7000.0), raw_map(cube, 600, 700))
  check(not map.is_exact, "the wider map is estimated")
  for half in 0..2 {
    pixels = cube.pixels_where(pixel => pixel % 128 / 64 == half)
    (shown, held) = (pixels.sum(i => map.counts[i]), pixels.sum(i => raw[i]))
    check((shown - held).abs() <= 6.0 * held.sqrt() + 6.0, "{shown} is near {held}")
  }
}

// The most bands, pieces and channels. Every third pixel is saturated, for the largest counts.
fn most_bands() {
  shape = Shape { width: 31, height: 17, channels: 65_536 }
  cube = Cube.noisy(shape, 1, (pixel, _) => [0.01, 300.0, 1e6][pixel % 3])
  bands = List.filled_by(32, i => {
    KeptBand { name: i.zero_pad(32), low_ev: 70.0 * F64(i), high_ev: 655_360.0 - 90.0 * F64(i) }
  })

  scan = checked(cube, bands)
  check(scan.exceptions().size < shape.pixels() / 8, "most pixels are estimates")
}
