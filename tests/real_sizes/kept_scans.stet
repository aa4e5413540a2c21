// Packs real-sized scans with kept bands, and compares their maps with the raw counts. That would
// take too long unoptimized, so test/real_sizes.py builds and runs this.

import parallel
import random
import ../../demo/specimen { Specimen }
import ../../specmap { KeptBand, Packed, Point, Shape }
import ../plain

const elements: List<KeptBand> = [
  KeptBand { name: "O", low_ev: 450.0, high_ev: 600.0 },
  KeptBand { name: "Al", low_ev: 1410.0, high_ev: 1570.0 },
  KeptBand { name: "S", low_ev: 2230.0, high_ev: 2390.0 },
  KeptBand { name: "Cl", low_ev: 2520.0, high_ev: 2720.0 },
  KeptBand { name: "Cr", low_ev: 5280.0, high_ev: 5550.0 },
  KeptBand { name: "Mn", low_ev: 5760.0, high_ev: 6040.0 },
  KeptBand { name: "Fe", low_ev: 6250.0, high_ev: 6550.0 },
  KeptBand { name: "Ni", low_ev: 7340.0, high_ev: 7620.0 },
]

fn main() {
  odd_pixel()
  steel_in_carbon()
  _ = demo_part(10.0)

  part = demo_part(2000.0)
  check(part.basis.size == 4, "the part has four basis spectra")
  check(part.exceptions().has(Point { x: 204, y: 128 }), "the speck is listed")
  check(part.exceptions().size <= 3, "at most two other pixels are listed")
  check(part.kept_map("Cl").at(204, 128) == 250.0, "the speck has its chlorine")

  most_bands()
}

fn check(holds: Bool, rule: Str) {
  if holds { return }

  Console.print("it isn't true that {rule}")
  panic("a check failed")
}

fn raw_map(spectra: [List<u16>], first: Int, end: Int) -> List<F64> {
  parallel.map(spectra, spectrum => spectrum[first..end].sum(count => F64(count)))
}

// Packs a scan, and checks each kept band's map and each pixel's spectrum.
fn packed(shape: Shape, bands: [KeptBand], spectra: [List<u16>]) -> Packed {
  scan = specmap.open(specmap.pack_counts_with_bands(shape, bands, spectra.flatten()))
  Console.print("{bands.size} bands: {scan.basis.size} spectra, {scan.exceptions().size} listed")

  spans = plain.channels_of(shape, bands)
  for i, (first, end) in spans {
    map = scan.kept_map(bands[i].name)
    check(map.is_exact and map.counts == raw_map(spectra, first, end), "{bands[i].name} is exact")
  }

  are_faithful = parallel.filled_by(shape.pixels(), pixel => {
    raw = spectra[pixel]
    match scan.spectrum(pixel % shape.width, pixel / shape.width) {
      :exact(counts) => counts == raw
      :estimated(estimate) => not plain.fails_noise_test(raw, estimate)
        and spans.all(((first, end)) => {
          held = raw[first..end].sum(count => F64(count))
          (estimate[first..end].sum(value => F64(value)) - held).abs() <= max(0.01, 1e-4 * held)
        })
    }
  })

  check(not are_faithful.has(false), "every spectrum is faithful, and has its kept counts")
  scan
}

// One pixel passes against its mixture, and fails once the dip in its hump is put right.
fn odd_pixel() {
  shape = Shape { width: 128, height: 128, channels: 512 }
  var spectra = List.filled(shape.pixels(), List.filled(512, u16(100)))
  spectra[5 * 128 + 5][256..384].fill(109)
  spectra[5 * 128 + 5][304..336].fill(91)

  check(packed(shape, [], spectra).exceptions() == [], "the odd pixel passes with no band")
  scan = packed(shape, [KeptBand { name: "dip", low_ev: 3040.0, high_ev: 3360.0 }], spectra)
  check(scan.exceptions() == [Point { x: 5, y: 5 }], "only the odd pixel is listed")
  check(scan.spectrum(5, 5) is :exact(_), "the odd pixel is exact")
}

// The two halves are so dim that they share a basis spectrum, which gives them both iron.
fn steel_in_carbon() {
  shape = Shape { width: 128, height: 128, channels: 1024 }
  spectra = parallel.filled_by(shape.pixels(), pixel => {
    var rng = random.stream(1, pixel)
    (first, end) = if pixel % 128 < 64 { (630, 650) } else { (23, 33) }
    List.filled_by(shape.channels, channel => {
      peak = if first <= channel < end { 0.7 / F64(end - first) } else { 0.0 }
      plain.noisy_count(edit rng, 40.0 * (0.3 / 1024.0 + peak))
    })
  })

  scan = packed(shape, [KeptBand { name: "Fe", low_ev: 6300.0, high_ev: 6500.0 }], spectra)
  (map, raw) = (scan.band_map(6000.0, 7000.0), raw_map(spectra, 600, 700))
  check(not map.is_exact, "the wider map is estimated")
  for half in 0..2 {
    pixels = List.filled_by(shape.pixels(), pixel => pixel).filter(i => i % 128 / 64 == half)
    (shown, held) = (pixels.sum(i => map.counts[i]), pixels.sum(i => raw[i]))
    check((shown - held).abs() <= 6.0 * held.sqrt() + 6.0, "{shown} is near {held}")
  }
}

fn demo_part(dose: F64) -> Packed {
  shape = Shape { width: 256, height: 256, channels: 2048 }
  part = Specimen.new(shape, dose)
  spectra = parallel.filled_by(shape.pixels(), pixel => {
    bytes = part.record(pixel)
    List.filled_by(shape.channels, channel => bytes.load_le16(2 * channel))
  })

  packed(shape, elements, spectra)
}

// The most bands, pieces and channels. Every third pixel is saturated, for the largest counts.
fn most_bands() {
  shape = Shape { width: 31, height: 17, channels: 65_536 }
  spectra = parallel.filled_by(shape.pixels(), pixel => {
    var rng = random.stream(1, pixel)
    mean = [0.01, 300.0, 1e6][pixel % 3]
    List.filled_by(shape.channels, _ => plain.noisy_count(edit rng, mean))
  })

  bands = List.filled_by(32, i => {
    KeptBand { name: i.zero_pad(32), low_ev: 70.0 * F64(i), high_ev: 655_360.0 - 90.0 * F64(i) }
  })

  scan = packed(shape, bands, spectra)
  check(scan.exceptions().size < shape.pixels() / 8, "most pixels are estimates")
}
