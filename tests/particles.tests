// Specks and particles never give their element to the clean pixels around them, or take theirs.

import random
import ../specmap { KeptBand, Packed, Point, Shape }
import ./helpers/cubes { Cube }
import ./helpers/read_back
import ./helpers/scans
import ./plain

test "a bright speck on a dim film doesn't take over the film's maps" {
  var rng = random.new(1)
  var cube = scans.one_material(Shape { width: 24, height: 24, channels: 256 }, 2.0, edit rng)
  cube.add_speck(0, 200, 1500)
  scan = cube.packed()

  expect scan.channel_map(0, 32).counts.sum() > 0.95 * F64(cube.totals()[..32].sum())
  expect scan.channel_map(199, 202).counts[1..].sum() < 10.0
  expect scan.exceptions() == [Point { x: 0, y: 0 }]
}

// A dim pixel passes the noise test against almost any estimate, so this adds up the whole film.
// The specks may share their channels, where a bright one hides a fainter one.
test "specks are listed, and the other pixels' maps hold their own counts, at any dose" (
  seed: u32,
) {
  var rng = random.new(seed)
  shape = Shape { width: 8 + rng.below(13), height: 12, channels: 32 << rng.below(4) }
  var cube = scans.one_material(shape, 10.0.pow(3.0 * rng.float() - 1.0), edit rng)
  bands = [(0, shape.channels / 8), (20, 23), (27, 30), (0, shape.channels)]

  pixels = List.filled_by(shape.pixels(), pixel => pixel)
  specks = rng.sample(pixels, 1 + rng.below(4)).sorted()
  for pixel in specks {
    cube.add_speck(pixel, [21, 28][rng.below(2)], u16(64) << rng.below(10))
  }

  scan = cube.packed()
  expect read_back.listed(scan) == specks

  others = pixels.filter(pixel => not specks.has(pixel))
  for (first, end) in bands {
    map = scan.channel_map(first, end)
    held = others.sum(pixel => cube.count_in(pixel, first, end))
    shown = others.sum(pixel => map.counts[pixel])
    expect (shown - held).abs() <= 6.0 * held.sqrt() + 6.0
  }
}

test "many bright particles on a dim film don't turn it into their own element" {
  var rng = random.new(1)
  var cube = scans.one_material(Shape { width: 32, height: 32, channels: 256 }, 2.0, edit rng)
  for pixel in 0..1024 by 32 { cube.add_speck(pixel, 200, 70) }
  scan = cube.packed()

  expect scan.channel_map(0, 32).counts.sum() > 0.95 * F64(cube.totals()[..32].sum())
  expect scan.channel_map(199, 202).counts.sum() < 1.01 * F64(cube.totals()[199..202].sum())
}

// Adds particles to at most a tenth of the pixels, either scattered or in one clump, and returns
// which pixels have them. They're of up to 20 kinds, and from clear of the noise to blinding.
fn scatter_particles(edit cube: Cube, edit rng: random.Rng) -> List<Bool> {
  (pixels, channels) = (cube.shape.pixels(), cube.shape.channels)
  kinds = List.filled_by(1 + rng.below(1 + rng.below(20)), _ => {
    (rng.between(channels / 8 + 1, channels - 2), u16(48) << rng.below(8))
  })

  var has_particle = List.filled(pixels, false)
  has_particle[..if rng.chance(0.5) { pixels / 10 } else { rng.below(pixels / 10) }].fill(true)
  if rng.chance(0.7) { rng.shuffle(edit has_particle) }
  for pixel in 0..pixels {
    (channel, height) = kinds[rng.below(kinds.size)]
    if has_particle[pixel] { cube.add_speck(pixel, channel, height << rng.below(3)) }
  }

  has_particle
}

fn clean_pixels(has_particle: [Bool]) -> List<Int> {
  List.filled_by(has_particle.size, pixel => pixel).filter(pixel => not has_particle[pixel])
}

// Returns what each channel's map shows in these pixels, and what they hold.
fn shown_and_raw(scan: Packed, cube: Cube, pixels: [Int]) -> (List<F64>, List<F64>) {
  shown = List.filled_by(cube.shape.channels, channel => {
    map = scan.channel_map(channel, channel + 1)
    pixels.sum(pixel => map.counts[pixel])
  })

  (shown, List.filled_by(shown.size, c => pixels.sum(pixel => F64(cube.spectrum(pixel)[c]))))
}

// Expects every band of a summed spectrum to hold the raw count, to within noise or 2%, and
// `slack`.
fn expect_same_bands(shown: [F64], raw: [F64], slack: F64 = 0.0) {
  for first in 0..raw.size {
    var error = 0.0, held = 0.0
    for channel in first..raw.size {
      (error, held) = (error + shown[channel] - raw[channel], held + raw[channel])
      expect error.abs() <= max(6.0 * held.sqrt() + 6.0, 0.02 * held) + slack
    }
  }
}

fn particles_on_film(edit rng: random.Rng) -> (Cube, List<Bool>) {
  (width, channels) = [(10, 128), (20, 64), (70, 24)][rng.below(3)]
  dose = if rng.chance(0.1) { 0.0 } else { 10.0.pow(4.0 * rng.float() - 2.0) }
  var cube =
    scans.one_material(Shape { width, height: 10 + rng.below(11), channels }, dose, edit rng)
  has_particle = scatter_particles(edit cube, edit rng)
  (cube, has_particle)
}

// Packs the scan, and holds the pixels that have no particle to their raw counts.
fn expect_true_ground(cube: Cube, has_particle: [Bool], bands: [KeptBand] = []) {
  scan = cube.packed(bands)
  clean = clean_pixels(has_particle)
  (shown, raw) = shown_and_raw(scan, cube, clean)
  total = raw.sum()
  expect_same_bands(scan.basis[0].map(share => F64(share) * total), raw)

  // Rounding may move each pixel by half a count for each of the particles' spectra.
  expect_same_bands(shown, raw, slack: 0.5 * F64(clean.size * (scan.basis.size - 1)))
  if scan.basis.size == 1 {
    expect read_back.listed(scan) == cube.pixels_where(pixel => has_particle[pixel])
  }
}

test "the ground comes first and keeps its own counts, whatever particles lie on it" (seed: u32) {
  var rng = random.new(seed)
  (cube, has_particle) = particles_on_film(edit rng)
  expect_true_ground(cube, has_particle)
}

test "the ground keeps its own counts inside kept bands, whatever particles lie on it" (seed: u32) {
  var rng = random.new(seed)
  (cube, has_particle) = particles_on_film(edit rng)
  expect_true_ground(cube, has_particle, cube.random_bands(edit rng))
}

// Lays a part's pixels anywhere in a larger scan, whose others average `stray` counts each.
// Returns that scan, and where the part starts.
fn surrounded(part: Cube, stray: F64, edit rng: random.Rng) -> (Cube, Int) {
  shape = Shape { ..part.shape, height: part.shape.height * rng.between(2, 14) }
  start = rng.below(shape.pixels() - part.shape.pixels())
  var cube = Cube.of(shape, (_, _) => plain.noisy_count(edit rng, stray / F64(shape.channels)))
  cube.counts[start * shape.channels..][..part.counts.size].copy_from(part.counts)
  (cube, start)
}

test "a part keeps its own counts, however many nearly empty pixels lie around it" (seed: u32) {
  var rng = random.new(seed)
  dose = 20.0 * 10.0.pow(2.0 * rng.float())
  var part = scans.one_material(Shape { width: 16, height: 8, channels: 32 }, dose, edit rng)
  clean = clean_pixels(scatter_particles(edit part, edit rng))
  (cube, start) = surrounded(part, if rng.chance(0.5) { 0.0 } else { rng.float() }, edit rng)
  scan = cube.packed()
  (shown, raw) = shown_and_raw(scan, cube, clean.map(pixel => start + pixel))

  // Rounding may move each pixel by half a count for each spectrum but the part's own.
  others = scan.basis.count(spectrum => spectrum.any(value => value != 0.0)) - 1
  expect_same_bands(shown, raw, slack: 0.5 * F64(clean.size * max(others, 0)))
}

// Each material has one of the first four channels, and the particles have some of the others.
test "particles put their element on no material of a part that has several" (seed: u32) {
  var rng = random.new(seed)
  (materials, dose) = (rng.between(2, 4), 10.0 * 10.0.pow(2.0 * rng.float()))
  rows = List.filled_by(6, row => if row < materials { row } else { rng.below(materials) })
  var part = Cube.of(Shape { width: 50, height: 6, channels: 32 }, (pixel, channel) => {
    plain.noisy_count(edit rng, dose * if channel == rows[pixel / 50] { 1.0 } else { 0.001 })
  })

  has_particle = scatter_particles(edit part, edit rng)

  // Dimmer materials can lack a spectrum each, and then borrow each other's or the stray counts'.
  is_bright = dose >= 200.0
  stray = if is_bright { rng.float() } else { 0.0 }
  (cube, start) = if rng.chance(0.25) { surrounded(part, stray, edit rng) } else { (part, 0) }
  scan = cube.packed()
  listed = read_back.listed(scan).map(pixel => pixel - start)
  are_all_listed = listed.count(pixel => has_particle[pixel]) == has_particle.count(has => has)

  // A material that borrows a spectrum gets the noise of another's background, which is this much.
  shared = if is_bright { 0.0 } else { 6.0 }
  for material in 0..materials {
    clean = clean_pixels(has_particle).filter(pixel => rows[pixel / 50] == material)
    (shown, raw) = shown_and_raw(scan, cube, clean.map(pixel => start + pixel))
    rounding = 0.5 * F64(clean.size * (scan.basis.size - 1))
    expect_same_bands(shown[4..], raw[4..], slack: if are_all_listed { shared } else { rounding })
    if is_bright { expect_same_bands(shown, raw, slack: rounding) }
  }
}
