// Which pixels are listed as exceptions.

import random
import ../specmap { Point, Shape }
import ./helpers/cubes { Cube }
import ./helpers/scans
import ./plain

test "a lone speck is the only exception, whether it's faint or blinding" {
  var cube = scans.striped(20, 3, 25.0)
  cube.add_speck(13 * 20 + 7, 45, each(u16(8), 300, 60_000))
  scan = cube.packed()

  expect scan.exceptions() == [Point { x: 7, y: 13 }]
  expect scan.spectrum(7, 13) == :exact(copy cube.spectrum(13 * 20 + 7))
  expect scan.basis.size == 3
}

test "a lone speck is still kept where ordinary exceptions cost less than a third spectrum" {
  var cube = scans.striped(20, 3, 20.0)
  (height, exceptions) = each((u16(8), 19), (300, 18), (60_000, 18))
  cube.add_speck(13 * 20 + 7, 45, height)
  scan = cube.packed()

  expect scan.exceptions().size == exceptions
  expect scan.spectrum(7, 13) == :exact(copy cube.spectrum(13 * 20 + 7))
  expect scan.basis.size == 2
}

test "a lone pixel that lacks a peak is listed" {
  var cube = scans.striped(20, 1, 100.0)
  cube.counts[5 * 48..][2..7].fill(0)
  expect cube.packed().exceptions() == [Point { x: 5, y: 0 }]
}

// Each material has two lines, and one of them is where the background has faded almost to nothing.
test "no ordinary pixel is listed if each material has a basis spectrum, however bright" (
  seed: u32,
) {
  var rng = random.new(seed)
  (materials, height) = (2 + rng.below(3), 10.0.pow(3.0 + 1.7 * rng.float()))
  (background, fading) = (10.0.pow(-2.0 * rng.float() - 1.0), 0.4 + 0.6 * rng.float())
  lines = [0, 24].map(start => rng.sample(List.filled_by(8, i => start + i), materials))
  kinds = List.filled_by(576, pixel => pixel * materials / 576)
  cube = Cube.of(Shape { width: 24, height: 24, channels: 32 }, (pixel, channel) => {
    peak = if lines.any(channels => channels[kinds[pixel]] == channel) { 1.0 } else { 0.0 }
    plain.noisy_count(edit rng, height * (peak + background * (-fading * F64(channel)).exp()))
  })

  scan = cube.packed()
  expect scan.basis.size == materials and scan.exceptions() == []
}

// Each material has a channel of its own, and the last may be far commoner than the others.
test "of too many materials, 16 get a basis spectrum, and only the others are listed" (seed: u32) {
  var rng = random.new(seed)
  materials = rng.between(17, 20)
  sizes = List.filled_by(materials, _ => rng.between(8, 11))
  var kinds = List.filled_by(materials, i => List.filled(sizes[i], i)).flatten()
  if rng.chance(0.5) { kinds.grow_by(rng.below(40), materials - 1) }
  cube = Cube.of(Shape { width: kinds.size, height: 1, channels: 20 }, (pixel, channel) => {
    plain.noisy_count(edit rng, if channel == kinds[pixel] { 3000.0 } else { 0.0 })
  })

  scan = cube.packed()
  left_over = Set.of(scan.exceptions().map(point => kinds[point.x]))
  expect scan.basis.size == 16 and left_over.size == materials - 16
}
