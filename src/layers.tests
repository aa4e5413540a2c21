import random
import ../tests/plain
import ../tests/helpers/cubes { Cube }
import ../tests/helpers/scans
import ../tests/helpers/stages { layers_of }

// Each pixel has one of the test materials, and a brightness. There are enough of them
// that the sample has only some.
fn scan_of(seed: Int, pixel_at: fn(Int) -> (Int, F64)) -> Cube {
  var rng = random.new(seed)
  Cube.of(Shape { width: 50, height: 42, channels: 24 }, (pixel, channel) => {
    (kind, brightness) = pixel_at(pixel)
    plain.noisy_count(edit rng, brightness * scans.material(kind, channel))
  })
}

// Each channel's total over the scan's first layer, or none if it has no layer.
fn first_layer_totals(cube: Cube) -> List<Int>? {
  kinds.pooled(cube.shape.channels, try layers_of(cube).first()).totals
}

// Each channel's total without the particles, which are in every tenth pixel.
fn totals_of_ground(cube: Cube) -> List<Int> {
  var totals = cube.totals()
  for pixel in 0..cube.shape.pixels() by 10 {
    for channel, count in cube.spectrum(pixel) { totals[channel] -= count }
  }

  totals
}

test "particles are left out, whether they're brighter than the ground, dimmer or some of each" (
  seed: u32,
) {
  var rng = random.new(seed)
  levels = [0.0, 0.01, 1.0, 20.0, 500.0, 20_000.0]
  (ground, particles) = (levels[rng.below(6)], rng.sample(levels[3..], 1 + rng.below(3)))
  cube = scan_of(seed, pixel => {
    if pixel % 10 == 0 { (1, particles[pixel / 10 % particles.size]) } else { (0, ground) }
  })

  expect first_layer_totals(cube) == totals_of_ground(cube)
}

test "holes, shadows and thick spots are all part of the ground" {
  levels = each([0.0, 0.0, 100.0], [0.1, 10.0, 1000.0])
  cube = scan_of(1, pixel => {
    if pixel % 10 == 0 {
      (1, 50.0)
    } else {
      (0, if pixel == 1 { 50_000.0 } else { levels[pixel % 3] })
    }
  })

  expect first_layer_totals(cube) == totals_of_ground(cube)
}

// Against the scan's mean, these particles pass the noise test.
test "particles can't hide behind each other, even where they don't add to a pixel's total" {
  cube = Cube.of(Shape { width: 50, height: 42, channels: 2 }, (pixel, channel) => {
    if pixel % 10 == 0 { [u16(987), 13][channel] } else { [u16(1000), 0][channel] }
  })

  expect first_layer_totals(cube) == totals_of_ground(cube)
}

test "a particle of just the ground's main element is told from a dim ground" {
  var rng = random.new(1)
  dose = each(0.02, 0.3, 0.6)
  cube = Cube.of(Shape { width: 50, height: 42, channels: 32 }, (pixel, channel) => {
    if pixel % 10 == 0 {
      return if channel == 0 { 70 } else { 0 }
    }

    plain.noisy_count(edit rng, dose * if channel == 0 { 0.4 } else { 0.02 })
  })

  expect first_layer_totals(cube) == totals_of_ground(cube)
}

test "two dim materials are one ground, if there are particles to keep out of it" {
  cube = Cube.of(Shape { width: 50, height: 42, channels: 3 }, (pixel, channel) => {
    (own, count) = if pixel % 10 == 0 {
      (2, 500)
    } else {
      (if pixel < 420 { 1 } else { 0 }, 12)
    }

    if channel == own { u16(count) } else { 0 }
  })

  expect first_layer_totals(cube) == totals_of_ground(cube)
}

test "two dim materials with no particles have no layer, and may get a basis spectrum each" {
  cube = Cube.of(Shape { width: 50, height: 42, channels: 2 }, (pixel, channel) => {
    if (pixel < 1050) == (channel == 0) { 38 } else { 0 }
  })

  expect first_layer_totals(cube) is none
}

test "pixels that only just fail don't use up the particles' tenth of the scan" {
  cube = Cube.of(Shape { width: 50, height: 42, channels: 3 }, (pixel, channel) => {
    (own, count) = if pixel % 10 == 0 { (2, 500) } else if pixel < 80 { (1, 10) } else { (0, 2) }
    if channel == own { u16(count) } else { 0 }
  })

  expect first_layer_totals(cube)?.last() == 0
}

test "two common materials with no particles are left to power iteration" {
  one_in = each(2, 4)
  cube = scan_of(1, pixel => if pixel % one_in == 0 { (1, 100.0) } else { (0, 100.0) })
  expect first_layer_totals(cube) is none
}

test "a part that's too large to be particles is the ground, and not the empty space around it" {
  cube = scan_of(1, pixel => if pixel % 7 == 0 { (1, 100.0) } else { (0, 0.0) })
  expect first_layer_totals(cube) == cube.totals()
}

// Returns how many pixels each layer has, if runs of these lengths each have a channel of their
// own.
fn layer_sizes(runs: [Int], blank_pixels: Int = 0) -> List<Int> {
  var own = List.filled(blank_pixels, -1)
  for channel, run in runs { own.grow_by(run, channel) }
  cube = Cube.of(Shape { width: own.size, height: 1, channels: runs.size }, (pixel, channel) => {
    if channel == own[pixel] { 200 } else { 0 }
  })

  layers_of(cube).map(layer => layer.sum(kind => kind.pixels))
}

test "materials share a layer, and particles on a tenth of the part stay out of it" {
  expect layer_sizes([780, 120, 100]) == [900, 100]
  expect layer_sizes([780, 120, 100], blank_pixels: 3000) == [3780, 120, 100]
  expect layer_sizes([780, 120, 100], blank_pixels: 9000) == [9000, 900, 100]
}

test "a rare material is kept apart from particles that are far rarer" {
  expect layer_sizes([960, 30, 10]) == [960, 30]
  expect layer_sizes([950, 30, 20]) == [950]
}

test "materials that are each too rare to be sure of are kept apart from rarer particles" {
  expect layer_sizes(List.filled(12, 80) + [30]) == [960]
}
