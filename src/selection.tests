import random
import ../tests/plain
import ../tests/helpers/cubes { Cube }
import ../tests/helpers/scans
import ../tests/helpers/stages { expect_each_spectrum_pays, file_with, model_of }
import ./shape { Shape }

fn shortlist_for(cube: Cube) -> Model {
  var scan = Scan.new(cube.shape)
  totals = cube.totals()
  shortlist(
    edit scan,
    (first, edit counts) => cube.read(first, edit counts),
    totals,
    model_of(cube),
  ).0
}

// Prunes a model, and expects the file to be larger without any one of the spectra that are left.
fn pruned(cube: Cube, take model: Model, likely_limit: Int = Int.max_value()) -> Model {
  var scan = Scan.new(cube.shape), left = model
  size = prune(
    edit scan,
    (first, edit counts) => cube.read(first, edit counts),
    cube.totals(),
    edit left,
    likely_limit,
  )

  expect file_with(cube, left).size == size
  expect_each_spectrum_pays(cube, left, size)
  left
}

test "each material gets one basis spectrum, and noise gets none" {
  materials = each(1, 2, 3, 5)
  cube = scans.striped(20, materials, each(40.0, 2000.0))
  expect pruned(cube, shortlist_for(cube)).basis == model_of(cube).basis[..materials]
}

test "the search goes on past a spectrum that doesn't help until the next is added" {
  cube = scans.striped(20, 5, 2000.0)
  model = model_of(cube)
  expect file_with(cube, model.keeping([0, 1])).size > file_with(cube, model.keeping([0])).size
  expect pruned(cube, shortlist_for(cube)).basis.size == 5
}

test "a contaminant gets a basis spectrum only once it's common enough to pay for one" {
  (specks, spectra) = each((1, 1), (3, 1), (40, 2))
  var cube = scans.striped(20, 1, 40.0)
  for i in 0..specks { cube.add_speck(i * 9, 45, 60) }
  expect pruned(cube, shortlist_for(cube)).basis.size == spectra
}

test "a useless spectrum is dropped, even from ahead of a useful one" {
  cube = scans.striped(20, 2, 200.0)
  model = model_of(cube)
  expect pruned(cube, model.keeping([0, 5, 6, 1, 2, 3])).basis == model.basis[..2]
}

test "a tie goes to the file with fewer basis spectra" {
  expect better_rival(90, [Choice { chosen: [0], file_size: 90 }])?.chosen == [0]
  expect better_rival(90, [Choice { chosen: [0], file_size: 91 }]) is none
}

// Materials of uneven rarity and brightness make for close decisions.
test "every spectrum pays its way, in any scan" (seed: u32) {
  var rng = random.new(seed)
  shape = Shape { width: 1 + rng.below(20), height: 1 + rng.below(16), channels: 1 + rng.below(40) }
  brightness = 10.0.pow(rng.float() * 4.0 - 1.0)
  kinds = List.filled_by(shape.pixels(), _ => rng.below(1 + rng.below(1 + rng.below(5))))
  cube = Cube.of(shape, (pixel, channel) => {
    plain.noisy_count(edit rng, brightness * scans.material(kinds[pixel], channel))
  })

  _ = pruned(cube, shortlist_for(cube))
}

test "every spectrum pays its way, where rare phases have to share theirs" (seed: u32) {
  var rng = random.new(seed)
  (phases, period) = (2 + rng.below(4), 8 + rng.below(8))
  cube = Cube.of(Shape { width: 16, height: 16, channels: 2 + phases }, (pixel, channel) => {
    phase = if pixel % period < phases { 2 + pixel % period } else { pixel / 128 }
    if channel == phase { 100 } else { 0 }
  })

  _ = pruned(cube, shortlist_for(cube))
}

// The scan has two batches, so a rival can be given up on at the start or part of the way through.
test "a wrong guess at the file's size doesn't change which spectra are kept" {
  var rng = random.new(1)
  brightness = each(6.0, 12.0, 40.0)
  cube = Cube.of(Shape { width: 64, height: 80, channels: 3 }, (pixel, channel) => {
    plain.noisy_count(edit rng, if pixel / 64 % 3 == channel { 3.0 * brightness } else { 0.5 })
  })

  model = model_of(cube).keeping([0, 1, 2, 3])
  best = pruned(cube, model)
  size = file_with(cube, best).size
  for limit in [0, size / 2, size - 1, size] {
    expect pruned(cube, model, limit).basis == best.basis
  }
}

test "a sample has its share of every column" {
  width = each(256, 500, 1024)
  for x in 0..width by 37 {
    sampled = first(512).count(y => is_sampled(y * width + x, 16))
    expect 16 <= sampled <= 48
  }
}

// A column should have 64 pixels in the sample, and the limits are five standard deviations away.
test "no column is missed or favored, at any width" {
  for width in 1..=2048 {
    expect 25 <= first(1024).count(y => is_sampled(y * width + width / 2, 16)) <= 103
  }
}

test "a stripe in a scan that's only sampled gets its basis spectrum" {
  cube = Cube.of(Shape { width: 256, height: 128, channels: 2 }, (pixel, channel) => {
    if (pixel % 256 < 64) == (channel == 0) { 50 } else { 0 }
  })

  expect shortlist_for(cube).basis.size == 2
}

test "a thin stripe gets its basis spectrum, in a scan whose width is a Fibonacci number" {
  cube = Cube.of(Shape { width: 987, height: 34, channels: 48 }, (pixel, channel) => {
    if (pixel % 987 is 8 | 9) == (channel > 0) { 60_000 } else { 0 }
  })

  expect shortlist_for(cube).basis.size == 2
}
