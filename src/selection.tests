import random
import ../tests/plain
import ../tests/scans { Cube }
import ./shape { Shape }

fn shortlist_for(cube: Cube) -> Model {
  var scan = Scan.new(cube.shape)
  totals = cube.totals()
  shortlist(edit scan, (first, edit counts) => cube.read(first, edit counts), totals, cube.model())
}

fn pruned(cube: Cube, model: Model) -> Choice {
  var scan = Scan.new(cube.shape)
  prune(edit scan, (first, edit counts) => cube.read(first, edit counts), cube.totals(), model)
}

// Compares files that are really written, and not the sizes that were worked out for them.
fn expect_each_spectrum_to_pay(cube: Cube, model: Model, choice: Choice) {
  expect cube.file_with(model, choice.kept).size == choice.file_size
  expect cube.file_with(model, [0]).size >= choice.file_size
  for dropped in choice.kept[1..] {
    expect cube.file_with(model, choice.kept.filter(i => i != dropped)).size > choice.file_size
  }
}

test "each material gets one basis spectrum, and noise gets none" {
  materials = each(1, 2, 3, 5)
  cube = scans.striped(20, materials, each(40.0, 2000.0))
  model = shortlist_for(cube)
  choice = pruned(cube, model)

  expect choice.kept == first(materials)
  expect_each_spectrum_to_pay(cube, model, choice)
}

test "the search goes on past a spectrum that doesn't help until the next is added" {
  cube = scans.striped(20, 5, 2000.0)
  model = cube.model()
  expect cube.file_with(model, [0, 1]).size > cube.file_with(model, [0]).size
  expect pruned(cube, shortlist_for(cube)).kept.size == 5
}

test "a contaminant gets a basis spectrum only once it's common enough to pay for one" {
  (specks, spectra) = each((1, 1), (3, 1), (40, 2))
  var cube = scans.striped(20, 1, 40.0)
  for i in 0..specks { cube.add_speck(i * 9, 45, 60) }
  expect pruned(cube, shortlist_for(cube)).kept.size == spectra
}

test "a useless spectrum is dropped, even from ahead of a useful one" {
  cube = scans.striped(20, 2, 200.0)
  expect pruned(cube, cube.model().keeping([0, 5, 6, 1, 2, 3])).kept == [0, 3]
}

test "a tie goes to the file with fewer basis spectra" {
  current = Choice { kept: [0, 1], file_size: 90 }
  expect better_rival(current, [Choice { kept: [0], file_size: 90 }])?.kept == [0]
  expect better_rival(current, [Choice { kept: [0], file_size: 91 }]) is none
}

// Materials of uneven rarity and brightness make for close decisions.
test "every spectrum pays its way, in any scan" (seed: u32) {
  var rng = random.new(seed)
  shape = Shape { width: 1 + rng.below(20), height: 1 + rng.below(16), channels: 1 + rng.below(40) }
  brightness = 10.0.pow(rng.float() * 4.0 - 1.0)
  kinds = List.filled_by(shape.pixels(), _ => rng.below(1 + rng.below(1 + rng.below(5))))
  cube = Cube.of(shape, (pixel, channel) => {
    plain.noisy_count(edit rng, brightness * scans.material(kinds[pixel], channel))
  })

  model = shortlist_for(cube)
  expect_each_spectrum_to_pay(cube, model, pruned(cube, model))
}

test "a sample has its share of every column" {
  width = each(256, 500, 1024)
  for x in 0..width by 37 {
    sampled = first(512).count(y => is_sampled(y * width + x, 16))
    expect 16 <= sampled <= 48
  }
}

test "a layer in a scan that's only sampled gets its basis spectrum" {
  cube = Cube.of(Shape { width: 256, height: 128, channels: 2 }, (pixel, channel) => {
    if (pixel % 256 < 64) == (channel == 0) { 50 } else { 0 }
  })

  expect shortlist_for(cube).basis.size == 2
}
