import random
import ../tests/plain
import ../tests/helpers/cubes { Cube }
import ../tests/helpers/scans
import ../tests/helpers/stages { model_of }
import ./shape { Shape }

test "three basis spectra describe three materials, but not a speck" {
  var cube = scans.striped(16, 3, each(20.0, 3000.0))
  cube.add_speck(50, 45, 80)
  model = model_of(cube)
  fit = fit_tile(cube.counts, model.keeping([0, 1, 2]))

  expect fit.exceptions == [50]
  expect fit.weights[50] == fit.weights[49]
  expect fit_tile(cube.counts, model.keeping([0])).exceptions.size > 128
}

fn exceptions_with_two_spectra(cube: Cube) -> Int {
  model = model_of(cube).keeping([0, 1])
  tiles = cube.counts.chunks(256 * cube.shape.channels).list()
  tiles.sum(tile => fit_tile(tile, model).exceptions.size)
}

// With rough weights alone, 8 of these pixels failed at a brightness of 50.
test "noise doesn't leak from a pixel's peak into its background" {
  expect exceptions_with_two_spectra(scans.striped(30, 2, each(5.0, 50.0, 5000.0))) == 0
}

test "noise doesn't leak from a line that two materials share into the empty channels of one" {
  var rng = random.new(1)
  cube = Cube.of(Shape { width: 20, height: 20, channels: 24 }, (pixel, channel) => {
    is_lit = if pixel < 200 { channel < 16 } else { channel >= 8 }
    if is_lit { plain.noisy_count(edit rng, 20_000.0) } else { 0 }
  })

  expect exceptions_with_two_spectra(cube) == 0
}

test "noise doesn't leak in the deep shadows of a bright scan" {
  var rng = random.new(1)
  cube = Cube.of(Shape { width: 30, height: 30, channels: 24 }, (pixel, channel) => {
    is_lit = if pixel < 450 { channel < 16 } else { channel >= 8 }
    mean = if not is_lit { 0.0 } else if pixel % 3 == 0 { 40.0 } else { 20_000.0 }
    plain.noisy_count(edit rng, mean)
  })

  expect exceptions_with_two_spectra(cube) == 0
}

test "basis spectra that are all zeros get no weight" {
  cube = Cube.of(Shape { width: 2, height: 1, channels: 1 }, (_, _) => 100)
  fit = fit_tile(cube.counts, model_of(cube).keeping([0, 1, 2]))
  expect fit.exceptions == [] and fit.weights[1][..3] == [100.0, 0.0, 0.0]
}
