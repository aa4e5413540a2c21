import ../tests/plain
import ../tests/scans { Cube }

fn failing_pixels(cube: Cube, model: Model) -> List<Int> {
  var failing = List<Int>(), estimate = List.filled(cube.shape.channels, F32(0))
  for pixel, weights in model.weights(cube.counts) {
    mix(model.basis, weights, edit estimate)
    if plain.fails_noise_test(cube.spectrum(pixel), estimate) { failing.push(pixel) }
  }

  failing
}

test "three basis spectra describe three materials, but not a speck" {
  var cube = scans.striped(21, 3, each(20.0, 3000.0))
  cube.add_speck(50, 45, 80)
  model = cube.model()

  expect failing_pixels(cube, model.keeping([0, 1, 2])) == [50]
  expect failing_pixels(cube, model.keeping([0])).size > 200
}

test "a weight doesn't depend on which other spectra are kept" {
  cube = scans.striped(9, 3, 50.0)
  model = cube.model()
  expect column(model.keeping([0, 2]).weights(cube.counts), 1)
    == column(model.weights(cube.counts), 2)
}

test "a basis spectrum's largest band is one count, and storing it loses nothing" {
  for spectrum in scans.striped(9, 2, 50.0).model().basis {
    expect (largest_band(spectrum.map(x => F64(x))) - 1.0).abs() < 1e-5
    expect from_fixed_point(to_fixed_point(spectrum)) == spectrum
  }
}

expect largest_band([1.0, -3.0, 1.0, -2.0, 3.0]) == 4.0
