import ../tests/helpers/scans
import ../tests/helpers/stages { model_of }

test "a rough weight doesn't depend on which other spectra are kept" {
  cube = scans.striped(9, 3, 50.0)
  model = model_of(cube)
  narrowed = model.keeping([0, 2])
  expect column(narrowed.rough_weights(cube.counts), 1)
    == column(model.rough_weights(cube.counts), 2)
}

test "a basis spectrum's largest band is one count, and storing it loses nothing" {
  for spectrum in model_of(scans.striped(9, 2, 50.0)).basis {
    expect (largest_band(spectrum.map(x => F64(x))) - 1.0).abs() < 1e-5
    expect spectrum.map(to_fixed_point).map(from_fixed_point) == spectrum
  }
}

expect largest_band([1.0, -3.0, 1.0, -2.0, 3.0]) == 4.0

test "a weight that the file can't hold is tested as the one that it will hold" {
  expect whole(-7.0) == -7 and whole(1e30) == max_weight and whole(-1e30) == -max_weight
  expect as_stored([F32(1e30); lanes], 1)[0] == F32(max_weight)
  expect as_stored([F32.nan(); lanes], 1)[0] == F32(whole(F32.nan()))
}

test "the check that a value is stored exactly passes at the ends of its range, and near zero" {
  for multiple in [0, 1, 3, basis_scale / 2 + 1, basis_scale - 1, basis_scale] {
    for signed in [multiple, -multiple] {
      expect to_fixed_point(rounded(F64(signed) / F64(basis_scale))) == signed
    }
  }
}
