import ./passes
import ../tests/helpers/scans
import ../tests/helpers/stages { file_with, model_of }

test "only the specks are written as exceptions, in whichever tile they are" {
  var cube = scans.striped(20, 2, 30.0)
  specks = [0, 255, 256, 399]
  for pixel in specks { cube.add_speck(pixel, 45, 20) }

  file = format.check(file_with(cube, model_of(cube).keeping([0, 1])))
  layout = file.layout
  expect layout.exceptions.map(exception => exception.pixel) == specks
  for exception in layout.exceptions {
    expect file.counts(exception) == cube.spectrum(exception.pixel)
  }
}

test "what's written for a scan that changes in the last pass can't be opened" {
  var cube = scans.striped(20, 2, 30.0), scan = Scan.new(cube.shape), file = List<u8>()
  totals = scan.sum_spectrum((first, edit counts) => cube.read(first, edit counts))
  model = model_of(cube).keeping([0, 1])
  cube.counts[5] += 1

  expect write_file(
    edit scan,
    (first, edit counts) => cube.read(first, edit counts),
    bytes => file.extend(bytes),
    totals,
    model,
  ) fails passes.ScanChanged {}

  expect format.check(file) fails :wrong_checksum
}
