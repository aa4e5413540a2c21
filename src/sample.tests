import ../tests/helpers/cubes { Cube }
import ../tests/helpers/scans
import ../tests/helpers/stages { sample_of }

fn kinds_in(cube: Cube) -> List<Kind> { sample_of(cube).kinds() }

test "the sample is the same however the scan is cut up, and is spread over all of it" {
  shape = Shape { width: each(1, 1024, 1025, 30_000), height: 1, channels: 1 }
  counts = List.filled_by(shape.pixels(), pixel => u16(pixel))
  var whole = Sample.new(shape), in_pieces = Sample.new(shape)
  whole.add(counts)
  for piece in counts.chunks(7) { in_pieces.add(piece) }

  expect in_pieces.spectra == whole.spectra
  expect Set.of(whole.spectra).size == min(shape.pixels(), 1024)

  // The limit is under four standard deviations.
  for eighth in 0..8 {
    taken = whole.spectra.count(spectrum => 8 * Int(spectrum[0]) / shape.pixels() == eighth)
    expect (taken - whole.spectra.size / 8).abs() <= 40
  }
}

test "each material is a kind, and noise makes none" {
  materials = each(1, 2, 5)
  found = kinds_in(scans.striped(20, materials, each(10.0, 5000.0)))
  expect found.map(kind => kind.pixels) == List.filled(materials, 400 / materials)
}

test "materials are told apart even if they pass the noise test against their average" {
  cube = scans.striped(20, 2, 3.0)
  found = kinds_in(cube)
  expect found.size == 2 and found.all(kind => kind.passes_for(kinds.pooled(48, found)))
}

test "blank pixels are a kind, and a few specks aren't" {
  var cube = scans.striped(20, 1, 50.0)
  cube.counts[..300 * 48].fill(0)
  for pixel in 300..303 { cube.add_speck(pixel, 45, 200) }
  expect kinds_in(cube).map(kind => kind.pixels) == [300, 97]
}
