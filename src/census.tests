import ../tests/helpers/cubes { Cube }
import ../tests/helpers/scans
import ../tests/helpers/stages { sample_of }

// Returns the census, and how many passes it took.
fn census_of(cube: Cube) -> (Census, Int) {
  var scan = Scan.new(cube.shape), passes_made = 0
  census = run(edit scan, (first, edit counts) => {
    if first == 0 { passes_made += 1 }
    cube.read(first, edit counts)
  }, sample_of(cube))

  (census, passes_made)
}

test "one pass counts every pixel of the common kinds, and notices a speck" {
  var cube = scans.striped(60, 3, 20.0)
  (specks, outliers): (Int, Outliers) = each((0, :zero), (1, :one))
  for pixel in 0..specks { cube.add_speck(pixel, 45, 20) }
  (census, passes_made) = census_of(cube)

  expect census.kinds.map(kind => kind.pixels) == [1200, 1200, 1200 - specks]
  expect census.outliers == outliers and passes_made == 1
}

test "a part that the first sample misses is found, and told from its particles" {
  cube = Cube.of(Shape { width: 400, height: 400, channels: 2 }, (pixel, channel) => {
    if pixel >= 100 { 0 } else if channel == 0 { 30 } else if pixel % 10 == 0 { 100 } else { 0 }
  })

  (census, _) = census_of(cube)
  expect census.kinds.map(kind => kind.pixels) == [159_900, 90, 10]
  expect census.kinds[1].totals == [2700, 0]
}

test "a scan in which no two pixels are alike takes no pass" {
  var rng = random.new(1)
  cube = Cube.of(Shape { width: 16, height: 16, channels: 16 }, (_, _) => u16(rng.below(65_536)))
  (census, passes_made) = census_of(cube)
  expect census.kinds.is_empty() and passes_made == 0
}

test "the steps of a gradient are no kinds, but the materials at its ends are" {
  cube = Cube.of(Shape { width: 100, height: 10, channels: 2 }, (pixel, channel) => {
    share = (pixel % 100 - 50).clamp(0, 10)
    u16(1000 * if channel == 0 { share } else { 10 - share })
  })

  (census, _) = census_of(cube)
  expect census.kinds.map(kind => kind.pixels) == [510, 400] and census.outliers == :several
}
