import ../tests/scans { Cube }

// Returns how many pixels each layer has, if runs of these lengths each have a channel of their
// own.
fn layer_sizes(runs: [Int], blank_pixels: Int = 0) -> List<Int> {
  var own = List.filled(blank_pixels, -1)
  for channel, run in runs { own.grow_by(run, channel) }
  cube = Cube.of(Shape { width: own.size, height: 1, channels: runs.size }, (pixel, channel) => {
    if channel == own[pixel] { 200 } else { 0 }
  })

  cube.layers().map(layer => layer.sum(kind => kind.pixels))
}

test "materials share a layer, and particles on a tenth of the part stay out of it" {
  expect layer_sizes([780, 120, 100]) == [900, 100]
  expect layer_sizes([780, 120, 100], blank_pixels: 3000) == [3780, 120, 100]
  expect layer_sizes([780, 120, 100], blank_pixels: 9000) == [9000, 900, 100]
}

test "a rare material is kept apart from particles that are far rarer" {
  expect layer_sizes([960, 30, 10]) == [960, 30]
  expect layer_sizes([950, 30, 20]) == [950]
}

test "so are materials that are each too rare to be sure of" {
  expect layer_sizes(List.filled(12, 80) + [30]) == [960]
}
