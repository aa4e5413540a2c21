import ../tests/helpers/cubes { Cube }
import ../tests/helpers/scans
import ../tests/helpers/stages { directions_of }

// Returns the share of a material's spectrum, by length, that lies outside the first few axes.
fn share_missed(directions: Directions, axes: Int, kind: Int) -> F64 {
  spectrum =
    List.filled_by(48, channel => scans.material(kind, channel) / directions.noise[channel])
  var rest = copy spectrum
  for axis in directions.axes[..axes] {
    vectors.add_multiple(edit rest, -math.dot(rest, axis), axis)
  }

  (math.dot(rest, rest) / math.dot(spectrum, spectrum)).sqrt()
}

test "as many axes as there are materials hold them all" {
  materials = each(1, 2, 4)
  directions = directions_of(scans.striped(24, materials, 200.0))
  for kind in 0..materials { expect share_missed(directions, materials, kind) < 0.02 }
}

test "a brilliant speck doesn't outrank a material" {
  var cube = scans.striped(24, 3, 20.0)
  cube.add_speck(100, 45, 60_000)
  directions = directions_of(cube)
  for kind in 0..3 { expect share_missed(directions, 3, kind) < 0.05 }
}

test "a scan with too few directions gets zeros for the rest" {
  count = each(u16(0), 9)
  directions = directions_of(Cube.of(Shape { width: 3, height: 1, channels: 1 }, (_, _) => count))
  expect directions.axes[0][0].abs() == if count == 0 { 0.0 } else { 1.0 }
  expect directions.axes[1..].all(axis => axis == [0.0])
}
