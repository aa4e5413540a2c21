test "a picture's brightness is the square root of the count" {
  map = BandMap { width: 2, height: 2, counts: [100.0, 4.0, -0.3, 0.0], is_exact: false }
  expect map.to_pgm() == concat(["P5\n2 2\n255\n", [255, 51, 0, 0]])
  expect map.at(1, 0) == 4.0
}

test "a map with next to nothing in it stays black" {
  expect BandMap { width: 1, height: 1, counts: [1e-9], is_exact: false }.to_pgm().last() == 0
}
