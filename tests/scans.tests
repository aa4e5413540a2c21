// Small scans for the tests, held in memory.

import ../src/shape { Shape }

pub data Cube { shape: Shape, counts: List<u16> }

pub fn Cube.of(shape: Shape, count_at: fn(Int, Int) -> u16) -> Cube {
  var counts = List<u16>()
  for pixel in 0..shape.pixels() {
    for channel in 0..shape.channels { counts.push(count_at(pixel, channel)) }
  }

  Cube { shape, counts }
}

pub fn Cube.read(self, first_pixel: Size, edit counts: [u16]) {
  start = first_pixel * @shape.channels
  counts.copy_from(@counts[start..start + counts.size])
}

pub fn Cube.spectrum(self, pixel: Int) -> [u16] {
  @counts[pixel * @shape.channels..(pixel + 1) * @shape.channels]
}

pub fn Cube.totals(self) -> List<Int> {
  var totals = List.filled(@shape.channels, 0)
  for at, count in @counts { totals[at % @shape.channels] += count }
  totals
}
