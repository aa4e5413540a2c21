// How packing calls `read` and `write`, and what it does if the scan changes or either fails.

import ../specmap { KeptBand, ScanChanged, Shape, Summary }
import ./helpers/cubes { Cube }
import ./helpers/scans

test "the scan is read in order, a tile at a time, and the summary describes the file" {
  var cube = scans.striped(30, 2, 50.0), next = 0, passes_made = 0, file = List<u8>()
  cube.add_speck(3, 45, 40)
  summary = specmap.pack(
    cube.shape,
    (first, edit counts) => {
      expect first == next and counts.size <= 256 * 48
      next = (first + counts.size / 48) % 900
      if next == 0 { passes_made += 1 }
      cube.read(first, edit counts)
    },
    bytes => file.extend(bytes),
  )

  expect passes_made == 9
  expect summary == Summary { bytes: file.size, basis_spectra: 2, exceptions: 1 }
  expect file == specmap.pack_counts(cube.shape, cube.counts)
  expect file.size * 20 < cube.counts.size * 2
}

type Fault = cant_read | cant_write

test "the caller's own failure is passed back" {
  cube = scans.striped(8, 2, 50.0)
  expect specmap.pack(cube.shape, (_, edit _) => { fail Fault.cant_read }, _ => {}) fails :cant_read
  expect specmap.pack(
    cube.shape,
    (first, edit counts) => cube.read(first, edit counts),
    _ => { fail Fault.cant_write },
  ) fails :cant_write
}

// Packs a scan whose first tile is changed in one pass, which is counted from 1. Packing has to
// refuse it, and what was written must not open.
fn expect_refused(cube: Cube, bands: [KeptBand], changed_pass: Int, change: fn(edit [u16])) {
  var passes_made = 0, file = List<u8>()
  expect pack_either_way(
    cube.shape,
    bands,
    (first, edit counts) => {
      cube.read(first, edit counts)
      if first == 0 { passes_made += 1 }
      if first == 0 and passes_made == changed_pass { change(edit counts) }
    },
    bytes => file.extend(bytes),
  ) fails ScanChanged {}

  expect specmap.open(file) fails
}

fn pack_either_way(
  shape: Shape,
  bands: [KeptBand],
  read: fn(Size, edit [u16]),
  write: fn([u8]),
) -> Summary {
  if bands.is_empty() { return specmap.pack(shape, read, write) }
  specmap.pack_with_bands(shape, bands, read, write)
}

test "a scan that changes in any pass is refused, with or without kept bands" {
  bands = [KeptBand { name: "peak", low_ev: 20.0, high_ev: 100.0 }]
  expect_refused(scans.striped(8, 2, 50.0), bands[..each(0, 1)], each(1..=9), (edit counts) => {
    counts[9] += 1
  })
}

test "a scan that changes while its particles are being told from its ground is refused" {
  var cube = scans.striped(8, 1, 50.0)
  cube.add_speck(0, 45, 40)
  expect_refused(cube, [], each(1..=3), (edit counts) => { counts[45] = 60_000 })
}

test "a dark scan that turns blinding in any pass is refused" {
  cube = Cube.of(Shape { width: 4100, height: 1, channels: 3 }, (pixel, channel) => {
    if pixel % 256 == 0 and channel == 0 { 1 } else { 0 }
  })

  expect_refused(cube, [], each(1..=9), (edit counts) => counts[1..].fill(65_535))
}
