// The last pass, which writes the file.

import crc
import ./contents { head_bytes, tile_bytes }
import ./fitting
import ./format
import ./mixture { Model }
import ./passes { Scan }
import ./raw { Raw }

// What was written.
pub data Summary { bytes: Int, basis_spectra: Int, exceptions: Int }

pub fn write_file<E>(
  edit scan: Scan,
  read: fn(Size, edit [u16]) fails E,
  write: fn([u8]) fails E,
  totals: [Int],
  model: Model,
) -> Summary {
  head = format.encode_head(scan.shape, totals, model.basis)
  write(head)

  var checksum = crc.crc32(0, head), size = head.size, exceptions = 0
  scan.pass(
    read,
    (_, counts) => pack_tile(counts, model),
    (take tile) => {
      write(tile.bytes)
      checksum = crc.crc32(checksum, tile.bytes)
      size += tile.bytes.size
      exceptions += tile.exceptions
    },
  )

  // This has to follow the pass, so that what's written for a scan that changed can't be opened.
  tail = checksum.le_bytes()
  write(tail)
  Summary { bytes: size + tail.size, basis_spectra: model.basis.size, exceptions }
}

data PackedTile { bytes: List<u8>, exceptions: Size }

fn pack_tile(counts: [u16], model: Model) -> PackedTile {
  fit = fitting.fit_tile(counts, model)
  bytes = format.encode_tile(counts, model.channels(), fit, model.basis.size)
  PackedTile { bytes, exceptions: fit.exceptions.size }
}

// Returns the size of what `pack_tile` would write, much faster.
pub fn measure_tile(counts: [u16], model: Model) -> Size {
  claim result == tile_size(counts, model)

  format.tile_size(counts, model.channels(), fitting.fit_tile(counts, model), model.basis.size)
}

// The size of the file that's written for a scan with a given model. A tile that can't be fitted
// without a panic counts as empty.
pub spec fn file_size(scan: Raw, totals: [Int], model: Model) -> Int {
  size_up_to(scan, totals, model, scan.shape.tiles())
}

// The same, counting only the first few tiles.
pub spec fn size_up_to(scan: Raw, totals: [Int], model: Model, tiles: Int) -> Int {
  if tiles <= 0 { return head_bytes(scan.shape, totals, model.basis).size + 4 }
  size_up_to(scan, totals, model, tiles - 1) + tile_size(scan.tile(tiles - 1), model)
}

pub spec fn tile_size(counts: [u16], model: Model) -> Int {
  opaque

  claim result >= 0

  if fitting.fit_tile(counts, model) returns fit {
    return tile_bytes(counts, model.channels(), fit, model.basis.size).size
  }

  0
}
