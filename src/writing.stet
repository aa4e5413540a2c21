// The last pass, which writes the file.

import crc
import ./fitting
import ./format
import ./mixture { Model }
import ./passes { Scan }

// What was written.
pub data Summary { bytes: Int, basis_spectra: Int, exceptions: Int }

pub fn write_file<E>(
  edit scan: Scan,
  read: fn(Size, edit [u16]) fails E,
  write: fn([u8]) fails E,
  totals: [Int],
  model: Model,
) -> Summary {
  head = format.encode_head(scan.shape, totals, model.basis)
  write(head)

  var checksum = crc.crc32(0, head), size = head.size, exceptions = 0
  scan.pass(
    read,
    (_, counts) => pack_tile(counts, model),
    (take tile) => {
      write(tile.bytes)
      checksum = crc.crc32(checksum, tile.bytes)
      size += tile.bytes.size
      exceptions += tile.exceptions
    },
  )

  // This has to follow the pass, so that what's written for a scan that changed can't be opened.
  tail = checksum.le_bytes()
  write(tail)
  Summary { bytes: size + tail.size, basis_spectra: model.basis.size, exceptions }
}

data PackedTile { bytes: List<u8>, exceptions: Size }

fn pack_tile(counts: [u16], model: Model) -> PackedTile {
  fit = fitting.fit_tile(counts, model)
  bytes = format.encode_tile(counts, fit, model.basis.size)
  PackedTile { bytes, exceptions: fit.exceptions.size }
}
