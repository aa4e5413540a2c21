// The last pass, which writes the file.

part proofs/writing

import crc
import ./contents { Contents, head_bytes, tile_bytes }
import ./fitting { TileFit }
import ./format
import ./mixture { Model }
import ./passes { Scan }
import ./raw { Raw }

// What was written.
pub data Summary { bytes: Int, basis_spectra: Int, exceptions: Int }

pub data Written {
  summary: Summary,

  // All that `write` was given, what that stands for, and the model that it was fitted with.
  file: ProofOnly<List<u8>>,
  contents: ProofOnly<Contents>,
  model: ProofOnly<Model>,
}

pub fn write_file<E>(
  edit scan: Scan,
  read: fn(Size, edit [u16]) fails E,
  write: fn([u8]) fails E,
  totals: [Int],
  model: Model,
) -> Written {
  require model.channels() == scan.shape.channels
  claim scan.follows(old scan)
  claim if succeeds {
    result.summary.bytes == result.file.size and identical(result.model, model)
  }

  claim if succeeds and scan.is_steady {
    result.file == result.contents.file()
      and result.file.size == file_size(scan.raw(), totals, model)
  }

  claim if succeeds
      and scan.is_steady
      and scan.raw().has_totals(totals)
      and model.bands.is_for(scan.shape) {
    result.contents.is_faithful()
      and identical(result.contents.scan, scan.raw())
      and identical(result.contents.basis, model.basis)
      and identical(result.contents.bands, model.bands)
      and result.contents.totals == totals
  }

  var out = Output {}, exceptions = 0
  out.add(write, format.encode_head(scan.shape, totals, model.basis, model.bands))

  spec var held = Contents {
    scan: scan.raw(),
    totals,
    basis: model.basis,
    bands: model.bands,
    fits: [],
  }

  scan.rewind()
  while scan.has_more() {
    invariant if scan.is_steady {
      is_written(out.bytes, held, scan.raw(), totals, model, scan.tiles_done)
    }

    spec first = scan.tiles_done
    for i, tile in pack_batch(edit scan, read, model) {
      invariant if scan.is_steady {
        is_written(out.bytes, held, scan.raw(), totals, model, first + i)
      }

      proof if scan.is_steady {
        one_more_is_written(out.bytes, held, scan.raw(), totals, model, first + i, tile)
      }

      out.add(write, tile.bytes)
      exceptions += tile.exceptions
      spec held.fits += [tile.fit]
    }
  }

  proof if scan.is_steady { all_are_written(out.bytes, held, scan.raw(), totals, model) }

  // This has to follow the pass, so that what's written for a scan that changed can't be opened.
  tail = out.checksum.le_bytes()
  out.add(write, tail)
  summary = Summary { bytes: out.size, basis_spectra: model.basis.size, exceptions }
  Written { summary, file: out.bytes, contents: proof_only(held), model: proof_only(model) }
}

// What `write` has been given so far. The proofs only see what goes through `add`.
type Output { size: Int = 0, checksum: u32 = 0, bytes: ProofOnly<List<u8>> = proof_only([]) }
  claim @size == @bytes.size and @checksum == crc.crc32_of(0, @bytes)

fn Output.add<E>(edit self, write: fn([u8]) fails E, piece: [u8]) fails E {
  claim if succeeds { @bytes == old @bytes + piece }

  write(piece)
  @checksum = crc.crc32(@checksum, piece)
  @size += piece.size
  @bytes = proof_only(@bytes + piece)
}

data PackedTile { bytes: List<u8>, exceptions: Size, fit: ProofOnly<TileFit> }

spec fn PackedTile.is_for(self, counts: [u16], model: Model) -> Bool {
  opaque

  @bytes == tile_bytes(counts, model.channels(), @fit, model.basis.size, model.bands.pieces)
    and @bytes.size == tile_size(counts, model)
    and @fit.weights.size * model.channels() == counts.size
    and @fit.is_in_order()
    and @fit.accounts_for(counts, model.basis, model.bands.pieces, model.channels())
}

fn pack_batch<E>(
  edit scan: Scan,
  read: fn(Size, edit [u16]) fails E,
  model: Model,
) -> List<PackedTile> {
  spec first = (old scan).tiles_done

  claim scan.follows(old scan)
  claim if succeeds { scan.tiles_done == first + result.size }
  claim if succeeds and scan.is_steady {
    every i, tile in result { tile.is_for(scan.raw().tile(first + i), model) }
  }

  tiles = scan.next_batch(read, (_, counts) => pack_tile(counts, model))

  // Each result is `pack_tile`'s for its own tile of the scan, so that function's claim applies.
  prove if scan.is_steady {
    every i in 0..tiles.size { pack_tile(scan.raw().tile(first + i), model) returns _ }
  }

  prove if scan.is_steady {
    every i, tile in tiles {
      identical(tile, pack_tile(scan.raw().tile(first + i), model))
    }
  }

  tiles
}

fn pack_tile(counts: [u16], model: Model) -> PackedTile {
  claim result.is_for(counts, model)

  fit = fitting.fit_tile(counts, model)
  bytes = format.encode_tile(counts, model.channels(), fit, model.basis.size, model.bands.pieces)
  PackedTile { bytes, exceptions: fit.exceptions.size, fit: proof_only(fit) }
}

// Returns the size of what `pack_tile` would write, much faster.
pub fn measure_tile(counts: [u16], model: Model) -> Size {
  claim result == tile_size(counts, model)

  fit = fitting.fit_tile(counts, model)
  format.tile_size(counts, model.channels(), fit, model.basis.size, model.bands.pieces)
}

// The size of the file that's written for a scan with a given model. A tile that can't be fitted
// without a panic counts as empty.
pub spec fn file_size(scan: Raw, totals: [Int], model: Model) -> Int {
  size_up_to(scan, totals, model, scan.shape.tiles())
}

// The same, counting only the first few tiles.
pub spec fn size_up_to(scan: Raw, totals: [Int], model: Model, tiles: Int) -> Int {
  if tiles <= 0 {
    return head_bytes(scan.shape, totals, model.basis, model.bands).size + 4
  }

  size_up_to(scan, totals, model, tiles - 1) + tile_size(scan.tile(tiles - 1), model)
}

pub spec fn tile_size(counts: [u16], model: Model) -> Int {
  opaque

  claim result >= 0

  if fitting.fit_tile(counts, model) returns fit {
    return tile_bytes(counts, model.channels(), fit, model.basis.size, model.bands.pieces).size
  }

  0
}
