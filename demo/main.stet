// A program that uses the package on files. A raw scan is little-endian 16-bit counts, with one
// pixel's spectrum after another's, row by row.

import cli
import error
import io
import parallel
import ../specmap { BandMap, Channels, KeptBand, Packed, Shape, Side }
import ./specimen { Specimen }

// Packs X-ray spectrum maps, and draws them.
type Command =
  | simulate(raw: cli.File, Simulation)  // write a raw scan of a cracked part
  | pack(raw: cli.File, packed: cli.File, Packing)  // pack a raw scan
  | draw(packed: cli.File, low_ev: F64, high_ev: F64, pgm: cli.File, Drawing)  // draw a band's map
  | draw_kept(packed: cli.File, name: Text, pgm: cli.File, Drawing)  // draw a kept band's map

data Simulation {
  side: Side = 256,     // pixels across and down
  counts: Dose = 2000,  // counts in an average pixel
}

// More than this could overflow a channel.
type Dose = Int where 1 <= it <= 300_000

data Packing {
  width: Side = 256,
  height: Side = 256,
  channels: Channels = 2048,  // each 10 eV wide, from 0 eV
  keep: List<Keep>,           // a band to keep exactly, as NAME:LOW_EV:HIGH_EV
}

data Drawing {
  radius: Int?,  // average the map over this many pixels each way, from 1 to 32
}

type Keep { band: KeptBand }

Keep is Shown {
  fn text(self) -> Text { "{@band.name}:{@band.low_ev}:{@band.high_ev}" }
}

// A name may have colons of its own.
Keep is FromText {
  misfit = "must be NAME:LOW_EV:HIGH_EV"

  fn read(text: Str) -> Keep? {
    (rest, high) = text.cut_last(':')
    (name, low) = rest.cut_last(':')
    Keep { band: KeptBand { name, low_ev: try low?.to_float(), high_ev: try high?.to_float() } }
  }
}

Command is cli.Cli

fn main() -> u8 {
  command = cli.read<Command>("demo") catch e { return cli.report(e) }
  match command {
    :simulate(raw, options) => simulate(raw.path(), options)
    :pack(raw, packed, options) => {
      shape = Shape { width: options.width, height: options.height, channels: options.channels }
      pack(raw.path(), packed.path(), shape, options.keep.map(keep => keep.band))
    }
    :draw(packed, low_ev, high_ev, pgm, options) => {
      scan = specmap.open(io.read(packed.path()))
      draw(scan, scan.band_map(low_ev, high_ev), pgm.path(), options)
    }
    :draw_kept(packed, name, pgm, options) => {
      scan = specmap.open(io.read(packed.path()))
      draw(scan, scan.kept_map(name), pgm.path(), options)
    }
  }

  0
}

fn simulate(raw: Path, options: Simulation) {
  shape = Shape { width: options.side, height: options.side, channels: 2048 }
  part = Specimen.new(shape, F64(options.counts))
  io.save_with(raw, durable: false, add => {
    for y in 0..shape.height {
      add(parallel.filled_by(shape.width, x => part.record(y * shape.width + x)).flatten())
    }
  })

  Console.print("hid a speck of chlorine at ({part.speck().x}, {part.speck().y})")
}

fn pack(raw: Path, packed: Path, shape: Shape, bands: [KeptBand]) {
  source = io.open(raw)
  size = source.size()
  if size != 2 * shape.pixels() * shape.channels {
    fail error.other("the raw scan's size doesn't match its width, height and channels")
  }

  var bytes = List.filled(256 << 10, u8(0))
  io.save_with(packed, add => {
    summary = specmap.pack_with_bands(
      shape,
      bands,
      (first_pixel, edit counts) => read_counts(
        source,
        first_pixel * shape.channels,
        edit bytes,
        edit counts,
      ),
      piece => add(piece),
    )

    Console.print("packed {size} bytes into {summary.bytes}")
    Console.print("basis spectra: {summary.basis_spectra}, exceptions: {summary.exceptions}")
  })
}

// Fills `counts` from the file, starting at count number `first`. `bytes` is scratch space.
fn read_counts(source: io.File, first: Int, edit bytes: [u8], edit counts: [u16]) {
  // A piece at a time, so that the bytes are still in the cache when they're converted.
  for at in 0..counts.size by bytes.size / 2 {
    piece = min(bytes.size / 2, counts.size - at)
    if source.read_at(2 * (first + at), edit bytes[..2 * piece]) < 2 * piece {
      fail source.error(:changed)
    }

    to_counts(bytes[..2 * piece], edit counts[at..at + piece])
  }
}

simd fn to_counts(bytes: [u8], edit counts: [u16]) {
  require bytes.size == 2 * counts.size

  for i in 0..counts.size { counts[i] = bytes.load_le16(2 * i) }
}

fn draw(scan: Packed, band: BandMap, pgm: Path, options: Drawing) {
  map = if options.radius is some(radius) { band.averaged(radius) } else { band }
  io.save(pgm, map.to_pgm())
  Console.print(if map.is_exact { "this map is exact" } else { "this map is estimated" })

  for point in scan.exceptions() {
    Console.print(
      "({point.x}, {point.y}) was kept exactly: {map.at(point.x, point.y)} counts in this band"
    )
  }
}
