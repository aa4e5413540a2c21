// Packs a scan that's made up as it's read, and throws the file away, so that all the memory which
// this takes is the package's. test/memory.py measures it.

import cli
import ../specmap { Channels, Shape, Side }

data Options {
  rows: Side = 1,             // each of 256 pixels
  channels: Channels = 2048,  // in each pixel
  materials: u8 = 0,          // with none, every count is random
}

Options is cli.Cli

fn main() -> u8 {
  options = cli.read<Options>("streamed_scan") catch e { return cli.report(e) }
  shape = Shape { width: 256, height: options.rows, channels: options.channels }
  summary = specmap.pack(shape, (first, edit counts) => fill(options, first, edit counts), _ => {})
  Console.print("{summary.basis_spectra} {summary.exceptions} {summary.bytes}")
  0
}

// A material is a run of bright channels, and one of its pixels in nine has a speck.
fn fill(options: Options, first_pixel: Int, edit counts: [u16]) {
  channels = options.channels
  counts.fill(0)
  for place in 0..counts.size / channels {
    pixel = first_pixel + place
    edit spectrum = counts[place * channels..][..channels]
    if options.materials == 0 {
      scramble(pixel, edit spectrum)
    } else {
      run = channels / options.materials
      spectrum[pixel / 7 % options.materials * run..][..run].fill(200)
      if pixel % 9 == 0 { spectrum[pixel / 9 * 37 % channels] += 300 }
    }
  }
}

// Every channel gets 16 random bits, which is the most that an exception can take to store.
simd fn scramble(pixel: Int, edit spectrum: [u16]) {
  start = u32.wrap(pixel * spectrum.size)
  for channel in 0..spectrum.size {
    mixed = (start +% u32.wrap(channel)) *% 0x9e37_79b1
    spectrum[channel] = u16.wrap(((mixed ^ (mixed >> 15)) *% 0x85eb_ca6b) >> 16)
  }
}
