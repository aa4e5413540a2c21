// Draws a band's map straight from the packed form. A mixture's band is the same mixture of its
// basis spectra's bands, so a pixel costs a few multiplications however wide the band is.

import parallel
import ./contents { Contents }
import ./format { Checked }
import ./mixture { BasisSpectrum }
import ./shape { Side, tile_pixels }

// Each pixel's counts in one band, row by row. An exception's are exact. The others are estimates,
// and can be slightly negative where there's no signal, which keeps an area's average unbiased.
pub type BandMap {
  pub readonly width: Side,
  pub readonly height: Side,
  pub readonly counts: List<F64>,
} where counts.size == width * height

// Whether each exception shows the sum of its raw counts in the band.
pub spec fn shows_exceptions(
  map: BandMap,
  file: Checked,
  held: Contents,
  first: Int,
  end: Int,
) -> Bool {
  every kept in file.layout.exceptions {
    0 <= kept.pixel < map.counts.size
      and shows_band(map.counts[kept.pixel], held.scan.spectrum(kept.pixel), first, end)
  }
}

pub spec fn shows_band(value: F64, spectrum: [u16], first: Int, end: Int) -> Bool {
  if not (0 <= first <= end <= spectrum.size) { return false }
  total = spectrum[first..end].sum(count => Int(count))
  0 <= total <= Int.max_value() and identical(value, F64(total))
}

// The band is from channel `first` up to, but not including, `end`.
pub fn draw(file: Checked, basis: [BasisSpectrum], first: Size, end: Size) -> BandMap {
  claim result.width == file.layout.shape.width and result.height == file.layout.shape.height
  claim every held: Contents {
    if file.holds(held) { shows_exceptions(result, file, held, first, end) }
  }

  shape = file.layout.shape
  bands = basis.map(spectrum => spectrum[first..end].sum(value => F64(value)))
  var counts = List.filled(shape.pixels(), 0.0)
  counts.parallel_chunks(tile_pixels, (start, edit tile) => {
    for i, weights in file.weights(start / tile_pixels) {
      for place, weight in weights { tile[place] += F64(weight) * bands[i] }
    }
  })

  exceptions = file.layout.exceptions
  exact = parallel.map(exceptions, kept => exact_band(file, kept, first, end))
  for i, kept in exceptions {
    invariant every j in 0..i { identical(counts[exceptions[j].pixel], exact[j]) }

    counts[kept.pixel] = exact[i]
  }

  BandMap { width: shape.width, height: shape.height, counts }
}

fn exact_band(file: Checked, kept: format.Exception, first: Size, end: Size) -> F64 {
  claim every held: Contents {
    if file.holds(held) and file.layout.exceptions.has(kept) {
      shows_band(result, held.scan.spectrum(kept.pixel), first, end)
    }
  }

  F64(file.counts(kept)[first..end].sum(count => Int(count)))
}

pub fn BandMap.at(self, x: Int, y: Int) -> F64 {
  require 0 <= x < @width, 0 <= y < @height

  @counts[y * @width + x]
}

// Returns the map as a gray picture in the binary PGM format, with its highest count as white.
// Brightness follows a count's square root, so a bright speck doesn't black out all that's around
// it.
pub fn BandMap.to_pgm(self) -> List<u8> {
  // A map with no whole count in it stays dark, or rounding errors would be stretched to white.
  var highest = 1.0
  for count in @counts { highest = max(highest, count) }

  shades = @counts.map(count => {
    u8((255.0 * (max(count, 0.0) / highest).sqrt()).round().to_int_clamped(0, 255))
  })

  concat(["P5\n{@width} {@height}\n255\n", shades])
}
