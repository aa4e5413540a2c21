// The spec's rules, as seen by someone who opens a packed file. `pack_scan` claims that what it
// writes is `held.file()`, for contents that are faithful to the scan. These take it from there.

import ./specmap { Point }
import ./src/contents { Contents }
import ./src/maps
import ./src/noise

// The file has the scan's shape and its exact sum spectrum. `open` claims not to refuse it.
pub proof fn sum_comes_back(file: List<u8>, held: Contents) {
  require held.is_faithful(), file == held.file()
  claim if specmap.open(file) returns scan {
    identical(scan.shape, held.scan.shape) and held.scan.has_totals(scan.sum_spectrum)
  }
}

// A pixel comes back with its exact counts, and is listed as an exception, unless those counts pass
// the noise test against the estimate that comes back in their place.
pub proof fn pixel_comes_back(file: List<u8>, held: Contents, x: Int, y: Int) {
  spec shape = held.scan.shape
  spec raw_counts = held.scan.spectrum(y * shape.width + x)

  require held.is_faithful(), file == held.file(), 0 <= x < shape.width, 0 <= y < shape.height

  claim if specmap.open(file) returns scan and scan.spectrum(x, y) returns spectrum {
    is_listed = scan.exceptions().has(Point { x, y })
    match spectrum {
      :exact(counts) => is_listed and counts == raw_counts
      :estimated(estimate) =>
        not is_listed and noise.is_noise(noise.as_floats(raw_counts), estimate)
    }
  }
}

// On any map, an exception shows the sum of its raw counts in the band.
pub proof fn exception_is_on_every_map(
  file: List<u8>,
  held: Contents,
  x: Int,
  y: Int,
  first: Int,
  end: Int,
) {
  spec shape = held.scan.shape

  require held.is_faithful(), file == held.file(), 0 <= x < shape.width, 0 <= y < shape.height
  require 0 <= first < end <= shape.channels

  claim if specmap.open(file) returns scan and scan.channel_map(first, end) returns map {
    if scan.exceptions().has(Point { x, y }) {
      maps.shows_band(map.at(x, y), held.scan.spectrum(y * shape.width + x), first, end)
    }
  }
}
