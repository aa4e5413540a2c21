// The spec's rules, as seen by someone who opens a packed file. `pack_scan` claims that what it
// writes is `held.file()`, for contents that are faithful to the scan. These take it from there.

import ./specmap { Point }
import ./src/contents { Contents }
import ./src/maps
import ./src/noise

// The file has the scan's shape and its exact sum spectrum. `open` claims not to refuse it.
pub proof fn sum_comes_back(file: List<u8>, held: Contents) {
  require held.is_faithful(), file == held.file()
  claim if specmap.open(file) returns scan {
    identical(scan.shape, held.scan.shape) and held.scan.has_totals(scan.sum_spectrum)
  }
}

// A pixel comes back with its exact counts, and is listed as an exception, unless those counts pass
// the noise test against the estimate that comes back in their place.
pub proof fn pixel_comes_back(file: List<u8>, held: Contents, x: Int, y: Int) {
  spec shape = held.scan.shape
  spec raw_counts = held.scan.spectrum(y * shape.width + x)

  require held.is_faithful(), file == held.file(), 0 <= x < shape.width, 0 <= y < shape.height

  claim if specmap.open(file) returns scan and scan.spectrum(x, y) returns spectrum {
    is_listed = scan.exceptions().has(Point { x, y })
    match spectrum {
      :exact(counts) => is_listed and counts == raw_counts
      :estimated(estimate) =>
        not is_listed and noise.is_noise(noise.as_floats(raw_counts), estimate)
    }
  }
}

// Whatever bands are kept, a pixel that fails the noise test against its mixture alone is listed.
pub proof fn no_band_hides_a_speck(file: List<u8>, held: Contents, x: Int, y: Int) {
  spec shape = held.scan.shape
  spec pixel = y * shape.width + x

  require held.is_faithful(), file == held.file(), 0 <= x < shape.width, 0 <= y < shape.height

  claim if specmap.open(file) returns scan and scan.mixture_at(pixel) returns mixed {
    scan.exceptions().has(Point { x, y })
      or noise.is_noise(noise.as_floats(held.scan.spectrum(pixel)), mixed)
  }
}

// On any map, an exception shows the sum of its raw counts in the band.
pub proof fn exception_is_on_every_map(
  file: List<u8>,
  held: Contents,
  x: Int,
  y: Int,
  first: Int,
  end: Int,
) {
  spec shape = held.scan.shape

  require held.is_faithful(), file == held.file(), 0 <= x < shape.width, 0 <= y < shape.height
  require 0 <= first < end <= shape.channels

  claim if specmap.open(file) returns scan and scan.channel_map(first, end) returns map {
    if scan.exceptions().has(Point { x, y }) {
      maps.shows_band(map.at(x, y), held.scan.spectrum(y * shape.width + x), first, end)
    }
  }
}

// It still does once the map is averaged.
pub proof fn exception_survives_averaging(
  file: List<u8>,
  held: Contents,
  x: Int,
  y: Int,
  first: Int,
  end: Int,
  radius: Int,
) {
  spec shape = held.scan.shape

  require held.is_faithful(), file == held.file(), 0 <= x < shape.width, 0 <= y < shape.height
  require 0 <= first < end <= shape.channels

  claim if specmap.open(file) returns scan
      and scan.channel_map(first, end) returns map
      and map.averaged(radius) returns averaged {
    if scan.exceptions().has(Point { x, y }) {
      maps.shows_band(averaged.at(x, y), held.scan.spectrum(y * shape.width + x), first, end)
    }
  }
}

// On a map that says it's exact, every pixel shows the sum of its raw counts in the band.
pub proof fn exact_map_is_raw(
  file: List<u8>,
  held: Contents,
  x: Int,
  y: Int,
  first: Int,
  end: Int,
) {
  spec shape = held.scan.shape

  require held.is_faithful(), file == held.file(), 0 <= x < shape.width, 0 <= y < shape.height
  require 0 <= first < end <= shape.channels

  claim if specmap.open(file) returns scan and scan.channel_map(first, end) returns map {
    if map.is_exact {
      maps.shows_band(map.at(x, y), held.scan.spectrum(y * shape.width + x), first, end)
    }
  }
}

// A kept band's map is exact when it's asked for by its energies too. `kept_map` claims that by
// name.
pub proof fn kept_band_is_exact(file: List<u8>, held: Contents, i: Int) {
  require held.is_faithful(), file == held.file(), 0 <= i < held.bands.named.size

  claim if specmap.open(file) returns scan
      and scan.band_map(held.bands.named[i].low_ev, held.bands.named[i].high_ev) returns map {
    map.is_exact
  }
}
