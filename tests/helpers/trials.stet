// Compares the maps of a scan's clean pixels with their raw counts, for the programs in
// real_sizes/.

import ../../specmap { Packed }
import ./checks
import ./cubes { Cube }
import ./read_back

// The channels from `first` up to, but not including, `end`.
pub data Band { name: Text, first: Int, end: Int }

pub const iron = Band { name: "iron", first: 630, end: 650 }
pub const chlorine = Band { name: "chlorine", first: 255, end: 270 }
pub const aluminum = Band { name: "aluminum", first: 145, end: 155 }

// Returns how much of a count falls in one channel, if it's spread evenly over the band.
pub fn Band.share_in(self, channel: Int) -> F64 {
  if @first <= channel < @end { 1.0 / F64(@end - @first) } else { 0.0 }
}

// The clean pixels are those of the part that have no particle.
pub type Trial { name: Text, cube: Cube, is_clean: List<Bool>, pub readonly scan: Packed }

pub fn Trial.new(name: Str, take cube: Cube, is_clean: fn(Int) -> Bool) -> Trial {
  scan = cube.packed()
  Console.print("{name}: {scan.basis.size} basis spectra, {scan.exceptions().size} exceptions")
  for point in scan.exceptions() {
    raw = cube.spectrum(point.y * cube.shape.width + point.x)
    checks.check(scan.spectrum(point.x, point.y) == :exact(copy raw), "{point} has its raw counts")
  }

  Trial { name, is_clean: List.filled_by(cube.shape.pixels(), is_clean), cube, scan }
}

// The same scan, with only these of its clean pixels.
pub fn Trial.within(self, is_inside: fn(Int) -> Bool) -> Trial {
  Trial { ..self, is_clean: List.filled_by(@is_clean.size, i => @is_clean[i] and is_inside(i)) }
}

pub fn Trial.check(self, holds: Bool, rule: Str) { checks.check(holds, "{rule} ({@name})") }

// The clean pixels have to add up to their raw count, to within a share of it or some counts.
pub fn Trial.check_map(self, band: Band, share: F64 = 0.0, counts: F64 = 0.0) {
  map = @scan.channel_map(band.first, band.end)
  clean = @cube.pixels_where(pixel => @is_clean[pixel])
  held = clean.sum(pixel => @cube.count_in(pixel, band.first, band.end))
  shown = clean.sum(pixel => map.counts[pixel])

  Console.print("  {band.name}: {shown.round()} for {held}")
  @check((shown - held).abs() <= share * held + counts, "clean pixels show their own {band.name}")
}

pub fn Trial.listed_clean(self) -> Int { read_back.listed(@scan).count(pixel => @is_clean[pixel]) }

pub fn Trial.listed_particles(self) -> Int { @scan.exceptions().size - @listed_clean() }
