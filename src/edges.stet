// Which channels lie between a band's two energies, and how that goes with the file's version.
//
// A band has the channels that are centered from its low edge up to, but not including, its high
// one. Floats can put a center just under the edge that was meant to be on it, so an edge is
// *snapped* to any center within a millionth of a channel's width.
//
// A file stores its kept bands as energies, so its version says how a reader gets their channels
// back. Version 2 doesn't snap them, and version 3 does. Packing always snaps, and then writes the
// oldest version that gives those same channels, so that older readers can open most new files.

import ./shape { Shape, Span }

const snap_distance = 1e-6

// It has the channels that are centered from `low_ev` up to, but not including, `high_ev`.
pub data KeptBand { name: Text, low_ev: F64, high_ev: F64 }

pub table Version | number: u8 {
  no_bands        | 1
  unsnapped_bands | 2
  snapped_bands   | 3
}

pub fn Version.of(number: u8) -> Version? {
  match number {
    1 => :no_bands
    2 => :unsnapped_bands
    3 => :snapped_bands
    else => none
  }
}

// Returns the version that a new file gets, if it keeps these bands.
pub fn version_for(shape: Shape, named: [KeptBand]) -> Version {
  claim (result is :no_bands) == named.is_empty()
  claim every band in named {
    span_of(shape, band.low_ev, band.high_ev, result)
      == span_of(shape, band.low_ev, band.high_ev, :snapped_bands)
  }

  if named.is_empty() { return :no_bands }

  needs_snapping = named.any(band => {
    span_of(shape, band.low_ev, band.high_ev, :unsnapped_bands)
      != span_of(shape, band.low_ev, band.high_ev, :snapped_bands)
  })

  if needs_snapping { :snapped_bands } else { :unsnapped_bands }
}

// Returns the channels of a band that a file of this version keeps, or none if there aren't any.
pub fn span_of(shape: Shape, low_ev: F64, high_ev: F64, version: Version) -> Span? {
  claim if result is some(span) { span.first < span.end <= shape.channels }
  claim if low_ev.is_nan() or high_ev.is_nan() { result is none }

  if low_ev.is_nan() or high_ev.is_nan() { return none }

  slack = if version is :unsnapped_bands { 0.0 } else { snap_distance * shape.ev_per_channel }
  energies = List.filled_by(shape.channels, channel => shape.energy_of(channel))
  first = energies.count(energy => energy < low_ev - slack)
  end = energies.count(energy => energy < high_ev - slack)
  if first >= end { none } else { Span { first, end } }
}

// Returns the channels of a map that's drawn from a file with these kept bands. Its edges are
// snapped, unless both are kept bands' edges. Then it goes by the file's version, as those bands
// do, so that it's exact in any file.
pub fn span_of_map(
  shape: Shape,
  low_ev: F64,
  high_ev: F64,
  named: [KeptBand],
  version: Version,
) -> Span? {
  are_kept = has_edge_at(named, low_ev) and has_edge_at(named, high_ev)
  span_of(shape, low_ev, high_ev, if are_kept { version } else { :snapped_bands })
}

fn has_edge_at(named: [KeptBand], ev: F64) -> Bool {
  named.any(band => band.low_ev == ev or band.high_ev == ev)
}
