// Finds the axes that describe each layer of a scan, from its kinds' mean spectra.

import math
import ./kinds { Kind }
import ./layers { Layer }
import ./shape { max_spectra }
import ./vectors { Vector }

// A kind needs no more axes once its squared error is this small, in units of one pixel's noise.
const negligible_error = 2.0

// Its mean has noise of its own, which adds up to this much for each channel that has any counts,
// divided by its pixels.
const error_per_channel = 3.0

// Returns up to 16 vectors at right angles, in units of each channel's noise.
pub fn for_layers(all: [Layer], noise: Vector) -> List<Vector> {
  var found = List<Vector>()
  for layer in all { add_axes(edit found, layer, noise) }
  found
}

// Returns how many of these kinds are mixtures of the others, or 0 if 16 axes can't show that.
pub fn count_mixtures(layer: [Kind]) -> Int {
  if layer.is_empty() { return 0 }

  all = kinds.pooled(layer[0].totals.size, layer)
  var found = List<Vector>()
  add_axes(edit found, layer, all.totals.map(total => (F64(total + 1) / F64(all.pixels)).sqrt()))
  if found.size < max_spectra { layer.size - found.size } else { 0 }
}

// Adds axes until they describe all of these kinds, which takes fewer than one each if some are
// mixtures of others. The very first is added even if it's zero.
fn add_axes(edit found: List<Vector>, layer: [Kind], noise: Vector) {
  // The file may keep only one spectrum for dim kinds. Their sum keeps each element's total right.
  could_blend = kinds.spread(layer) <= 1.0
  for added in 0..min(layer.size, max_spectra - found.size) {
    if not found.is_empty() and layer.all(kind => is_described(kind, found, noise)) { return }

    axis = if added == 0 and could_blend {
      missed(kinds.pooled(noise.size, layer), found, noise)
    } else {
      most_missed(layer, found, noise)
    }

    found.push(axis)
    vectors.orthonormalize(edit found)
  }
}

// Returns the part of a kind's mean spectrum that lies outside the axes.
fn missed(kind: Kind, found: [Vector], noise: Vector) -> Vector {
  var rest = List.filled_by(noise.size, c => F64(kind.totals[c]) / F64(kind.pixels) / noise[c])
  for axis in found { vectors.add_multiple(edit rest, -math.dot(rest, axis), axis) }
  rest
}

// Returns what's missed of one kind, so that those which get no spectrum in the end leave nothing
// in the others'. It's the kind with the most error over all of its pixels.
fn most_missed(layer: [Kind], found: [Vector], noise: Vector) -> Vector {
  errors = layer.map(kind => missed(kind, found, noise).map(x => x * F64(kind.pixels)))
  errors.max_by(error => math.dot(error, error)) else panic("a layer has kinds")
}

// Twice a count's square root has a noise of about 1, however large the count is.
fn is_described(kind: Kind, found: [Vector], noise: Vector) -> Bool {
  var squared_error = 0.0
  for c, error in missed(kind, found, noise) {
    mean = F64(kind.totals[c]) / F64(kind.pixels)
    squared_error += (2.0 * mean.sqrt() - 2.0 * max(mean - error * noise[c], 0.0).sqrt()).powi(2)
  }

  channels = F64(kind.totals.count(total => total > 0))
  squared_error <= negligible_error + error_per_channel * channels / F64(kind.pixels)
}
