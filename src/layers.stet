// Puts a scan's kinds of pixel in layers, which get their basis spectra in turn.
//
// Power iteration mixes all that a scan holds into each of its axes. Particles then leave their
// element in the materials' spectra, and a dim pixel passes the noise test against any spectrum, so
// nothing shows that it's wrong. A layer's spectra owe nothing to any later layer, and the commoner
// kinds come first.

import ./census as censuses { Census, Outliers }
import ./kinds { Kind }
import ./shape { Shape, max_spectra }

// Kinds that may share their basis spectra, with the commonest first.
pub type Layer = List<Kind>

// Particles may cover a tenth of the part. This leaves room for its pixels to be miscounted.
const particles_one_in = 9

// With the pixels that only just fail against a ground, they may cover this much of the scan.
const failing_one_in = 5

// A kind this common could be particles, but it's still kept apart from any that are rarer.
const common_one_in = 20

// Nearly all of a kind's pixels pass the noise test if an average one's misfit is this small.
const faint_misfit = F32(0.75)

// A part is only told from stray counts if it has this many a pixel, and is this many times as
// bright.
const min_part_count = 4.0
const min_part_contrast = 3.0

// Kinds that lie this close to their average are one ground, or may at least share some spectra.
const max_ground_spread = F32(0.5)
const max_shared_spread = F32(4)

// Returns the layers that power iteration can't be trusted with. It finds all the other axes.
pub fn arrange(shape: Shape, census: Census) -> List<Layer> {
  surround = kinds.pooled(shape.channels, census.kinds.filter(kind => kind.is_nearly_empty()))

  // With more kinds than axes, power iteration would describe none of them.
  is_crowded = census.kinds.size >= max_spectra
  var part = Part.new(shape.pixels() - surround.pixels, census.kinds, is_crowded)
  (first, has_ground) = part.take_first_layer(surround, shape) else return []

  var layers: List<Layer> = [first]
  while part.has_material() { layers.push(part.take_layer(part.pixels)) }

  is_ground = has_ground and layers.size == 1
  last = layers[layers.size - 1]
  if not (is_crowded or is_ground or needs_own_axes(last, part.kinds, census.outliers)) {
    _ = layers.pop()
  }

  layers
}

// Power iteration may describe several kinds with fewer spectra than one each, so the last layer is
// left to it unless there are particles. It leaves out a lone speck well enough, but that's only
// worth relying on if the kinds are too bright for one spectrum and dim enough to share some.
fn needs_own_axes(layer: Layer, rarer: [Kind], outliers: Outliers) -> Bool {
  could_share = 1.0 < kinds.spread(layer) <= max_shared_spread
  layer.size == 1
    or rarer.any(kind => kind.is_clear_of(layer))
    or outliers is :several
    or (outliers is :one and not could_share)
}

// Also returns whether that layer is a ground.
fn Part.take_first_layer(edit self, take surround: Kind, shape: Shape) -> (Layer, Bool)? {
  // A small part can't be told from particles on a dim ground, so each gets a layer.
  if surround.pixels > 0 and @lies_on(surround, shape) {
    layer = @take_faint([surround])
    return (if is_stray(layer[0], layer[1..]) { copy layer[1..] } else { layer }, true)
  }

  has_ground = @lies_on(try @kinds.first(), shape)
  var layer = @take_layer(if has_ground { shape.pixels() } else { @pixels })
  if surround.pixels > 0 and not is_stray(surround, layer) { layer.push(surround) }
  (layer, has_ground or kinds.spread(layer) <= max_ground_spread)
}

// Whether nearly empty pixels hold only stray counts, which would dilute a layer's spectrum. They
// don't if they outweigh it, are almost as bright, or have its spectrum when they're added up.
fn is_stray(surround: Kind, layer: [Kind]) -> Bool {
  all = kinds.pooled(surround.totals.size, layer)
  all.strength > surround.strength
    and all.brightness() >= max(min_part_count, min_part_contrast * surround.brightness())
    and not Kind { ..surround, pixels: 1 }.passes_for(all)
}

// All of a scan but its nearly empty pixels.
type Part {
  pixels: Int,

  // The kinds that have no layer yet, with the commonest first.
  kinds: List<Kind>,

  // A kind with no more pixels than this is rare.
  rare_pixels: Int,
}

// The rare kinds are the last few, as long as they could all be particles. None is rare if there
// are too many kinds to have a basis spectrum each.
fn Part.new(pixels: Int, all: [Kind], is_crowded: Bool) -> Part {
  own = all.filter(kind => not kind.is_nearly_empty())
  var rare_pixels = 0, covered = 0
  for kind in reverse own {
    covered += kind.pixels
    if is_crowded or covered > pixels / particles_one_in or kind.pixels > pixels / common_one_in {
      break
    }

    rare_pixels = kind.pixels
  }

  Part { pixels, kinds: own, rare_pixels }
}

fn Part.is_common(self, kind: Kind) -> Bool { kind.pixels > @rare_pixels }

// Whether any kind that's left is common, or at least far commoner than the rarer ones together.
fn Part.has_material(self) -> Bool {
  for i, kind in @kinds {
    rarer = @kinds[i + 1..].sum(other => other.pixels)
    if @is_common(kind) or 0 < 2 * rarer < kind.pixels { return true }
  }

  false
}

// Whether all that fails against this kind could be particles on it. It's then the scan's ground.
fn Part.lies_on(self, ground: Kind, shape: Shape) -> Bool {
  passing = @kinds.sum(kind => if kind.passes_for(ground) { kind.pixels } else { 0 })
  clear = @kinds.sum(kind => if kind.misfit(ground) > kinds.clear_misfit { kind.pixels } else { 0 })
  @pixels - passing <= shape.pixels() / failing_one_in
    and clear <= shape.pixels() / particles_one_in
}

// Takes the commonest kind, and those that can't be particles on it, which is because they're too
// common in an area of this many pixels or don't stand clear of it. If even the commonest could be
// particles, it takes those that are at least half as common.
fn Part.take_layer(edit self, area: Int) -> Layer {
  most = @kinds[0].pixels
  limit = if most > area / particles_one_in { area / particles_one_in } else { most / 2 }
  var layer = Layer()
  for kind in replace(edit @kinds, []) {
    if kind.pixels > limit or (@is_common(kind) and not kind.is_clear_of(layer[..1])) {
      layer.push(kind)
    } else {
      @kinds.push(kind)
    }
  }

  @take_faint(layer)
}

// Adds each kind that passes the noise test against one of a layer's. A rare one gets no axis, and
// only adds its counts to that kind's. It stays out if many of its pixels would be listed.
fn Part.take_faint(edit self, take given: Layer) -> Layer {
  var layer = given, added = Layer()
  for kind in replace(edit @kinds, []) {
    match layer.find_where(other => kind.passes_for(other)) {
      some(_) if @is_common(kind) => added.push(kind)
      some(i) if kind.misfit(layer[i]) <= faint_misfit => layer[i].add(kind)
      else => @kinds.push(kind)
    }
  }

  layer + added
}
