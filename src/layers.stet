// Puts a scan's kinds of pixel in layers, which get their basis spectra in turn.
//
// Power iteration mixes all that a scan holds into each of its axes. Particles then leave their
// element in the materials' spectra, and a dim pixel passes the noise test against any spectrum, so
// nothing shows that it's wrong. A layer's spectra owe nothing to any later layer, and the commoner
// kinds come first.
//
// The first layer is the scan's *ground*, if it has one. That's a kind on which all the rest could
// be particles. The *surround* is the scan's nearly empty pixels, and the *part* is all the others.

import ./census as censuses { Census, Outliers }
import ./kinds { Kind }
import ./shape { Shape, max_spectra }

// Kinds that may share their basis spectra, with the commonest first.
pub type Layer = List<Kind>

// Particles may cover a tenth of the part. This leaves room for its pixels to be miscounted.
const particles_one_in = 9

// With the pixels that only just fail against a ground, they may cover this much of the scan.
const failing_one_in = 5

// A kind this common could be particles, but it's still kept apart from any that are rarer.
const common_one_in = 20

// Nearly all of a kind's pixels pass the noise test if an average one's misfit is this small.
const faint_misfit = F32(0.75)

// A part is only told from stray counts if it has this many a pixel, and is this many times as
// bright.
const min_part_count = 4.0
const min_part_contrast = 3.0

// Kinds that lie this close to their average are one ground, or may at least share some spectra.
const max_ground_spread = F32(0.5)
const max_shared_spread = F32(4)

// Returns the layers that power iteration can't be trusted with. It finds all the other axes.
pub fn arrange(shape: Shape, census: Census) -> List<Layer> {
  var part = Part.new(shape, census), layers = List<Layer>()
  if part.take_first_layer() is some(first) { layers.push(first) }
  while part.has_material() {
    layer = part.take_layer(part.pixels)
    if part.needs_own_axes(layer) { layers.push(layer) }
  }

  layers
}

type Part {
  pixels: Int,

  // The kinds that have no layer yet, with the commonest first.
  kinds: List<Kind>,

  // A kind with no more pixels than this is rare.
  rare_pixels: Int,
  outliers: Outliers,

  // Whether the scan has too many kinds for power iteration, which would describe none of them.
  is_crowded: Bool,

  surround: Kind,
}

fn Part.new(shape: Shape, census: Census) -> Part {
  surround = kinds.pooled(shape.channels, census.kinds.filter(kind => kind.is_nearly_empty()))
  own = census.kinds.filter(kind => not kind.is_nearly_empty())
  pixels = shape.pixels() - surround.pixels
  is_crowded = census.kinds.size >= max_spectra

  // None is rare if there are too many kinds to have a basis spectrum each.
  rare_pixels = if is_crowded { 0 } else { largest_rare_kind(own, pixels) }
  Part { pixels, kinds: own, rare_pixels, outliers: census.outliers, is_crowded, surround }
}

// The rare kinds are a part's last few, as long as they could all be particles. Returns how many
// pixels the largest has, or 0 if there's none.
fn largest_rare_kind(own: [Kind], part_pixels: Int) -> Int {
  var largest = 0, covered = 0
  for kind in reverse own {
    covered += kind.pixels
    if covered > part_pixels / particles_one_in or kind.pixels > part_pixels / common_one_in {
      break
    }

    largest = kind.pixels
  }

  largest
}

fn Part.scan_pixels(self) -> Int { @pixels + @surround.pixels }

// Returns none if there's no kind, or if the first layer is left to power iteration. A ground never
// is.
fn Part.take_first_layer(edit self) -> Layer? {
  // A small part can't be told from particles on a dim ground, so its surround is the ground.
  if @surround.pixels > 0 and @lies_on(@surround) {
    layer = @take_faint([@surround])
    return if is_stray(layer[0], layer[1..]) { copy layer[1..] } else { layer }
  }

  if @lies_on(try @kinds.first()) { return @take_layer_with_surround(@scan_pixels()) }

  // No one kind is the ground, but several that are close together may be.
  layer = @take_layer_with_surround(@pixels)
  if kinds.spread(layer) <= max_ground_spread or @needs_own_axes(layer) { layer } else { none }
}

fn Part.take_layer_with_surround(edit self, area: Int) -> Layer {
  var layer = @take_layer(area)
  if @surround.pixels > 0 and not is_stray(@surround, layer) { layer.push(@surround) }
  layer
}

// Power iteration may describe several kinds with fewer spectra than one each. So the layer that
// was just taken is left to it, unless there's something to keep out of that layer's spectra. Only
// the last layer can be left, since the next one is such a thing.
fn Part.needs_own_axes(self, layer: Layer) -> Bool {
  if layer.size == 1 or @is_crowded or @has_material() { return true }
  if @kinds.any(kind => kind.is_clear_of(layer)) { return true }

  match @outliers {
    :zero => false
    // Power iteration leaves out one odd pixel well enough. That's only worth relying on if the
    // kinds are too bright for one spectrum, and dim enough to share some.
    :one => not (1.0 < kinds.spread(layer) <= max_shared_spread)
    :several => true
  }
}

// Whether nearly empty pixels hold only stray counts, which would dilute a layer's spectrum. They
// don't if they outweigh it, are almost as bright, or have its spectrum when they're added up.
fn is_stray(surround: Kind, layer: [Kind]) -> Bool {
  all = kinds.pooled(surround.totals.size, layer)
  all.strength > surround.strength
    and all.brightness() >= max(min_part_count, min_part_contrast * surround.brightness())
    and not Kind { ..surround, pixels: 1 }.passes_for(all)
}

fn Part.is_common(self, kind: Kind) -> Bool { kind.pixels > @rare_pixels }

// Whether any kind that's left is common, or at least far commoner than the rarer ones together.
fn Part.has_material(self) -> Bool {
  for i, kind in @kinds {
    rarer = @kinds[i + 1..].sum(other => other.pixels)
    if @is_common(kind) or 0 < 2 * rarer < kind.pixels { return true }
  }

  false
}

// Whether all that fails against this kind could be particles on it. It's then the scan's ground.
fn Part.lies_on(self, ground: Kind) -> Bool {
  passing = @kinds.sum(kind => if kind.passes_for(ground) { kind.pixels } else { 0 })
  clear = @kinds.sum(kind => if kind.misfit(ground) > kinds.clear_misfit { kind.pixels } else { 0 })
  @pixels - passing <= @scan_pixels() / failing_one_in
    and clear <= @scan_pixels() / particles_one_in
}

// Takes the commonest kind, and those that can't be particles on it, which is because they're too
// common in an area of this many pixels or don't stand clear of it. If even the commonest could be
// particles, it takes those that are at least half as common.
fn Part.take_layer(edit self, area: Int) -> Layer {
  most = @kinds[0].pixels
  limit = if most > area / particles_one_in { area / particles_one_in } else { most / 2 }
  var layer = Layer()
  for kind in replace(edit @kinds, []) {
    if kind.pixels > limit or (@is_common(kind) and not kind.is_clear_of(layer[..1])) {
      layer.push(kind)
    } else {
      @kinds.push(kind)
    }
  }

  @take_faint(layer)
}

// Adds each kind that passes the noise test against one of a layer's. A rare one gets no axis, and
// only adds its counts to that kind's. It stays out if many of its pixels would be listed.
fn Part.take_faint(edit self, take given: Layer) -> Layer {
  var layer = given, added = Layer()
  for kind in replace(edit @kinds, []) {
    match layer.find_where(other => kind.passes_for(other)) {
      some(_) if @is_common(kind) => added.push(kind)
      some(i) if kind.misfit(layer[i]) <= faint_misfit => layer[i].add(kind)
      else => @kinds.push(kind)
    }
  }

  layer + added
}
