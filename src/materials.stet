// Finds the 16 directions that a scan's basis spectra are chosen from. Start here, to see how the
// modules that do that fit together.
//
// Power iteration alone would find them, but it mixes all that a scan holds into each one, so
// particles would leave their element on the clean metal. So the scan's materials are found first,
// and power iteration gets only what's left.
//
// 1. sample.stet holds some of the pixels in memory, and groups them into *kinds*. A kind is a set
//    of pixels that share a spectrum, and kinds.stet has the ways to compare those.
// 2. census.stet sorts the whole scan into those kinds, in up to three passes. That tells how
//    common each one is, gives it a mean spectrum with little noise, and finds any that the sample
//    missed.
// 3. layers.stet goes by how common they are to put the kinds in *layers*, with materials ahead of
//    particles. Kinds that power iteration can be trusted with get no layer.
// 4. axes.stet turns each layer's mean spectra into *axes*, which owe nothing to any later layer.
// 5. power.stet keeps those axes as they are, and finds the rest in four passes or more.
//
// mixture.stet then scales the axes into basis spectra, and selection.stet keeps those that pay.
// None of this can lose a pixel, since fitting.stet tests each one against whatever was chosen.

import ./census
import ./layers
import ./passes { Scan }
import ./power { Directions }
import ./sample as samples { Sample }

// `totals` is the sum spectrum, and `sample` has been offered every pixel.
pub fn find<E>(
  edit scan: Scan,
  read: fn(Size, edit [u16]) fails E,
  totals: [Int],
  take sample: Sample,
) -> Directions {
  claim scan.follows(old scan)

  counted = census.run(edit scan, read, sample)
  known = layers.arrange(scan.shape, counted)
  power.find(edit scan, read, totals, known)
}
