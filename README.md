# specmap

Compresses a scan that has an X-ray spectrum at every pixel. It finds a few basis spectra, by grouping like
pixels and by power iteration, and stores each pixel as a rounded mixture of them. A pixel whose leftover
error is too large for counting noise is an *exception*, and keeps its exact counts, so a lone contaminant
survives. The spectrum summed over the scan is exact too, and any energy band's map is drawn from the packed
form. That map is an estimate, and **an estimated map can mislead over an area**, so name the bands that
you'll report as you pack. Their maps are then exact (see "Kept bands").

Add it with `stet add DIR lab/specmap`, where DIR is this folder.

```stet
import lab/specmap { Shape }

fn main() {
  // 32 × 32 pixels of 1,024 channels, 10 eV each. One pixel has a chlorine peak at 2,620 eV.
  shape = Shape { width: 32, height: 32, channels: 1024, ev_per_channel: 10.0 }
  var counts = List.filled(shape.pixels() * shape.channels, u16(2))
  counts[(20 * 32 + 7) * 1024 + 262] = 40

  scan = specmap.open(specmap.pack_counts(shape, counts))
  chlorine = scan.band_map(2600.0, 2650.0)
  for point in scan.exceptions() {
    Console.print("({point.x}, {point.y}) has {chlorine.at(point.x, point.y)} counts")  // (7, 20) has 48 counts
  }
}
```

| Call | What it does |
|-|-|
| `pack(shape, read, write)` | Packs a scan of any size. It calls `read` for 256 pixels at a time, in eight passes or a few more, and gives `write` the file in pieces. It fails if the scan changes meanwhile. |
| `pack_counts(shape, counts)` | Packs a scan that's in memory. |
| `pack_with_bands(shape, bands, read, write)`, `pack_counts_with_bands(shape, bands, counts)` | The same two, with up to 32 kept bands. They fail with `BadBands`, before reading or writing anything, if the bands are refused. |
| `open(file)` | Checks a packed file, and fails if it's damaged. |
| `scan.band_map(low_ev, high_ev)`, `scan.channel_map(first, end)` | A band's map, with `counts`, `at(x, y)`, `is_exact`, `exception_pixels` and `to_pgm()` for a picture. The upper end is left out. |
| `scan.kept_bands`, `scan.kept_map(name)` | The kept bands as they were given, and one's exact map. An unknown name fails with `UnknownBand`. |
| `map.averaged(radius)` | A new map, averaged over 1 to 32 pixels each way. Any other radius fails with `BadRadius`. |
| `scan.exceptions()` | The pixels that were kept exactly. |
| `scan.spectrum(x, y)` | One pixel's spectrum, as `:exact(counts)` or `:estimated(counts)`. |
| `scan.sum_spectrum`, `scan.basis`, `scan.shape` | The exact totals, the basis spectra, and the size and energy scale. |

Counts are 16-bit. A scan can have up to 65,536 channels, and 2^20 pixels on a side. src/format.stet
describes the file.

## Kept bands
A faint film can pass the noise test in every pixel, and then vanish from the mixtures. A *kept band* has
its raw count stored for every pixel.

```stet
import lab/specmap { KeptBand, Shape }

fn main() {
  // The top eight rows have a film, with one more count in each of chlorine's five channels.
  shape = Shape { width: 32, height: 32, channels: 1024, ev_per_channel: 10.0 }
  var counts = List.filled(shape.pixels() * shape.channels, u16(2))
  for pixel in 0..8 * 32 { counts[pixel * 1024..][260..265].fill(3) }

  bands = [KeptBand { name: "Cl", low_ev: 2600.0, high_ev: 2650.0 }]
  scan = specmap.open(specmap.pack_counts_with_bands(shape, bands, counts))
  map = scan.kept_map("Cl")
  Console.print("{map.at(0, 0)} against {map.at(0, 8)}, exact: {map.is_exact}")  // 15 against 10, exact: true
}
```

A band's energies pick its channels as they do for a map, and it needs at least one. Its name has 1 to 32
bytes, and can't be used twice. Bands may touch, overlap, nest or coincide.

**Which maps are exact.** A band's map is exact if each of its channels is in some kept band, and both of its
edges are edges of kept bands. So the overlap and the union of two bands are exact too. Every other map has
`is_exact` false, and can still lose an element or invent one. A wider map has the kept counts, but only the
mixture in its other channels. A narrower one shows a share of the kept count, which may be another element's.

**How a kept count is shared.** The bands are cut at each other's edges into *pieces*, and a pixel has a count
for each. Its spectrum has the mixture alone outside the pieces. Inside one, the count is shared among the
channels in proportion to the mixture. If the mixture has less than one count in the piece, which includes
zero and negative totals, it's first topped up to one. The top-up has the shape of the first basis spectrum's
positive values, or is even if that has none in the piece. Maps agree with these spectra.

**Exceptions.** A pixel is an exception if it fails the noise test against its mixture alone, or against the
spectrum that would come back for it. So a band never hides a speck, and may add a few exceptions. The size
rule counts them all.

**What they cost.** These are for the demo's part, with eight bands for O, Al, S, Cl, Cr, Mn, Fe and Ni.

| | No band | Eight bands | Each band, for each pixel |
|-|-|-|-|
| 2,000 counts a pixel | 239,647 bytes | 665,372 bytes | 0.81 bytes |
| 10 counts a pixel | 59,418 bytes | 235,325 bytes | 0.34 bytes |

- The cost is really for each piece, so two bands that overlap cost about as much as three that don't.
- Those bands add a fifth to a third to the packing time, and nothing to its memory. Bands that cover the
  whole spectrum add about 40% on four cores, and up to 70% on one. At 1,024 × 1,024, the eight bands added six
  exceptions.
- A kept band's map draws faster than an estimated one, and a map that meets no kept band is as fast as before.
  An estimated map slows with each piece that it meets: about 1.5 times for one, and 3 times for all eight.
  Opening the file and drawing that last map takes 0.04 s for a million pixels, against 0.03 s with no band.

**Edges and old files.** For kept bands and maps alike, an edge within a millionth of a channel's width of a
center counts as on that center. An old file's kept bands still have the channels that they were packed with,
and so has any map that runs from one of their edges to another. A file has version 1 if it has no kept band,
version 3 if that millionth changed a kept band's channels, and otherwise version 2. Older versions of this
package refuse version 3.

## Averaging a map
A dim scan's exact maps are mostly grain. `averaged` returns a map in which each pixel has the plain mean of
the square that reaches a radius each way from it, so a radius of 3 takes 7 × 7 pixels. With the `map` from the
example above:

```stet
smooth = map.averaged(3)
Console.print("{smooth.at(0, 8).to_fixed(2)}, exact: {smooth.is_exact}")  // 12.14, exact: false
```

- Any map can be averaged, even an averaged one. The result has the same size, and always says that it's
  estimated. The scan and the given map don't change.
- Near an edge, the mean is over the part of the square that lies in the scan. The radius may be larger than
  the scan. Negative estimates are averaged as they are, and the means aren't rounded.
- **An exception keeps its exact counts,** so a bright one still sets the picture's white. A speck that isn't
  listed is smoothed like any other pixel. That happens if its material has a basis spectrum.
- An exception also counts toward its neighbors' means, so an area's total has it about twice. Any particle's
  element is spread as far as the radius, and many particles can look like a film. So report an area, or look
  for particles, on the map that wasn't averaged.
- A million pixels take 0.05 s at a radius of 32 on four cores, and 0.15 s on one.

## The demo
demo/main.stet streams raw files through the package. These commands simulate a cracked steel part with
one pixel of chlorine, pack its 268 MB into 240 KB, and draw the crack's oxide and the speck.

    stet build demo/main.stet -o tmp/demo
    tmp/demo simulate tmp/part.raw
    tmp/demo pack tmp/part.raw tmp/part.smap
    tmp/demo draw tmp/part.smap 450 600 tmp/oxygen.pgm
    tmp/demo draw tmp/part.smap 2520 2720 tmp/chlorine.pgm

`draw` says whether its map is exact. These keep two bands, and draw one by name.

    tmp/demo pack tmp/part.raw tmp/kept.smap --keep O:450:600 --keep Cl:2520:2720
    tmp/demo draw-kept tmp/kept.smap Cl tmp/chlorine.pgm

Both ways of drawing average the map if they're given a radius.

    tmp/demo draw-kept tmp/kept.smap O tmp/oxygen.pgm --radius 3

On four cores, the same part at 1,024 × 1,024 × 2,048 (4 GiB) packs into 3.5 MB in 25 s and 34 MiB of
memory, and a map takes 0.05 s. Only the speck was listed, of its million pixels.

## Dim scans
A basis spectrum after the first is kept only if it makes the file smaller. In a dim scan, a material can
pass the noise test without a spectrum of its own, so the scan gets fewer, and its maps are coarser. **The
demo's four materials stop being told apart below about 200 counts a pixel.** That comes from packing the
256 × 256 part at doses from 5 to 2,000 (`simulate --counts`), and comparing each material's average on
the oxygen, aluminum and sulfur maps with its raw counts.

| Counts a pixel | Basis spectra | What the maps show |
|-|-|-|
| 200 and up | 4 | Steel, oxide, sulfide and alumina each have their own peaks, to within about 1%. |
| 60 to 180 | 3 | The oxide looks like thin alumina. At 100, it shows 40% of its oxygen, and 16 counts of aluminum where it has 1. |
| 12 to 55 | 2 | The sulfide looks like alumina too. All three still stand out from the steel. |
| 11 and under | 1 | Every estimate has the same shape. Only the exceptions show another material. |

So a dim scan's map can show an element where there's none. Keep that element's band, or bin neighboring
pixels before you pack.

## Particles
A *particle* is a pixel that clearly fails the noise test against each of the part's materials. The *part* is
all of the scan but its empty or nearly empty areas, which average at most 2 counts a pixel. Where particles
cover at most a tenth of the part, or a tenth of a scan of one material, the materials' basis spectra come first
and owe nothing to them, however bright they are. Particles get later spectra if those make the file smaller,
and are otherwise kept exactly.

To tell them apart, packing sorts the pixels into *kinds* that share a spectrum. That takes up to three passes,
and a sample of up to 8 MiB, or 256 pixels if that's larger. Counts can't say whether a rare kind is a material
or particles, so there's one rule: **a kind that covers over a ninth of the part is a material.**

Take a part of one material, with its particles kept exactly. On any band's map that hasn't been averaged, its
clean pixels add up to their raw count n, to within 6√n + 6, or 2% of n if that's more. That holds however much
empty space is around it, and for each of several materials that have a basis spectrum each. These are the
limits:
- **Rounding.** Each basis spectrum but a material's own, unless it's blank, may move its pixels' bands by up to
  half a count. That adds up over an area: on iron of 5 counts a pixel, with chlorine particles on 9% of it,
  the clean metal shows 619 counts of chlorine where it has 310.
- **Rare materials.** One that covers a ninth of the part or less may be taken for particles, and then show
  the element of real ones. So may the steps by which two materials shade into each other. It's usually still
  kept apart from particles that are under half as common.
- **More than a tenth.** Nothing is promised if particles cover more. Dim materials can then show their element
  and lose their own. Compare a map's total with `sum_spectrum` to spot that.
- **Faint particles.** Those that are too faint to fail the noise test count as material, so their element is
  spread over it.
- **Dim materials.** Those that don't get a spectrum each are blended, as in "Dim scans". Below about 10 counts
  a pixel they may not be told apart at all, and particles that share a line with one can then put a count or
  two of their other elements in its pixels. A part that dim may also be blended with stray counts around it.

## The noise test
A pixel fails if either of these is true. Below, m is an estimate, taken as 0 for the noise if it's negative.
- In some window, its count is more than 6√m + 6 from the estimate. Windows are 1, 2, 4, 8… channels wide,
  and start at every multiple of half their width. So it takes 7 extra counts to stand out where there's
  no background, and 67 on a background of 100.
- Its channels scatter too much. With n for a channel's count, the sum of ((n − estimate)² − n) / (m + 1)
  is more than 36 above six of its standard deviations.

Whatever is fainter than that in every pixel is treated as noise. It stays in the sum spectrum and on exact
maps, but may be missing from estimated maps or spread across them.

## What's proved, and what isn't
These are proved for any scan whose `read` gives the same counts in every pass, and any kept bands that are
accepted. proved.stet and the claims in specmap.stet state them.
- **No failing pixel is lost.** Each pixel comes back with its exact counts, or as an estimate that's close
  enough to pass the noise test. The exact ones are those that `exceptions` lists, and on a `channel_map` each
  shows the sum of its raw counts.
- **No kept band hides a speck.** A pixel is listed if its mixture of basis spectra fails the noise test, even
  if its kept counts would make up the difference.
- **Exact maps.** A `channel_map` says that it's exact just when the rule in "Kept bands" does, and then it has
  the raw count in every pixel. A kept band's map is exact, by its name or by its energies. `kept_map` refuses
  just the names that the file doesn't list.
- **The sum spectrum** that the opened file gives is each channel's exact total over the whole scan.
- **The size rule.** Leaving out any one basis spectrum after the first would make the file larger. So would
  keeping only the first, the first two, and so on. The sizes include the exceptions and the kept bands.
- A file that was written is never refused, and gives back the scan's shape and its kept bands, in order.

These are proved too:
- **Averaging** refuses just the radii outside 1 to 32. Its map has the same size, and never says that it's
  exact. A map with the same count in every pixel still has exactly that count. An exception keeps its counts,
  however often its map is averaged. The claims are in src/maps.stet.
- The noise test tries every channel, every window and the scatter, as `is_noise` in src/noise.stet
  defines them. That works in 32-bit floats, so its agreement with the formulas above is only tested.
- Checking a file's structure can't crash, whatever its bytes are, and no file with a wrong checksum is
  accepted.
- The buffers that `read` fills hold at most 16 MiB of counts in all, or 256 pixels if that's larger. The rest
  of packing's memory is only tested.

Where the proofs stop:
- They start from what `read` leaves in its buffer, and end at the bytes that are made for `write`. That
  `read` is asked for the right pixels, and that `write` is given those bytes, is only tested. So are the
  four packing calls, which are thin wrappers of `pack_scan`.
- They're about packing that succeeds. That it ends, doesn't panic and doesn't refuse a scan that never
  changed is only tested. So is that `open` and later calls don't panic as they decode a file, even a forged
  one.
- They don't say that the file is small, or that only odd pixels are listed. They'd still hold if every pixel
  were an exception, or if only the first basis spectrum were ever kept.
- They don't say that every contaminant is listed. One whose material has a basis spectrum passes the noise
  test, so it isn't listed, and averaging can smooth it away.
- They hold each estimate to the noise test, but not an area's total. Errors that are too small to fail one
  pixel can add up to a film that isn't there.

Checked on every call:
- Every pass reads the same scan, going by a hash.
- Each value in a basis spectrum is one that the file can store exactly.
- The file has the size that its basis was chosen for. If every pass read the same counts, that's proved.

Only tested:
- Lone specks fail the noise test, from faint to blinding. Ordinary pixels don't, if each material has a
  basis spectrum. In a scan of only a few hundred pixels, specks can skew the basis so that some do.
- All that "Particles" says, from a blank part to a bright one (tests/real_sizes/particles.stet and tests/real_sizes/parts.stet have real
  sizes). The kinds are found in samples of the pixels, which could miss one.
- The materials are found, and those that clearly pay for a basis spectrum get one. If there are more than 16,
  only those left over are listed. That's judged by an estimate, so a file can be a few percent larger than
  the best one, or by more where particles lie on several dim materials.
- An estimated map agrees with the estimated pixels' spectra. Energies pick the right channels, for `band_map`
  and for a kept band.
- An estimate adds up to the raw count in each kept band, and that's shared as "Kept bands" says.
- An averaged map has the plain mean in every pixel but the exceptions, and averaging doesn't panic.
  tests/real_sizes/averaged_scans.stet has a dim film, and maps of a million pixels.
- Bad bands are refused before anything is read or written, and good ones aren't.
- Files that were written before edges were snapped to centers still open, with their kept bands' channels.
- A scan that changes is refused, and what was written for it can't be opened.
- The memory that packing really uses doesn't grow with the pixels, whether none, some or all of them are
  exceptions (test/demo.py, test/demo_bands.py and test/memory.py).
- The bytes are the same on one core as on several.

tests/real_sizes/large_scans.stet also compares every pixel with its raw counts, in scans of 2,048 to 65,536 channels and
several batches, using a separate, plain version of the noise test. tests/real_sizes/kept_scans.stet does the same with
kept bands. All of the test scans are simulated. None came from a real detector.
