# Notes

There's no open question about the spec.

## Rules that must always hold
1. **No failing pixel is lost.** Whatever bands are kept, every pixel comes back exactly, or with a spectrum that
   its counts pass the noise test against. One that fails against that spectrum, or against its mixture alone, is
   listed, and has its exact counts in its spectrum and on every map, even an averaged one. So packing never
   smooths away a lone contaminant that stands clear of the noise, and averaging never smooths away a listed one.
2. **The sum spectrum** of the whole scan comes back exactly.
3. **The size rule.** Every basis spectrum after the first makes the file, as it's really written, smaller,
   counting the kept bands and all of the exceptions. The file with that spectrum left out and the others kept is
   larger, and so is the file with only the spectra before it.
4. **Particles** that stand clear of the noise never make a part's clean pixels show their element, or lose their
   own, on a map that hasn't been averaged. Empty or nearly empty pixels around the part don't weaken that. Where
   particles cover at most a tenth of a scan of one material, the first basis spectrum is that material's. This
   rule yields to the size rule, so a material gets no spectrum if that would make the file larger. README.md has
   its other limits.
5. **Memory.** Packing a scan with more pixels takes no more memory.
6. **A damaged file,** or a scan that changes while it's being packed, is refused and never gives a wrong map. If
   packing fails, what was written so far can't be opened.
7. **A map** that hasn't been averaged shows what the pixels' own spectra hold in its band.
8. **An exact map** has its channels' raw count in every pixel, whatever its file's version. A kept band's map
   always says that it's exact, and an averaged map never does.
9. **Averaging** changes neither the opened scan nor the map that it was given. A map with the same count in
   every pixel still has it afterward, right up to the edges.

## Other rules that a user would notice

### Which basis spectra a file gets
- A material's spectrum may come from the mean of its kind of pixel, with power iteration finding the rest.
  SPEC.md names only power iteration, and the owner accepts this.
- The size rule judges a spectrum in the finished file, and not as it's added. Three materials can fail every
  pixel with one spectrum and with two, and none with three.
- It drops a spectrum that makes no difference to the file's size. It also drops that of a faint, widespread
  difference, if too few pixels fail the noise test to pay for it. Those that do fail are listed.
- It doesn't try every choice of spectra. Leaving out two from the middle could be smaller.
- The first spectrum is always kept, even if a file of blank maps would be smaller, or one that started with the
  particles' spectrum.
- Of more than 16 materials, the commoner and brighter ones get a spectrum each.
- A bright or odd pixel that holds over half of the scan's counts in its own channels is left out when the later
  spectra are found. If power iteration finds them all, a sixteenth is enough, even if a spectrum for it would
  pay. That takes one to four more passes. In a tiny scan, one very bright pixel can still earn a spectrum.

### The ground
- A scan's *ground* is what all the rest of it could be particles on, and its spectrum comes first. A scan has one
  if at most a fifth of its pixels fail against it, and kinds that stand clear of it cover at most a ninth. Empty
  pixels count toward it, and a ground with no counts gets a spectrum of zeros.
- So a part that fills at most a ninth of an otherwise empty scan is treated as particles on a blank filter are.
  The first spectrum is blank, or the stray counts', and the part's own come next. Its file is larger, and has
  room for only 15 materials.
- Around a larger part, stray counts get no spectrum, so they show on the maps as the part's elements.
- Dim materials that pass the noise test against their average can be one ground.
- A pixel of the ground's own material can count as a particle, if it's nearly as bright as all the rest of the
  ground together. The ground's spectrum is then too noisy to explain it.

### Bands and maps
- An estimate can be slightly negative, and isn't raised to zero, which would bias an area's average.
- The picture of a map with no whole count in it has one count as its white, so it stays dark.
- A kept band's name is compared byte for byte, so "Cl" and "cl" are two names. Its energies are listed as they
  were given, even if they reach past the scan's channels.
