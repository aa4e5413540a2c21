# Notes

## Open questions about the spec
1. **Should a material get a basis spectrum even if that makes the file larger?** The size rule says no, so a
   dim or very small material may borrow another's spectrum, and lose some of its own element. That happens with
   or without particles, and rule 8 is taken not to forbid it.

## Rules that must always hold
1. Whatever bands are kept, every pixel comes back exactly, or with a spectrum that its counts pass the noise
   test against. One that fails against that spectrum, or against its mixture alone, is listed, and has its
   exact counts in its spectrum and on every map, even an averaged one.
2. A lone contaminant that stands clear of the noise is never smoothed away by packing, nor by averaging if it's
   listed. An unlisted speck is averaged like any other pixel.
3. The spectrum summed over the whole scan comes back exactly.
4. Every basis spectrum after the first makes the file, as it's really written, smaller, counting the
   kept bands and all of the exceptions. The file with that spectrum left out and the others kept is larger,
   and so is the file with only the spectra before it.
5. Packing a scan with more pixels takes no more memory.
6. A band's map that hasn't been averaged shows what the pixels' own spectra hold in that band.
7. A damaged file, or a scan that changes while it's being packed, is refused and never gives a wrong map.
8. Particles that stand clear of the noise never make a part's clean pixels show their element, or lose their
   own, on a map that hasn't been averaged. Empty or nearly empty pixels around the part don't weaken that.
   Where particles cover at most a tenth of a scan of one material, the first basis spectrum is that
   material's. README.md has the limits.
9. A map that says it's exact has its channels' raw count in every pixel, whether its file is old or new, and a
   kept band's map is always exact.
10. A program that names no band works unchanged, and its file has the format that it had before bands could
    be kept.
11. Averaging changes neither the opened scan nor the map that it was given.
12. An averaged map never says that it's exact.
13. A map with the same count in every pixel still has it after averaging, right up to the edges.

## Other rules that a user would notice
- A basis spectrum is judged in the finished file, and not as it's added. Three materials can fail every
  pixel with one spectrum and with two, and none with three.
- The first basis spectrum is always kept, even if a file of blank maps would be smaller, or one that
  started with the particles' spectrum. A ground with no counts gets a spectrum of zeros.
- A scan has a ground if at most a fifth of its pixels fail against it, and kinds that stand clear of it cover
  at most a ninth. Empty pixels count toward it.
- So a part that fills at most a ninth of an otherwise empty scan is treated as particles on a blank filter
  are. The first spectrum is blank, or the stray counts', and the part's own come next. Its file is larger,
  and has room for only 15 materials.
- Around a larger part, stray counts get no spectrum, so they show on the maps as the part's elements.
- Dim materials that pass the noise test against their average can be one ground.
- A pixel of the ground's own material can count as a particle, if it's nearly as bright as all the rest of the
  ground together. The ground's spectrum is then too noisy to explain it.
- The size rule doesn't try every choice of spectra. Leaving out two from the middle could be smaller.
- The size rule holds for a faint, widespread difference too. If too few pixels fail the noise test to pay
  for its basis spectrum, it gets none, and those that do fail are listed as exceptions.
- A file has at most 16 basis spectra. In a scan with more materials than that, the commoner and brighter ones
  get one each. The others' pixels are listed, so the file grows and nothing is lost.
- If a basis spectrum makes no difference to the file's size, it's dropped.
- A contaminant that's common enough to pay for a basis spectrum gets one. Its pixels then pass the noise
  test, so they show on maps but aren't listed as exceptions. In a tiny scan, one very bright pixel can do that.
- A bright or odd pixel that holds over half of the scan's counts in its own channels is left out when the
  later spectra are found. If power iteration finds them all, a sixteenth is enough, even if a spectrum for it
  would pay. That takes one to four more passes.
- An estimate can be slightly negative, and isn't raised to zero, which would bias an area's average.
- A band has the channels whose centers lie in it, or on its lower edge. One with no channel is refused, and
  isn't drawn blank.
- A picture's white is the map's highest count, or one count if that's more. Its brightness follows the
  square root of the count.
- If packing fails, what was written so far can't be opened.
- Whether a band's map is exact depends only on the kept bands. Any other map says that it's estimated, even
  if every pixel is an exception, or averaging changed nothing.
- A kept band's name is compared byte for byte, so "Cl" and "cl" are two names. Its energies are listed as
  they were given, even if they reach past the scan's channels.
