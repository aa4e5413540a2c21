# Notes

## Open questions about the spec
- **Is a basis spectrum judged as it's added, or in the finished file?** A scan of three materials can
  have every pixel fail with one basis spectrum and with two, and none fail with three. Stopping at the
  first one that doesn't help would keep that whole scan as exceptions. So each is judged in the finished
  file: it stays only if the file would be larger without it.
- **Does the first basis spectrum have to pay for itself?** The spec says "another", so the first is always
  kept. Without it, a dim scan would be smallest as a file of blank maps.
- **Should a faint, widespread difference be kept?** If it makes no pixel fail the noise test, a basis
  spectrum for it can only make the file larger, so the spec's rule drops it. It then shows in the sum
  spectrum, but not in the right place on a map. Binning neighboring pixels before packing brings it back.
- **Which noise test?** The spec names none. One error total over thousands of channels would miss a small
  peak, so windows of every scale are tested as well.

## Rules that must always hold
1. A pixel that fails the noise test comes back with its exact counts, in its spectrum and on every map.
2. A lone contaminant that stands clear of the noise is never smoothed away.
3. The spectrum summed over the whole scan comes back exactly.
4. Every basis spectrum after the first makes the complete file smaller, counting the exceptions.
5. Packing a scan with more pixels takes no more memory.
6. A band's map shows what the pixels' own spectra hold in that band.
7. A damaged file, or a scan that changes while it's being packed, is refused and never gives a wrong map.

## Other rules that a user would notice
- A file has at most 16 basis spectra. In a scan with more materials than that, the pixels that they can't
  explain become exceptions, so the file grows and nothing is lost.
- If a basis spectrum makes no difference to the file's size, it's dropped.
- A contaminant that's common enough to pay for a basis spectrum gets one. Its pixels then pass the noise
  test, so they show on maps but aren't listed as exceptions. In a tiny scan, one very bright pixel can do that.
- An estimate can be slightly negative, and isn't raised to zero, which would bias an area's average.
- A band has the channels whose centers lie in it. One with no channel is refused, and isn't drawn blank.
- A picture's white is the map's highest count, or one count if that's more. Its brightness follows the
  square root of the count.
- If packing fails, what was written so far can't be opened.
