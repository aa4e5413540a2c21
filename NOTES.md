# Notes

## Open questions about the spec
- **Is a basis spectrum judged as it's added, or in the finished file?** A scan of three materials can
  have every pixel fail with one basis spectrum and with two, and none fail with three. Stopping at the
  first one that doesn't help would keep that whole scan as exceptions. So each is judged in the finished
  file: it stays only if the file would be larger without it.
- **Does the first basis spectrum have to pay for itself?** The spec says "another", so the first is always
  kept. Without it, a dim scan would be smallest as a file of blank maps.
- **Should a faint, widespread difference be kept?** If it makes no pixel fail the noise test, a basis
  spectrum for it can only make the file larger, so the spec's rule drops it. It then shows in the sum
  spectrum, but not in the right place on a map. Binning neighboring pixels before packing brings it back.
- **Which noise test?** The spec names none. One error total over thousands of channels would miss a small
  peak, so windows of every scale are tested as well.

## Rules that must always hold
1. A pixel that fails the noise test comes back with its exact counts, in its spectrum and on every map.
2. A lone contaminant that stands clear of the noise is never smoothed away.
3. The spectrum summed over the whole scan comes back exactly.
4. Every basis spectrum after the first makes the complete file smaller, counting the exceptions.
5. Packing a scan with more pixels takes no more memory.
6. A band's map shows what the pixels' own spectra hold in that band.
7. A damaged file, or a scan that changes while it's being packed, is refused and never gives a wrong map.
