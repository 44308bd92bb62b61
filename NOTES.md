# Notes

## Open questions

- **What is a "small stitch error"?** It's taken to be a color that lasts one stitch more or one
  fewer than it should, since that's how uneven tension shows up in the work.
- **What is "the same set of trial errors"?** The errors are placed along the yarn, and every width
  is worked from the start of the same uneven yarns. A wider scarf gets further along each of them,
  so it meets more errors in a row, as it would in real life.

## Rules that always hold

1. The colors follow my yarn stitch for stitch. No stitch is skipped or used twice, and the ones
   that I spend on a turn use up yarn without showing.
2. The vertical repeat is exact: the scarf repeats after that many rows, and after no fewer.
3. Every width is tried with the same errors, so its result doesn't depend on which other widths I
   asked about.
4. Every width that I asked about is listed once, and none is above a better one.
5. If I make no mistakes, every checkpoint matches my work. If I'm a stitch off, it tells me which
   way.
6. A width is only called diamonds if its colors really move sideways in unbroken diagonals.
