# Notes

## Open questions
- SPEC.md doesn't say whether a slice can be written through. Here a slice only reads, and a part of
  an array is changed by giving the array a range, as in `fill_range` and `reverse_range`.
- SPEC.md doesn't say what happens when a value is too wide to store. Here it's refused. The array
  never widens by itself, since that could triple its memory unasked.
- SPEC.md says that bulk operations beat a loop, and gives no least size. Here a loop may win on fewer
  than about 50 elements, or 200 with only AVX2, by up to about 100 ns a call. Handling those one by
  one would only tie with the loop, and would add a second path to every operation.
- SPEC.md doesn't say how fast `push` and `pop` are. A pair of them that crosses a multiple of 2^27
  elements takes about 10 µs, and not 12 ns, since it allocates and frees a segment. Keeping a spare
  one would cure that, but the array would then hold memory that it isn't using.
- SPEC.md doesn't say what a short array may cost. Ten 19-bit values take about 180 bytes, and
  `byte_size()` reports 32. The padding lets every operation load whole rows, so doing without it
  would slow the ends of ranges.

## Rules that must always hold
1. I read back exactly the value that I stored, at every width, signed or not.
2. Writing one element never disturbs another, and changing a range never disturbs what's outside it.
3. An overlapping copy behaves as if the source had been saved first.
4. Changing the width never changes a value. Narrowing is refused, with the array untouched, exactly
   when some value would no longer fit. Any other refused change leaves the array untouched too.
5. A search finds just what a loop over the elements would. It never matches bits that belong to
   two neighbors, or to an element outside the slice.
6. An element costs its width in bits, and changing the width needs no second array.
7. Bulk operations move whole words at a time, and beat a loop over the elements, whatever the
   values are, on all but the shortest ranges.
8. Every bit after an array's last element is 0, so equal arrays have equal bytes.
9. A call whose indexes are in bounds never panics, unless it asks for more than 2^56 elements or
   more memory than there is.

## Other rules that a user would notice
- Signed values are in two's complement, so one signed bit holds -1 and 0.
- The narrowest width of an empty array, or of one that's all zeros, is 1. It's never a width of the
  other signedness, and an array's signedness can't be changed.
- Searching for a value that doesn't fit the width finds nothing, and isn't an error.
- `fill`, `fill_range`, `filled` and `grow_to` refuse a value that doesn't fit even if they'd store no
  copies of it.
- When several values don't fit, `DoesNotFit` names the first.
- Two arrays are equal only if their widths are, as well as their values.
- `byte_size()` counts whole 64-bit words, and one spare word at the end. It leaves out the rest of
  the padding, which is 80 bytes for each segment of 2^27 elements.
