# Notes

## Rules that must always hold
1. I read back exactly the value that I stored, at every width, signed or not.
2. Writing one element never disturbs another, and changing a range never disturbs what's outside it.
3. An overlapping copy behaves as if the source had been saved first.
4. Changing the width never changes a value. Narrowing is refused exactly when some value would no
   longer fit.
5. A refused change leaves my array untouched, width and all. So does an append that doesn't finish
   because my own reading fails.
6. A search finds just what a loop over the elements would. It never matches bits that belong to
   two neighbors, or to an element outside the slice.
7. Every bit after an array's last element is 0, so equal arrays have equal bytes.
8. What I save loads back equal, and loading accepts only bytes that saving could have given,
   however they're cut into pieces. Other programs read the saved form, so it's exact.
9. After a widening append, my array has its old values and then the saved ones, and is no wider
   than it has to be, however the bytes were cut into pieces. It never narrows.
10. A call panics if an index or a range is out of bounds, a width isn't from 1 to 64, a size or a
    count is negative, or the buffer for `unpack_into` is longer or shorter than the slice. No other
    call panics, whatever bytes it's given to load or append, unless it asks for more than 2^56
    elements or more memory than there is.
11. Bulk operations move whole words at a time, and beat a loop over the elements, whatever the
    values are. That includes saving, loading, both appends, and a search wherever it starts. The
    only exceptions are the shortest ranges, the nearest matches, and the searches with only AVX2
    that README.md gives as a known limit.
12. An element costs its width in bits, and the work on an array takes little more:
    - Changing the width needs no second array.
    - Copying within an array, inserting and removing need at most 32 MiB beyond the array, at any
      width, however far the elements move.
    - In pieces, saving, loading and both appends need at most 32 MiB beyond the array and my own
      piece. A header that promises more elements than arrive costs memory only for those that do.
    - A refused widening append takes at most the array that the undamaged file would have given,
      32 MiB, and 1 MiB for each wrong value, wherever it lies.

## Other rules that a user would notice
- Where a loop wins on a short range, it's by up to about 100 ns a call, or 400 ns for an append that
  widens the array.
- A `push` and a `pop` that cross a multiple of 2^27 elements take about 10 µs, and not 12 ns, since
  they allocate and free a segment.
- A short array costs more than its bits. Ten 19-bit values take about 180 bytes, and `byte_size()`
  reports 32. It leaves out the padding past one spare word, which is 80 bytes for each segment.
- One signed bit holds -1 and 0.
- The narrowest width of an empty array, or of one that's all zeros, is 1. It's never a width of the
  other signedness, and an array's signedness can't be changed.
- Searching for a value that doesn't fit the width finds nothing, and isn't an error.
- `fill`, `fill_range`, `filled` and `grow_to` refuse a value that doesn't fit even if they'd store no
  copies of it.
- When several values of a list don't fit, `DoesNotFit` names the first.
- If a caller catches a refusal from `add` and carries on, the load or the append is still refused for
  that reason, unless the caller then fails in its own way.
