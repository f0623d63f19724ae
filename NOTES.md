# Notes

## Open questions
- Rule 15 has one known gap. A search that has to wake or start the other cores pays tens of
  microseconds for that. With only AVX2, a loop then wins by up to a quarter, on values of over 32 bits
  whose match is about 50,000 or 115,000 elements away. Sharing the work more slowly closes the gap,
  but makes searches of a few million elements 20 to 45% slower. Is that trade wanted? For now, long
  searches keep their speed.

## Rules that must always hold
1. I read back exactly the value that I stored, at every width, signed or not.
2. Writing one element never disturbs another, and changing a range never disturbs what's outside it.
3. An overlapping copy behaves as if the source had been saved first.
4. Changing the width never changes a value. Narrowing is refused, with the array untouched, exactly
   when some value would no longer fit. Any other refused change leaves the array untouched too.
5. A search finds just what a loop over the elements would. It never matches bits that belong to
   two neighbors, or to an element outside the slice.
6. An element costs its width in bits, and changing the width needs no second array.
7. Bulk operations move whole words at a time, and beat a loop over the elements, whatever the
   values are, on all but the shortest ranges. Saving, loading and appending are among them.
8. Every bit after an array's last element is 0, so equal arrays have equal bytes.
9. A call panics if an index or a range is out of bounds, a width isn't from 1 to 64, a size or a
   count is negative, or the buffer for `unpack_into` is longer or shorter than the slice. No other
   call panics, unless it asks for more than 2^56 elements or more memory than there is.
10. What I save loads back equal, and loading accepts only bytes that saving could have given,
    however they're cut into pieces. Other programs read the saved form, so it's exact.
11. No bytes make a load panic, and an append that doesn't finish leaves my array untouched, whether
    it's refused or my own reading fails.
12. In pieces, saving, loading and appending each need at most 32 MiB beyond the array and my own
    piece. A header that promises more elements than arrive costs memory only for those that do.
13. After a widening append, my array has its old values and then the saved ones, and is no wider
    than it has to be, however the bytes were cut into pieces. It never narrows. Rules 7, 11 and 12
    hold for it as for any append, so one that fails leaves the width as it was too.
14. A few wrong values in a file cost a widening append little more memory than the good file would.
    A refused append takes at most the array that the undamaged file would have given, 32 MiB, and
    1 MiB for each wrong value, wherever it lies.
15. A search beats a loop on all but the nearest matches, wherever in the array it starts.
16. Copying within an array, inserting and removing need at most 32 MiB beyond the array, at any
    width, however far the elements move.

## Other rules that a user would notice
- A slice only reads. A part of an array is changed by giving the array a range, as in `fill_range`
  and `reverse_range`.
- A value that's too wide to store is refused. An array only widens when I ask, by `set_width` or a
  widening append. A plain append never widens it, even for saved bytes of a greater width.
- A loop may beat a bulk operation on fewer than about 50 elements, or 200 with only AVX2, by up to
  about 100 ns a call. For an append that widens the array, that's about 150 elements and 400 ns.
- A `push` and a `pop` that cross a multiple of 2^27 elements take about 10 µs, and not 12 ns, since
  they allocate and free a segment.
- A short array costs more than its bits. Ten 19-bit values take about 180 bytes, and `byte_size()`
  reports 32.
- Signed values are in two's complement, so one signed bit holds -1 and 0.
- The narrowest width of an empty array, or of one that's all zeros, is 1. It's never a width of the
  other signedness, and an array's signedness can't be changed.
- Searching for a value that doesn't fit the width finds nothing, and isn't an error.
- `fill`, `fill_range`, `filled` and `grow_to` refuse a value that doesn't fit even if they'd store no
  copies of it.
- When several values don't fit, `DoesNotFit` names the first.
- Two arrays are equal only if their widths are, as well as their values.
- `byte_size()` counts whole 64-bit words, and one spare word at the end. It leaves out the rest of
  the padding, which is 80 bytes for each segment of 2^27 elements.
- If a caller catches a refusal from `add` and carries on, the load is still refused for that reason.
  If the caller fails in its own way instead, it gets its own failure.
