# Reviews

## 2027-01-07, at 659edae
I found one bug, which costs memory. I saw no wrong value and no lost data.

### Bug: one flipped bit makes a widening append take the memory of a 64-bit array
- **Input.** Save a billion 3s as an unsigned 64-bit array, and then change byte 23 from `00` to
  `80`, which is the first value's top bit. Pass those bytes to `append_widening_with` on
  `UnsignedArray.of(8, [1, 2])`. I read them from a pipe, up to 65,537 at a time.
- **Right answer.** It's refused as `:damaged`, and takes no more than the undamaged file does. That
  one peaks at 956 MiB, and leaves the array at 8 bits. NOTES.md says "a damaged file never costs the
  time or the memory of a wider array", and its rules 12 and 13 allow 32 MiB beyond the array.
- **What it did.** It's refused as `:damaged`, with the values and the width intact. But the process
  peaks at **7,632 MiB**, which is the whole array at 64 bits. `append_saved_with` refuses the same
  bytes in 1 MiB. With a hundred million values, the peak is 766 MiB against 98 for the good file. So
  a machine with room for the good file can run out of memory before it reports the damage.

### For the owner to decide
- README.md says that a refused append keeps its memory for reuse. After the refusal above, the array
  of two 8-bit values still held 1 GiB, until `shrink_to_fit()`. Should a refusal give that back?
- `unpack_into` panics if the buffer is longer than the slice, as when a buffer of 4,096 is reused for
  an array's last few values. A width of 0 or 65, or `truncate(-1)`, panics too. Their signatures say
  so, but rule 9 in NOTES.md leaves them out. Should the rule name them, or the calls allow them?

### What I tried
All of it was from another project that had the package by `stet add`.
- 3 million random operations on signed and unsigned arrays, from empty to millions of elements,
  against a plain list and a bit-by-bit writer of the saved form. They covered the bulk changes,
  searches, the ends of each width's range, and damaged, short and long bytes in random pieces. They
  agreed with and without AVX-512, on three and four cores, and in a short run as JavaScript.
- 100 widening appends of up to several segments, with sizes and rises in width at and beside a
  segment's end. Each was refused once and then accepted, and every value was checked.
- The peak memory of appending to arrays that were filled, grown, copied, loaded or shrunk, and of
  widening up to four billion values. With good bytes, it stayed within 32 MiB.
- Thousands of small appends and refusals on a huge array, and `reserve` in a loop. Neither slows down
  as the array grows.
- Signed searches, copies and conversions beside loops. A loop only won on 33-bit searches whose match
  was 60 to 100 elements away, by up to 1.3 times, which is near README.md's "about 50".
- Appending an array to itself. It works through `save()`, and the compiler refuses it in pieces.
- `stet prove deps`, which passed in three and a half minutes.

### What README.md called proved
In a scratch copy, every claim was still proved with a `save_with` that never passes on the checksum,
and a `shrink_to_fit` that does nothing. So README.md should say that handing over the pieces, and the
memory that an array really holds, are only tested. Its rule on panics also left out those above.
