# Reviews

## 2027-01-07, at 659edae
I found one bug, which costs memory. I saw no wrong value and no lost data.

### Bug: one flipped bit makes a widening append take the memory of a 64-bit array
- **Input.** Save a billion 3s as an unsigned 64-bit array, and then change byte 23 from `00` to
  `80`, which is the first value's top bit. Pass those bytes to `append_widening_with` on
  `UnsignedArray.of(8, [1, 2])`. I read them from a pipe, up to 65,537 at a time.
- **Right answer.** It's refused as `:damaged`, and takes no more than the undamaged file does. That
  one peaks at 956 MiB, and leaves the array at 8 bits. NOTES.md says "a damaged file never costs the
  time or the memory of a wider array", and its rules 12 and 13 allow 32 MiB beyond the array.
- **What it did.** It's refused as `:damaged`, with the values and the width intact. But the process
  peaks at **7,632 MiB**, which is the whole array at 64 bits. `append_saved_with` refuses the same
  bytes in 1 MiB. With a hundred million values, the peak is 766 MiB against 98 for the good file. So
  a machine with room for the good file can run out of memory before it reports the damage.

### For the owner to decide
- README.md says that a refused append keeps its memory for reuse. After the refusal above, the array
  of two 8-bit values still held 1 GiB, until `shrink_to_fit()`. Should a refusal give that back?
- `unpack_into` panics if the buffer is longer than the slice, as when a buffer of 4,096 is reused for
  an array's last few values. A width of 0 or 65, or `truncate(-1)`, panics too. Their signatures say
  so, but rule 9 in NOTES.md leaves them out. Should the rule name them, or the calls allow them?

### What I tried
All of it was from another project that had the package by `stet add`.
- 3 million random operations on signed and unsigned arrays, from empty to millions of elements,
  against a plain list and a bit-by-bit writer of the saved form. They covered the bulk changes,
  searches, the ends of each width's range, and damaged, short and long bytes in random pieces. They
  agreed with and without AVX-512, on three and four cores, and in a short run as JavaScript.
- 100 widening appends of up to several segments, with sizes and rises in width at and beside a
  segment's end. Each was refused once and then accepted, and every value was checked.
- The peak memory of appending to arrays that were filled, grown, copied, loaded or shrunk, and of
  widening up to four billion values. With good bytes, it stayed within 32 MiB.
- Thousands of small appends and refusals on a huge array, and `reserve` in a loop. Neither slows down
  as the array grows.
- Signed searches, copies and conversions beside loops. A loop only won on 33-bit searches whose match
  was 60 to 100 elements away, by up to 1.3 times, which is near README.md's "about 50".
- Appending an array to itself. It works through `save()`, and the compiler refuses it in pieces.
- `stet prove deps`, which passed in three and a half minutes.

### What README.md called proved
In a scratch copy, every claim was still proved with a `save_with` that never passes on the checksum,
and a `shrink_to_fit` that does nothing. So README.md should say that handing over the pieces, and the
memory that an array really holds, are only tested. Its rule on panics also left out those above.

## 2027-01-07, a second review, at fe313dd
I looked where the review above didn't, and found one small bug, which costs time. I saw no wrong
value and no lost data. The code hasn't changed, so the bug above is still open.

### Bug: at some positions, a search with a near match is many times slower than a loop
- **Input.** Make `UnsignedArray.filled(19, 1_048_586, 0)`, set the element at `size - 300` to 1, and
  call `find_last(1)`. The loop to beat calls `at` from the last index down.
- **Right answer.** It should beat the loop. SPEC.md says that bulk operations must, and README.md
  only lets a loop win if the match is within about 50 elements, or 200 with only AVX2. Even then,
  NOTES.md allows "about 100 ns a call".
- **What it did.** It gave the right index, but took **about 2,000 ns against the loop's 250**, on an
  AMD EPYC with AVX-512. With 10,000 more elements in the array, the same search takes 50 ns.

  | The match's distance from the end | `find_last`, in ns | Loop, in ns |
  |-:|-:|-:|
  | 20 | 2,000 | 16 |
  | 300 | 2,000 | 250 |
  | 1,000 | 2,000 | 750 |
  | 3,000 | 2,000 | 2,200 |

  `find` does the same on a long slice that starts 150 elements before index 2^20, with a match 150
  after it. It happens at widths 1, 8, 19, 33 and 64, by up to 14 times at a distance of 300, and on
  one core too. The cost is only 2 to 4 µs a call, but an array of such a size pays it on every
  search for a recent value. Walking through all of an array's matches still beats the loop.

### For the owner to decide
- `shrink_to_fit()` doesn't lower a busy process's memory if the arrays are under about 32 MiB each.
  A thousand arrays of a million values, narrowed from 32 bits to 8 and shrunk, need 953 MiB, and the
  process still held 3,822. A huge 1-bit array that's truncated and shrunk does the same. Later arrays
  reused that memory, and the thousand were down to 1,064 MiB after 30 idle seconds. Should README.md,
  which says that it "gives it back", mention the delay?
- Moving elements a few hundred places takes up to 4% more memory while it runs. On a billion values,
  `remove_range(0, 800)` at 19 bits adds 67 MiB, and `remove_range(0, 490)` at 33 bits adds 160. No
  rule sets a limit, but test/memory.sh allows 32 MiB, and its only near move is by one place. Should
  that limit hold for every move?

### What I tried
All but the benchmark was from another project that had the package by `stet add`.
- 600 runs of a program that loads a file, appends three more and a pipe, and saves over the first.
  Python wrote the files and checked every byte and message, with zlib's checksum. Among them were
  files cut short, doubled, with a flipped bit, and holding another saved array as their values.
- 4.6 billion elements, so that indexes and counts pass 2^32, through reversal, insertion, removal,
  searches, widening and saving. Also `save()` and `load` of 4.6 GB at once.
- 660 jobs that share one source array, in `parallel.map`, `cores.map` and isolated tasks, on 4 and
  32 threads, against plain lists. Also 40 widening appends that were canceled partway.
- The peak memory of loading, appending and changing the width, from 1 to 260 MiB at six widths, and
  for up to 20 billion values of 1 or 2 bits. It stayed within 32 MiB.
- bench/main.stet at every width, on three sizes and three shapes, with and without AVX-512. That
  covers saving, loading and appending with only AVX2, which README.md says weren't timed. No loop
  won, nor did one at 19 bits on an overloaded machine, or on short ranges across a segment's end.

I didn't try JavaScript, Wasm or another kind of processor.
