# Finding your way in the code
Read odd_widths.stet first, for the array and its plain calls. Then read segments.stet, for where the
elements lie, and splitting.stet, for how a change reaches the cores. Each other file at the top adds
one job. `stet doc FILE --code` prints a file without its proofs, which helps on a first reading.

## How an array is divided
An array is made of segments, work on a segment is cut into parts, and a part is read as a run, one
row at a time.

| Word | What it is | Where |
|-|-|-|
| segment | A list of bytes that holds 2^27 elements, or fewer if it's the array's last | segments.stet |
| part | Up to 128 KiB of a segment's elements, which one core takes at a time | splitting.stet, packed/parts.stet |
| run | Any consecutive elements in one list of bytes, such as a part or a short slice | packed/fields.stet |
| row | Eight 64-bit words in vector registers. A loop over a run takes one at a time | packed/rows.stet |
| group | Several narrow elements that share one of a row's words. Each is a *lane* | packed/lanes.stet |
| field | The bits that store one element, or one group | packed/fields.stet |

These words have just one meaning too.

| Word | What it is | Where |
|-|-|-|
| slice | A range of an array's elements, which may cross segments | slices.stet |
| writer | What overwrites each part of a range, for a fill, a copy or another change | packed/writers.stet |
| round | Some parts that the cores take together, and finish before the next round starts | moving.stet, staging.stet, searching.stet |
| slide | A long move over a short distance, in which each part moves in place | moving.stet |
| stage | A buffer that holds a round's elements on their way to another place or width | staging.stet |
| piece | Saved bytes that pass between the package and its caller in one call | saving.stet, loading.stet |
| batch | Saved elements that a loader gathers from the pieces and stores together, at most a part's worth | loading.stet |
| stretch | Elements that wait at one width until a widening append ends | uneven.stet |

## The files
| Where | What's there |
|-|-|
| The top | The module odd_widths, which odd_widths.stet spreads over the files that it lists. Saved bytes come in through loading.stet, go to output.stet, and from there to uneven.stet if the array has to widen |
| layout.stet, progress.stet | Terms and lemmas that only claims use |
| proved.stet | The main promises as a caller sees them. Nothing imports it |
| packed/ | The loops over runs and rows, which know nothing of arrays or segments |
| tests/ | A file of tests for each feature. Their helpers are samples.tests for values and arrays, saved_samples.tests for saved bytes, and receivers.tests for loading and appending those |
| odd_widths.tests | Only the tests that need the module's private names |
| checks/ | Programs that check what only a built program shows, such as memory and real threads. budget.stet judges memory for all of them |
| bench/ | Programs that time the package |
| support/ | Helpers that tests/, checks/ and bench/ share |
| test/, slow/ | Scripts that build and run those programs. The gate runs only those in test/ |

## The scripts
| Script | What it checks |
|-|-|
| test/every_width.sh | Each kind of bulk operation against a plain list, at every width, signed and unsigned, on four threads and across a real segment's end. The widening append starts from seven widths |
| test/billion.sh | The main operations on a billion values |
| test/workload.sh | That a long mixed workload gives the answers that the first, untuned version did |
| test/memory.sh | That an array holds its packed size, and that changing the width, moving, reversing, shrinking, saving, loading and appending keep to README.md's limits on memory |
| test/wrong_values.sh | That a widening append keeps to those limits when a few values, or many, are far too wide |
| test/near.sh | That a search beats a loop if it starts just before a part's end, and its match is just after |
| test/readme.sh | That README.md's examples print what their comments say |
| slow/speed.sh | That each kind of bulk operation beats a loop at every width, on unsigned arrays of 500 elements or more, and that searches do from many starts and at many distances |

## Timing it
Run `stet build bench/main.stet -o tmp/bench`, and then `tmp/bench 1000000 19`, to time each job beside
its loop. A third argument shapes the values: `level`, `rising`, `falling`, `mixed` or `zeros`.

bench/workload.stet mixes long jobs with millions of calls on short ranges, on a billion 19-bit values
and five columns of a hundred million. It takes about 20 s on four cores and 28 s on one, and peaks at
4.6 GB. About 8 s of that is reading and writing at random indexes, which waits on memory.
