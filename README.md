# smoother

Shrinks the confidence scores of DNA reads. It counts short sequences across the reads, lowers the
scores that other reads back up to a few levels in long runs, and keeps them exactly where a letter
is rare or where varieties differ. Everything else in the FASTQ file comes back byte for byte.

## Running it

    stet build -o tmp/smoother
    tmp/smoother pack samples/pinto.fastq --with samples/navy.fastq -o tmp/pinto.scs
    tmp/smoother unpack tmp/pinto.scs -o tmp/pinto.fastq

`pack` reports the changes on standard error:

    support      scores   share  changed  mean drop  max drop
    rare             62    0.5%        0       0.00         0
    conflicting     262    2.2%        0       0.00         0
    nearby          297    2.5%        0       0.00         0
    unclear         369    3.1%        0       0.00         0
    3-7 reads        78    0.7%       76       4.21         8
    8-14 reads      256    2.1%      235       3.67         8
    15+ reads    10,676   89.0%   10,219       4.05         8
    all          12,000  100.0%   10,530       3.71         8
    limit 8, levels 4 9 14 22 27 32 37
    reads 80, bytes 26,131 as FASTQ and 5,766 packed

**Name the other varieties with `--with`.** A difference can only be seen between reads that are
counted together. Do the same for the second file of a pair.

| Option of `pack` | Default | Meaning |
|-|-|-|
| `-o`, `--out FILE` | standard output | Where to save the packed file. `unpack` has it too |
| `-w`, `--with FILE` | | More reads to count but not pack. It can be repeated |
| `-l`, `--limit POINTS` | 8 | The most that a score may drop, from 0 to 93. With 0, nothing is lost |
| `--min-count N` | 3 | How many reads it takes to support a letter or dispute it, from 2 to 15 |
| `--margin N` | 3 | How many scores to keep on each side of a rare or conflicting letter |
| `--passes N` | 1 | Count in up to 1024 passes, to save memory. The result is the same |

An input of `-` is standard input, and FASTQ may be gzipped. `pack` reads its input twice, so it
first writes a pipe or a gzipped file out in full to `$TMPDIR`. The exit code is 1 for input that's
invalid or damaged, 2 for a wrong command line, and 3 if a file can't be read or written.

## How a letter is judged

Each letter is looked up by the 21 letters on its left, and by the 21 on its right, on both strands.
A read counts once, and its own letter is in the count. The first of these that fits applies.

- **Rare:** on neither side do `--min-count` reads have this letter.
- **Conflicting:** that many reads have another letter here. So is everything from where such reads
  part to where they meet again, or to the end of the read. Copies of a repeat can conflict too.
- **Nearby:** it's within `--margin` of a rare or conflicting letter.
- **Unclear:** it's between a letter whose left side says nothing and one, at most 42 further on,
  whose right side says nothing. Differences could hide each other there.
- Otherwise it's **supported**, and only then is its score smoothed.

Up to eight levels are chosen from the scores that occur. Each run is as long as one level can cover
within the limit, and a score that has no level within the limit stays as it is.

## Size and speed

These are for simulated reads of 150 letters, covering two varieties 25 times, on four cores. No real
sequencer's data was at hand, and a real genome's repeats will cause more conflicts.

| Genome | FASTQ | Packed | `pack` | Its memory | `unpack` |
|-|-|-|-|-|-|
| 2 million letters | 119 MB | 17.9 MB (`--limit 0`: 31.4, xz: 33.4, gzip: 44.0) | 0.7 s | 0.2 GB | 0.2 s |
| 150 million letters | 9.0 GB | 1.37 GB | about a minute | 3.4 GB | 5 s |

In the first, the letters take 12 MB, and the scores go from about 18 MB to 5. Memory grows with the
number of different sequences, so expect 14 GB or more for a whole bean genome. With `--passes 8`, the
second took 2.2 GB and four minutes.

## What's proved, and what isn't

**Proved,** for each block of reads that's packed:
- No score is raised, none drops by more than the limit, and none changes where the letter was
  judged rare, conflicting, nearby or unclear.
- A supported score becomes one of the levels, if any is within the limit.
- A letter is only judged supported if the counts that were found for it show enough reads that
  agree, and no other letter with enough. Counting the reads and finding the counts are only tested.

**Checked on every run:** each block is decoded before it's written, and must give the same names,
order, lengths, letters and smoothed scores. `unpack` checks CRC-32s that cover all blocks, in order.

**Only tested:**
- Reading and writing FASTQ, and dividing it into blocks.
- The counts and the judgment, against plain versions, and against varieties with known differences.
- The choice of levels, that they're used in the fewest runs, and the report.
- That damaged files are refused, and that a failure leaves `--out` and the inputs as they were.

The packed format is described at the top of src/frames.stet and src/block.stet.
