# smoother

Shrinks the confidence scores of DNA reads. It counts short sequences across the reads, lowers the
scores that other reads back up to a few levels in long runs, and keeps them exactly where a letter
is rare or where varieties differ. Everything else in the FASTQ file comes back byte for byte.

## Running it

    stet build -o tmp/smoother
    tmp/smoother pack samples/pinto.fastq --with samples/navy.fastq -o tmp/pinto.scs
    tmp/smoother unpack tmp/pinto.scs -o tmp/pinto.fastq

`pack` reports the changes on standard error:

    support      scores   share  changed  mean drop  max drop
    rare             62    0.5%        0       0.00         0
    conflicting     262    2.2%        0       0.00         0
    nearby          297    2.5%        0       0.00         0
    unclear       1,039    8.7%        0       0.00         0
    3-7 reads        78    0.7%       76       4.21         8
    8-14 reads      256    2.1%      235       3.67         8
    15+ reads    10,006   83.4%    9,571       4.05         8
    all          12,000  100.0%    9,882       3.48         8
    limit 8, levels 4 9 14 22 27 32 37
    reads 80, bytes 26,131 as FASTQ and 6,125 packed

**Name the other varieties with `--with`.** A difference can only be seen between reads that are
counted together. Do the same for the second file of a pair. With more than a few varieties,
[count them once](#a-library-over-two-seasons) instead.

| Option of `pack` | Default | Meaning |
|-|-|-|
| `-o`, `--out FILE` | standard output | Where to save the packed file. `unpack` has it too |
| `-w`, `--with FILE` | | More reads to count but not pack, as FASTQ or a packed file. It can be repeated |
| `--counts FILE` | | Judge by the counts that `count` saved. It can't be used with `--with` |
| `-l`, `--limit POINTS` | 8 | The most that a score may drop, from 0 to 93. With 0, nothing is lost |
| `--min-count N` | 3, or that of `--counts` | How many reads it takes to support a letter or dispute it, from 2 to 15 |
| `--margin N` | 3 | How many scores to keep on each side of a rare or conflicting letter |
| `--passes N` | 1 | Count in up to 1024 passes, to save memory. The result is the same |

To pack or unpack standard input, name it as `-`. FASTQ has four lines to a read, and may be gzipped.
`pack` reads its input twice, so it first writes a pipe or a gzipped file out in full to `$TMPDIR`.
A packed file that's named is counted where it is. The exit code is 1 for input that's invalid or
damaged, 2 for a wrong command line, and 3 if a file can't be read or written.

### Which files are replaced or added to

`-o` only replaces an empty file, or one of the kind that the command makes: a packed file for `pack`,
plain FASTQ for `unpack` and a counts file for `count`. Otherwise the command names the file, leaves
it alone and exits with 2, so `unpack -o *.scs` can't cost you a variety. A kind is known by its first
bytes, so a damaged file is still replaced. Each command looks before it reads and again as it
finishes, and only misses a file that appears during the final save. Devices and pipes are fine.

`pack` and `count` won't add to a file that has anything in it, as `pack navy.fq >> pinto.scs` would.
`unpack` and `members` can add their text to FASTQ or a log, but not to a packed or counts file. They
all exit with 2 and write nothing. If standard error goes to a packed or counts file, any command exits
with 2 and says nothing, since even a message would spoil it. **Nothing can guard against `>`,** with
which the shell empties the file before the program starts.

### Links

Any input may be a symbolic link, or be in a linked folder. For that the program may read whatever
you may, but it can still only write its output, and in /tmp and `$TMPDIR`.

So **`-o` can't follow a link that's under /tmp or `$TMPDIR` and leads out of that folder,** even to the
other one. The command exits with 2 before it reads anything. Name the real path instead, which
`realpath` prints. In the same way, `$TMPDIR` itself can't be a link that leads out of /tmp, if a pipe
or a gzipped file has to be written there.

### A quick look at the first reads

    smoother unpack pinto.scs --first 100000 -o look.fq

`--first N` gives the first N reads just as a whole `unpack` does, with any blank lines after the last
of them. N is 1 or more, and a file that has no more reads than that comes back whole.

It only decompresses the start, but **it still reads and checks the whole file,** and exits with 1 if
that's damaged or cut short anywhere. So it can't be quicker than your disk can read the packed file.
Without `-o`, the reads may have been printed by then, so check the exit code.

| Simulated reads, on four cores, to /dev/null | `--first 1000` | `--first 100000` | All |
|-|-|-|-|
| 333,333 reads, 18 MB packed | 0.03 s | 0.05 s | 0.13 s |
| 25 million reads, 1.34 GB packed | 0.3 s | 0.4 s | 8 s |

Those files were cached in memory. From a fast disk, the second's first thousand took under 1 s.

### A library over two seasons

In the first season, count all the varieties together, and pack each from those counts:

    smoother count pinto.fq navy.fq kidney.fq -o beans.counts
    for bean in pinto navy kidney; do
      smoother pack $bean.fq --counts beans.counts -o $bean.scs
    done

Each packed file and report is byte for byte what naming the others by `--with` gives. The FASTQ can
now be deleted. In the second season, count again, from the packed files and the new variety:

    smoother count pinto.scs navy.scs kidney.scs lima.fq -o beans.counts
    smoother pack lima.fq --counts beans.counts -o lima.scs
    smoother members beans.counts

The last prints `min-count 3`, and then each input's number of reads, a tab and its name.

**A later variety can't bring back scores that were already lowered.** Lima keeps its scores where it
differs from pinto, but pinto.scs was smoothed there before lima was known, and packing it again won't
restore them. So count all the varieties that you have before you pack any. If one may have to be
compared with varieties to come, keep its FASTQ, or pack it with `--limit 0`.

- `count` takes anything that `--with` does, or `-` once, and has `--min-count` and `--passes`. It
  refuses what `pack` does, as the next two sections say.
- Each input becomes a *member*. `pack --counts` needs just the reads of one: the same name lines and
  letters, in the same order. Their case, scores, line endings and text after the `+` don't matter, and
  nor does the file's name. A 64-bit checksum stands for them. Any other reads exit with 2.
- The counts leave out whatever fewer than their `--min-count` reads have. So `pack` accepts a higher
  `--min-count`, but not a lower one. Its `--passes` changes nothing.
- A counts file that's damaged makes `pack` and `members` exit with 1, before they write anything.

### Pipes

If the reads, a `--with` file or the counts come through a pipe, `pack` won't replace or add to an output that
has anything in it. It exits with 2 before it reads the pipe, so remove the old file first. It looks
at `--out` again as it finishes, and only misses a file that appears during the final save. A file
that's named, gzipped or redirected by `<` isn't a pipe. Use `-o` and not `>`, with which the shell
empties the old file before `pack` starts.

All the pipes are read at once, so one program can write several, such as the two files of a pair, and
can open and fill them in any order.

If `-` or a pipe gives no reads, `pack` exits with 1. An empty file that's named is accepted. **A pipe
that stops between two reads can't be noticed,** and `pack` exits with 0 on the reads that arrived. So
name the file where you can, even if it's gzipped. Otherwise, before you delete anything, check that
the pipe's writer succeeded, as `set -o pipefail` does for `|` but not for `<(…)`, or that the report
has as many reads as you expect. It doesn't count those of a `--with` file, but `members` gives the
number for each input of `count`.

### Inputs that share reads

A read that's in two inputs would vouch for itself. An input's *first counted read* is its first that
has 22 letters in a row of A, C, G or T. If any other input has a read with the same name line and the
same letters, in either case, `pack` names the two and exits with 2. Scores, line endings and text
after the `+` don't matter. That catches a copy, a merger, a subset and a file that was unpacked from
another input. The two files of a pair are fine.

It misses reads that were trimmed, renamed or turned to the other strand, two inputs that overlap but
lack each other's first counted read, and reads that are repeated within one input. Those count twice.

## How a letter is judged

Each letter is looked up by the 21 letters on its left, and by the 21 on its right, on both strands.
A read counts once, and its own letter is in the count. The first of these that fits applies.

- **Rare:** on neither side do `--min-count` reads have this letter.
- **Conflicting:** that many reads have another letter here. So is everything from where such reads
  part to the next place where any meet again, or to the end of the read, and the same backward.
  Copies of a repeat can conflict too.
- **Nearby:** it's within `--margin` of a rare or conflicting letter.
- **Unclear:** it's between a letter whose left side is in doubt and one, at most 42 further on,
  whose right side is. A side is in doubt if too few reads have the letter, or enough have another.
  Differences could hide each other there.
- Otherwise it's **supported**, and only then can its score be smoothed.

**Short reads are hardly smoothed,** since most of their letters are unclear. About a quarter of the
scores are smoothed in reads of 75 letters, and none in reads of 50.

These rules can miss four or more differences in a cluster that's wider than 43 letters. They also
smooth the middle of a repeat whose length differs between varieties, such as 14 As against 15. **If
such repeats are markers for you, `--margin 21` is worth it.** It keeps nearly all of them, for about
8% in size.

Up to eight levels are chosen from the scores that occur. Each run is as long as one level can cover
within the limit, and a score that has no level within the limit stays as it is. The limit is in Phred
points, for each score in each run of `pack`. So **packing an unpacked file can lower scores again.**

### Scores are only lowered for a saving

The reads are packed in parts of about 4 MB of FASTQ. **A part's scores are only lowered if that saves
at least 1%** of the size that the part would have with `--limit 0`, as a packed file of its own.
Otherwise all of its scores stay as they are. So if any score was lowered, the file is smaller than
`--limit 0` would make it, though by less than 1% if only some parts were smoothed.

Scores that the sequencer has already binned, such as 11, 25 and 37, are often kept like this, and so
are those of a very small file. The report's table shows only what really changed, and a line before
`limit` says how many more scores would have:

    kept 1,234 scores, since lowering them would save under 1%

## Size and speed

These are for simulated reads of 150 letters, covering two varieties 25 times, on four cores. The
varieties differ at one letter in 300. No real sequencer's data was at hand, and a real genome's
repeats will cause more conflicts.

| Genome | FASTQ | Packed | `pack` | Its memory | `unpack` |
|-|-|-|-|-|-|
| 2 million letters | 112 MB | 17.9 MB (`--limit 0`: 31.5, xz: 32.6, gzip: 43.6) | 0.7 s | 0.2 GB | 0.1 s |
| 150 million letters | 8.4 GB | 1.34 GB | about a minute | 4.1 GB | 5 s |

In the first, the letters take 12 MB, and the scores go from about 18 MB to 5. Memory grows with the
number of different sequences, so expect 16 GB or more for a whole bean genome. With `--passes 8`, the
second took 2.3 GB and two minutes.

These are for a library of twelve such varieties, each covered 12.5 times. Times varied by up to half
from run to run.

| | Genome of 2 million letters | Of 20 million |
|-|-|-|
| All the FASTQ, and packed | 665 MB, 115 MB | 6.7 GB, 1.15 GB |
| The counts file | 8.3 MB | 73 MB |
| `count`, from FASTQ | 2.5 s, 0.3 GB of memory | 30 s, 2.2 GB |
| `count`, from packed files | 4 s, 0.3 GB | 35 s, 2.2 GB |
| `count --passes 4`, from FASTQ | 5 s, 0.2 GB | 58 s, 0.8 GB |
| `pack --counts`, for each variety | 0.6 s, 0.14 GB | 5 s, 0.5 GB |
| `pack` with eleven `--with`, for each | 2.5 s, 0.3 GB | 30 s, 2.2 GB |
| `members`, which checks the whole file | 0.03 s, 0.02 GB | 0.6 s, 0.02 GB |

So expect counts of about four bytes for each letter of the genome.

## What's proved, and what isn't

A run cuts the FASTQ into *pieces* of about 4 MB, and packs each as a *block*. It takes a few at a
time, as a *batch*. The proofs are about single steps of that work, when they succeed. **That the
steps add up to a whole run is only tested:** that good input is accepted, that the options reach the
rules, that every block is written and read back once and in order, and that a failure gives the right
exit code.

**Proved about your reads**
- The pieces cover the FASTQ file with no gap or overlap, as long as nothing changes it meanwhile.
- Each block unpacks to the very bytes of its piece, apart from the scores. This relies on the check
  of compression that's described below.

**Proved about `--first`**
- What it takes from a block is byte for byte the start of what that block unpacks to. It's as many
  whole reads as it asked the block for, or all if there are fewer, with the blank lines after them.
- Its plan for each batch skips no read, and comes to the number that's still wanted, unless the batch
  runs out. **That you get exactly N reads is only tested,** since that also takes reading each
  block's number of reads, following the plan, and keeping count from batch to batch.

**Proved about scores,** for each block and whatever the counts are
- Each letter is judged by exactly [the rules above](#how-a-letter-is-judged).
- No score is raised, none drops by more than the limit, and none changes where those rules say
  rare, conflicting, nearby or unclear.
- Smoothing turns a supported score into one of at most eight levels, if any is within the limit.
  That a block holds the smoothed scores whenever they save enough is only tested.
- If any score in a block changed, the block is at least 1% smaller than with its scores as they were.
  That the whole file is then smaller than with `--limit 0` is only tested.

**Proved about counts.** What's counted is each *sequence* of 22 letters in a row of A, C, G or T.
- Different sequences never share a count, and a sequence's two strands always do.
- Each sequence is counted in exactly one pass. There, each read of a batch that has it adds exactly
  one to its count, up to 15, however often the read repeats it.
- A sequence is only forgotten if fewer than `--min-count` reads have it.
- A read may be an input's first counted read just if it has a sequence. Any other adds to no count.

**Proved if the counts are exact.** They're exact if every batch of every input is counted once in each
pass, which is only tested.
- A letter is only supported when `--min-count` reads, its own included, have it next to the same 21
  letters, and on neither side do that many have another letter there.
- Nor is it supported in a stretch of up to 43 letters where that many reads have several letters
  changed, if they match its read for 21 letters on each side. That holds for any number of varieties.
  Insertions and deletions are only tested, and **most of an insertion that's much longer than a read
  is smoothed.**
- Saved counts judge every letter as fresh counts of the same reads would, at their `--min-count` or
  any higher one. That all of them are saved, and loaded back in their places, is only tested.

**Proved about saved counts**
- Each block of a counts file gives back its share of the counts that reach `--min-count`, and no
  others. This relies on the check of compression too.
- `pack --counts` only smooths if its `--min-count` is no lower than the file's, and the reads' number
  and checksum are a member's. What goes into that checksum is only tested.

**Proved about files**
- A run writes only its output, and temporary copies that have no name. `--out` is saved by way of a
  hidden file beside it, which a run that's killed can leave behind.
- The output isn't touched until what it holds has been looked at, and it has been checked against
  each input. What those checks refuse, and the second look, are only tested.
- `unpack`, with or without `--first`, only succeeds once it has read to the packed file's end and
  found no damage. The same goes for loading a counts file. **That damage is found is only tested.**

**Checked on every run:** compression isn't proved, so each block is decoded before it's written, and
the run stops unless that gives what was encoded. That goes for counts too. Whatever reads a packed
file or a counts file checks CRC-32s that cover all blocks, in order. `pack` and `count` check that
the sizes and times of their reads' files haven't changed.

**Only tested,** besides what's named above:
- Copying pipes, even several with one writer, or a gzipped file, noticing that two inputs are the same
  or share reads, and which bytes count as A, C, G and T.
- That a packed file counts as its FASTQ does, that a counts file is the same on any number of cores or
  passes, and that the whole packed file and report from it are those from `--with`.
- That the rules keep the real differences between two made-up varieties.
- The choice of levels, that they're used in the fewest runs, and the report.
- That a failure leaves `--out` as it was, that no file of another kind is replaced, and that nothing is
  added to a packed or counts file.
- That a pipe never replaces a packed file, and that an empty one is refused.
- That inputs work through links, and that a link which `-o` can't follow is refused in plain words.
- That files from the first version still unpack. Those in samples/format-1 have every kind of name,
  letter, score and line ending, and one has six blocks.

The claims stand beside the code, and their lemmas are in src/proofs. The packed format is described
at the top of src/frames.stet and src/block.stet, and the counts format in src/counts_file.stet and
src/count_block.stet.
