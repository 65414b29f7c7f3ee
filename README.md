# smoother

smoother saves room for a seed library that keeps the DNA reads of its varieties. A sequencer writes
reads as a FASTQ file, with a confidence score for every letter, and once that's compressed the scores
take more room than the letters do.

Where enough other reads agree with a letter, its exact score hardly matters. So smoother lowers such
scores a little, to a few levels in long runs, which compress well. Where a letter is rare, or where
varieties differ, it keeps the score as it was. Everything else in the file comes back byte for byte.

The scores that it lowers are lost for good. So before you delete any FASTQ, read
[where it serves a seed library poorly](#where-it-serves-a-seed-library-poorly).

## Packing a variety

These commands run as shown, from the top of this project. They build the program, pack the reads of
a pinto bean, and unpack them again.

    stet build -o tmp/smoother
    tmp/smoother pack samples/pinto.fastq --with samples/navy.fastq -o tmp/pinto.scs
    tmp/smoother unpack tmp/pinto.scs -o tmp/pinto.fastq

The navy bean's reads aren't packed here, but only counted. **Always name the other varieties with
`--with`,** since a difference can only be seen between reads that are counted together. Do the same
for the second file of a pair. Any of the FASTQ files may be gzipped.

`pack` reports what it changed, on standard error:

    support      scores   share  changed  mean drop  max drop
    rare             62    0.5%        0       0.00         0
    conflicting     262    2.2%        0       0.00         0
    nearby          297    2.5%        0       0.00         0
    unclear       1,039    8.7%        0       0.00         0
    3-7 reads        78    0.7%       76       4.21         8
    8-14 reads      256    2.1%      235       3.67         8
    15+ reads    10,006   83.4%    9,571       4.05         8
    all          12,000  100.0%    9,882       3.48         8
    limit 8, levels 4 9 14 22 27 32 37
    reads 80, bytes 26,131 as FASTQ and 6,125 packed

No score changes in the first four rows, which the next section explains. The three rows after them
are the letters that other reads back up, by how many reads have them. Here 9,882 scores were lowered,
none by more than the limit of 8 points. You can choose another `--limit`, and with 0 nothing is lost.

## How a letter is judged

Each letter is looked up by the 21 letters on its left, and by the 21 on its right, on both strands.
A read counts once, and its own letter is in the count. Unless you choose otherwise, `--min-count` and
`--margin` are both 3. The first of these that fits applies.

- **Rare:** on neither side do `--min-count` reads have this letter.
- **Conflicting:** that many reads have another letter here. So is everything from where such reads
  part to the next place where any meet again, or to the end of the read, and the same backward.
  Copies of a repeat can conflict too.
- **Nearby:** it's within `--margin` of a rare or conflicting letter.
- **Unclear:** it's between a letter whose left side is in doubt and one, at most 42 further on,
  whose right side is. A side is in doubt if too few reads have the letter, or enough have another.
  Differences could hide each other there.
- Otherwise it's **supported**, and only then can its score be smoothed.

Up to eight levels are chosen from the scores that occur. Each run is as long as one level can cover
within the limit, and a score that has no level within the limit stays as it is.

**Scores are only lowered for a saving.** The reads are packed in parts of about 4 MB of FASTQ. A
part's scores are only lowered if that saves at least 1% of the size that the part would have with
`--limit 0`, as a packed file of its own. So if any score was lowered, the file is smaller than
`--limit 0` would make it, though by less than 1% if only some parts were smoothed. The report's table
shows only what really changed, and a line before `limit` says how many more scores would have:

    kept 1,234 scores, since lowering them would save under 1%

## Packing a whole library

With more than a few varieties, it's quicker to count them all once, and to pack each from the saved
counts. Each packed file and report is byte for byte what naming the others by `--with` gives.

    tmp/smoother count samples/pinto.fastq samples/navy.fastq -o tmp/beans.counts
    for bean in pinto navy; do
      tmp/smoother pack samples/$bean.fastq --counts tmp/beans.counts -o tmp/$bean.scs
    done
    tmp/smoother members tmp/beans.counts

Each input of `count` becomes a *member* of the counts. The last command prints `min-count 3`, and then
each member's number of reads, a tab and its name.

A packed file can be counted just as its FASTQ can. So when a variety arrives in a later season, say as
lima.fq, you don't need the old FASTQ:

    tmp/smoother count tmp/pinto.scs tmp/navy.scs lima.fq -o tmp/beans.counts
    tmp/smoother pack lima.fq --counts tmp/beans.counts -o tmp/lima.scs

## What's proved, and what's only tested

In short, it's proved for each part of a file that no score is raised or drops by more than the limit,
that none changes at a letter that's judged rare or conflicting, and that everything else comes back
exactly. The last relies on compression, which is checked on every run. It's only tested that the parts
add up to your file, that the judgments find real differences between varieties, and that damaged files
and harmful command lines are refused. The rest of this section says just how far each proof goes.

A run cuts the FASTQ into *pieces* of about 4 MB, and packs each as a *block*. It takes a few at a
time, as a *batch*. The proofs are about single steps of that work, when they succeed. **That the
steps add up to a whole run is only tested:** that good input is accepted, that the options reach the
rules, that every block is written and read back once and in order, and that a failure gives the right
exit code.

**Proved about your reads**
- The pieces cover the FASTQ file with no gap or overlap, as long as nothing changes it meanwhile.
- Each block unpacks to the very bytes of its piece, apart from the scores. This relies on the check
  of compression that's described below.

**Proved about scores,** for each block and whatever the counts are
- Each letter is judged by exactly [the rules above](#how-a-letter-is-judged).
- No score is raised, none drops by more than the limit, and none changes where those rules say
  rare, conflicting, nearby or unclear.
- Smoothing turns a supported score into one of at most eight levels, if any is within the limit.
  That a block holds the smoothed scores whenever they save enough is only tested.
- If any score in a block changed, the block is at least 1% smaller than with its scores as they were.
  That the whole file is then smaller than with `--limit 0` is only tested.

**Proved about counts.** What's counted is each *sequence* of 22 letters in a row of A, C, G or T.
- Different sequences never share a count, and a sequence's two strands always do.
- Each sequence is counted in exactly one pass. There, each read of a batch that has it adds exactly
  one to its count, up to 15, however often the read repeats it.
- A sequence is only forgotten if fewer than `--min-count` reads have it.
- A read may be an input's first counted read just if it has a sequence. Any other adds to no count.

**Proved if the counts are exact.** They're exact if every batch of every input is counted once in each
pass, which is only tested.
- A letter is only supported when `--min-count` reads, its own included, have it next to the same 21
  letters, and on neither side do that many have another letter there.
- Nor is it supported in a stretch of up to 43 letters where that many reads have several letters
  changed, if they match its read for 21 letters on each side. That holds for any number of varieties.
  Insertions and deletions are only tested, and
  [some are smoothed](#where-it-serves-a-seed-library-poorly).
- Saved counts judge every letter as fresh counts of the same reads would, at their `--min-count` or
  any higher one. That all of them are saved, and loaded back in their places, is only tested.

**Proved about saved counts**
- Each block of a counts file gives back its share of the counts that reach `--min-count`, and no
  others. This relies on the check of compression too.
- `pack --counts` only smooths if its `--min-count` is no lower than the file's, and the reads' number
  and checksum are a member's. What goes into that checksum is only tested.

**Proved about `--first`**
- What it takes from a block is byte for byte the start of what that block unpacks to. It's as many
  whole reads as it asked the block for, or all if there are fewer, with the blank lines after them.
- Its plan for each batch skips no read, and comes to the number that's still wanted, unless the batch
  runs out. **That you get exactly N reads is only tested,** since that also takes reading each
  block's number of reads, following the plan, and keeping count from batch to batch.

**Proved about files**
- A run writes only its output, which is saved by way of a hidden file beside it, and temporary copies
  that have no name.
- The output isn't touched until what it holds has been looked at, and it has been checked against
  each input. What those checks refuse, and the second look, are only tested.
- `unpack`, with or without `--first`, only succeeds once it has read to the packed file's end and
  found no damage. The same goes for loading a counts file. **That damage is found is only tested.**

**Checked on every run:** compression isn't proved, so each block is decoded before it's written, and
the run stops unless that gives what was encoded. That goes for counts too. Whatever reads a packed
file or a counts file checks CRC-32s that cover all blocks, in order. `pack` and `count` check that
the sizes and times of their reads' files haven't changed.

**Only tested,** besides what's named above
- Pipes and gzipped files are copied faithfully, even if several pipes have one writer.
- Two inputs that are the same or share reads are noticed.
- The right bytes count as A, C, G and T.
- A packed file counts as its FASTQ does, and a counts file is the same on any number of cores or
  passes. Packing from it gives the same file and report as `--with` does.
- The rules keep the real differences between two made-up varieties.
- The levels are well chosen and are used in the fewest runs, and the report is right.
- A failure leaves `--out` as it was, no file of another kind is replaced, and nothing is added to a
  packed or counts file.
- A pipe never replaces a packed file, and an empty one is refused.
- Inputs work through links, and a link that `-o` can't follow is refused in plain words.
- Files from the first version still unpack. Those in samples/format-1 have every kind of name,
  letter, score and line ending, and one has six blocks.

## Where it serves a seed library poorly

No real sequencer's data was at hand, so every figure here is for simulated reads. Try a file from your
own sequencer before you rely on the program, and compare its size with what `--limit 0` gives.

### It may save little

The first three of these were measured on reads of 150 letters, which covered 20 times a genome of
3 million letters that's 45% diverged repeats.

- **Repeats look like differences.** In one variety alone, 32% of the letters are conflicting.
- **Each variety protects its differences in all the others.** With twelve varieties, each with its own
  difference at one letter in 300, only 17% of the scores are supported. That saves 7% against
  `--limit 0`.
- **Scores that the sequencer has already binned gain almost nothing.** With scores of 11, 25 and 37,
  the default limit changes nothing, and the report doesn't say why. The reason is that no score is
  within 8 points of a lower one. `--limit 12` saves under 1%.
- **Short reads are hardly smoothed,** since most of their letters are unclear. About a quarter of the
  scores are smoothed in reads of 75 letters, and none in reads of 50.
- **Very deep coverage stops the smoothing,** since misread letters reach `--min-count`. At 3,000 times,
  as in 120 varieties of 25, and with one letter in 500 always misread as the same other, 95% of the
  letters were conflicting. With `--min-count 15`, about 85% were supported.
- **Lower-case letters pack badly.** A file that packs to 2.3 MB takes 4.2 MB in lower case, which is
  more than gzip needs.

### It may lower scores that you want

- **A later variety can't bring back scores that were already lowered.** Lima keeps its scores where it
  differs from pinto, but pinto.scs was smoothed there before lima was known. So count all the
  varieties that you have before you pack any. If one may have to be compared with varieties to come,
  keep its FASTQ, or pack it with `--limit 0`.
- **Packing an unpacked file can lower its scores again,** since the limit is for each run of `pack`.
- **Most of a long insertion is smoothed.** Where one variety had 300 letters that the other lacked, in
  reads of 150, 64% of the scores inside them that could drop did. With 100 letters, hardly any did.
- **The middle of a repeat whose length differs is smoothed,** as with 14 As against 15. If such repeats
  are markers for you, use `--margin 21`. It keeps about nine in ten of those scores, for about 8% in
  size.
- **Four or more differences in a cluster that's wider than 43 letters can be missed.** With six that
  were 15 letters apart, and a misread letter in three reads of ten, 1.6% of their scores dropped.
- **Some reads that are given twice vouch for themselves.** That goes for reads that were trimmed,
  renamed or turned to the other strand, for reads that are repeated within one input, and for two
  inputs that overlap but lack each other's [first counted read](#inputs-that-share-reads).

### It may lose reads without telling you

Before you delete anything, check that the report has as many reads as you expect. It doesn't count
those of a `--with` file, but `members` gives the number for each input of `count`.

- **`pack /dev/stdin -o old.scs < /dev/null` replaces old.scs with no reads,** and exits with 0. Many
  scheduled jobs have /dev/null as their standard input. Write `-` in place of /dev/stdin, and the same
  run is refused.
- **A pipe that stops between two reads can't be noticed,** and `pack` exits with 0 on the reads that
  arrived. So name the file where you can, or check that the pipe's writer succeeded, as
  `set -o pipefail` does for `|` but not for `<(…)`.
- **A gzipped file in several parts, such as bgzip writes, can lose its end unnoticed.** If it's cut
  just after a part, or its last part is all zeros, it packs with exit code 0 so long as the rest ends
  between two reads.
- **Nothing can guard against the shell's `>`,** which empties the file before the program starts. Use
  `-o` instead.

### It may refuse a job, or need a large machine

- **The two files of a pair can be refused as sharing reads.** That happens if their first counted reads
  have one name line, as in SRA's files, and the same letters, as when a failed cluster is all G. No
  option allows it.
- **Expect to need 16 GB of memory or more for a whole bean genome.** `--passes` trades time for memory.
- **A gzipped library needs its whole FASTQ size in `$TMPDIR`.** Reads are read more than once, so every
  input that's gzipped or piped is written out there in full, and all are kept until the run ends.

## Size and speed

These are for simulated reads of 150 letters, covering two varieties 25 times, on four cores. The
varieties differ at one letter in 300. Their genome has no repeats, so a real one will save less.

| | Genome of 2 million letters | Of 150 million |
|-|-|-|
| The FASTQ | 112 MB, 333,333 reads | 8.4 GB, 25 million reads |
| The packed file | 17.9 MB (`--limit 0`: 31.5, xz: 32.6, gzip: 43.6) | 1.34 GB |
| `pack` | 0.7 s, 0.2 GB of memory | about a minute, 4.1 GB |
| `pack --passes 8` | | two minutes, 2.3 GB |
| `unpack` | 0.13 s | 8 s |
| `unpack --first 1000` | 0.03 s | 0.3 s |
| `unpack --first 100000` | 0.05 s | 0.4 s |

In the first, the letters take 12 MB, and the scores go from about 18 MB to 5. Memory grows with the
number of different sequences. `unpack` was timed from a file that was cached in memory to /dev/null,
so a disk adds to those times. The larger file takes about 32 s of processor time, so its 8 s needs all
four cores to be free.

The next are for a library of twelve such varieties, each covered 12.5 times. Times varied by up to half
from run to run.

| | Genome of 2 million letters | Of 20 million |
|-|-|-|
| All the FASTQ, and packed | 665 MB, 115 MB | 6.7 GB, 1.15 GB |
| The counts file | 8.3 MB | 73 MB |
| `count`, from FASTQ | 2.5 s, 0.3 GB of memory | 30 s, 2.2 GB |
| `count`, from packed files | 4 s, 0.3 GB | 35 s, 2.2 GB |
| `count --passes 4`, from FASTQ | 5 s, 0.2 GB | 58 s, 0.8 GB |
| `pack --counts`, for each variety | 0.6 s, 0.14 GB | 5 s, 0.5 GB |
| `pack` with eleven `--with`, for each | 2.5 s, 0.3 GB | 30 s, 2.2 GB |
| `members`, which checks the whole file | 0.03 s, 0.02 GB | 0.6 s, 0.02 GB |

So expect counts of about four bytes for each letter of the genome.

## Options and rarer cases

| Option | Commands | Default | Meaning |
|-|-|-|-|
| `-o`, `--out FILE` | `pack`, `unpack`, `count` | standard output, but `count` needs it | Where to save the result |
| `-w`, `--with FILE` | `pack` | | More reads to count but not pack, as FASTQ or a packed file. It can be repeated |
| `--counts FILE` | `pack` | | Judge by the counts that `count` saved. It can't be used with `--with` |
| `-l`, `--limit POINTS` | `pack` | 8 | The most that a score may drop, in Phred points from 0 to 93 |
| `--min-count N` | `pack`, `count` | 3, or that of `--counts` | How many reads it takes to support a letter or dispute it, from 2 to 15 |
| `--margin N` | `pack` | 3 | How many scores to keep on each side of a rare or conflicting letter |
| `--passes N` | `pack`, `count` | 1 | Count in up to 1024 passes, to save memory. The result is the same |
| `--first N` | `unpack` | | Give only the first N reads |

FASTQ has four lines to a read. Every command can read standard input, if you name it once as `-`.

The exit code is 1 for input that's invalid or damaged, 2 for a wrong command line, and 3 if a file
can't be read or written. Without `-o`, some output may have been printed before a failure, so check
the exit code.

### A quick look at the first reads

    tmp/smoother unpack tmp/pinto.scs --first 10 -o tmp/look.fastq

`--first N` gives the first N reads just as a whole `unpack` does, with any blank lines after the last
of them. N is 1 or more, and a file that has no more reads than that comes back whole.

It only decompresses the start, but it still reads and checks the whole file, and exits with 1 if
that's damaged or cut short anywhere. So it can't be quicker than your disk can read the packed file.

### Saved counts

- `count` takes any input that `--with` does, and refuses the pipes and shared reads that `pack` does.
  A packed file that's named is counted where it is, with no temporary copy.
- `pack --counts` needs just the reads of one member: the same name lines and letters, in the same
  order. Their case, scores, line endings and text after the `+` don't matter, and nor does the file's
  name. A 64-bit checksum stands for them. Any other reads exit with 2.
- The counts leave out whatever fewer than their `--min-count` reads have. So `pack` accepts a higher
  `--min-count`, but not a lower one. Its `--passes` changes nothing.
- A counts file that's damaged makes `pack` and `members` exit with 1, before they write anything.

### Inputs that share reads

A read that's in two inputs would vouch for itself. An input's *first counted read* is its first that
has 22 letters in a row of A, C, G or T. If any other input has a read with the same name line and the
same letters, in either case, `pack` names the two and exits with 2. Scores, line endings and text
after the `+` don't matter. That catches a copy, a merger, a subset and a file that was unpacked from
another input. The two files of a pair are fine, unless such a read is the same in both.

### Which files are replaced or added to

`-o` only replaces an empty file, or one of the kind that the command makes: a packed file for `pack`,
plain FASTQ for `unpack` and a counts file for `count`. Otherwise the command names the file, leaves
it alone and exits with 2, so `unpack -o *.scs` can't cost you a variety. A kind is known by its first
bytes, so a damaged file is still replaced. Each command looks before it reads and again as it
finishes, and only misses a file that appears during the final save. Devices and pipes are fine.

`pack` and `count` won't add to a file that has anything in it, as `pack navy.fq >> pinto.scs` would.
`unpack` and `members` can add their text to FASTQ or a log, but not to a packed or counts file. They
all exit with 2 and write nothing. If standard error goes to a packed or counts file, any command exits
with 2 and says nothing, since even a message would spoil it.

A run that's killed can leave a hidden file beside `--out`. The next run that saves it removes that.

### Pipes

If the reads, a `--with` file or the counts come through a pipe, `pack` won't replace or add to an output
that has anything in it. It exits with 2 before it reads the pipe, so remove the old file first. It looks
at `--out` again as it finishes. A file that's named, gzipped or redirected by `<` isn't a pipe.

All the pipes are read at once, so one program can write several, such as the two files of a pair, and
can open and fill them in any order.

If `-` or a pipe gives no reads, `pack` exits with 1. An empty file that's named is accepted.

### Links

Any input may be a symbolic link, or be in a linked folder. For that the program may read whatever
you may, but it can still only write its output, and in /tmp and `$TMPDIR`.

So **`-o` can't follow a link that's under /tmp or `$TMPDIR` and leads out of that folder,** even to the
other one. The command exits with 2 before it reads anything. Name the real path instead, which
`realpath` prints. In the same way, `$TMPDIR` itself can't be a link that leads out of /tmp, if a pipe
or a gzipped file has to be written there.

## Finding your way in the code

src/main.stet has the commands. Each gets its output from output.stet and its inputs from inputs.stet,
and leaves the work to packing.stet, unpacking.stet or counting.stet. The packed format is described at
the top of frames.stet and block.stet, and the counts format in counts_file.stet and count_block.stet.
NOTES.md has the rules that must always hold.

The claims stand beside the code, and their lemmas are in src/proofs. A module's tests are beside it
too. Tests of whole commands run on a simulated machine, and are in src/commands by subject. The
scripts in test/ try the built program on real pipes, links and large files, and each begins by saying
which cases it's for. `stet prove` checks the claims, and `stet test --scripts` runs all the tests.
