# Notes

## Rules that must always hold

1. My reads come back with the same names, order, lengths and letters, even if an earlier version
   packed them.
2. No score is ever raised. One at a position that's judged rare or conflicting doesn't change, and no
   other drops by more than the limit that I chose.
3. A letter is only smoothed when other reads agree with it. A read can't vouch for itself, so if one
   input has all the reads of another, those reads are never counted twice.
4. If any score was lowered, the packed file is smaller than `--limit 0` would make it.
5. Packing from saved counts gives just what counting those members afresh would give. Counts that
   didn't count these reads never decide my scores.
6. A packed or counts file that's damaged or cut short is refused. It never passes for my reads, or
   decides my scores.
7. What `--first` gives is byte for byte the start of a whole `unpack`, and ends where a read ends.
8. A run that fails leaves my files as they were.
9. No run writes to its own input, whether by `--out` or the shell's `>>`. Nor does any replace a file of
   another kind than it makes, or add to a packed or counts file.
10. Nothing that comes through a pipe ever replaces a packed file that I have.

## Other rules that a user would notice

Neither SPEC.md nor README.md gives these.

### FASTQ
- Letters may be A to Z in either case, `.`, `-` or `*`. Only A, C, G and T are counted, in either
  case, and any other letter is rare. So is every letter of a read that has fewer than 22.
- Scores may be `!` to `~`. The report shows levels as Phred+33.
- CR LF, text after the `+`, blank lines after a read and a missing last newline are accepted and
  kept. A blank first line, and letters that are wrapped over several lines, are refused.
- The first mistake in a FASTQ file stops the run, with its file and line.

### Packing
- Levels are chosen from the packed file's scores, and not from those of `--with` files. The report
  shows them even if no score was lowered to them.
- The report's `kept` line is worded the same if it counts one score.
- The packed file is the same on any number of cores.

### Inputs
- Naming one file of reads twice is refused, even if none of its reads is counted. Nor can one pipe be
  two inputs, even as `-` and /dev/stdin, or as the reads and the counts.
- An exact copy of FASTQ that isn't empty is refused, even if it's gzipped or piped. The message names
  both. A packed file is only refused as a copy if it shares reads.
- Shared reads are found while they're counted, so that refusal can come well into a run.
- A packed file that has been gzipped can be counted too, and takes its packed size in `$TMPDIR`.
- The first pipe that fails or gives no reads ends the run, without waiting for the others.
- A socket on standard input counts as a pipe.
- `--with` and `--counts` take a pipe only by a name, such as /dev/stdin, and not as `-`.
- The file that's being packed is watched for changes until the end, but a `--with` file or an input of
  `count` only until it has been counted.

### Outputs
- Without `--out`, `pack` won't write to a terminal.
- `pack` and `count` won't send their file to the same place as standard error, as `2>&1` or nohup would.
- A file counts as FASTQ for `unpack -o` if it begins with a name line, a line of letters and a `+`, as
  far as it or its first 4,096 bytes go. So a SAM file doesn't, though it begins with `@`.
- The file behind a pipe can't be seen. So if `unpack` reads one, a file that it adds to has to be
  empty or begin with `@`, and if `members` does, be empty or a list of members.
- A file that the shell opened by `1<>` counts as one that's added to, so text can overwrite text there.
  One that the program can't read is taken for text.

### Saved counts
- An empty file that's named becomes a member with no reads.
- `members` prints a name byte for byte, even one that has a tab or a line break in it.
- A gzipped counts file is another kind of file, and is refused.
- All of COUNTS is checked first, so damage is reported ahead of a low `--min-count` or "not a member".
  A `--min-count` that isn't from 2 to 15 is refused for that, before COUNTS is read.

### `--first`
- N is written in decimal digits, with a `+` if you like, and may be of any size.
- A pipe is read to its end. In the blocks that aren't needed only the checksums are checked, so a block
  that was forged along with those is missed.
