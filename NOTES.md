# Notes

## Rules that must always hold

1. My reads come back with the same names, order, lengths and letters.
2. No score is ever raised.
3. A score at a position that's judged rare or conflicting doesn't change.
4. No other score drops by more than the limit that I chose.
5. A letter is only smoothed when other reads agree with it. A read can't vouch for itself.
6. A packed file that's damaged or cut short is refused, and never passes for my reads.
7. A run that fails leaves my files as they were, and no run overwrites its own input.
8. Nothing that comes through a pipe ever replaces a packed file that I have.
9. If one input has all the reads of another, those reads are never counted twice.
10. Packing from saved counts gives just what counting those members afresh would give.
11. A damaged counts file, or one that didn't count these reads, never decides my scores.
12. If any score was lowered, the packed file is smaller than `--limit 0` would make it.
13. What `--first` gives is byte for byte the start of a whole `unpack`, and ends where a read ends.
14. No command replaces a file of another kind than it makes, or adds to a packed or counts file.

## Other rules that a user would notice

- Letters may be A to Z in either case, `.`, `-` or `*`. Only A, C, G and T are counted, in either
  case, and any other letter is rare. So is every letter of a read that has fewer than 22.
- Scores may be `!` to `~`. The report shows levels as Phred+33.
- CR LF, text after the `+`, blank lines after a read and a missing last newline are accepted and
  kept. A blank first line, and letters that are wrapped over several lines, are refused.
- The first mistake in a FASTQ file stops the run, with its file and line.
- Levels are chosen from the packed file's scores, and not from those of `--with` files.
- The report's `kept` line counts only scores that would have dropped, and is worded the same if that's
  one score. The levels are shown even if no score was lowered to them.
- Naming one file twice is refused, even if none of its reads is counted. So is an exact copy of
  FASTQ that isn't empty, even if it's gzipped or piped. The message names both. A packed file is only
  refused as a copy if it shares reads.
- A packed file that has been gzipped can be counted too, and takes its packed size in `$TMPDIR`.
- Shared reads are found while they're counted, so that refusal can come well into a run.
- An output that's also an input is refused, whether it's named by `--out` or by the shell's `>>`.
- The first pipe that fails or gives no reads ends the run, without waiting for the others. One pipe
  can't be two inputs, even as `-` and /dev/stdin, or as the reads and the counts.
- A socket on standard input counts as a pipe.
- The file behind a pipe can't be seen. So if `unpack` reads one, a file that it adds to has to be
  empty or begin with `@`, and if `members` does, be empty or a list of members.
- An input that changes while it's being packed fails the run. A `--with` file or an input of `count`
  is only watched until it has been counted.
- A run that's killed can leave a hidden file beside `--out`. The next run that saves it removes that.
- Without `--out`, `pack` won't write to a terminal.
- `pack` won't send the packed file to the same place as its report, as `2>&1` or nohup would.
  `count` has no report, but refuses the same.
- A file counts as FASTQ for `unpack -o` if it begins with a name line, a line of letters and a `+`, as
  far as it or its first 4,096 bytes go. So a SAM file doesn't, though it begins with `@`.
- A file that the shell opened by `1<>` counts as one that's added to, so text can overwrite text there.
  One that the program can't read is taken for text.
- An empty file that's named becomes a member with no reads.
- `members` prints a name byte for byte, even one that has a tab or a line break in it.
- `members` accepts `-`. Like `--with`, `--counts` takes a pipe only by a name, such as /dev/stdin.
- A gzipped counts file is another kind of file, and is refused.
- All of COUNTS is checked first, so damage is reported ahead of a low `--min-count` or "not a member".
  A `--min-count` that isn't from 2 to 15 is refused for that, before COUNTS is read.
- `unpack --first` exits with 1 for damage anywhere in the file, even after the Nth read, and then
  leaves `--out` as it was. So it reads a pipe to its end. In the blocks that it doesn't need it only
  checks the checksums, and so misses a block that was forged along with those.
- The N of `--first` is written in decimal digits, with a `+` if you like, and may be of any size.
- Without `--out`, some output may have been printed before a failure, so check the exit code.
- The packed file is the same on any number of cores.
- Files that were packed by an earlier version must still unpack.
