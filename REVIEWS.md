# Reviews

## 2027-01-09, of abe2b04

Three bugs were found. None gives a wrong letter or score, and none is in `--first`.

**Tried, and found right**
- The judgments and the report against a separate model of README's rules, on 25 made-up libraries
  with insertions, deletions and misread letters, through `--with`, `--counts` and `--passes`.
- Round trips and `--first` on files of up to 22 MB with empty reads, odd names, mixed line endings
  and 9 MB of blank lines, with N near the blocks' edges, on 1, 2 and 4 cores. 17 ways to write N.
- Packed and gzipped files that were cut short or had a bit flipped, and gzip in several members.
- Outputs that are an input by a link, a full disk, closed streams, four signals, two runs at once,
  an input that grows or is replaced, a pipe that stalls for 150 s, and the program piped into itself.
- 1 GB of reads, reads of 22 and of 1.5 million letters, and 1,200 members. None took over 10 s.

### Bugs, worst first

**1. `unpack` from a pipe replaces a packed file that's saved while it runs.** With no late.scs:

    smoother pack samples/pinto.fastq -o pinto.scs
    (sleep 1; smoother pack samples/navy.fastq -o late.scs; cat pinto.scs) | smoother unpack - -o late.scs

It should exit with 2 and leave late.scs alone. Rule 8 in NOTES.md says that nothing that comes
through a pipe ever replaces a packed file, and `pack` and `count` look again as they finish. It exits
with 0, late.scs holds pinto's FASTQ, and navy's packed file is gone. This takes two runs with one
output name, so it will be rare.

**2. A file is refused if it's reached by a link that leads out of /tmp or `$TMPDIR`.** From the
project's top, which mustn't be under /tmp:

    mkdir -p tmp/scratch && ln -s "$PWD/samples/pinto.fastq" tmp/scratch/pinto.fq
    TMPDIR=$PWD/tmp/scratch smoother pack tmp/scratch/pinto.fq -o tmp/pinto.scs

It should pack the file, as it does with another `$TMPDIR`. The user named it and may read it, and
cluster jobs often link their inputs into a scratch folder. It exits with 3 and "access is denied",
after a line that tells the user to edit package.stet. The same goes for the inputs of `unpack` and
`members`, for an `--out` that's such a link or is in such a linked folder, and for a link under /tmp
whatever `$TMPDIR` is. With `TMPDIR=.`, it's every link out of the current folder.

**3. Two pipes with one writer hang forever.** A converter that splits a pair writes both files at
once. With R1.fq and R2.fq of 2,000 reads each:

    mkfifo f1 f2
    python3 -c 'a, b = open("f1", "w"), open("f2", "w")
    for x, y in zip(open("R1.fq"), open("R2.fq")): a.write(x); b.write(y)' &
    smoother pack f1 --with f2 -o R1.scs

It should pack, or at least refuse, since README.md allows pipes for both and says to name a pair's
second file by `--with`. It printed nothing and used no processor time until it was stopped after 60 s.

### For the owner to decide

Each of these was seen, and none breaks a written rule.

- **A slip with `-o` costs a file.** In a folder with a.scs and b.scs, `unpack -o *.scs` replaces a.scs
  with b's FASTQ, and exits with 0. `pack -o *.fq` does the same to a.fq. Only `count` refuses that.
- **`pack navy.fq >> pinto.scs` exits with 0,** as `gzip` would, but `unpack` then refuses the whole
  file. It's only refused beforehand if an input is a pipe.
- **A gzipped file in several members can lose its end unnoticed.** One from bgzip that's cut after a
  member and so lacks its end marker, or one whose last member is all zeros, packs with exit 0 if the
  rest ends between two reads. README.md offers a named gzipped file as the safe choice over a pipe.
- **A long insertion is mostly smoothed.** Where one variety has 300 letters that the other lacks, in
  reads of 150, 64% of the scores inside them that could drop did. With 100 letters, none did.
  README.md doesn't list this among the misses. For the repeat that it does list, 14 As against 15,
  63% dropped, and 10% with `--margin 21`.
- **A pair can be refused as sharing reads,** if its first two mates have one name line, as SRA's files
  do, and are both all G, as a failed cluster is. `pack R1.fq --with R2.fq` exits with 2, and no option
  allows it. That follows README's rule, though README.md also says that a pair's files are fine.
- **Deep coverage stops the smoothing,** since misread letters reach `--min-count`. At 3,000 times, as
  in 120 varieties of 25, with one letter in 500 always misread as the same other, 95% were
  conflicting and 4 scores in 6 million changed. With `--min-count 15`, 86% were supported.

## 2027-01-09, a second look, of 1077c04

One more bug was found. The code hasn't changed since the review above, so its findings are still open.

**Tried, and found right**
- 4.9 GB of reads with `--limit 0`, plain and as one gzip member: the same packed file, an exact round
  trip, `--first 14999999`, and the line of a mistake at the very end.
- 600 files with odd or broken reads across a piece's edge, against a separate parser. Each came back
  exactly, or was refused at the right line. Of four mistakes in one batch, the first is reported.
- Every gzip header flag, five ways to deflate, empty members, and other data after the last member.
- Odd ways to write options and paths, such as `--with=`, `-o -`, `..` through a link, /proc/self/fd,
  and names that are 255 bytes long or aren't UTF-8. Odd values of `$TMPDIR`.
- Non-blocking pipes that begin a byte at a time, a socket, ignored signals as under nohup, stopping
  and resuming, limits on memory and file size, and 600 gzipped members with a soft `ulimit -n 1024`.
- Five earlier versions, built from the history. Their files all unpack, and this one is as fast.
- Reads given twice in one input, or with a trimmed copy: none of 4,995 misread letters was smoothed.

### The bug

**Binned scores can be lowered for no saving, or for a larger file than `--limit 0` gives.** Many
sequencers write only three or four different scores. With this as reads.py:

    import random, sys
    count, size, scores = int(sys.argv[1]), int(sys.argv[2]), sys.argv[3]
    random.seed(1)
    genome = "".join(random.choices("ACGT", k=300_000))
    random.seed(scores)
    for n in range(count):
        at = random.randrange(len(genome) - size)
        line = "".join(random.choices(scores, [3, 4, 93], k=size))
        print(f"@{n}\n{genome[at:at + size]}\n+\n{line}")

make one run with scores 11, 25 and 37, the same topped up by 1% from a machine that writes 12, 26
and 34, and a run of short reads from that machine alone:

    python3 reads.py 50000 150 ',:F' > one.fq
    (cat one.fq; python3 reads.py 500 150 '-;C') > two.fq
    python3 reads.py 100000 75 '-;C' > short.fq

| `smoother pack` of | Bytes with `--limit 0` | Bytes by default | Scores lowered by default |
|-|-|-|-|
| one.fq, which is right | 2,284,764 | 2,284,764 | none |
| two.fq | 2,307,736 | 2,307,854 | 92%, nearly all from 37 to 34 |
| one.fq, and one read of one letter with score 33 | 2,284,771 | 2,285,044 | 93%, from 37 to 33 |
| short.fq | 2,284,478 | 2,313,662 | 15%, by 8 |

Scores should only be given up for a smaller file, since SPEC.md's purpose is to shrink them. Here
they're lost for good, the file is larger than a lossless one, and `pack` exits with 0. Its report
shows the drops, but not that they bought nothing. With misread letters and a second variety, a top-up
of 5% made the file 4% larger than with `--limit 0`, and so did five bins in reads of 75 letters.
Rules 1 to 4 in NOTES.md still hold.

### For the owner to decide

Each of these was seen.

- **The default may smooth nothing.** With scores of 11, 25 and 37, as in one.fq, no score changes
  below `--limit 12`. That lowered 60% of them, to save 5% of the file. README.md's sizes don't hold
  for such scores, and it doesn't say so. It's worth trying a file from the library's own sequencer.
- **`pack /dev/stdin -o old.scs < /dev/null` replaces old.scs with no reads,** and exits with 0. That's
  the standard input of many scheduled jobs. With `-`, the same run is refused.
- **`count` keeps all of its gzipped inputs unzipped in `$TMPDIR` at once,** so a gzipped library needs
  its whole FASTQ size there. README.md only speaks of writing out one file.
- **Lower-case letters pack badly.** one.fq in lower case takes 4.2 MB, against 2.3 in upper case and
  3.5 with gzip.
- **A wide cluster is partly smoothed,** as README.md warns. With six differences 15 letters apart, and
  a misread letter in three reads of ten, 1.6% of the scores at those differences dropped.
- **Rule 12 in NOTES.md says too much.** The versions from before the fix for clusters (107c240) make
  other packed files from the same command. That fix was meant, so it's the rule's wording that's off.
