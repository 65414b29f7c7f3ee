#!/usr/bin/env python3
"""Packs two made-up varieties with the built program, $PROGRAM, on enough reads to fill several
blocks. It knows where they really differ and which letters were misread, so it checks the result
against the truth, and not against the program's own judgment."""
import gzip
import os
import random
import subprocess

GENOME, READ, READS, LIMIT = 150_000, 150, 30_000, 8
rng = random.Random(1)
complement = bytes.maketrans(b"ACGT", b"TGCA")


def run(*args, cores="4", piped=None, temp=".", exit_code=0):
    env = dict(os.environ, STET_CORES=cores, TMPDIR=os.path.abspath(temp))
    command = [os.environ["PROGRAM"], *args]
    result = subprocess.run(command, input=piped, env=env, capture_output=True)
    assert result.returncode == exit_code, (args, result.stderr)
    return result


def another(letter):
    return rng.choice([each for each in b"ACGT" if each != letter])


def write_reads(path, genome):
    """Returns, for each read, the positions whose scores must not change."""
    precious = []
    with open(path, "wb") as file:
        for number in range(READS):
            start = rng.randrange(GENOME - READ)
            letters = genome[start:start + READ]
            kept = [at for at in range(READ) if start + at in differences]
            if rng.random() < 0.3:
                at = rng.randrange(READ)
                letters[at] = another(letters[at])
                kept.append(at)
            if rng.random() < 0.5:
                letters = letters.translate(complement)[::-1]
                kept = [READ - 1 - at for at in kept]
            scores = bytes(rng.choices(b"#-7DEFGHIJ", [1, 1, 1] + [20] * 7, k=READ))
            file.write(b"@%s:%d\n%s\n+\n%s\n" % (path.encode(), number, letters, scores))
            precious.append(kept)
    return precious


first = bytearray(rng.choices(b"ACGT", k=GENOME))
second = first.copy()
differences = set()
for start in range(500, GENOME - 500, 1000):
    # Some stand alone, and some are in a cluster that hides the middle one from both sides.
    differences.update(start + gap for gap in rng.choice([[0], [0], [0, 7], [0, 15, 30]]))
for at in sorted(differences):
    second[at] = another(first[at])
precious = write_reads("first", first)
write_reads("second", second)

packed = run("pack", "first", "--with", "second")
assert run("pack", "first", "--with", "second", "--passes", "3", cores="1").stdout == packed.stdout
open("packed", "wb").write(packed.stdout)

# A pipe and a gzipped file arrive in many chunks, and none may be lost.
text = open("first", "rb").read()
open("second.gz", "wb").write(gzip.compress(open("second", "rb").read(), 1))
for piped in text, gzip.compress(text, 1):
    assert run("pack", "-", "--with", "second.gz", piped=piped).stdout == packed.stdout

# A packed file counts as its FASTQ does, and needs no temporary folder unless it's piped.
run("pack", "second", "-o", "second.scs")
assert run("pack", "first", "--with", "second.scs", temp="missing").stdout == packed.stdout
piped = open("second.scs", "rb").read()
assert run("pack", "first", "-w", "/dev/stdin", "--passes", "2", piped=piped).stdout == packed.stdout
run("pack", "first", "--with", "/dev/stdin", piped=piped, temp="missing", exit_code=3)
refused = run("pack", "first", "--with", "/dev/stdin", piped=piped[:-16], exit_code=1)
assert refused.stdout == b"" and b" /dev/stdin: " in refused.stderr

# Saved counts of many blocks are the same however they're made, and judge as fresh ones do.
run("count", "first", "second.scs", "-o", "counts", temp="missing")
counts = open("counts", "rb").read()
run("count", "first", "second.scs", "-o", "again", "--passes", "3", cores="1")
assert open("again", "rb").read() == counts and len(counts) < 6 * GENOME
assert run("members", "counts").stdout == b"min-count 3\n%d\tfirst\n%d\tsecond.scs\n" % (READS, READS)
for options in [], ["--min-count", "9"]:
    fresh = run("pack", "first", "--with", "second", *options)
    saved = run("pack", "first", "--counts", "/dev/stdin", *options, piped=counts, cores="3")
    assert (saved.stdout, saved.stderr) == (fresh.stdout, fresh.stderr)

# A member is known in other pieces than it was counted in, but not without its last read.
run("pack", "-", "--counts", "counts", piped=text.replace(b"\n", b"\r\n"))
refused = run("pack", "-", "--counts", "counts", piped=text[:text.rindex(b"@first:")], exit_code=2)
assert refused.stdout == b"" and b"not a member" in refused.stderr

# Damage is found however far into the counts it is.
open("damaged", "wb").write(counts[:-100] + bytes([counts[-100] ^ 1]) + counts[-99:])
for command in ["members"], ["pack", "first", "--counts"]:
    refused = run(*command, "damaged", exit_code=1)
    assert refused.stdout == b"" and b" damaged: " in refused.stderr

# A shared read is found however far into a file it is, and however many uncounted reads come first.
uncounted = b"@n\n%s\n+\n%s\n" % (b"N" * READ, b"#" * READ) * READS
open("merged", "wb").write(open("second", "rb").read() + text)
open("late", "wb").write(uncounted + text[text.rindex(b"@first:"):])
open("unpacked", "wb").write(run("unpack", "packed").stdout)
for other in "merged", "late", "unpacked":
    zipped = gzip.compress(open(other, "rb").read(), 1)
    for inputs, names in [
        (["first", "-w", other], f"first and {other}"),
        (["-", "-w", "first", "--passes", "3"], "standard input and first"),
        (["/dev/null", "-w", "first", "-w", "/dev/stdin"], "first and /dev/stdin"),
    ]:
        refused = run("pack", *inputs, piped=zipped, exit_code=2)
        assert refused.stdout == b"" and f" {names}: " in refused.stderr.decode(), inputs

before = text.split(b"\n")
after = run("unpack", "packed").stdout.split(b"\n")
assert len(after) == len(before)
for line in range(3):
    assert after[line::4] == before[line::4]

# --first reads a pipe to its end, so its writer isn't killed, and later damage is still found.
for count in 1, 1000, READS - 1:
    command = f'cat packed | "$PROGRAM" unpack - --first {count}'
    look = subprocess.check_output(["bash", "-o", "pipefail", "-c", command])
    assert look == b"\n".join(after[:4 * count]) + b"\n"
damaged = packed.stdout[:-100] + bytes([packed.stdout[-100] ^ 1]) + packed.stdout[-99:]
run("unpack", "-", "--first", "1", "-o", "look", piped=damaged, cores="1", exit_code=1)
assert not os.path.exists("look")

changed = 0
for old, new, kept in zip(before[3::4], after[3::4], precious):
    drops = [a - b for a, b in zip(old, new)]
    assert len(new) == READ and 0 <= min(drops) and max(drops) <= LIMIT
    assert all(drops[at] == 0 for at in kept), (old, new, kept)
    changed += READ - drops.count(0)

totals = next(line.split() for line in packed.stderr.decode().splitlines() if line.startswith("all"))
assert (totals[1], totals[3]) == (f"{READS * READ:,}", f"{changed:,}")

run("pack", "first", "--limit", "0", "-o", "exact")
assert run("unpack", "exact").stdout == text
assert run("unpack", "-", piped=open("exact", "rb").read()).stdout == text
letter_bytes = READS * READ / 4
assert len(packed.stdout) - letter_bytes < (os.path.getsize("exact") - letter_bytes) / 2

# One read that's longer than a block. Nothing agrees with it, so it comes back unchanged.
long_read = b"@long\n%s\n+\n%s\n" % (bytes(first) * 20, b"IF5" * (GENOME * 20 // 3))
open("long", "wb").write(b"@a\nA\n+\nI\n" + long_read + b"@b\nC\n+\nI\n")
run("pack", "long", "-o", "packed")
assert run("unpack", "packed").stdout == open("long", "rb").read()
