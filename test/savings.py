#!/usr/bin/env python3
"""Packs binned scores, on enough reads to fill several blocks. Lowering them would save nothing, so
they have to come back as they were."""
import random
import re

from helpers import case, run

GENOME = "".join(random.Random(1).choices("ACGT", k=300_000))


def reads(count, size, scores, weights=(3, 4, 93)):
    rng, text = random.Random(scores), []
    for number in range(count):
        at = rng.randrange(len(GENOME) - size)
        line = "".join(rng.choices(scores, weights, k=size))
        text.append(f"@{number}\n{GENOME[at:at + size]}\n+\n{line}\n")
    return "".join(text).encode()


def figures(report):
    """Returns how many scores it says were changed, and how many were kept."""
    changed = re.search(rb"^all +\S+ +\S+ +(\S+)", report, re.M)
    kept = re.search(rb"^kept (\S+) scores, since lowering them would save under 1%\nlimit ", report, re.M)
    return [int(found[1].replace(b",", b"")) if found else 0 for found in (changed, kept)]


@case
def scores_that_would_save_nothing_are_kept():
    binned = reads(50_000, 150, ",:F")
    for name, text in [
        ("a stray score", binned + b"@stray\nA\n+\nB\n"),
        ("a top-up from another sequencer", binned + reads(500, 150, "-;C")),
        ("short reads", reads(100_000, 75, "-;C")),
    ]:
        packed = run("pack", "-", piped=text)
        assert run("unpack", "-", piped=packed.stdout).stdout == text, name
        assert packed.stdout == run("pack", "-", "--limit", "0", piped=text).stdout, name
        changed, kept = figures(packed.stderr)
        assert changed == 0 and kept > 1_000_000, name


@case
def each_block_is_decided_by_itself():
    text = reads(30_000, 150, ",:F") + reads(30_000, 150, "BCDEF", None)
    packed = run("pack", "-", piped=text)
    unpacked = run("unpack", "-", piped=packed.stdout).stdout
    before, after = text.split(b"\n")[3::4], unpacked.split(b"\n")[3::4]
    assert after[:20_000] == before[:20_000] and after[-20_000:] != before[-20_000:]

    # The report counts what was really lowered, and the rest as kept.
    lowered = sum(a != b for old, new in zip(before, after) if old != new for a, b in zip(old, new))
    changed, kept = figures(packed.stderr)
    assert changed == lowered and 20_000 * 100 < kept < 30_000 * 150
    assert len(packed.stdout) < len(run("pack", "-", "--limit", "0", piped=text).stdout)
