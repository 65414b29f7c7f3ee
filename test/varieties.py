#!/usr/bin/env python3
"""Packs one of two made-up varieties. It knows where they really differ and which letters were
misread, so it checks the result against the truth, and not against the program's own judgment."""
import os

from helpers import case, read, run, write
from made_up import GENOME_SIZE, READ_COUNT, READ_SIZE, write_varieties

LIMIT = 8
os.environ["STET_CORES"] = "4"

GENOME, PRECIOUS = write_varieties()
PACKED = run("pack", "first", "--with", "second")
write("packed", PACKED.stdout)
BEFORE = read("first").split(b"\n")
AFTER = run("unpack", "packed").stdout.split(b"\n")


@case
def everything_but_the_scores_comes_back():
    assert len(AFTER) == len(BEFORE)
    for line in range(3):
        assert AFTER[line::4] == BEFORE[line::4]


@case
def scores_drop_within_the_limit_and_never_at_a_difference_or_a_misread_letter():
    for old, new, kept in zip(BEFORE[3::4], AFTER[3::4], PRECIOUS):
        drops = [a - b for a, b in zip(old, new)]
        assert len(new) == READ_SIZE and 0 <= min(drops) and max(drops) <= LIMIT
        assert all(drops[at] == 0 for at in kept), (old, new, kept)


@case
def the_report_counts_the_scores_that_changed():
    changed = sum(a != b for old, new in zip(BEFORE[3::4], AFTER[3::4]) for a, b in zip(old, new))
    totals = next(line.split() for line in PACKED.stderr.decode().splitlines() if line.startswith("all"))
    assert (totals[1], totals[3]) == (f"{READ_COUNT * READ_SIZE:,}", f"{changed:,}")


@case
def a_limit_of_0_loses_nothing_but_the_scores_take_over_twice_the_room():
    run("pack", "first", "--limit", "0", "-o", "exact")
    assert run("unpack", "exact").stdout == read("first")
    assert run("unpack", "-", piped=read("exact")).stdout == read("first")
    letter_bytes = READ_COUNT * READ_SIZE / 4
    assert len(PACKED.stdout) - letter_bytes < (len(read("exact")) - letter_bytes) / 2


@case
def a_read_that_is_longer_than_a_block_cannot_vouch_for_itself():
    long_read = b"@long\n%s\n+\n%s\n" % (GENOME * 20, b"IF5" * (GENOME_SIZE * 20 // 3))
    write("long", b"@a\nA\n+\nI\n" + long_read + b"@b\nC\n+\nI\n")
    run("pack", "long", "-o", "packed")
    assert run("unpack", "packed").stdout == read("long")
