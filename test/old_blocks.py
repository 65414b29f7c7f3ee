#!/usr/bin/env python3
"""Unpacks a file of six blocks that the first version packed. Its 22 MB of FASTQ are written out
here, since they're too much to keep as a sample. Don't change them, and don't pack them again."""
import itertools
import pathlib

from helpers import case, run

PACKED = pathlib.Path(__file__).resolve().parent.parent / "samples/format-1/blocks.scs"


def old_read(number):
    """Each read's name and line ends follow from the last one's, which a block mustn't rely on."""
    letters = b"ACGTN"[number % 5:] + b"A" * (number % 7)
    scores = bytes([33 + number % 94]) * len(letters)
    return b"@%s:%d\r\n%s\r\n+\r\n%s\r\n" % (b"x" * 100_000, number, letters, scores)


OLD_READS = [old_read(number) for number in range(220)]


@case
def all_the_reads_come_back():
    for cores in 1, 4:
        assert run("unpack", PACKED, cores=cores).stdout == b"".join(OLD_READS), cores


@case
def the_first_reads_come_back():
    # A block has 40 reads, so these end on each side of the first block, the first batch and the file.
    for count, cores in itertools.product([1, 40, 41, 160, 161, 219, 220, 221], [1, 4]):
        look = run("unpack", PACKED, "--first", str(count), cores=cores)
        assert look.stdout == b"".join(OLD_READS[:count]), (count, cores)
