#!/usr/bin/env python3
"""Unpacks a file of six blocks that the first version packed, with the built program, $PROGRAM.
Its 22 MB of FASTQ are written out here, since they're too much to keep as a sample. Don't change
them, and don't pack them again."""
import os
import pathlib
import subprocess

PACKED = pathlib.Path(__file__).resolve().parent.parent / "samples/format-1/blocks.scs"


def read(number):
    """Each read's name and line ends follow from the last one's, which a block mustn't rely on."""
    letters = b"ACGTN"[number % 5:] + b"A" * (number % 7)
    scores = bytes([33 + number % 94]) * len(letters)
    return b"@%s:%d\r\n%s\r\n+\r\n%s\r\n" % (b"x" * 100_000, number, letters, scores)


expected = b"".join(read(number) for number in range(220))
for cores in "1", "4":
    env = dict(os.environ, STET_CORES=cores)
    assert subprocess.check_output([os.environ["PROGRAM"], "unpack", PACKED], env=env) == expected

# A block has 40 reads, so these end on each side of the first block, the first batch and the file.
for count in 1, 40, 41, 160, 161, 219, 220, 221:
    expected = b"".join(read(number) for number in range(min(count, 220)))
    for cores in "1", "4":
        env = dict(os.environ, STET_CORES=cores)
        command = [os.environ["PROGRAM"], "unpack", PACKED, "--first", str(count)]
        assert subprocess.check_output(command, env=env) == expected, (count, cores)
