#!/usr/bin/env python3
"""Connects the built program, $PROGRAM, to its files in every way that's listed here. Whichever it
is, a run either does its job or is refused."""
import itertools
import pathlib
import subprocess

READS = b"@a\nACGT\n+\nIIII\n"
REFUSED = 2


def shell(command):
    return subprocess.run(["bash", "-o", "pipefail", "-c", command], capture_output=True)


pathlib.Path("reads").write_bytes(READS)

# A packed file is only ever reported as made if it unpacks, wherever the report goes.
for output, errors in itertools.product(
    [
        "> out {}", ">> out {}", "{} | cat > out", "-o /dev/stdout > out {}",
        "-o /dev/stdout {} | cat > out", "-o out > log {}",
    ],
    ["", "2> /dev/null", "2> errors", "2>&1"],
):
    command = 'rm -f out; "$PROGRAM" pack reads ' + output.format(errors)
    code = shell(command).returncode
    if errors == "2>&1" and not output.startswith("-o out"):
        assert code == REFUSED, command
    else:
        assert code == 0 and shell('"$PROGRAM" unpack out').stdout == READS, command

assert shell('"$PROGRAM" pack reads > /dev/null 2>&1').returncode == 0
