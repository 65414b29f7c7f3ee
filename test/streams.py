#!/usr/bin/env python3
"""Connects the built program, $PROGRAM, to its files in every way that's listed here. Whichever it
is, a run either does its job or is refused."""
import base64
import gzip
import itertools
import pathlib
import subprocess

READS = b"@a\nACGT\n+\nIIII\n"
REFUSED = 2


def shell(command):
    return subprocess.run(["bash", "-o", "pipefail", "-c", command], capture_output=True)


pathlib.Path("reads").write_bytes(READS)

# A packed file is only ever reported as made if it unpacks, wherever the report goes.
for output, errors in itertools.product(
    [
        "> out {}", ">> out {}", "{} | cat > out", "-o /dev/stdout > out {}",
        "-o /dev/stdout {} | cat > out", "-o out > log {}",
    ],
    ["", "2> /dev/null", "2> errors", "2>&1"],
):
    command = 'rm -f out; "$PROGRAM" pack reads ' + output.format(errors)
    code = shell(command).returncode
    if errors == "2>&1" and not output.startswith("-o out"):
        assert code == REFUSED, command
    else:
        assert code == 0 and shell('"$PROGRAM" unpack out').stdout == READS, command

assert shell('"$PROGRAM" pack reads > /dev/null 2>&1').returncode == 0

# No input is ever written to, however it arrives. Any output of the right kind can be replaced.
PACKED = shell('"$PROGRAM" pack reads').stdout
ROUTES = [
    "{} in {}", "{} - {} < in", "{} - {} 0<> in", "{} /dev/stdin {} < in", "cat in | {} - {}",
    "cat in | {} /dev/stdin {}", "{} <(cat in) {}",
]
ZIPPED_ROUTES = ["{} in {}", "cat in | {} - {}", "gzip -d < in | {} - {}"]
for program, contents, routes, made in [
    ("pack", READS, ROUTES, PACKED),
    ("pack", gzip.compress(READS), ZIPPED_ROUTES, PACKED),
    ("pack", base64.b64encode(READS), ["base64 -d in | {} - {}"], PACKED),
    ("pack reads", READS.replace(b"@a", b"@b"), ["{} -w in {}", "{} -w <(cat in) {}"], PACKED),
    ("unpack", PACKED, ROUTES, READS),
]:
    for route in routes:
        for output in "-o in", ">> in", "1<> in", "-o /dev/stdout >> in":
            pathlib.Path("in").write_bytes(contents)
            command = route.format(f'"$PROGRAM" {program}', output)
            assert shell(command).returncode == REFUSED, command
            assert pathlib.Path("in").read_bytes() == contents, command

        for output, earlier in itertools.product(["-o out", "> out"], [b"", made + b"\n"]):
            pathlib.Path("out").write_bytes(earlier)
            command = route.format(f'"$PROGRAM" {program}', output)
            assert shell(command).returncode == 0, command
            assert pathlib.Path("out").read_bytes() == made, command

pathlib.Path("in").write_bytes(PACKED)
assert shell('cat in | "$PROGRAM" unpack - >> reads').returncode == 0
assert pathlib.Path("reads").read_bytes() == READS + READS
