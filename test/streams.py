#!/usr/bin/env python3
"""Connects the built program, $PROGRAM, to its files in every way that's listed here. Whichever it
is, a run either does its job or is refused."""
import base64
import gzip
import itertools
import os
import pathlib
import random
import socket
import subprocess

READS = b"@a\nACGT\n+\nIIII\n"
REFUSED = 2


def shell(command):
    return subprocess.run(["bash", "-o", "pipefail", "-c", command], capture_output=True)


pathlib.Path("reads").write_bytes(READS)

# A packed file is only ever reported as made if it unpacks, wherever the report goes.
for output, errors in itertools.product(
    [
        "> out {}", ">> out {}", "{} | cat > out", "-o /dev/stdout > out {}",
        "-o /dev/stdout {} | cat > out", "-o out > log {}",
    ],
    ["", "2> /dev/null", "2> errors", "2>&1"],
):
    command = 'rm -f out; "$PROGRAM" pack reads ' + output.format(errors)
    code = shell(command).returncode
    if errors == "2>&1" and not output.startswith("-o out"):
        assert code == REFUSED, command
    else:
        assert code == 0 and shell('"$PROGRAM" unpack out').stdout == READS, command

assert shell('"$PROGRAM" pack reads > /dev/null 2>&1').returncode == 0

# No input is ever written to, however it arrives. An output of the right kind can be replaced,
# unless pack reads a pipe.
PACKED = shell('"$PROGRAM" pack reads').stdout
ROUTES = [
    "{} in {}", "{} - {} < in", "{} - {} 0<> in", "{} /dev/stdin {} < in", "cat in | {} - {}",
    "cat in | {} /dev/stdin {}", "{} <(cat in) {}",
]
ZIPPED_ROUTES = ["{} in {}", "cat in | {} - {}", "gzip -d < in | {} - {}"]
for program, contents, routes, made in [
    ("pack", READS, ROUTES, PACKED),
    ("pack", gzip.compress(READS), ZIPPED_ROUTES, PACKED),
    ("pack", base64.b64encode(READS), ["base64 -d in | {} - {}"], PACKED),
    ("pack reads", READS.replace(b"@a", b"@b"), ["{} -w in {}", "{} -w <(cat in) {}"], PACKED),
    ("unpack", PACKED, ROUTES, READS),
]:
    for route in routes:
        for output in "-o in", ">> in", "1<> in", "-o /dev/stdout >> in":
            pathlib.Path("in").write_bytes(contents)
            command = route.format(f'"$PROGRAM" {program}', output)
            assert shell(command).returncode == REFUSED, command
            assert pathlib.Path("in").read_bytes() == contents, command

        for output, earlier in itertools.product(["-o out", "> out"], [b"", made + b"\n"]):
            pathlib.Path("out").write_bytes(earlier)
            command = route.format(f'"$PROGRAM" {program}', output)
            is_piped = "|" in route or "<(" in route
            is_kept = program != "unpack" and is_piped and earlier and output == "-o out"
            assert shell(command).returncode == (REFUSED if is_kept else 0), command
            assert pathlib.Path("out").read_bytes() == (earlier if is_kept else made), command

pathlib.Path("in").write_bytes(PACKED)
assert shell('cat in | "$PROGRAM" unpack - >> reads').returncode == 0
assert pathlib.Path("reads").read_bytes() == READS + READS

# Whatever a pipe gives pack, it's refused a file that has anything in it, and can fill an empty one.
PIPES = {
    "cat in | {} - {}": "standard input",
    "cat in | {} /dev/stdin {}": "/dev/stdin",
    "{} <(cat in) {}": "/dev/fd/63",
    "{} - {} < <(cat in)": "standard input",
    "{} reads -w <(cat in) {}": "/dev/fd/63",
    "cat in | {} reads -w /dev/null -w /dev/stdin {}": "/dev/stdin",
    "{} - -w <(cat in) {} < reads": "/dev/fd/63",
}
OUTPUTS = ["-o out", "-o link", ">> out", "1<> out", "-o /dev/stdout >> out", "-o /dev/fd/3 3>> out"]
OTHER = READS.replace(b"@a", b"@b")
LETTERS = bytes(random.Random(1).choices(b"ACGT", k=400_000))  # These overflow an output's buffer.
LONG = b"@long\n%s\n+\n%s\n" % (LETTERS, b"I" * len(LETTERS))
pathlib.Path("reads").write_bytes(READS)
os.symlink("out", "link")
for route, output in itertools.product(PIPES, OUTPUTS):
    command = route.format('"$PROGRAM" pack', output)
    for piped, earlier in itertools.product([b"", OTHER, gzip.compress(OTHER)], [PACKED, b"x"]):
        pathlib.Path("in").write_bytes(piped)
        pathlib.Path("out").write_bytes(earlier)
        result = shell(command)
        assert result.returncode == REFUSED and b"removed first" in result.stderr, command
        assert pathlib.Path("out").read_bytes() == earlier, command

    pathlib.Path("in").write_bytes(LONG)
    pathlib.Path("out").write_bytes(b"")
    assert shell(command).returncode == 0, command
    assert shell('"$PROGRAM" unpack out').stdout == (READS if "-w" in route else LONG), command

# Nothing writes to these, so the refusal can't have waited for them. Some shells' pipes are sockets.
os.mkfifo("fifo")
near_end, far_end = socket.socketpair()
for inputs in ["fifo"], ["reads", "-w", "fifo"], ["-"]:
    command = [os.environ["PROGRAM"], "pack", *inputs, "-o", "out"]
    result = subprocess.run(command, stdin=near_end, capture_output=True, timeout=60)
    assert result.returncode == REFUSED, command

# A file isn't a pipe, even if the start of it has been read.
pathlib.Path("in").write_bytes(b"heading\n" + READS)
assert shell('{ read heading; "$PROGRAM" pack - -o out; } < in').returncode == 0
assert pathlib.Path("out").read_bytes() == PACKED

# A pipe or `-` has to give pack a read, however short. A file that's named needn't have any.
NO_READS = 1
REDIRECTED = ["{} - {} < in", "{} - {} 0<> in", "{} - {} < /dev/null"]
for contents, output in itertools.product([b"", gzip.compress(b"")], ["-o new", ""]):
    pathlib.Path("in").write_bytes(contents)
    for route, name in (PIPES | dict.fromkeys(REDIRECTED, "standard input")).items():
        command = route.format('"$PROGRAM" pack', output)
        result = shell(command)
        assert result.returncode == NO_READS and result.stdout == b"", command
        assert result.stderr.decode() == f"smoother: {name}: no reads\n", command
        assert not os.path.exists("new"), command

    for inputs in "in", "/dev/null", "reads -w in -w /dev/null":
        assert shell(f'"$PROGRAM" pack {inputs} {output} && rm -f new').returncode == 0, inputs

for contents, route in itertools.product([b"@\n\n+\n", gzip.compress(b"@\n\n+\n")], PIPES):
    pathlib.Path("in").write_bytes(contents)
    assert shell(route.format('"$PROGRAM" pack', "")).returncode == 0, route
