#!/usr/bin/env python3
"""Connects the built program, $PROGRAM, to its files in every way that's listed here. Whichever it
is, a run either does its job or is refused."""
import base64
import gzip
import itertools
import os
import pathlib
import random
import socket
import subprocess

READS = b"@a\nACGT\n+\nIIII\n"
REFUSED = 2


def shell(command):
    return subprocess.run(["bash", "-o", "pipefail", "-c", command], capture_output=True)


pathlib.Path("reads").write_bytes(READS)

# A packed file is only ever reported as made if it unpacks, wherever the report goes.
for output, errors in itertools.product(
    [
        "> out {}", ">> out {}", "{} | cat > out", "-o /dev/stdout > out {}",
        "-o /dev/stdout {} | cat > out", "-o out > log {}",
    ],
    ["", "2> /dev/null", "2> errors", "2>&1"],
):
    command = 'rm -f out; "$PROGRAM" pack reads ' + output.format(errors)
    code = shell(command).returncode
    if errors == "2>&1" and not output.startswith("-o out"):
        assert code == REFUSED, command
    else:
        assert code == 0 and shell('"$PROGRAM" unpack out').stdout == READS, command

assert shell('"$PROGRAM" pack reads > /dev/null 2>&1').returncode == 0

# No input is ever written to, however it arrives. An output of the right kind can be replaced,
# unless pack reads a pipe.
PACKED = shell('"$PROGRAM" pack reads').stdout
ROUTES = [
    "{} in {}", "{} - {} < in", "{} - {} 0<> in", "{} /dev/stdin {} < in", "cat in | {} - {}",
    "cat in | {} /dev/stdin {}", "{} <(cat in) {}",
]
ZIPPED_ROUTES = ["{} in {}", "cat in | {} - {}", "gzip -d < in | {} - {}"]
for program, contents, routes, made in [
    ("pack", READS, ROUTES, PACKED),
    ("pack", gzip.compress(READS), ZIPPED_ROUTES, PACKED),
    ("pack", base64.b64encode(READS), ["base64 -d in | {} - {}"], PACKED),
    ("pack reads", READS.replace(b"@a", b"@b"), ["{} -w in {}", "{} -w <(cat in) {}"], PACKED),
    ("unpack", PACKED, ROUTES, READS),
    ("unpack --first 1", PACKED, ROUTES, READS),
]:
    for route in routes:
        for output in "-o in", ">> in", "1<> in", "-o /dev/stdout >> in":
            pathlib.Path("in").write_bytes(contents)
            command = route.format(f'"$PROGRAM" {program}', output)
            assert shell(command).returncode == REFUSED, command
            assert pathlib.Path("in").read_bytes() == contents, command

        for output, earlier in itertools.product(["-o out", "> out"], [b"", made + b"\n"]):
            pathlib.Path("out").write_bytes(earlier)
            command = route.format(f'"$PROGRAM" {program}', output)
            is_piped = "|" in route or "<(" in route
            is_kept = program.startswith("pack") and is_piped and earlier and output == "-o out"
            assert shell(command).returncode == (REFUSED if is_kept else 0), command
            assert pathlib.Path("out").read_bytes() == (earlier if is_kept else made), command

pathlib.Path("in").write_bytes(PACKED)
assert shell('cat in | "$PROGRAM" unpack - >> reads').returncode == 0
assert pathlib.Path("reads").read_bytes() == READS + READS

# Whatever a pipe gives pack, it's refused a file that has anything in it, and can fill an empty one.
PIPES = {
    "cat in | {} - {}": "standard input",
    "cat in | {} /dev/stdin {}": "/dev/stdin",
    "{} <(cat in) {}": "/dev/fd/63",
    "{} - {} < <(cat in)": "standard input",
    "{} reads -w <(cat in) {}": "/dev/fd/63",
    "cat in | {} reads -w /dev/null -w /dev/stdin {}": "/dev/stdin",
    "{} - -w <(cat in) {} < reads": "/dev/fd/63",
}
OUTPUTS = ["-o out", "-o link", ">> out", "1<> out", "-o /dev/stdout >> out", "-o /dev/fd/3 3>> out"]
OTHER = READS.replace(b"@a", b"@b")
LETTERS = bytes(random.Random(1).choices(b"ACGT", k=400_000))  # These overflow an output's buffer.
LONG = b"@long\n%s\n+\n%s\n" % (LETTERS, b"I" * len(LETTERS))
pathlib.Path("reads").write_bytes(READS)
os.symlink("out", "link")
for route, output in itertools.product(PIPES, OUTPUTS):
    command = route.format('"$PROGRAM" pack', output)
    for piped, earlier in itertools.product([b"", OTHER, gzip.compress(OTHER)], [PACKED, b"x"]):
        pathlib.Path("in").write_bytes(piped)
        pathlib.Path("out").write_bytes(earlier)
        result = shell(command)
        reason = b"removed first" if earlier == PACKED else b"pack only replaces"
        if ">" in output:
            reason = b"can't be added to"
        assert result.returncode == REFUSED and reason in result.stderr, command
        assert pathlib.Path("out").read_bytes() == earlier, command

    pathlib.Path("in").write_bytes(LONG)
    pathlib.Path("out").write_bytes(b"")
    assert shell(command).returncode == 0, command
    assert shell('"$PROGRAM" unpack out').stdout == (READS if "-w" in route else LONG), command

# Nothing writes to these, so the refusal can't have waited for them. Some shells' pipes are sockets.
os.mkfifo("fifo")
near_end, far_end = socket.socketpair()
for inputs in ["fifo"], ["reads", "-w", "fifo"], ["-"]:
    command = [os.environ["PROGRAM"], "pack", *inputs, "-o", "out"]
    result = subprocess.run(command, stdin=near_end, capture_output=True, timeout=60)
    assert result.returncode == REFUSED, command

# A file isn't a pipe, even if the start of it has been read.
pathlib.Path("in").write_bytes(b"heading\n" + READS)
assert shell('{ read heading; "$PROGRAM" pack - -o out; } < in').returncode == 0
assert pathlib.Path("out").read_bytes() == PACKED

# A pipe or `-` has to give pack a read, however short. A file that's named needn't have any.
NO_READS = 1
REDIRECTED = ["{} - {} < in", "{} - {} 0<> in", "{} - {} < /dev/null"]
for contents, output in itertools.product([b"", gzip.compress(b"")], ["-o new", ""]):
    pathlib.Path("in").write_bytes(contents)
    for route, name in (PIPES | dict.fromkeys(REDIRECTED, "standard input")).items():
        command = route.format('"$PROGRAM" pack', output)
        result = shell(command)
        assert result.returncode == NO_READS and result.stdout == b"", command
        assert result.stderr.decode() == f"smoother: {name}: no reads\n", command
        assert not os.path.exists("new"), command

    for inputs in "in", "/dev/null", "reads -w in -w /dev/null":
        assert shell(f'"$PROGRAM" pack {inputs} {output} && rm -f new').returncode == 0, inputs

for contents, route in itertools.product([b"@\n\n+\n", gzip.compress(b"@\n\n+\n")], PIPES):
    pathlib.Path("in").write_bytes(contents)
    assert shell(route.format('"$PROGRAM" pack', "")).returncode == 0, route

# A counts file is never written to by a run that reads it, however it arrives.
assert shell('"$PROGRAM" count reads -o counts').returncode == 0
COUNTS = pathlib.Path("counts").read_bytes()
COUNTS_ROUTES = ["{} in {}", "{} /dev/stdin {} < in", "cat in | {} /dev/stdin {}", "{} <(cat in) {}"]
for program, routes, outputs, made in [
    ("pack reads --counts", COUNTS_ROUTES, ["-o in", ">> in", "1<> in"], PACKED),
    ("members", ROUTES, [">> in", "1<> in"], b"min-count 3\n1\treads\n"),
]:
    for route in routes:
        pathlib.Path("in").write_bytes(COUNTS)
        assert shell(route.format(f'"$PROGRAM" {program}', "")).stdout == made, route
        for output in outputs:
            command = route.format(f'"$PROGRAM" {program}', output)
            assert shell(command).returncode == REFUSED, command
            assert pathlib.Path("in").read_bytes() == COUNTS, command

# Counts that are piped in don't replace a packed file, and an empty pipe isn't counts.
for route in COUNTS_ROUTES:
    pathlib.Path("out").write_bytes(PACKED + b"\n")
    is_piped = "|" in route or "<(" in route
    result = shell(route.format('"$PROGRAM" pack reads --counts', "-o out"))
    assert result.returncode == (REFUSED if is_piped else 0), route
    assert pathlib.Path("out").read_bytes() == (PACKED + b"\n" if is_piped else PACKED), route

assert shell(': | "$PROGRAM" pack reads --counts /dev/stdin').returncode == 1

# count replaces an empty file, or counts if it reads no pipe. It never adds to a file.
for route, output, earlier in itertools.product(
    ROUTES, ["-o out", "-o link", "-o /dev/stdout >> out"], [b"", COUNTS, PACKED]
):
    pathlib.Path("in").write_bytes(PACKED)
    pathlib.Path("out").write_bytes(earlier)
    command = route.format('"$PROGRAM" count', output)
    is_kept = earlier == PACKED or (earlier and any(sign in command for sign in ["|", "<(", ">>"]))
    assert shell(command).returncode == (REFUSED if is_kept else 0), command
    if is_kept:
        assert pathlib.Path("out").read_bytes() == earlier, command
    else:
        assert shell('"$PROGRAM" pack reads --counts out').stdout == PACKED, command

assert shell('"$PROGRAM" count reads -o /dev/stdout 2>&1 | cat > mixed').returncode == REFUSED

# A member's name is printed as it was given, whatever bytes it has.
NAME = b"./caf\xe9 \t\\\"\xc3\xa9"
open(NAME, "wb").write(READS)
subprocess.run([os.environ["PROGRAM"], "count", NAME, "-o", "counts"], check=True)
assert shell('"$PROGRAM" members counts').stdout == b"min-count 3\n1\t%s\n" % NAME
