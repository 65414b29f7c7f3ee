#!/usr/bin/env python3
"""Has the shell point the streams of the built program, $PROGRAM, at files that aren't empty. Text
may be added to text, but nothing is added to a packed or counts file, and those are added to nothing."""
import itertools
import os
import pathlib
import subprocess

READS = b"@a\nACGT\n+\nIIII\n"
REFUSED = 2
out = pathlib.Path("out")


def shell(command):
    return subprocess.run(["bash", "-c", f'"$PROGRAM" {command}'], capture_output=True)


def expect(command, earlier, code, added=b""):
    out.write_bytes(earlier)
    result = shell(command)
    assert (result.returncode, out.read_bytes()) == (code, earlier + added), (command, earlier, result)


pathlib.Path("reads").write_bytes(READS)
assert shell("pack reads -o packed").returncode == shell("count reads -o counts").returncode == 0
PACKED, COUNTS = pathlib.Path("packed").read_bytes(), pathlib.Path("counts").read_bytes()
BINARY = [PACKED, PACKED[:7] + b"\2", COUNTS]
TEXT = [READS, b"job 17 started\n", b"x"]

REDIRECTED = [">> out"]
NAMED = [
    f"-o {name} >> out"
    for name in ["/dev/stdout", "/dev/fd/1", "/proc/self/fd/1", "/dev/../dev/stdout"]
]
for command, routes, made in [
    ("pack reads", REDIRECTED + NAMED, PACKED),
    ("pack - < reads", REDIRECTED + NAMED, PACKED),
    ("pack reads --counts counts", REDIRECTED + NAMED, PACKED),
    ("count reads", NAMED, COUNTS),
    ("unpack packed", REDIRECTED + NAMED + ["-o /dev/stderr 2>> out"], READS),
    ("unpack packed --first 1", REDIRECTED + NAMED, READS),
    ("members counts", REDIRECTED, b"min-count 3\n1\treads\n"),
    ("--help", REDIRECTED, shell("--help").stdout),
]:
    for route in routes:
        expect(f"{command} {route}", b"", 0, made)
        for earlier in BINARY:
            expect(f"{command} {route}", earlier, REFUSED)
            if "2>" not in route:
                expect(f"{command} {route} 2>&1", earlier, REFUSED)
                expect(f"{command} {route.replace('>>', '1<>')}", earlier, REFUSED)
        for earlier in TEXT:
            if made in BINARY:
                expect(f"{command} {route}", earlier, REFUSED)
            else:
                expect(f"{command} {route}", earlier, 0, made)

# A report or a message would spoil one too, but either can go in a log.
for command in "pack reads -o new", "unpack missing", "members reads", "--wrong":
    for earlier in BINARY:
        expect(f"{command} 2>> out", earlier, REFUSED)
    alone = shell(command)
    expect(f"{command} 2>> out", b"job 17 started\n", alone.returncode, alone.stderr)

# A file that -o names is replaced and not added to, even if the shell has it open too.
os.symlink("out", "link")
for name in "out", "link":
    expect(f"unpack packed -o {name} >> out", b"job 17 started\n", REFUSED)

# Standard output doesn't matter to a run that prints nothing.
for command, earlier in itertools.product(["pack reads -o new", "unpack packed -o new.fq"], BINARY):
    expect(f"{command} >> out", earlier, 0)

# Another job may fill the file while this one is still reading. The pipe is too long to be written
# before it's read, so the run has begun by then.
LONG = b"@%s\nA\n+\nI\n" % (b"x" * 2_000_000)
for command in ["pack", "-"], ["count", "-", "-o", "/dev/stdout"]:
    out.write_bytes(b"")
    with open(out, "ab") as file:
        run = subprocess.Popen(
            [os.environ["PROGRAM"], *command], stdin=subprocess.PIPE, stdout=file, stderr=subprocess.PIPE
        )
        run.stdin.write(LONG)
        run.stdin.flush()
        file.write(PACKED)
    run.communicate(timeout=60)
    assert (run.returncode, out.read_bytes()) == (REFUSED, PACKED), command
