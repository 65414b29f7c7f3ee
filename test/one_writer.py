#!/usr/bin/env python3
"""Feeds the built program, $PROGRAM, several pipes from one writer, which stops whenever any of them
is full. The result has to be what ordinary files give."""
import os
import pathlib
import random
import subprocess
import sys

rng = random.Random(1)
GENOME = "".join(rng.choices("ACGT", k=20_000))


def reads(mate):
    starts = [rng.randrange(len(GENOME) - 150) for _ in range(2000)]
    return "".join(
        f"@{number}/{mate}\n{GENOME[at:at + 150]}\n+\n{''.join(rng.choices('EFGHI', k=150))}\n"
        for number, at in enumerate(starts)
    ).encode()


def run(command, folder):
    """Returns the exit code, the messages and what was saved."""
    out = pathlib.Path(folder, "out")
    out.unlink(missing_ok=True)
    command = ["bash", "-c", f'exec "$PROGRAM" {command} -o out']
    result = subprocess.run(command, cwd=folder, capture_output=True, timeout=30)
    return result.returncode, result.stderr, out.read_bytes() if out.exists() else None


WRITER = """
import itertools, sys
names = sys.argv[1:]
files = [open("files/" + name, "rb") for name in names]
pipes = [open("pipes/" + name, "wb") for name in names]
for lines in itertools.zip_longest(*files, fillvalue=b""):
    for pipe, line in zip(pipes, lines):
        pipe.write(line)
for pipe in pipes:
    pipe.close()
"""


def run_piped(command, names):
    """The writer opens the pipes in the order of `names`."""
    writer = subprocess.Popen([sys.executable, "-c", WRITER, *names], stderr=subprocess.DEVNULL)
    try:
        return run(command, "pipes")
    finally:
        writer.kill()
        writer.wait()


def add_input(name, contents):
    pathlib.Path("files", name).write_bytes(contents)
    os.mkfifo(f"pipes/{name}")


os.mkdir("files")
os.mkdir("pipes")
add_input("f1", reads(1))
add_input("f2", reads(2))

for command in "pack f1 --with f2", "count f1 f2":
    expected = run(command, "files")
    for names in ["f1", "f2"], ["f2", "f1"]:
        assert run_piped(command, names) == expected and expected[0] == 0, (command, names)
