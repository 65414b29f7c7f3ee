#!/usr/bin/env python3
"""Feeds the built program, $PROGRAM, several pipes from one writer, which stops whenever any of them
is full. The result has to be what ordinary files give."""
import gzip
import itertools
import os
import pathlib
import random
import subprocess
import sys

rng = random.Random(1)
GENOME = "".join(rng.choices("ACGT", k=60_000))


def reads(mate):
    starts = [rng.randrange(len(GENOME) - 150) for _ in range(2000)]
    return "".join(
        f"@{number}/{mate}\n{GENOME[at:at + 150]}\n+\n{''.join(rng.choices('EFGHI', k=150))}\n"
        for number, at in enumerate(starts)
    ).encode()


def run(command, folder):
    """Returns the exit code, the messages and what was saved."""
    out = pathlib.Path(folder, "out")
    out.unlink(missing_ok=True)
    command = ["bash", "-c", f'exec "$PROGRAM" {command} -o out']
    result = subprocess.run(command, cwd=folder, capture_output=True, timeout=30)
    return result.returncode, result.stderr, out.read_bytes() if out.exists() else None


WRITER = """
import itertools, sys
style, *names = sys.argv[1:]
files = [open("files/" + name, "rb") for name in names]
if style == "files":
    for name, file in zip(names, files):
        with open("pipes/" + name, "wb") as pipe:
            pipe.write(file.read())
    sys.exit()
pipes = [open("pipes/" + name, "wb") for name in names]
for lines in itertools.zip_longest(*files, fillvalue=b""):
    for pipe, line in zip(pipes, lines):
        pipe.write(line)
for pipe in pipes:
    pipe.close()
"""


def run_piped(command, names, style):
    """The writer opens the pipes in the order of `names`, and fills them by "lines" or by "files"."""
    writer = subprocess.Popen([sys.executable, "-c", WRITER, style, *names], stderr=subprocess.DEVNULL)
    try:
        return run(command, "pipes")
    finally:
        writer.kill()
        writer.wait()


def add_input(name, contents):
    pathlib.Path("files", name).write_bytes(contents)
    os.mkfifo(f"pipes/{name}")


os.mkdir("files")
os.mkdir("pipes")
add_input("f1", reads(1))
add_input("f2", reads(2))

add_input("zipped", gzip.compress(reads(3)))
pathlib.Path("files/f4").write_bytes(reads(4))
add_input("packed", run("pack f4 --limit 0", "files")[2])
add_input("counts", run("count f1 f2 zipped packed", "files")[2])

# Each of these is more than a pipe holds.
assert all(path.stat().st_size > 1 << 16 for path in pathlib.Path("files").iterdir())

for command, inputs in [
    ("pack f1 --with f2", ["f1", "f2"]),
    ("count f1 f2", ["f1", "f2"]),
    ("pack zipped -w packed -w f1", ["zipped", "packed", "f1"]),
    ("count packed ../files/f2 zipped", ["packed", "zipped"]),
    ("pack f1 --counts counts", ["f1", "counts"]),
    ("pack - -w f2 < <(cat f1)", ["f1", "f2"]),
    ("pack - --counts counts < <(cat f1)", ["f1", "counts"]),
    ("count f2 - < <(cat f1)", ["f1", "f2"]),
]:
    expected = run(command, "files")
    assert expected[0] == 0, (command, expected)
    for names, style in itertools.product(itertools.permutations(inputs), ["lines", "files"]):
        assert run_piped(command, names, style) == expected, (command, names, style)

# A pipe that fails ends the run, though nothing ever opens the other.
add_input("empty", b"")
add_input("short", gzip.compress(reads(5))[:-9])
for command, name, message in [
    ("pack empty -w f2", "empty", "no reads"),
    ("pack f1 -w empty", "empty", "no reads"),
    ("pack - -w empty 0<> f1", "empty", "no reads"),
    ("count f1 short", "short", "the gzip data is damaged or cut short"),
    ("pack empty --counts counts", "empty", "no reads"),
    ("pack f1 --counts empty", "empty", "this isn't a counts file"),
]:
    assert run_piped(command, [name], "files") == (1, f"smoother: {name}: {message}\n".encode(), None), command

# Two readers of one pipe would each get a part of it.
for command in [
    "pack f1 -w f1", "pack f1 --counts f1", "pack - -w /dev/stdin < <(cat ../files/f1)",
    "count /dev/stdin - < <(cat ../files/f1)", "pack - --counts /dev/stdin < <(cat ../files/f1)",
]:
    code, message, saved = run(command, "pipes")
    assert (code, saved) == (2, None) and b"named twice" in message, (command, message)
