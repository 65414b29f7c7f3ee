#!/usr/bin/env python3
"""Feeds the program several pipes from one writer, which stops whenever any of them is full. The
result has to be what ordinary files give."""
import gzip
import itertools
import os
import random
import shlex
import subprocess
import sys

from helpers import BAD_INPUT, REFUSED, case, read, run, shell, write

rng = random.Random(1)
GENOME = "".join(rng.choices("ACGT", k=60_000))


def reads(mate):
    starts = [rng.randrange(len(GENOME) - 150) for _ in range(2000)]
    return "".join(
        f"@{number}/{mate}\n{GENOME[at:at + 150]}\n+\n{''.join(rng.choices('EFGHI', k=150))}\n"
        for number, at in enumerate(starts)
    ).encode()


write("f1", reads(1))
write("f2", reads(2))
write("zipped", gzip.compress(reads(3)))
run("pack", "-", "--limit", "0", "-o", "packed", piped=reads(4))
run("count", "f1", "f2", "zipped", "packed", "-o", "counts")

PLAIN_F2 = shlex.quote(os.path.abspath("f2"))  # This is a file even where f2 is a pipe.

# Each of these is more than a pipe holds.
assert all(os.path.getsize(name) > 1 << 16 for name in os.listdir())

WRITER = """
import itertools, sys
style, *names = sys.argv[1:]
files = [open(name, "rb") for name in names]
if style == "files":
    for name, file in zip(names, files):
        with open("pipes/" + name, "wb") as pipe:
            pipe.write(file.read())
    sys.exit()
pipes = [open("pipes/" + name, "wb") for name in names]
for lines in itertools.zip_longest(*files, fillvalue=b""):
    for pipe, line in zip(pipes, lines):
        pipe.write(line)
for pipe in pipes:
    pipe.close()
"""


def make_pipes():
    """Makes a folder that has a pipe for each file, by the same name."""
    names = os.listdir()
    os.mkdir("pipes")
    for name in names:
        os.mkfifo(f"pipes/{name}")


def outcome(command, folder, exit_code=0):
    """Returns the messages and what was saved. With exec, a run that hangs is itself what's killed."""
    result = shell(f'exec "$PROGRAM" {command} -o out', exit_code=exit_code, cwd=folder, timeout=30)
    out = f"{folder}/out"
    if not os.path.exists(out):
        return result.stderr, None
    saved = read(out)
    os.remove(out)
    return result.stderr, saved


def piped_outcome(command, names, style, exit_code=0):
    """The writer opens the pipes in the order of `names`, and fills them by "lines" or by "files"."""
    writer = subprocess.Popen([sys.executable, "-c", WRITER, style, *names], stderr=subprocess.DEVNULL)
    try:
        return outcome(command, "pipes", exit_code)
    finally:
        writer.kill()
        writer.wait()


@case
def pipes_give_what_files_do_in_any_order():
    make_pipes()
    for command, inputs in [
        ("pack f1 --with f2", ["f1", "f2"]),
        ("count f1 f2", ["f1", "f2"]),
        ("pack zipped -w packed -w f1", ["zipped", "packed", "f1"]),
        (f"count packed {PLAIN_F2} zipped", ["packed", "zipped"]),
        ("pack f1 --counts counts", ["f1", "counts"]),
        ("pack - -w f2 < <(cat f1)", ["f1", "f2"]),
        ("pack - --counts counts < <(cat f1)", ["f1", "counts"]),
        ("count f2 - < <(cat f1)", ["f1", "f2"]),
    ]:
        expected = outcome(command, ".")
        for names, style in itertools.product(itertools.permutations(inputs), ["lines", "files"]):
            assert piped_outcome(command, names, style) == expected, (command, names, style)


@case
def a_pipe_that_fails_ends_the_run_though_the_other_is_never_opened():
    write("empty", b"")
    write("short", gzip.compress(reads(5))[:-9])
    make_pipes()
    for command, name, message in [
        ("pack empty -w f2", "empty", "no reads"),
        ("pack f1 -w empty", "empty", "no reads"),
        ("pack - -w empty 0<> f1", "empty", "no reads"),
        ("count f1 short", "short", "the gzip data is damaged or cut short"),
        ("pack empty --counts counts", "empty", "no reads"),
        ("pack f1 --counts empty", "empty", "this isn't a counts file"),
    ]:
        expected = (f"smoother: {name}: {message}\n".encode(), None)
        assert piped_outcome(command, [name], "files", BAD_INPUT) == expected, command


@case
def one_pipe_never_has_two_readers():
    make_pipes()
    for command in [
        "pack f1 -w f1", "pack f1 --counts f1", "pack - -w /dev/stdin < <(cat ../f1)",
        "count /dev/stdin - < <(cat ../f1)", "pack - --counts /dev/stdin < <(cat ../f1)",
    ]:
        message, saved = outcome(command, "pipes", REFUSED)
        assert saved is None and b"named twice" in message, (command, message)
