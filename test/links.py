#!/usr/bin/env python3
"""Gives the built program, $PROGRAM, files by way of links that lead out of /tmp or $TMPDIR, as a
cluster's jobs do."""
import gzip
import os
import pathlib
import subprocess
import tempfile

READS = b"@a\nACGT\n+\nIIII\n"


def run(*args, temp, folder="."):
    env = {name: value for name, value in os.environ.items() if name != "TMPDIR"}
    if temp is not None:
        env["TMPDIR"] = str(temp)
    return subprocess.run([os.environ["PROGRAM"], *args], env=env, cwd=folder, capture_output=True)


def new_folder(*places):
    """Returns a folder that's removed when the script ends."""
    place = next(place for place in places if os.access(place, os.W_OK))
    made.append(tempfile.TemporaryDirectory(dir=place))
    return pathlib.Path(made[-1].name).resolve()


made = []
library, scratch, home = (new_folder("/var/tmp", "/dev/shm") for _ in range(3))
in_tmp = new_folder("/tmp")
(library / "reads").write_bytes(READS)
PACKED = run("pack", library / "reads", temp=scratch).stdout

(scratch / "pinto.fq").symlink_to(library / "reads")
linked = run("pack", scratch / "pinto.fq", temp=scratch)
assert (linked.returncode, linked.stdout) == (0, PACKED), linked.stderr

(library / "zipped").write_bytes(gzip.compress(READS.replace(b"@a", b"@b")))
(library / "packed").write_bytes(PACKED)
assert run("count", "reads", "-o", "counts", temp=scratch, folder=library).returncode == 0
FILES = ["reads", "zipped", "packed", "counts"]


def routes(start, end):
    """Makes folders in which each name leads, by a link in `start`, to the same name in `end`."""
    links, chains = (pathlib.Path(tempfile.mkdtemp(dir=place)) for place in (start, home))
    for name in FILES + ["out"]:
        (links / name).symlink_to(os.path.relpath(end / name, links))
        (chains / name).symlink_to(links / name)
    (links / "folder").symlink_to(end)
    return [links, links / "folder", links / "folder" / ".." / end.name, chains]


# Each has a $TMPDIR, the folder that the job runs in, where a link is, and where it leads.
OUTWARD = [
    (scratch, home, scratch, library),
    (scratch, home, in_tmp, library),
    (None, home, in_tmp, library),
    (".", scratch, scratch, library),
]

# Every input of every command gives what it does by its real path.
for temp, job, start, end in OUTWARD:
    for route in routes(start, end):
        for command in [
            "pack {}/reads", "pack {}/zipped", "pack {}/reads -w {}/zipped -w {}/packed",
            "pack {}/reads --counts {}/counts", "unpack {}/packed", "unpack {}/packed --first 1",
            "members {}/counts",
        ]:
            real, linked = (
                run(*[word.format(folder) for word in command.split()], temp=temp, folder=job)
                for folder in (end, route.relative_to(job) if job in route.parents else route)
            )
            assert real.returncode == linked.returncode == 0, (command, route, linked.stderr)
            assert (real.stdout, real.stderr) == (linked.stdout, linked.stderr), (command, route)

        counted = run("count", route / "packed", route / "zipped", "-o", home / "counts.new", temp=temp, folder=job)
        assert (counted.returncode, counted.stderr) == (0, b""), route

# An output is saved through a link, or else it's refused in one sentence and nothing is written.
WRITERS = [("pack", "reads"), ("unpack", "packed"), ("count", "reads")]
for temp, job, start, end in OUTWARD + [(scratch, home, in_tmp, scratch), (scratch, home, scratch, in_tmp)]:
    for route in routes(start, end):
        for command, name in WRITERS:
            for exists in False, True:
                if exists:
                    (end / "out").touch()
                before = sorted(end.iterdir())
                refused = run(command, library / name, "-o", route / "out", temp=temp, folder=job)
                assert refused.returncode == 2 and refused.stderr.decode() == (
                    f"smoother: {route}/out: -o can't follow a link that leads out of /tmp or $TMPDIR,"
                    " so name the real path instead\n"
                ), refused.stderr
                assert sorted(end.iterdir()) == before
            assert (end / "out").read_bytes() == b""
            (end / "out").unlink()

for temp, start, end in [
    (scratch, scratch, scratch), (scratch, in_tmp, in_tmp), (scratch, home, library),
    (scratch, home, scratch), (None, scratch, library), (in_tmp, in_tmp, new_folder("/tmp")),
]:
    for route in routes(start, end):
        for command, name in WRITERS:
            saved = run(command, library / name, "-o", route / "out", temp=temp)
            expected = run(command, library / name, "-o", "/dev/stdout", temp=temp).stdout
            assert saved.returncode == 0 and (end / "out").read_bytes() == expected, saved.stderr
            (end / "out").unlink()

# Nor can a temporary copy be written through such a link. That only matters if one is needed.
(in_tmp / "job").symlink_to(scratch)
assert run("pack", library / "reads", temp=in_tmp / "job").stdout == PACKED
refused = run("pack", library / "zipped", temp=in_tmp / "job")
assert refused.returncode == 2 and refused.stderr.decode() == (
    f"smoother: {in_tmp}/job: $TMPDIR can't follow a link that leads out of /tmp,"
    " so set it to the real path instead\n"
), refused.stderr

# A link to a stream leads out too.
for start, code in (home, 0), (in_tmp, 2):
    (start / "stream").symlink_to("/dev/stdout")
    printed = run("pack", library / "reads", "-o", start / "stream", temp=scratch)
    assert (printed.returncode, printed.stdout) == (code, b"" if code else PACKED)

(home / "loop").symlink_to("loop")
assert run("pack", library / "reads", "-o", home / "loop", temp=scratch).returncode == 3
