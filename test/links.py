#!/usr/bin/env python3
"""Gives the built program, $PROGRAM, files by way of links that lead out of /tmp or $TMPDIR, as a
cluster's jobs do."""
import os
import pathlib
import subprocess
import tempfile

READS = b"@a\nACGT\n+\nIIII\n"


def run(*args, temp, folder="."):
    env = {name: value for name, value in os.environ.items() if name != "TMPDIR"}
    if temp is not None:
        env["TMPDIR"] = str(temp)
    return subprocess.run([os.environ["PROGRAM"], *args], env=env, cwd=folder, capture_output=True)


def new_folder(*places):
    """Returns a folder that's removed when the script ends."""
    place = next(place for place in places if os.access(place, os.W_OK))
    made.append(tempfile.TemporaryDirectory(dir=place))
    return pathlib.Path(made[-1].name).resolve()


made = []
library, scratch, in_tmp = new_folder("/var/tmp", "/dev/shm"), new_folder("/var/tmp", "/dev/shm"), new_folder("/tmp")
(library / "reads").write_bytes(READS)
PACKED = run("pack", library / "reads", temp=scratch).stdout

(scratch / "pinto.fq").symlink_to(library / "reads")
linked = run("pack", scratch / "pinto.fq", temp=scratch)
assert (linked.returncode, linked.stdout) == (0, PACKED), linked.stderr
