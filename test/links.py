#!/usr/bin/env python3
"""Gives the program files by way of links that lead out of /tmp or $TMPDIR, as a cluster's jobs do."""
import gzip
import os
import pathlib
import tempfile

from helpers import FILE_FAILED, OTHER_READS, READS, REFUSED, case, run


def new_folder(*places):
    """Returns a folder that's removed when the script ends."""
    place = next(place for place in places if os.access(place, os.W_OK))
    made.append(tempfile.TemporaryDirectory(dir=place))
    return pathlib.Path(made[-1].name).resolve()


made = []
library, scratch, home = (new_folder("/var/tmp", "/dev/shm") for _ in range(3))
in_tmp = new_folder("/tmp")
os.environ["TMPDIR"] = str(scratch)

(library / "reads").write_bytes(READS)
(library / "zipped").write_bytes(gzip.compress(OTHER_READS))
PACKED = run("pack", library / "reads").stdout
(library / "packed").write_bytes(PACKED)
run("count", "reads", "-o", "counts", cwd=library)
FILES = ["reads", "zipped", "packed", "counts"]

# Each command that saves a file, and an input for it.
WRITERS = [("pack", "reads"), ("unpack", "packed"), ("count", "reads")]

# Each has a $TMPDIR, the folder that the job runs in, where a link is, and where it leads.
OUTWARD = [
    (scratch, home, scratch, library),
    (scratch, home, in_tmp, library),
    (None, home, in_tmp, library),
    (".", scratch, scratch, library),
]


def routes(start, end):
    """Makes folders in which each name leads, by a link in `start`, to the same name in `end`."""
    links, chains = (pathlib.Path(tempfile.mkdtemp(dir=place)) for place in (start, home))
    for name in FILES + ["out"]:
        (links / name).symlink_to(os.path.relpath(end / name, links))
        (chains / name).symlink_to(links / name)
    (links / "folder").symlink_to(end)
    return [links, links / "folder", links / "folder" / ".." / end.name, chains]


@case
def reads_can_be_linked_into_the_scratch_folder():
    (scratch / "pinto.fq").symlink_to(library / "reads")
    assert run("pack", scratch / "pinto.fq").stdout == PACKED


@case
def every_input_gives_what_it_does_by_its_real_path():
    for temp, job, start, end in OUTWARD:
        place = dict(env={"TMPDIR": temp}, cwd=job)
        for route in routes(start, end):
            for command in [
                "pack {}/reads", "pack {}/zipped", "pack {}/reads -w {}/zipped -w {}/packed",
                "pack {}/reads --counts {}/counts", "unpack {}/packed", "unpack {}/packed --first 1",
                "members {}/counts",
            ]:
                real, linked = (
                    run(*[word.format(folder) for word in command.split()], **place)
                    for folder in (end, route.relative_to(job) if job in route.parents else route)
                )
                assert (real.stdout, real.stderr) == (linked.stdout, linked.stderr), (command, route)

            counted = run("count", route / "packed", route / "zipped", "-o", home / "counts.new", **place)
            assert counted.stderr == b"", route


@case
def an_output_that_leads_out_is_refused_in_one_sentence_and_nothing_is_written():
    across = [(scratch, home, in_tmp, scratch), (scratch, home, scratch, in_tmp)]
    for temp, job, start, end in OUTWARD + across:
        place = dict(env={"TMPDIR": temp}, cwd=job)
        for route in routes(start, end):
            for command, name in WRITERS:
                for exists in False, True:
                    if exists:
                        (end / "out").touch()
                    before = sorted(end.iterdir())
                    refused = run(command, library / name, "-o", route / "out", exit_code=REFUSED, **place)
                    assert refused.stderr.decode() == (
                        f"smoother: {route}/out: -o can't follow a link that leads out of /tmp or $TMPDIR,"
                        " so name the real path instead\n"
                    ), refused.stderr
                    assert sorted(end.iterdir()) == before
                assert (end / "out").read_bytes() == b""
                (end / "out").unlink()


@case
def an_output_is_saved_through_any_other_link():
    for temp, start, end in [
        (scratch, scratch, scratch), (scratch, in_tmp, in_tmp), (scratch, home, library),
        (scratch, home, scratch), (None, scratch, library), (in_tmp, in_tmp, new_folder("/tmp")),
    ]:
        for route in routes(start, end):
            for command, name in WRITERS:
                run(command, library / name, "-o", route / "out", env={"TMPDIR": temp})
                printed = run(command, library / name, "-o", "/dev/stdout", env={"TMPDIR": temp})
                assert (end / "out").read_bytes() == printed.stdout, (command, route)
                (end / "out").unlink()


@case
def a_tmpdir_that_leads_out_is_only_refused_if_a_copy_is_needed():
    (in_tmp / "job").symlink_to(scratch)
    env = {"TMPDIR": in_tmp / "job"}
    assert run("pack", library / "reads", env=env).stdout == PACKED
    refused = run("pack", library / "zipped", env=env, exit_code=REFUSED)
    assert refused.stderr.decode() == (
        f"smoother: {in_tmp}/job: $TMPDIR can't follow a link that leads out of /tmp,"
        " so set it to the real path instead\n"
    ), refused.stderr


@case
def a_link_to_a_stream_leads_out_too():
    for start, exit_code, expected in (home, 0, PACKED), (in_tmp, REFUSED, b""):
        (start / "stream").symlink_to("/dev/stdout")
        printed = run("pack", library / "reads", "-o", start / "stream", exit_code=exit_code)
        assert printed.stdout == expected, start


@case
def a_loop_of_links_fails():
    (home / "loop").symlink_to("loop")
    run("pack", library / "reads", "-o", home / "loop", exit_code=FILE_FAILED)
