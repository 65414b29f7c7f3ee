#!/usr/bin/env python3
"""Points the program's output and its messages at files, pipes and devices, by -o and by the shell's
redirections. Every case about what may be replaced or added to belongs here, if it needs a shell."""
import base64
import gzip
import itertools
import os
import random
import socket
import subprocess

from helpers import BAD_INPUT, FILE_FAILED, OTHER_READS, PIPE_ROUTES, PROGRAM, READS, REFUSED
from helpers import case, read, run, shell, write

write("reads", READS)
run("pack", "reads", "-o", "packed")
run("count", "reads", "-o", "counts")
PACKED, COUNTS = read("packed"), read("counts")
LISTING = b"min-count 3\n1\treads\n"
LOG = b"job 17 started\n"
NEWER_PACKED = PACKED[:7] + b"\2"
FRAMED = [PACKED, NEWER_PACKED, COUNTS]

# Ways to give a command the file "in". The first {} is the command, and the second is its output.
ROUTES_BY_NAME = ["{} in {}", "{} /dev/stdin {} < in", "cat in | {} /dev/stdin {}", "{} <(cat in) {}"]
ROUTES = ROUTES_BY_NAME + ["{} - {} < in", "{} - {} 0<> in", "cat in | {} - {}"]

# Each has a command, an input for it, the routes that the input can take, and what it makes.
JOBS = [
    ("pack", READS, ROUTES, PACKED),
    ("pack", gzip.compress(READS), ["{} in {}", "cat in | {} - {}", "gzip -d < in | {} - {}"], PACKED),
    ("pack", base64.b64encode(READS), ["base64 -d in | {} - {}"], PACKED),
    ("pack reads", OTHER_READS, ["{} -w in {}", "{} -w <(cat in) {}"], PACKED),
    ("pack reads --counts", COUNTS, ROUTES_BY_NAME, PACKED),
    ("unpack", PACKED, ROUTES, READS),
    ("unpack --first 1", PACKED, ROUTES, READS),
]


def is_piped(route):
    return "|" in route or "<(" in route


def expect_refused(command, name, earlier):
    """The file holds `earlier` both before and after. Returns the message."""
    write(name, earlier)
    message = shell(command, exit_code=REFUSED).stderr
    assert read(name) == earlier, (command, earlier)
    return message


def expect_written(command, earlier, later, exit_code=0):
    write("out", earlier)
    shell(command, exit_code=exit_code)
    assert read("out") == later, (command, earlier)


# Where the output can go


@case
def a_device_or_a_pipe_can_be_the_output():
    for command in "pack /dev/null > /dev/null", "pack reads > /dev/null 2>&1":
        shell(f"smoother {command}")

    os.mkfifo("fifo")
    for command, made in ("pack reads", PACKED), ("unpack packed", READS):
        shell(f"smoother {command} -o /dev/null")
        assert shell(f"smoother {command} -o fifo & cat fifo; wait $!", timeout=60).stdout == made


@case
def messages_are_never_mixed_into_a_packed_or_counts_file():
    for output, errors in itertools.product(
        [
            "> out {}", ">> out {}", "{} | cat > out", "-o /dev/stdout > out {}",
            "-o /dev/stdout {} | cat > out", "-o out > log {}",
        ],
        ["", "2> /dev/null", "2> errors", "2>&1"],
    ):
        command = "rm -f out; smoother pack reads " + output.format(errors)
        if errors == "2>&1" and not output.startswith("-o out"):
            shell(command, exit_code=REFUSED)
        else:
            shell(command)
            assert run("unpack", "out").stdout == READS, command

    shell("smoother count reads -o /dev/stdout 2>&1 | cat > out", exit_code=REFUSED)


# An output that's also an input


@case
def no_input_is_written_to_however_it_arrives():
    os.symlink("in", "link")
    for job, contents, routes, _ in JOBS:
        for route, output in itertools.product(
            routes, ["-o in", "-o link", ">> in", "1<> in", "-o /dev/stdout >> in"]
        ):
            expect_refused(route.format(f"smoother {job}", output), "in", contents)

    for route, output in itertools.product(ROUTES, [">> in", "1<> in"]):
        expect_refused(route.format("smoother members", output), "in", COUNTS)


@case
def beside_a_stream_the_old_output_has_to_begin_as_the_new_one_will():
    expect_written("cat packed | smoother unpack - >> out", READS, READS + READS)
    expect_written("cat counts | smoother members - >> out", LISTING, LISTING + LISTING)
    for command, earlier in [
        ("cat packed | smoother unpack - >> out", LOG),
        ("cat counts | smoother members - >> out", READS),
        ("smoother pack - -o out 0<> reads", NEWER_PACKED),
    ]:
        assert b"may be the file that's piped in" in expect_refused(command, "out", earlier), command


# Replacing a file


@case
def a_file_of_the_right_kind_is_replaced_unless_pack_reads_a_pipe():
    for job, contents, routes, made in JOBS:
        write("in", contents)
        for route, output, earlier in itertools.product(routes, ["-o out", "> out"], [b"", made + b"\n"]):
            command = route.format(f"smoother {job}", output)
            if job.startswith("pack") and is_piped(route) and earlier and output == "-o out":
                expect_refused(command, "out", earlier)
            else:
                expect_written(command, earlier, made)


@case
def count_fills_an_empty_file_and_only_replaces_counts_if_it_reads_no_pipe():
    write("in", PACKED)
    os.symlink("out", "link")
    for route, output, earlier in itertools.product(
        ROUTES, ["-o out", "-o link", "-o /dev/stdout >> out"], [b"", COUNTS, PACKED]
    ):
        command = route.format("smoother count", output)
        if earlier == PACKED or (earlier and (is_piped(route) or ">>" in output)):
            expect_refused(command, "out", earlier)
        else:
            write("out", earlier)
            shell(command)
            assert run("pack", "reads", "--counts", "out").stdout == PACKED, command


@case
def whatever_a_pipe_gives_pack_can_only_fill_an_empty_file():
    letters = bytes(random.Random(1).choices(b"ACGT", k=400_000))  # These overflow an output's buffer.
    long_read = b"@long\n%s\n+\n%s\n" % (letters, b"I" * len(letters))
    os.symlink("out", "link")
    for route, output in itertools.product(
        PIPE_ROUTES,
        ["-o out", "-o link", ">> out", "1<> out", "-o /dev/stdout >> out", "-o /dev/fd/3 3>> out"],
    ):
        command = route.format("smoother pack", output)
        for piped, earlier in itertools.product(
            [b"", OTHER_READS, gzip.compress(OTHER_READS)], [PACKED, b"x"]
        ):
            write("in", piped)
            reason = b"removed first" if earlier == PACKED else b"pack only replaces"
            if ">" in output:
                reason = b"can't be added to"
            assert reason in expect_refused(command, "out", earlier), command

        write("in", long_read)
        write("out", b"")
        shell(command)
        assert run("unpack", "out").stdout == (READS if "-w" in route else long_read), command


@case
def pack_refuses_a_full_output_without_waiting_for_its_pipe():
    # Nothing writes to these. Some shells' pipes are sockets.
    os.mkfifo("fifo")
    near_end, far_end = socket.socketpair()
    with near_end, far_end:
        for inputs in ["fifo"], ["reads", "-w", "fifo"], ["-"]:
            run("pack", *inputs, "-o", "packed", stdin=near_end, timeout=60, exit_code=REFUSED)


@case
def a_file_is_not_a_pipe_even_if_its_start_has_been_read():
    write("in", b"heading\n" + READS)
    expect_written("{ read heading; smoother pack - -o out; } < in", PACKED + b"\n", PACKED)


@case
def a_file_that_is_named_is_not_added_to_even_if_the_shell_has_it_open():
    os.symlink("out", "link")
    for name in "out", "link":
        expect_refused(f"smoother unpack packed -o {name} >> out", "out", LOG)


# Adding to a file


@case
def text_is_added_to_text_but_nothing_else_is_added_to_anything():
    redirected = [">> out"]
    named = [
        f"-o {name} >> out"
        for name in ["/dev/stdout", "/dev/fd/1", "/proc/self/fd/1", "/dev/../dev/stdout"]
    ]
    for job, outputs, made in [
        ("pack reads", redirected + named, PACKED),
        ("pack - < reads", redirected + named, PACKED),
        ("pack reads --counts counts", redirected + named, PACKED),
        ("count reads", named, COUNTS),
        ("unpack packed", redirected + named + ["-o /dev/stderr 2>> out"], READS),
        ("unpack packed --first 1", redirected + named, READS),
        ("members counts", redirected, LISTING),
        ("--help", redirected, run("--help").stdout),
    ]:
        for output in outputs:
            command = f"smoother {job} {output}"
            expect_written(command, b"", made)
            for earlier in FRAMED:
                expect_refused(command, "out", earlier)
                if "2>" not in output:
                    expect_refused(f"{command} 2>&1", "out", earlier)
                    expect_refused(command.replace(">>", "1<>"), "out", earlier)
            for earlier in READS, LOG, b"x":
                if made in FRAMED:
                    expect_refused(command, "out", earlier)
                else:
                    expect_written(command, earlier, earlier + made)


@case
def a_report_or_a_message_is_added_to_a_log_but_not_to_a_packed_or_counts_file():
    for job, exit_code in [
        ("pack reads -o new", 0), ("unpack missing", FILE_FAILED), ("members reads", BAD_INPUT),
        ("--wrong", REFUSED),
    ]:
        command = f"smoother {job} 2>> out"
        for earlier in FRAMED:
            expect_refused(command, "out", earlier)
        message = shell(f"smoother {job}", exit_code=exit_code).stderr
        expect_written(command, LOG, LOG + message, exit_code)


@case
def standard_output_does_not_matter_to_a_run_that_prints_nothing():
    for job, earlier in itertools.product(["pack reads -o new", "unpack packed -o new.fq"], FRAMED):
        expect_written(f"smoother {job} >> out", earlier, earlier)


@case
def nothing_is_added_to_a_file_that_another_job_fills_meanwhile():
    # The pipe is too long to be written before it's read, so the run has begun by then.
    long_read = b"@%s\nA\n+\nI\n" % (b"x" * 2_000_000)
    for args in ["pack", "-"], ["count", "-", "-o", "/dev/stdout"]:
        write("out", b"")
        with open("out", "ab") as file:
            job = subprocess.Popen(
                [PROGRAM, *args], stdin=subprocess.PIPE, stdout=file, stderr=subprocess.PIPE
            )
            job.stdin.write(long_read)
            job.stdin.flush()
            file.write(PACKED)
        job.communicate(timeout=60)
        assert (job.returncode, read("out")) == (REFUSED, PACKED), args
