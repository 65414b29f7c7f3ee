#!/usr/bin/env python3
"""Gives the program small inputs by name, by redirection and through pipes, and inputs that are empty
or missing. one_writer.py tries several pipes at once, and links.py tries links."""
import gzip
import itertools
import os

from helpers import BAD_INPUT, FILE_FAILED, PIPE_ROUTES, READS, REFUSED, case, read, run, shell, write

write("reads", READS)
run("pack", "reads", "-o", "packed")
run("count", "reads", "-o", "counts")


@case
def reads_are_smoothed_alike_however_they_arrive():
    letters = b"AGCGGAATCATCTCGAGTGGGATGCATCGTGTCTCTTAAGATTACAGGCTTAACCGTAGCTAGGATCCATGCAAGTCGATTGCCTAGAAC"
    wavering, flat = (
        b"".join(b"@bean.%d\n%s\n+\n%s\n" % (number, letters, scores) for number in (1, 2, 3))
        for scores in (letters.translate(bytes.maketrans(b"ACGT", b"EGHI")), b"E" * len(letters))
    )
    write("in", wavering)
    shell("smoother pack in > out")
    assert run("unpack", "out").stdout == flat
    assert shell("gzip < in | smoother pack - | smoother unpack -").stdout == flat

    os.mkfifo("fifo")
    for command in "smoother pack - < in", "cat in > fifo & smoother pack fifo":
        assert shell(command, timeout=60).stdout == read("out"), command


@case
def counts_are_read_alike_however_they_arrive():
    by_name = ["{} counts", "{} /dev/stdin < counts", "cat counts | {} /dev/stdin", "{} <(cat counts)"]
    for route in by_name:
        assert shell(route.format("smoother pack reads --counts")).stdout == read("packed"), route
    for route in by_name + ["{} - < counts", "{} - 0<> counts", "cat counts | {} -"]:
        assert shell(route.format("smoother members")).stdout == b"min-count 3\n1\treads\n", route


@case
def a_pipe_or_a_dash_has_to_give_a_read_but_a_named_file_need_not():
    redirected = ["{} - {} < in", "{} - {} 0<> in", "{} - {} < /dev/null"]
    routes = PIPE_ROUTES | dict.fromkeys(redirected, "standard input")
    routes["cat in | {} reads -w /dev/stdin {}"] = "/dev/stdin"
    for contents, output in itertools.product([b"", gzip.compress(b"")], ["-o new", ""]):
        write("in", contents)
        for route, name in routes.items():
            refused = shell(route.format("smoother pack", output), exit_code=BAD_INPUT)
            assert refused.stderr.decode() == f"smoother: {name}: no reads\n", route
            assert refused.stdout == b"" and not os.path.exists("new"), route

        for inputs in "in", "/dev/null", "reads -w in -w /dev/null":
            shell(f"smoother pack {inputs} {output} && rm -f new")


@case
def a_packed_file_only_has_to_have_reads_if_it_is_piped():
    run("pack", "/dev/null", "-o", "none")
    run("pack", "reads", "--with", "none")
    refused = shell("cat none | smoother pack reads --with /dev/stdin -o new", exit_code=BAD_INPUT)
    assert b"/dev/stdin: no reads" in refused.stderr and not os.path.exists("new")


@case
def a_read_with_no_letters_is_enough_for_a_pipe():
    for contents, route in itertools.product([b"@\n\n+\n", gzip.compress(b"@\n\n+\n")], PIPE_ROUTES):
        write("in", contents)
        shell(route.format("smoother pack", ""))


@case
def an_input_that_is_not_what_is_wanted_fails():
    shell(": | smoother pack reads --counts /dev/stdin", exit_code=BAD_INPUT)
    run("unpack", "reads", exit_code=BAD_INPUT)
    for name in ".", "missing":
        run("pack", name, "-o", "new", exit_code=FILE_FAILED)


@case
def mistakes_with_real_pipes_are_reported_in_a_fixed_order():
    os.mkfifo("fifo")
    os.symlink("loop", "loop")
    for arguments, exit_code, words in [
        ("pack fifo -w loop -o packed", REFUSED, b"the output exists"),
        ("pack fifo -w fifo -w missing", REFUSED, b"named twice"),
        ("pack - -w /dev/stdin -w missing", FILE_FAILED, b"no such file"),
    ]:
        assert words in run(*arguments.split(), piped=READS, exit_code=exit_code).stderr, arguments


@case
def a_member_is_listed_by_the_very_bytes_of_its_name():
    name = b"./caf\xe9 \t\\\"\xc3\xa9"
    write(name, READS)
    run("count", name, "-o", "counts")
    assert run("members", "counts").stdout == b"min-count 3\n1\t%s\n" % name
