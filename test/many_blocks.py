#!/usr/bin/env python3
"""Tries pipes, gzip, saved counts, shared reads, damage and --first on inputs of several blocks.
However the work is divided, the result has to be that of a plain run."""
import gzip
import os

from helpers import BAD_INPUT, FILE_FAILED, REFUSED, case, read, run, shell, write
from made_up import GENOME_SIZE, READ_COUNT, READ_SIZE, write_varieties

os.environ |= {"STET_CORES": "4", "TMPDIR": os.getcwd()}
NO_TEMP = {"TMPDIR": os.path.abspath("missing")}

write_varieties()
TEXT = read("first")
LAST_READ_AT = TEXT.rindex(b"@first:")
PACKED = run("pack", "first", "--with", "second").stdout
write("packed", PACKED)
run("pack", "second", "-o", "second.scs")
run("count", "first", "second.scs", "-o", "counts", env=NO_TEMP)
COUNTS = read("counts")


def damaged_near_end(contents):
    return contents[:-100] + bytes([contents[-100] ^ 1]) + contents[-99:]


@case
def the_packed_file_is_the_same_on_any_number_of_cores_and_passes():
    assert run("pack", "first", "--with", "second", "--passes", "3", cores=1).stdout == PACKED


@case
def no_chunk_of_a_pipe_or_a_gzipped_file_is_lost():
    write("second.gz", gzip.compress(read("second"), 1))
    for piped in TEXT, gzip.compress(TEXT, 1):
        assert run("pack", "-", "--with", "second.gz", piped=piped).stdout == PACKED


@case
def a_packed_file_counts_as_its_fastq_and_needs_no_temporary_folder_unless_piped():
    assert run("pack", "first", "--with", "second.scs", env=NO_TEMP).stdout == PACKED
    piped = read("second.scs")
    assert run("pack", "first", "-w", "/dev/stdin", "--passes", "2", piped=piped).stdout == PACKED
    run("pack", "first", "--with", "/dev/stdin", piped=piped, env=NO_TEMP, exit_code=FILE_FAILED)


@case
def a_packed_file_that_is_cut_short_is_not_counted():
    piped = read("second.scs")[:-16]
    refused = run("pack", "first", "--with", "/dev/stdin", piped=piped, exit_code=BAD_INPUT)
    assert refused.stdout == b"" and b" /dev/stdin: " in refused.stderr


@case
def saved_counts_are_small_and_the_same_however_they_are_made():
    run("count", "first", "second.scs", "-o", "again", "--passes", "3", cores=1)
    assert read("again") == COUNTS and len(COUNTS) < 6 * GENOME_SIZE
    listing = b"min-count 3\n%d\tfirst\n%d\tsecond.scs\n" % (READ_COUNT, READ_COUNT)
    assert run("members", "counts").stdout == listing


@case
def saved_counts_judge_as_fresh_ones_do():
    for options in [], ["--min-count", "9"]:
        fresh = run("pack", "first", "--with", "second", *options)
        saved = run("pack", "first", "--counts", "/dev/stdin", *options, piped=COUNTS, cores=3)
        assert (saved.stdout, saved.stderr) == (fresh.stdout, fresh.stderr), options


@case
def a_member_is_known_in_other_pieces_but_not_without_its_last_read():
    run("pack", "-", "--counts", "counts", piped=TEXT.replace(b"\n", b"\r\n"))
    refused = run("pack", "-", "--counts", "counts", piped=TEXT[:LAST_READ_AT], exit_code=REFUSED)
    assert refused.stdout == b"" and b"not a member" in refused.stderr


@case
def damage_is_found_however_far_into_the_counts_it_is():
    write("damaged", damaged_near_end(COUNTS))
    for command in ["members"], ["pack", "first", "--counts"]:
        refused = run(*command, "damaged", exit_code=BAD_INPUT)
        assert refused.stdout == b"" and b" damaged: " in refused.stderr, command


@case
def a_shared_read_is_found_however_many_others_come_first():
    uncounted = b"@n\n%s\n+\n%s\n" % (b"N" * READ_SIZE, b"#" * READ_SIZE) * READ_COUNT
    write("merged", read("second") + TEXT)
    write("late", uncounted + TEXT[LAST_READ_AT:])
    write("unpacked", run("unpack", "packed").stdout)
    for other in "merged", "late", "unpacked":
        zipped = gzip.compress(read(other), 1)
        for inputs, names in [
            (["first", "-w", other], f"first and {other}"),
            (["-", "-w", "first", "--passes", "3"], "standard input and first"),
            (["/dev/null", "-w", "first", "-w", "/dev/stdin"], "first and /dev/stdin"),
        ]:
            refused = run("pack", *inputs, piped=zipped, exit_code=REFUSED)
            assert refused.stdout == b"" and f" {names}: " in refused.stderr.decode(), inputs


@case
def first_reads_a_pipe_to_its_end_so_its_writer_is_not_killed():
    lines = run("unpack", "packed").stdout.split(b"\n")
    for count in 1, 1000, READ_COUNT - 1:
        look = shell(f"cat packed | smoother unpack - --first {count}")
        assert look.stdout == b"\n".join(lines[:4 * count]) + b"\n", count


@case
def first_finds_damage_after_the_reads_that_it_gives():
    piped = damaged_near_end(PACKED)
    run("unpack", "-", "--first", "1", "-o", "look", piped=piped, cores=1, exit_code=BAD_INPUT)
    assert not os.path.exists("look")
