// Which files `-o` may replace. What the shell's `>>` may add to is tried in test/appending.py.
import tasks
import server/scenarios { CommandResult, read_file, read_file_bytes, run_command, start_command }
import server/scenarios { write_file }
import ../main { with_tool }
import ../samples { copies_of, fastq_read }
import ../source
import ./helpers { beans_counts, binned, failure, gene, navy_1, not_replaceable, pinto, pinto_1 }
import ./helpers { pinto_2, pinto_packed, round_trip, saved_counts, unbinned, varied }
import ./helpers { varied_packed, wavering }

const output_exists =
  failure(2, "the output exists, and with a pipe the old file has to be removed first")

// Files that a user may have, each with the command that makes its kind, if any does.
fn old_files() -> List<(List<u8>, Text)> {
  var newer = copy pinto_packed
  newer[7] += 1
  [
    (copy pinto_packed, "pack"),
    (copy pinto_packed[..20], "pack"),
    (newer, "pack"),
    (copy beans_counts, "count"),
    (copy varied, "unpack"),
    (copy navy_1.bytes[..12], "unpack"),
    (concat(["@a\r\nAC\r\n+\r\nI\r\n"]), "unpack"),
    (concat([fastq_read("long", "ACGT".repeat(5000))]), "unpack"),
    (source.gzipped(navy_1), ""),
    (source.gzipped(pinto_packed), ""),
    (copy pinto_packed[..3], ""),
    (concat([">fasta\nACGT\n"]), ""),
    (concat(["@HD\tVN:1.6\n@SQ\tSN:chr1\tLN:90\n"]), ""),
    (concat(["@Ana\nSow\non 3 May.\n"]), ""),
    (concat(["min-count 3\n"]), ""),
    (concat(["\n"]), ""),
  ]
}

test "a command replaces a file just if it's of the kind that it makes" with scenarios {
  (command, input) =
    each(("pack", "in"), ("unpack", "old"), ("unpack", "old --first 1"), ("count", "in"))

  with_tool(() => {
    write_file("old", varied_packed)
    made = run_command("{command} {input} -o new")
    for (earlier, maker) in old_files() + [([], copy command)] {
      write_file("out", earlier)
      if maker == command {
        expect run_command("{command} {input} -o out") == made and made.exit_code == 0
        expect read_file_bytes("out") == read_file_bytes("new")
      } else {
        // If the input is missing, the refusal can't have waited for it to be read.
        for name in [input, "missing"] {
          expect run_command("{command} {name} -o out") == not_replaceable("out", command)
          expect read_file_bytes("out") == earlier
        }
      }
    }
  })
}

test "a slip with -o doesn't destroy a variety" with scenarios {
  with_tool(() => {
    for (name, text) in [("pinto", binned), ("navy", unbinned)] {
      write_file("{name}.fq", text)
      expect run_command("pack {name}.fq -o {name}.scs").exit_code == 0
    }

    write_file("notes.txt", "Sown on 3 May.\n")
    expect run_command("unpack -o pinto.scs navy.scs") == not_replaceable("pinto.scs", "unpack")
    expect run_command("pack -o pinto.fq navy.fq") == not_replaceable("pinto.fq", "pack")
    expect run_command("unpack navy.scs -o notes.txt") == not_replaceable("notes.txt", "unpack")
    expect run_command("unpack pinto.scs").stdout.bytes == binned

    expect run_command("pack pinto.fq -o navy.scs").exit_code == 0
    expect run_command("unpack navy.scs -o navy.fq") == CommandResult {}
    expect read_file_bytes("navy.fq") == binned and read_file("notes.txt") == "Sown on 3 May.\n"
  })
}

test "count only replaces an empty file or a counts file" with scenarios {
  with_tool(() => {
    counted = saved_counts("in")
    for earlier in [counted[..0], counted[..], counted[..20]] {
      write_file("beans", earlier)
      expect saved_counts("in") == counted
    }

    // The input is missing, so the refusal can't have waited for it to be counted.
    for earlier in [pinto_packed, navy_1.bytes, "x".bytes] {
      write_file("out", earlier)
      expect run_command("count missing -o out") == not_replaceable("out")
      expect read_file_bytes("out") == earlier
    }

    expect run_command("count in -o in") == not_replaceable("in")
    expect run_command("count in beans -o beans")
      == failure(2, "the output would overwrite an input")
    expect run_command("count - -o beans", input: pinto_1) == output_exists
    expect read_file_bytes("beans") == counted
  })
}

test "no command replaces a file of another kind that's saved while it runs" with scenarios {
  (command, input) = each(("pack", pinto), ("unpack", pinto_packed), ("count", pinto))
  with_tool(() => {
    for (late, _) in old_files().filter(((_, maker)) => maker != command) {
      write_file("out", "")
      piped = start_command("{command} - -o out")
      piped.type_bytes(input)
      _ = tasks.sleep(1s)
      write_file("out", late)

      piped.close_input()
      expect piped.wait_for_exit(10s) == 2
      expect piped.stderr() == not_replaceable("out", command).stderr
      expect read_file_bytes("out") == late
    }
  })
}

test "reads that are piped in aren't replaced by their packed file" with scenarios {
  text = copies_of(gene, wavering, 3)
  with_tool(() => {
    expect run_command("pack - -o in", input: text).exit_code == 2
    expect read_file("in") == text
  })
}

test "a pipe that stops early doesn't replace a packed file" with scenarios {
  with_tool(() => {
    write_file("pinto.fq", pinto_1 + pinto_2)
    expect run_command("pack pinto.fq -o pinto.scs").exit_code == 0
    expect run_command("pack - -o pinto.scs", input: each(pinto_1, "")) == output_exists
    expect run_command("unpack pinto.scs") == CommandResult { stdout: pinto_1 + pinto_2 }
  })
}

test "a file that's packed while a pipe is being read isn't replaced either" with scenarios {
  was_empty = each(false, true)
  with_tool(() => {
    if was_empty { write_file("packed", "") }
    piped = start_command("pack - -o packed")
    piped.type_text(pinto_1)
    _ = tasks.sleep(1s)
    expected = round_trip("in")

    piped.close_input()
    expect piped.wait_for_exit(10s) == 2 and piped.stderr() == output_exists.stderr
    expect run_command("unpack packed").stdout == expected
  })
}

test "a file that's saved while count reads a pipe isn't replaced" with scenarios {
  (command, refusal) = each(("pack", not_replaceable("out")), ("count", output_exists))
  with_tool(() => {
    piped = start_command("count - -o out")
    piped.type_text(pinto_1)
    _ = tasks.sleep(1s)
    expect run_command("{command} in -o out").exit_code == 0
    expected = read_file_bytes("out")

    piped.close_input()
    expect piped.wait_for_exit(10s) == 2 and piped.stderr() == refusal.stderr
    expect read_file_bytes("out") == expected
  })
}
