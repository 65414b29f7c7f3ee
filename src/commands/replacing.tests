// Which files `-o` may replace. What the shell's `>>` may add to is tried in test/outputs.py.
import tasks
import server/scenarios { CommandResult, read_file, read_file_bytes, run_command, start_command }
import server/scenarios { write_file }
import ../main { with_tool }
import ../samples { copies_of, fastq_read }
import ../source
import ./helpers { beans_counts, binned, failure, gene, navy_1, not_replaceable, packed_copy }
import ./helpers { pinto, pinto_1, pinto_2, pinto_packed, saved_counts, unbinned, varied }
import ./helpers { varied_packed, wavering }

const output_exists =
  failure(2, "the output exists, and with a pipe the old file has to be removed first")

// Files that a user may have, each with the command that makes its kind, if any does.
fn old_files() -> List<(List<u8>, Text)> {
  var newer = copy pinto_packed
  newer[7] += 1
  [
    (copy pinto_packed, "pack"),
    (copy pinto_packed[..20], "pack"),
    (newer, "pack"),
    (copy beans_counts, "count"),
    (copy beans_counts[..20], "count"),
    (copy varied, "unpack"),
    (copy navy_1.bytes, "unpack"),
    (copy navy_1.bytes[..12], "unpack"),
    (concat(["@a\r\nAC\r\n+\r\nI\r\n"]), "unpack"),
    (concat([fastq_read("long", "ACGT".repeat(5000))]), "unpack"),
    (source.gzipped(navy_1), ""),
    (source.gzipped(pinto_packed), ""),
    (copy pinto_packed[..3], ""),
    (concat([">fasta\nACGT\n"]), ""),
    (concat(["@HD\tVN:1.6\n@SQ\tSN:chr1\tLN:90\n"]), ""),
    (concat(["@Ana\nSow\non 3 May.\n"]), ""),
    (concat(["min-count 3\n"]), ""),
    (concat(["x"]), ""),
    (concat(["\n"]), ""),
  ]
}

test "a command replaces a file just if it's of the kind that it makes" with scenarios {
  (command, input) =
    each(("pack", "in"), ("unpack", "old"), ("unpack", "old --first 1"), ("count", "in"))

  with_tool(() => {
    write_file("old", varied_packed)
    made = run_command("{command} {input} -o new")
    for (earlier, maker) in old_files() + [([], copy command)] {
      write_file("out", earlier)
      if maker == command {
        expect run_command("{command} {input} -o out") == made and made.exit_code == 0
        expect read_file_bytes("out") == read_file_bytes("new")
      } else {
        // If the input is missing, the refusal can't have waited for it to be read.
        for name in [input, "missing"] {
          expect run_command("{command} {name} -o out") == not_replaceable("out", command)
          expect read_file_bytes("out") == earlier
        }
      }
    }
  })
}

test "a slip with -o doesn't destroy a variety" with scenarios {
  with_tool(() => {
    for (name, text) in [("pinto", binned), ("navy", unbinned)] {
      write_file("{name}.fq", text)
      expect run_command("pack {name}.fq -o {name}.scs").exit_code == 0
    }

    write_file("notes.txt", "Sown on 3 May.\n")
    expect run_command("unpack -o pinto.scs navy.scs") == not_replaceable("pinto.scs", "unpack")
    expect run_command("pack -o pinto.fq navy.fq") == not_replaceable("pinto.fq", "pack")
    expect run_command("unpack navy.scs -o notes.txt") == not_replaceable("notes.txt", "unpack")
    expect run_command("unpack pinto.scs").stdout.bytes == binned

    expect run_command("pack pinto.fq -o navy.scs").exit_code == 0
    expect run_command("unpack navy.scs -o navy.fq") == CommandResult {}
    expect read_file_bytes("navy.fq") == binned and read_file("notes.txt") == "Sown on 3 May.\n"
  })
}

test "no command replaces a file of another kind that's saved while it runs" with scenarios {
  (command, input) = each(("pack", pinto), ("unpack", pinto_packed), ("count", pinto))
  with_tool(() => {
    for (late, _) in old_files().filter(((_, maker)) => maker != command) {
      write_file("out", "")
      piped = start_command("{command} - -o out")
      piped.type_bytes(input)
      _ = tasks.sleep(1s)
      write_file("out", late)

      piped.close_input()
      expect piped.wait_for_exit(10s) == 2
      expect piped.stderr() == not_replaceable("out", command).stderr
      expect read_file_bytes("out") == late
    }
  })
}

test "no command replaces its own input" with scenarios {
  text = copies_of(gene, wavering, 3)
  is_input = failure(2, "the output would overwrite an input")
  with_tool(() => {
    write_file("one", navy_1)
    (packed, counted) = (packed_copy("in"), saved_counts("in"))
    for (arguments, refusal) in [
      ("pack in -o ./in", not_replaceable("./in", "pack")),
      ("pack - -o in", not_replaceable("in", "pack")),
      ("pack one --with in -o in", not_replaceable("in", "pack")),
      ("pack in --with in.scs -o in.scs", is_input),
      ("pack in --counts beans -o ./beans", not_replaceable("./beans", "pack")),
      ("unpack in -o in", is_input),
      ("count in -o in", not_replaceable("in", "count")),
      ("count in beans -o beans", is_input),
    ] {
      expect run_command(arguments, input: text) == refusal
    }

    expect read_file("in") == text
    expect read_file_bytes("in.scs") == packed and read_file_bytes("beans") == counted
  })
}

test "a pipe, which may have stopped early, doesn't replace a packed or counts file"
    with scenarios {
  command = each("pack", "count")
  with_tool(() => {
    write_file("pinto.fq", pinto_1 + pinto_2)
    expect run_command("{command} pinto.fq -o out").exit_code == 0
    saved = read_file_bytes("out")
    expect run_command("{command} - -o out", input: each(pinto_1, "")) == output_exists
    expect read_file_bytes("out") == saved
    if command == "pack" {
      expect run_command("unpack out") == CommandResult { stdout: pinto_1 + pinto_2 }
    }
  })
}

test "nor does a pipe replace a file that another run saves while it's being read" with scenarios {
  (command, other, was_empty) = (each("pack", "count"), each("pack", "count"), each(false, true))
  refusal = if other == command { output_exists } else { not_replaceable("out", command) }
  with_tool(() => {
    if was_empty { write_file("out", "") }
    piped = start_command("{command} - -o out")
    piped.type_text(pinto_1)
    _ = tasks.sleep(1s)
    expect run_command("{other} in -o out").exit_code == 0
    saved = read_file_bytes("out")

    piped.close_input()
    expect piped.wait_for_exit(10s) == 2 and piped.stderr() == refusal.stderr
    expect read_file_bytes("out") == saved
  })
}
