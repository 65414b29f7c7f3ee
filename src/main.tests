// These tests run the real main on a simulated machine.
import tasks
import server/scenarios { CommandResult, check_all_or_nothing, check_concurrent, read_file }
import server/scenarios { read_file_bytes, run_command, start_command, write_file }
import ./samples { copies_of, fastq_read }
import ./commands/helpers { beans_counts, binned, empty_packed, failure, gene, navy, navy_1 }
import ./commands/helpers { not_replaceable, pinto, pinto_1, pinto_2, pinto_packed, round_trip }
import ./commands/helpers { saved_counts, unbinned, varied, varied_packed, wavering }

// Runs the scene on a simulated machine, which has three reads that agree in the file "in".
pub fn with_tool(scene: fn()) {
  scenarios.run(main, autostart: false, files: [("in", copies_of(gene, wavering, 3))], scene)
}

const readme: [u8] = embed "../README.md"

test "the README's example gives the report that it shows" with scenarios {
  with_tool(() => {
    write_file("pinto", pinto)
    write_file("navy", navy)
    report = run_command("pack pinto --with navy -o out").stderr
    expect report.lines().size == 11
    expect readme.contains(report.lines().map(line => "    {line}\n").join(""))
  })
}

test "a harmful or mistaken command line is refused" with scenarios {
  with_tool(() => {
    expect run_command("pack in -o ./in") == not_replaceable("./in", "pack")
    expect run_command("unpack in -o in") == failure(2, "the output would overwrite an input")
    expect run_command("pack in", has_terminal: true).exit_code == 2
    for option in ["--limit 94", "--limit -1", "--min-count 1", "--min-count 16", "--margin -1"] {
      expect run_command("pack in -o out {option}").exit_code == 2
    }

    expect read_file("out") is none
  })
}

test "a slip with -o doesn't destroy a variety" with scenarios {
  with_tool(() => {
    for (name, text) in [("pinto", binned), ("navy", unbinned)] {
      write_file("{name}.fq", text)
      expect run_command("pack {name}.fq -o {name}.scs").exit_code == 0
    }

    write_file("notes.txt", "Sown on 3 May.\n")
    expect run_command("unpack -o pinto.scs navy.scs") == not_replaceable("pinto.scs", "unpack")
    expect run_command("pack -o pinto.fq navy.fq") == not_replaceable("pinto.fq", "pack")
    expect run_command("unpack navy.scs -o notes.txt") == not_replaceable("notes.txt", "unpack")
    expect run_command("unpack pinto.scs").stdout.bytes == binned

    expect run_command("pack pinto.fq -o navy.scs").exit_code == 0
    expect run_command("unpack navy.scs -o navy.fq") == CommandResult {}
    expect read_file_bytes("navy.fq") == binned and read_file("notes.txt") == "Sown on 3 May.\n"
  })
}

test "reads that are piped in aren't replaced by their packed file" with scenarios {
  text = copies_of(gene, wavering, 3)
  with_tool(() => {
    expect run_command("pack - -o in", input: text).exit_code == 2
    expect read_file("in") == text
  })
}

const output_exists =
  failure(2, "the output exists, and with a pipe the old file has to be removed first")

test "a pipe that stops early doesn't replace a packed file" with scenarios {
  with_tool(() => {
    write_file("pinto.fq", pinto_1 + pinto_2)
    expect run_command("pack pinto.fq -o pinto.scs").exit_code == 0
    expect run_command("pack - -o pinto.scs", input: each(pinto_1, "")) == output_exists
    expect run_command("unpack pinto.scs") == CommandResult { stdout: pinto_1 + pinto_2 }
  })
}

test "a file that's packed while a pipe is being read isn't replaced either" with scenarios {
  was_empty = each(false, true)
  with_tool(() => {
    if was_empty { write_file("packed", "") }
    piped = start_command("pack - -o packed")
    piped.type_text(pinto_1)
    _ = tasks.sleep(1s)
    expected = round_trip("in")

    piped.close_input()
    expect piped.wait_for_exit(10s) == 2 and piped.stderr() == output_exists.stderr
    expect run_command("unpack packed").stdout == expected
  })
}

test "a mistaken command line for count is refused" with scenarios {
  with_tool(() => {
    for arguments in [
      "in",
      "-o out",
      "- - -o out",
      "in -o out --min-count 1",
      "in -o out --passes 0",
    ] {
      expect run_command("count {arguments}", input: pinto_1).exit_code == 2
    }

    expect read_file_bytes("out") is none
  })
}

test "count only replaces an empty file or a counts file" with scenarios {
  with_tool(() => {
    counted = saved_counts("in")
    for earlier in [counted[..0], counted[..], counted[..20]] {
      write_file("beans", earlier)
      expect saved_counts("in") == counted
    }

    // The input is missing, so the refusal can't have waited for it to be counted.
    for earlier in [pinto_packed, navy_1.bytes, "x".bytes] {
      write_file("out", earlier)
      expect run_command("count missing -o out") == not_replaceable("out")
      expect read_file_bytes("out") == earlier
    }

    expect run_command("count in -o in") == not_replaceable("in")
    expect run_command("count in beans -o beans")
      == failure(2, "the output would overwrite an input")
    expect run_command("count - -o beans", input: pinto_1) == output_exists
    expect read_file_bytes("beans") == counted
  })
}

// Files that a user may have, each with the command that makes its kind, if any does.
fn old_files() -> List<(List<u8>, Text)> {
  var newer = copy pinto_packed
  newer[7] += 1
  [
    (copy pinto_packed, "pack"),
    (copy pinto_packed[..20], "pack"),
    (newer, "pack"),
    (copy beans_counts, "count"),
    (copy varied, "unpack"),
    (copy navy_1.bytes[..12], "unpack"),
    (concat(["@a\r\nAC\r\n+\r\nI\r\n"]), "unpack"),
    (concat([fastq_read("long", "ACGT".repeat(5000))]), "unpack"),
    (source.gzipped(navy_1), ""),
    (source.gzipped(pinto_packed), ""),
    (copy pinto_packed[..3], ""),
    (concat([">fasta\nACGT\n"]), ""),
    (concat(["@HD\tVN:1.6\n@SQ\tSN:chr1\tLN:90\n"]), ""),
    (concat(["@Ana\nSow\non 3 May.\n"]), ""),
    (concat(["min-count 3\n"]), ""),
    (concat(["\n"]), ""),
  ]
}

test "a command replaces a file just if it's of the kind that it makes" with scenarios {
  (command, input) =
    each(("pack", "in"), ("unpack", "old"), ("unpack", "old --first 1"), ("count", "in"))

  with_tool(() => {
    write_file("old", varied_packed)
    made = run_command("{command} {input} -o new")
    for (earlier, maker) in old_files() + [([], copy command)] {
      write_file("out", earlier)
      if maker == command {
        expect run_command("{command} {input} -o out") == made and made.exit_code == 0
        expect read_file_bytes("out") == read_file_bytes("new")
      } else {
        // If the input is missing, the refusal can't have waited for it to be read.
        for name in [input, "missing"] {
          expect run_command("{command} {name} -o out") == not_replaceable("out", command)
          expect read_file_bytes("out") == earlier
        }
      }
    }
  })
}

test "no command replaces a file of another kind that's saved while it runs" with scenarios {
  (command, input) = each(("pack", pinto), ("unpack", pinto_packed), ("count", pinto))
  with_tool(() => {
    for (late, _) in old_files().filter(((_, maker)) => maker != command) {
      write_file("out", "")
      piped = start_command("{command} - -o out")
      piped.type_bytes(input)
      _ = tasks.sleep(1s)
      write_file("out", late)

      piped.close_input()
      expect piped.wait_for_exit(10s) == 2
      expect piped.stderr() == not_replaceable("out", command).stderr
      expect read_file_bytes("out") == late
    }
  })
}

test "a file that's saved while count reads a pipe isn't replaced" with scenarios {
  (command, refusal) = each(("pack", not_replaceable("out")), ("count", output_exists))
  with_tool(() => {
    piped = start_command("count - -o out")
    piped.type_text(pinto_1)
    _ = tasks.sleep(1s)
    expect run_command("{command} in -o out").exit_code == 0
    expected = read_file_bytes("out")

    piped.close_input()
    expect piped.wait_for_exit(10s) == 2 and piped.stderr() == refusal.stderr
    expect read_file_bytes("out") == expected
  })
}

const look_gene = "GTTCTGGAACGCGCTTCTATTAGGTAGTGCATCTATTTACATCTCTTAGT"
  + "GCCTAGGGAGTCCTGCATCCCGGCATTAGGCGTGCACAAATGTTTATATT"

// Five reads with every kind of layout. Lowering the scores of the three that agree saves nothing.
fn look_reads() -> List<Text> {
  scores = "IE".repeat(50)
  [
    "@pinto.1\nACGTN\n+pinto.1\n@EIE#\n",
    "@pinto.2\n{look_gene}\n+\n{scores}\n\n\n",
    "@pinto.3\r\n{look_gene}\r\n+\r\n{scores}\r\n",
    "@pinto.4\n{samples.other_strand(look_gene).utf8_lossy()}\n+\n{scores}\n",
    "@pinto.5\nacgt\n+\nIEIE",
  ]
}

fn with_packed_pinto(scene: fn([u8])) {
  with_tool(() => {
    write_file("pinto.fq", look_reads().join(""))
    expect run_command("pack pinto.fq -o pinto.scs").exit_code == 0
    scene(read_file_bytes("pinto.scs") else panic("it was just packed"))
  })
}

test "--first gives that many reads, or all if there are no more" with scenarios {
  reads = look_reads()
  with_packed_pinto(packed => {
    for count in [1, 2, 3, 4, 5, 6, 5_000_000_000] {
      expected = CommandResult { stdout: reads.first_items(count).join("") }
      expect run_command("unpack pinto.scs --first {count}") == expected
      expect run_command("unpack --first {count} -", input: packed) == expected
    }

    expect run_command("unpack pinto.scs --first {"9".repeat(40)}")
      == run_command("unpack pinto.scs")
    expect run_command("unpack pinto.scs --first +01").stdout == reads[0]

    expect run_command("unpack pinto.scs --first 3 -o look.fq") == CommandResult {}
    expect read_file("look.fq") == reads[..3].join("")
    expect run_command("pack look.fq -o look.scs").stderr.contains("reads 3, bytes 462 as FASTQ")
  })
}

test "--first takes only a whole number from 1 up, and only unpack has it" with scenarios {
  with_packed_pinto(_ => {
    for option in ["", "=", " 0", " -0", " -1", " 1.5", " 1e3", " 1,000", " 0x10", " +", " all"] {
      for output in ["", "-o look.fq "] {
        result = run_command("unpack pinto.scs {output}--first{option}")
        expect result.exit_code == 2 and result.stdout == "" and result.stderr.contains("--first")
      }
    }

    for command in ["pack in -o look.fq", "count in -o look.fq", "members in"] {
      expect run_command("{command} --first 1").exit_code == 2
    }

    expect read_file("look.fq") is none
    for help in ["--help", "unpack --help"] { expect run_command(help).stdout.contains("--first") }
  })
}

test "--first works on files that were packed in the first format" with scenarios {
  with_tool(() => {
    write_file("pinto", pinto_packed)
    write_file("varied", varied_packed)
    write_file("empty", empty_packed)
    expect run_command("unpack pinto --first 7").stdout
      == pinto.utf8_lossy().lines()[..28].join("\n") + "\n"
    expect run_command("unpack empty --first 1") == CommandResult {}
    expect run_command("unpack varied --first 9999 -o reads") == CommandResult {}
    expect read_file_bytes("reads") == varied
  })
}

test "--first refuses the files and the outputs that a whole unpack does" with scenarios {
  with_packed_pinto(packed => {
    write_file("short", packed[..packed.size - 1])
    write_file("long", concat([packed, packed]))
    write_file("out", navy_1)
    write_file("notes", "precious")
    for (arguments, exit_code) in [
      ("short -o out", 1),
      ("long -o out", 1),
      ("in -o out", 1),
      ("pinto.scs -o ./pinto.scs", 2),
      ("- -o notes", 2),
      ("missing -o out", 3),
    ] {
      refused = run_command("unpack {arguments} --first 1", input: packed)
      expect refused == run_command("unpack {arguments}", input: packed)
      expect refused.exit_code == exit_code
    }

    expect read_file("out") == navy_1 and read_file("notes") == "precious"
    expect read_file_bytes("pinto.scs") == packed
  })
}

test "whatever fails, the first reads are saved whole or not at all" with scenarios {
  with_packed_pinto(_ => {
    write_file("out", navy_1)
    check_all_or_nothing("unpack pinto.scs --first 2 -o out")
  })
}

test "packing while the counts are saved again uses the old ones or the new" with scenarios {
  with_tool(() => {
    _ = saved_counts("in")
    check_concurrent("pack in --counts beans -o out", "count in --min-count 4 -o beans")
  })
}

test "whatever fails, reads are packed from counts whole or not at all" with scenarios {
  with_tool(() => {
    _ = saved_counts("in")
    write_file("out", pinto_packed)
    check_all_or_nothing("pack in --counts beans -o out")
  })
}

test "whatever fails, the counts file is the old one or the whole new one" with scenarios {
  with_tool(() => {
    _ = saved_counts("in --min-count 4")
    check_all_or_nothing("count in -o beans")
  })
}

test "whatever fails, the output is the old file or the whole new one" with scenarios {
  with_tool(() => {
    write_file("out", pinto_packed)
    check_all_or_nothing("pack in -o out")
  })
}

test "whatever fails, unpacked reads are saved whole or not at all" with scenarios {
  with_tool(() => {
    _ = round_trip("in")
    write_file("out", navy_1)
    check_all_or_nothing("unpack packed -o out")
  })
}

test "two runs that save the same file act as if one ran after the other" with scenarios {
  with_tool(() => check_concurrent("pack in -o out", "pack in -o out --limit 0"))
}

fn all_files() -> Map<Text, List<u8>> {
  var files = Map<Text, List<u8>>()
  scenarios.main_host().edit_disk(disk => { files = disk.files })
  files
}

test "runs that are refused change no file, and the packed reads still come back" with scenarios {
  pinto_gene = "GGTAATCCTATCATGATTGGTATGCGCGGGACCGTTGAGCTATATCGCCCTCCTACGGATCACACACGGC"
    + "CGGTATGTGAATCGAGCCATTGGAATCCTCTATCACTAGTACCCTCCATAGTGTAGGACCACATAGGATT"
  navy_gene = pinto_gene[..70] + "A" + pinto_gene[71..]
  scores = [
    "GGIHFIFGGHFHFHEFGHIIGEGGHEHEIIGGHEHIIHHIFFIEFHIHEHFGHIFFFFEGFFIEGEEIHI"
      + "EHFHGGHFGIHHIEHIGFHEHHEGGHGEEFEEHIEGGHIFGGEGIHFFEGGEGIFHIFFGEEEHHHEFIH",
    "FHFEIIGGIGIEHFHIEHIGEGHGGFFFHEGHGGHGEHIIIEGEIEGIEHIGGEIEHHFIIHGGGHIEFG"
      + "HHIIFGGIFEFHHGGHIEGEHGIHHGHFEGGGIGHHGHHHIHGFIIGGGHGHHFHHHIIFGIIFFEIEIH",
    "GEGIEGHFFGGHIEHFEHHHGEFHEHFGHFEIGIEHHGHIEHHIHHHEFEFEEHEFGFEEIGEFFIHFFI"
      + "FGFGIHIGIHIGFIEGGIHHEFHIHIIGIFGFIGFIFIGIIGEHIEEEGHIEGGIEEFEFEIEIFEFIIG",
    "HHHIHIFHGGEHGHHGEIGEGFFFHEHFEIEGEGIGIHFEIHEIHIGHGHGGGEGFEFFGIEFIIIHGGE"
      + "HGGGHHHGFHIFFIFGIFEHGHIGGIEGFHGEGIEEEIEGHGEIEGGHGIIIEIFHEHIIIEHHGFHGGF",
  ]

  // The third read is from the other strand, so its scores are kept one letter earlier.
  var before = "", after = ""
  for i, line in scores {
    (letters, kept) = if i == 2 {
      (samples.other_strand(pinto_gene).utf8_lossy(), 67)
    } else {
      (pinto_gene, 68)
    }

    start = "@pinto.{i + 1}\n{letters}\n+\n"
    before.add("{start}{line}\n")
    after.add("{start}{"E".repeat(kept)}{line[kept..kept + 5]}{"E".repeat(135 - kept)}\n")
  }

  with_tool(() => {
    write_file("pinto.fq", before)
    write_file("navy.fq", List.filled_by(3, i => fastq_read("navy.{i + 1}", navy_gene)).join(""))
    write_file("lima.fq", "@lima.1\nACGT\n+\nIIII\n@lima.2\nACGT\n+\nIII\n")
    packed = run_command("pack pinto.fq --with navy.fq --margin 2 -o pinto.scs")
    expect packed.exit_code == 0 and packed.stdout == ""
    expect packed.stderr.contains("\nlimit 8, levels 36")
    expect run_command("count pinto.scs navy.fq --min-count 5 -o beans.counts") == CommandResult {}

    files = all_files()
    expect run_command("pack lima.fq -o pinto.scs")
      == failure(1, "lima.fq:8: expected one score for each letter")
    expect run_command("pack pinto.fq --with kidney.fq -o pinto.scs")
      == failure(3, "kidney.fq: no such file or folder")
    expect run_command("pack pinto.fq --counts beans.counts --min-count 4 -o pinto.scs")
      == failure(2, "--min-count must be at least 5 with these counts")
    expect run_command("pack pinto.fq --counts beans.counts --with navy.fq -o pinto.scs")
      == failure(2, "--with can't be used beside --counts, so count those reads as a member")
    expect run_command("members pinto.scs") == failure(1, "pinto.scs: this isn't a counts file")
    expect all_files() == files
    expect run_command("unpack pinto.scs") == CommandResult { stdout: after }
  })
}

// Each command line has two mistakes, and the message is about the one that's looked for first.
test "mistakes are reported in a fixed order" with scenarios {
  with_tool(() => {
    counted = saved_counts("in")
    write_file("short", counted[..20])
    write_file("short.gz", source.gzipped(navy_1)[..20])
    write_file("old", pinto_packed)
    write_file("copy", copies_of(gene, wavering, 3))
    for (arguments, words) in [
      ("pack in --counts beans --with in -o in", "--with can't be used beside --counts"),
      ("count - - -o in", "count only replaces"),
      ("count - - -o beans", "- is named twice"),
      ("pack - --with missing -o old", "the output exists"),
      ("pack old --with missing -o old", "would overwrite an input"),
      ("pack in --with old --with old -o old", "would overwrite an input"),
      ("pack in --with in --with missing", "a file is named twice"),
      ("pack short.gz --with missing", "no such file"),
      ("pack short.gz --counts missing", "no such file"),
      ("pack short.gz --counts short", "the counts file is cut short"),
      ("pack in --with copy --with short.gz", "two inputs are the same"),
      ("pack in --with short.gz --with copy", "the gzip data is damaged"),
    ] {
      expect run_command(arguments, input: pinto_1).stderr.contains(words)
    }
  })
}
