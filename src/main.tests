// These tests run the real main on a simulated machine, and so do those in src/commands, which has
// a file for each subject. The ones here are about the command line as a whole.
import server/scenarios { CommandResult, read_file, read_file_bytes, run_command, write_file }
import ./samples { copies_of, fastq_read }
import ./commands/helpers { failure, gene, navy, navy_1, pinto, pinto_1, pinto_packed }
import ./commands/helpers { saved_counts, wavering }

// Runs the scene on a simulated machine, which has three reads that agree in the file "in".
pub fn with_tool(scene: fn()) {
  scenarios.run(main, autostart: false, files: [("in", copies_of(gene, wavering, 3))], scene)
}

const readme: [u8] = embed "../README.md"

test "the README's example gives the report that it shows" with scenarios {
  with_tool(() => {
    write_file("pinto", pinto)
    write_file("navy", navy)
    report = run_command("pack pinto --with navy -o out").stderr
    expect report.lines().size == 11
    expect readme.contains(report.lines().map(line => "    {line}\n").join(""))
  })
}

test "a mistaken command line for pack is refused" with scenarios {
  with_tool(() => {
    expect run_command("pack in", has_terminal: true).exit_code == 2
    for option in ["--limit 94", "--limit -1", "--min-count 1", "--min-count 16", "--margin -1"] {
      expect run_command("pack in -o out {option}").exit_code == 2
    }

    expect read_file("out") is none
  })
}

test "a mistaken command line for count is refused" with scenarios {
  with_tool(() => {
    for arguments in [
      "in",
      "-o out",
      "- - -o out",
      "in -o out --min-count 1",
      "in -o out --passes 0",
    ] {
      expect run_command("count {arguments}", input: pinto_1).exit_code == 2
    }

    expect read_file_bytes("out") is none
  })
}

fn all_files() -> Map<Text, List<u8>> {
  var files = Map<Text, List<u8>>()
  scenarios.main_host().edit_disk(disk => { files = disk.files })
  files
}

test "runs that are refused change no file, and the packed reads still come back" with scenarios {
  pinto_gene = "GGTAATCCTATCATGATTGGTATGCGCGGGACCGTTGAGCTATATCGCCCTCCTACGGATCACACACGGC"
    + "CGGTATGTGAATCGAGCCATTGGAATCCTCTATCACTAGTACCCTCCATAGTGTAGGACCACATAGGATT"
  navy_gene = pinto_gene[..70] + "A" + pinto_gene[71..]
  scores = [
    "GGIHFIFGGHFHFHEFGHIIGEGGHEHEIIGGHEHIIHHIFFIEFHIHEHFGHIFFFFEGFFIEGEEIHI"
      + "EHFHGGHFGIHHIEHIGFHEHHEGGHGEEFEEHIEGGHIFGGEGIHFFEGGEGIFHIFFGEEEHHHEFIH",
    "FHFEIIGGIGIEHFHIEHIGEGHGGFFFHEGHGGHGEHIIIEGEIEGIEHIGGEIEHHFIIHGGGHIEFG"
      + "HHIIFGGIFEFHHGGHIEGEHGIHHGHFEGGGIGHHGHHHIHGFIIGGGHGHHFHHHIIFGIIFFEIEIH",
    "GEGIEGHFFGGHIEHFEHHHGEFHEHFGHFEIGIEHHGHIEHHIHHHEFEFEEHEFGFEEIGEFFIHFFI"
      + "FGFGIHIGIHIGFIEGGIHHEFHIHIIGIFGFIGFIFIGIIGEHIEEEGHIEGGIEEFEFEIEIFEFIIG",
    "HHHIHIFHGGEHGHHGEIGEGFFFHEHFEIEGEGIGIHFEIHEIHIGHGHGGGEGFEFFGIEFIIIHGGE"
      + "HGGGHHHGFHIFFIFGIFEHGHIGGIEGFHGEGIEEEIEGHGEIEGGHGIIIEIFHEHIIIEHHGFHGGF",
  ]

  // The third read is from the other strand, so its scores are kept one letter earlier.
  var before = "", after = ""
  for i, line in scores {
    (letters, kept) = if i == 2 {
      (samples.other_strand(pinto_gene).utf8_lossy(), 67)
    } else {
      (pinto_gene, 68)
    }

    start = "@pinto.{i + 1}\n{letters}\n+\n"
    before.add("{start}{line}\n")
    after.add("{start}{"E".repeat(kept)}{line[kept..kept + 5]}{"E".repeat(135 - kept)}\n")
  }

  with_tool(() => {
    write_file("pinto.fq", before)
    write_file("navy.fq", List.filled_by(3, i => fastq_read("navy.{i + 1}", navy_gene)).join(""))
    write_file("lima.fq", "@lima.1\nACGT\n+\nIIII\n@lima.2\nACGT\n+\nIII\n")
    packed = run_command("pack pinto.fq --with navy.fq --margin 2 -o pinto.scs")
    expect packed.exit_code == 0 and packed.stdout == ""
    expect packed.stderr.contains("\nlimit 8, levels 36")
    expect run_command("count pinto.scs navy.fq --min-count 5 -o beans.counts") == CommandResult {}

    files = all_files()
    expect run_command("pack lima.fq -o pinto.scs")
      == failure(1, "lima.fq:8: expected one score for each letter")
    expect run_command("pack pinto.fq --with kidney.fq -o pinto.scs")
      == failure(3, "kidney.fq: no such file or folder")
    expect run_command("pack pinto.fq --counts beans.counts --min-count 4 -o pinto.scs")
      == failure(2, "--min-count must be at least 5 with these counts")
    expect run_command("pack pinto.fq --counts beans.counts --with navy.fq -o pinto.scs")
      == failure(2, "--with can't be used beside --counts, so count those reads as a member")
    expect run_command("members pinto.scs") == failure(1, "pinto.scs: this isn't a counts file")
    expect all_files() == files
    expect run_command("unpack pinto.scs") == CommandResult { stdout: after }
  })
}

// Each command line has two mistakes, and the message is about the one that's looked for first.
test "mistakes are reported in a fixed order" with scenarios {
  with_tool(() => {
    counted = saved_counts("in")
    write_file("short", counted[..20])
    write_file("short.gz", source.gzipped(navy_1)[..20])
    write_file("old", pinto_packed)
    write_file("copy", copies_of(gene, wavering, 3))
    for (arguments, words) in [
      ("pack in --counts beans --with in -o in", "--with can't be used beside --counts"),
      ("count - - -o in", "count only replaces"),
      ("count - - -o beans", "- is named twice"),
      ("pack - --with missing -o old", "the output exists"),
      ("pack old --with missing -o old", "would overwrite an input"),
      ("pack in --with old --with old -o old", "would overwrite an input"),
      ("pack in --with in --with missing", "a file is named twice"),
      ("pack short.gz --with missing", "no such file"),
      ("pack short.gz --counts missing", "no such file"),
      ("pack short.gz --counts short", "the counts file is cut short"),
      ("pack in --with copy --with short.gz", "two inputs are the same"),
      ("pack in --with short.gz --with copy", "the gzip data is damaged"),
    ] {
      expect run_command(arguments, input: pinto_1).stderr.contains(words)
    }
  })
}
