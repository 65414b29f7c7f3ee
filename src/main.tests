// These tests run the real main on a simulated machine.
import random
import tasks
import server/scenarios { CommandResult, check_all_or_nothing, check_concurrent, read_file }
import server/scenarios { read_file_bytes, run_command, start_command, write_file }
import ./samples { ballast, copies_of, fastq_read, scored_fastq }
import ./commands/helpers { Sample, beans_counts, binned, empty_packed, failure, gene, navy }
import ./commands/helpers { navy_1, navy_2, not_replaceable, packed_copy, pinto, pinto_1, pinto_2 }
import ./commands/helpers { pinto_packed, random_fastq, random_samples, round_trip, saved_counts }
import ./commands/helpers { shared_reads, unbinned, varied, varied_packed, wavering }

// Runs the scene on a simulated machine, which has three reads that agree in the file "in".
pub fn with_tool(scene: fn()) {
  scenarios.run(main, autostart: false, files: [("in", copies_of(gene, wavering, 3))], scene)
}

test "a file can't be counted twice, or be both counted and overwritten" with scenarios {
  twice = "a file is named twice, so its reads would vouch for themselves"
  with_tool(() => {
    write_file("one", copies_of(gene, wavering, 1))
    expect run_command("pack one --with ./one -o out") == failure(2, "one and ./one: {twice}")
    expect run_command("pack one --with in --with in -o out") == failure(2, "in and in: {twice}")
    expect run_command("pack one --with in -o in") == not_replaceable("in", "pack")
    _ = packed_copy("in")
    expect run_command("pack one --with in.scs -o in.scs")
      == failure(2, "the output would overwrite an input")
  })
}

test "a read can't vouch for itself from a gzipped copy of its file" with scenarios {
  text = copies_of(gene, wavering, 1)
  with_tool(() => {
    write_file("one", text)
    write_file("one.gz", source.gzipped(text))
    expect run_command("pack one --with one.gz --min-count 2 -o out").exit_code == 2
  })
}

// The files are large, and differ in just one letter if at all, so all of each has to be compared.
// None of their reads is counted, so they aren't refused for sharing one.
test "inputs are refused just if two have the same text, however they're stored" with scenarios {
  text = copies_of(gene[..21], wavering[..21], 1) + "@{"x".repeat(150_000)}\nA\n+\nI\n"
  changed_at = each<Int?>(none, 10, 70_000, text.size - 6)
  var twin = copy text.bytes
  if changed_at is some(at) { twin[at] = 'N' }
  (inputs, names) = each(
    ("one -w twin", "one and twin"),
    ("one -w twin.gz", "one and twin.gz"),
    ("- -w twin", "standard input and twin"),
    ("in -w twin.gz -w empty -w one", "twin.gz and one"),
  )

  with_tool(() => {
    write_file("one", text)
    write_file("twin", twin)
    write_file("twin.gz", source.gzipped(twin))
    write_file("empty", "")
    result = run_command("pack {inputs} -o out", input: text)
    if changed_at is none {
      expect result
        == failure(2, "{names}: two inputs are the same, so their reads would vouch for themselves")
    } else {
      expect result.exit_code == 0
    }
  })
}

test "empty inputs aren't taken for copies of each other" with scenarios {
  with_tool(() => {
    for name in ["a", "b"] { write_file(name, "") }
    expect round_trip("in --with a --with b") == round_trip("in")
  })
}

const readme: [u8] = embed "../README.md"

test "the README's example gives the report that it shows" with scenarios {
  with_tool(() => {
    write_file("pinto", pinto)
    write_file("navy", navy)
    report = run_command("pack pinto --with navy -o out").stderr
    expect report.lines().size == 11
    expect readme.contains(report.lines().map(line => "    {line}\n").join(""))
  })
}

test "a harmful or mistaken command line is refused" with scenarios {
  with_tool(() => {
    expect run_command("pack in -o ./in") == not_replaceable("./in", "pack")
    expect run_command("unpack in -o in") == failure(2, "the output would overwrite an input")
    expect run_command("pack in", has_terminal: true).exit_code == 2
    for option in ["--limit 94", "--limit -1", "--min-count 1", "--min-count 16", "--margin -1"] {
      expect run_command("pack in -o out {option}").exit_code == 2
    }

    expect read_file("out") is none
  })
}

test "a slip with -o doesn't destroy a variety" with scenarios {
  with_tool(() => {
    for (name, text) in [("pinto", binned), ("navy", unbinned)] {
      write_file("{name}.fq", text)
      expect run_command("pack {name}.fq -o {name}.scs").exit_code == 0
    }

    write_file("notes.txt", "Sown on 3 May.\n")
    expect run_command("unpack -o pinto.scs navy.scs") == not_replaceable("pinto.scs", "unpack")
    expect run_command("pack -o pinto.fq navy.fq") == not_replaceable("pinto.fq", "pack")
    expect run_command("unpack navy.scs -o notes.txt") == not_replaceable("notes.txt", "unpack")
    expect run_command("unpack pinto.scs").stdout.bytes == binned

    expect run_command("pack pinto.fq -o navy.scs").exit_code == 0
    expect run_command("unpack navy.scs -o navy.fq") == CommandResult {}
    expect read_file_bytes("navy.fq") == binned and read_file("notes.txt") == "Sown on 3 May.\n"
  })
}

test "reads that are piped in aren't replaced by their packed file" with scenarios {
  text = copies_of(gene, wavering, 3)
  with_tool(() => {
    expect run_command("pack - -o in", input: text).exit_code == 2
    expect read_file("in") == text
  })
}

const output_exists =
  failure(2, "the output exists, and with a pipe the old file has to be removed first")

test "a pipe that stops early doesn't replace a packed file" with scenarios {
  with_tool(() => {
    write_file("pinto.fq", pinto_1 + pinto_2)
    expect run_command("pack pinto.fq -o pinto.scs").exit_code == 0
    expect run_command("pack - -o pinto.scs", input: each(pinto_1, "")) == output_exists
    expect run_command("unpack pinto.scs") == CommandResult { stdout: pinto_1 + pinto_2 }
  })
}

test "a file that's packed while a pipe is being read isn't replaced either" with scenarios {
  was_empty = each(false, true)
  with_tool(() => {
    if was_empty { write_file("packed", "") }
    piped = start_command("pack - -o packed")
    piped.type_text(pinto_1)
    _ = tasks.sleep(1s)
    expected = round_trip("in")

    piped.close_input()
    expect piped.wait_for_exit(10s) == 2 and piped.stderr() == output_exists.stderr
    expect run_command("unpack packed").stdout == expected
  })
}

test "reads can't vouch for themselves through a merger" with scenarios {
  with_tool(() => {
    write_file("pinto.fq", pinto_1 + pinto_2)
    write_file("all.fq", navy_1 + navy_2 + pinto_1 + pinto_2)
    expect run_command("pack pinto.fq --with all.fq --min-count 2 -o pinto.scs")
      == shared_reads("pinto.fq", "all.fq")

    expect read_file("pinto.scs") is none
  })
}

test "two --with files can't share a read, whatever its scores and line endings" with scenarios {
  too_short = fastq_read("kidney.1", "ATCCTTTCCGCCCACTTGCCA")
  with_tool(() => {
    write_file("pinto.fq", pinto_1 + pinto_2)
    write_file("navy.fq", navy_1 + navy_2)
    write_file("part.fq", too_short + navy_2.replace("I", "A").replace("\n", "\r\n"))
    expect run_command("pack pinto.fq --with part.fq --with navy.fq -o pinto.scs")
      == shared_reads("part.fq", "navy.fq")

    expect read_file("pinto.scs") is none
  })
}

test "the two files of a pair don't share reads" with scenarios {
  unread = fastq_read("run.1", "N".repeat(30), "#")
  (left, right) = ("GGTTGTACTGTACAGGAACTTATAGAATAA", "TTCTGGATGTTCCAAACGAGCCTCCCGATA")
  with_tool(() => {
    write_file("one.fq", unread + fastq_read("run.2", left) + fastq_read("run.3", right))
    write_file("two.fq", unread + fastq_read("run.2", right) + fastq_read("run.3", left))
    expect run_command("pack one.fq --with two.fq -o one.scs").exit_code == 0
  })
}

// Whether `other` has the first counted read of `reads`.
fn has_first_counted(other: [Sample], reads: [Sample]) -> Bool {
  first = reads.first_where(sample => {
    sample.letters.bytes.upper_ascii()
      .split_where(c => not "ACGT".has(c))
      .any(run => run.size >= 22)
  }) else return false

  other.any(each => each.name == first.name and each.letters.equals_no_case_ascii(first.letters))
}

test "inputs are refused just if one has another's first counted read, or is a copy" (seed: Int)
    with scenarios {
  var rng = random.new(seed)
  inputs = List.filled_by(rng.between(2, 4), _ => random_samples(edit rng))
  texts = inputs.map(reads => random_fastq(edit rng, reads))
  stored = texts.map(text => if rng.chance(0.3) { source.gzipped(text) } else { copy text.bytes })
  is_piped = rng.chance(0.3) and not inputs[0].is_empty()
  names =
    List.filled_by(inputs.size, i => if i == 0 and is_piped { "standard input" } else { "f{i}" })

  is_packed = List.filled_by(inputs.size, i => i > 0 and rng.chance(0.3))

  var pairs = List<Text>(), arguments = if is_piped { "-" } else { "f0" }
  for j in 1..inputs.size {
    arguments.add(" -w f{j}")
    for i in 0..j {
      is_copy = texts[i] == texts[j] and not (texts[i].is_empty() or is_packed[i] or is_packed[j])
      if is_copy
          or has_first_counted(inputs[i], inputs[j])
          or has_first_counted(inputs[j], inputs[i]) {
        pairs.push("smoother: {names[i]} and {names[j]}: ")
      }
    }
  }

  with_tool(() => {
    for i, contents in stored {
      write_file("f{i}", contents)
      if is_packed[i] { write_file("f{i}", packed_copy("f{i}")) }
    }

    result = run_command("pack {arguments} -o out", input: stored[0])
    expect result.exit_code == if pairs.is_empty() { 0 } else { 2 }
    expect pairs.is_empty() or pairs.any(pair => result.stderr.starts_with(pair))
    expect (read_file_bytes("out") is none) == (not pairs.is_empty())
  })
}

test "if one input has all the reads of another, they're never counted twice" (seed: Int)
    with scenarios {
  var rng = random.new(seed)
  (part, rest) = (random_samples(edit rng), random_samples(edit rng))
  var whole = part + rest
  rng.shuffle(edit whole)
  texts = [part, rest, whole].map(reads => random_fastq(edit rng, reads))
  (doubled, once) = each(
    ("part -w whole", "part -w rest"),
    ("whole -w part", "whole"),
    ("in -w whole -w part", "in -w whole"),
  )

  with_tool(() => {
    for i, name in ["part", "rest", "whole"] { write_file(name, texts[i]) }
    result = run_command("pack {doubled} --min-count 2 -o doubled")
    if result.exit_code != 2 {
      expect result == run_command("pack {once} --min-count 2 -o once")
      expect read_file_bytes("doubled") == read_file_bytes("once")
    }
  })
}

test "a packed file counts as the FASTQ that it unpacks to" with scenarios {
  with_tool(() => {
    write_file("pinto", pinto)
    write_file("navy", navy)
    packed = packed_copy("navy")
    write_file("navy.fq", if each(false, true) { source.gzipped(packed) } else { packed })
    expected = run_command("pack pinto --with navy -o expected")
    expect run_command("pack pinto --with navy.fq --passes 2 -o out") == expected
    expect read_file_bytes("out") == read_file_bytes("expected")
    expect expected != run_command("pack pinto -o alone")
  })
}

test "a packed file is only refused as a copy if it shares reads" with scenarios {
  is_counted = each(false, true)
  (inputs, first, second) =
    each(("a -w a.scs", "a", "a.scs"), ("in -w a.scs -w b.scs", "a.scs", "b.scs"))

  with_tool(() => {
    write_file("a", fastq_read("r", gene[..if is_counted { 22 } else { 21 }]))
    write_file("b.scs", packed_copy("a"))
    result = run_command("pack {inputs} -o out")
    expect if is_counted { result == shared_reads(first, second) } else { result.exit_code == 0 }
  })
}

test "a packed file that's damaged isn't counted, and is named" with scenarios {
  with_tool(() => {
    write_file("navy", navy_1 + navy_2)
    packed = packed_copy("navy")
    var flipped = copy packed, newer = copy packed
    flipped[packed.size / 2] ^= 1
    newer[7] += 1
    for (damaged, message) in [
      (flipped, "the packed file is damaged"),
      (newer, "this was packed by another version of the program"),
      (copy packed[..packed.size - 16], "the packed file is cut short"),
      (packed + packed, "there's more data after the end of the packed reads"),
    ] {
      write_file("bad", damaged)
      expect run_command("pack in --with bad") == failure(1, "bad: {message}")
    }
  })
}

test "count saves its members in order, with their numbers of reads" with scenarios {
  with_tool(() => {
    write_file("navy", navy_1 + navy_2)
    _ = packed_copy("navy")
    write_file("empty", "")
    write_file("many.gz", source.gzipped("@\nA\n+\nI\n".repeat(1000)))
    expect run_command("count navy.scs ./in - empty many.gz --min-count 4 -o beans", input: pinto_1)
      == CommandResult {}
    listing = "min-count 4\n2\tnavy.scs\n3\t./in\n1\tstandard input\n0\tempty\n1000\tmany.gz\n"
    expect run_command("members beans") == CommandResult { stdout: listing }
  })
}

test "the counts file is the same in any number of passes, and from a packed file" with scenarios {
  with_tool(() => {
    write_file("pinto", pinto)
    write_file("navy", navy)
    expected = saved_counts("pinto navy")
    expect saved_counts("pinto navy --passes 7") == expected
    write_file("navy", packed_copy("navy"))
    expect saved_counts("pinto navy") == expected
    expect saved_counts("pinto navy --min-count 15").size < expected.size
  })
}

test "count refuses the inputs that pack does" with scenarios {
  (first, second, exit_code) = each(
    ("in", "./in", 2),
    ("in", "copy", 2),
    ("in", "merged", 2),
    ("merged", "in.scs", 2),
    ("in", "bad", 1),
    ("in", "short.gz", 1),
    ("in", "short.scs", 1),
    ("in", "beans", 1),
    ("beans", "in", 1),
    ("-", "in", 1),
    ("in", "missing", 3),
  )

  text = copies_of(gene, wavering, 3)
  with_tool(() => {
    write_file("copy", text)
    write_file("merged", navy_1 + text)
    write_file("bad", "@a\nACGT\n+\nIII\n")
    write_file("short.gz", source.gzipped(navy_1)[..20])
    write_file("short.scs", packed_copy("in")[..30])
    _ = saved_counts("in")
    refused = run_command("count {first} {second} -o out")
    expect refused == run_command("pack {first} --with {second} -o out")
    expect refused.exit_code == exit_code and read_file_bytes("out") is none
  })
}

test "a mistaken command line for count is refused" with scenarios {
  with_tool(() => {
    for arguments in [
      "in",
      "-o out",
      "- - -o out",
      "in -o out --min-count 1",
      "in -o out --passes 0",
    ] {
      expect run_command("count {arguments}", input: pinto_1).exit_code == 2
    }

    expect read_file_bytes("out") is none
  })
}

test "count only replaces an empty file or a counts file" with scenarios {
  with_tool(() => {
    counted = saved_counts("in")
    for earlier in [counted[..0], counted[..], counted[..20]] {
      write_file("beans", earlier)
      expect saved_counts("in") == counted
    }

    // The input is missing, so the refusal can't have waited for it to be counted.
    for earlier in [pinto_packed, navy_1.bytes, "x".bytes] {
      write_file("out", earlier)
      expect run_command("count missing -o out") == not_replaceable("out")
      expect read_file_bytes("out") == earlier
    }

    expect run_command("count in -o in") == not_replaceable("in")
    expect run_command("count in beans -o beans")
      == failure(2, "the output would overwrite an input")
    expect run_command("count - -o beans", input: pinto_1) == output_exists
    expect read_file_bytes("beans") == counted
  })
}

// Files that a user may have, each with the command that makes its kind, if any does.
fn old_files() -> List<(List<u8>, Text)> {
  var newer = copy pinto_packed
  newer[7] += 1
  [
    (copy pinto_packed, "pack"),
    (copy pinto_packed[..20], "pack"),
    (newer, "pack"),
    (copy beans_counts, "count"),
    (copy varied, "unpack"),
    (copy navy_1.bytes[..12], "unpack"),
    (concat(["@a\r\nAC\r\n+\r\nI\r\n"]), "unpack"),
    (concat([fastq_read("long", "ACGT".repeat(5000))]), "unpack"),
    (source.gzipped(navy_1), ""),
    (source.gzipped(pinto_packed), ""),
    (copy pinto_packed[..3], ""),
    (concat([">fasta\nACGT\n"]), ""),
    (concat(["@HD\tVN:1.6\n@SQ\tSN:chr1\tLN:90\n"]), ""),
    (concat(["@Ana\nSow\non 3 May.\n"]), ""),
    (concat(["min-count 3\n"]), ""),
    (concat(["\n"]), ""),
  ]
}

test "a command replaces a file just if it's of the kind that it makes" with scenarios {
  (command, input) =
    each(("pack", "in"), ("unpack", "old"), ("unpack", "old --first 1"), ("count", "in"))

  with_tool(() => {
    write_file("old", varied_packed)
    made = run_command("{command} {input} -o new")
    for (earlier, maker) in old_files() + [([], copy command)] {
      write_file("out", earlier)
      if maker == command {
        expect run_command("{command} {input} -o out") == made and made.exit_code == 0
        expect read_file_bytes("out") == read_file_bytes("new")
      } else {
        // If the input is missing, the refusal can't have waited for it to be read.
        for name in [input, "missing"] {
          expect run_command("{command} {name} -o out") == not_replaceable("out", command)
          expect read_file_bytes("out") == earlier
        }
      }
    }
  })
}

test "no command replaces a file of another kind that's saved while it runs" with scenarios {
  (command, input) = each(("pack", pinto), ("unpack", pinto_packed), ("count", pinto))
  with_tool(() => {
    for (late, _) in old_files().filter(((_, maker)) => maker != command) {
      write_file("out", "")
      piped = start_command("{command} - -o out")
      piped.type_bytes(input)
      _ = tasks.sleep(1s)
      write_file("out", late)

      piped.close_input()
      expect piped.wait_for_exit(10s) == 2
      expect piped.stderr() == not_replaceable("out", command).stderr
      expect read_file_bytes("out") == late
    }
  })
}

test "a file that's saved while count reads a pipe isn't replaced" with scenarios {
  (command, refusal) = each(("pack", not_replaceable("out")), ("count", output_exists))
  with_tool(() => {
    piped = start_command("count - -o out")
    piped.type_text(pinto_1)
    _ = tasks.sleep(1s)
    expect run_command("{command} in -o out").exit_code == 0
    expected = read_file_bytes("out")

    piped.close_input()
    expect piped.wait_for_exit(10s) == 2 and piped.stderr() == refusal.stderr
    expect read_file_bytes("out") == expected
  })
}

fn not_member(name: Str) -> CommandResult { failure(2, "{name}: not a member of these counts") }

test "a library is counted once, and a variety is packed from its counts" with scenarios {
  left = "CGGAACCTGGGGACATATAGCCTAATGATTACACGAGAATCCGCCAGTTG"
    + "CCGGAACGTGATCGACCTAGAGACCGACACCTCTATCAGTACTCAAAGTT"
  right = "ACTTGAGCGCTTACTCTGGGACCGGATCACTGGTTTCGTTGCCGGAGTTT"
    + "TGTCACCTGGGAGGCACCGAACGTGTCACCAGCACTACCACATGGACGT"
  own = "ACTTAGTCGGTGGCGCCCCAAGCATCTGCTTCAGTGTCGCCCCCTAACTG"
    + "ATTTCGCATTATACAAAGCAACTGAGGCGGTGGCGCCGGCTCTGTGCCGT"
  (pinto_gene, navy_gene) = (left + "G" + right, left + "T" + right)
  part = fastq_read("pinto.1", pinto_gene, "IE") + fastq_read("pinto.2", own, "IE")

  // Scores that just alternate pack so well that by themselves they aren't worth lowering.
  (more, read_count, scores) =
    each(("", 3, "IE".repeat(100)), (ballast("more"), 33, "{"E".repeat(98)}IEIEI{"E".repeat(97)}"))

  with_tool(() => {
    write_file("pinto.fq", part + fastq_read("pinto.3", own, "IE") + more)
    write_file("part.fq", part)
    write_file(
      "navy.fq",
      fastq_read("navy.1", navy_gene, "IE")
        + fastq_read("navy.2", samples.other_strand(navy_gene), "IE"),
    )

    expect run_command("pack navy.fq -o navy.scs").exit_code == 0
    expect run_command("count pinto.fq navy.scs -o beans.counts") == CommandResult {}
    expect run_command("members beans.counts").stdout
      == "min-count 3\n{read_count}\tpinto.fq\n2\tnavy.scs\n"
    expect run_command("pack pinto.fq --counts beans.counts -o pinto.scs").exit_code == 0
    expect run_command("unpack pinto.scs").stdout
      == "@pinto.1\n{pinto_gene}\n+\n{scores}\n"
        + fastq_read("pinto.2", own, "IE")
        + fastq_read("pinto.3", own, "IE")
        + more.replace("H", "E").replace("I", "E")

    navy_packed = read_file_bytes("navy.scs")
    expect run_command("pack part.fq --counts beans.counts -o part.scs") == not_member("part.fq")
    expect run_command("count -o navy.scs pinto.scs") == not_replaceable("navy.scs")
    expect run_command("pack navy.fq --with pinto.scs --with navy.scs -o again.scs")
      == shared_reads("navy.fq", "navy.scs")
    expect read_file_bytes("navy.scs") == navy_packed
    expect read_file_bytes("part.scs") is none and read_file_bytes("again.scs") is none
  })
}

test "packing from saved counts gives just what naming the other members does" (seed: Int)
    with scenarios {
  var rng = random.new(seed)
  varieties = samples.mixed_reads(seed, 60).chunks(20).list()
  counted_at = rng.between(2, 6)
  min_count = if rng.chance(0.5) { counted_at } else { rng.between(counted_at, 15) }
  options = "--limit {rng.below(20)} --margin {rng.below(5)} --passes {rng.between(1, 3)}"
  chosen = if min_count == counted_at and rng.chance(0.5) { "" } else { " --min-count {min_count}" }
  own = rng.below(3)
  more = List.filled_by(3, i => if i == own { ballast("more") } else { "" })
  with_tool(() => {
    for i, reads in varieties {
      write_file("f{i}", scored_fastq(edit rng, "f{i}", reads) + more[i])
    }

    _ = saved_counts("f0 f1 f2 --min-count {counted_at}")

    // The reads that are packed have other scores than those that were counted.
    write_file("own", scored_fastq(edit rng, "f{own}", varieties[own]) + more[own])
    others = "-w f{(own + 1) % 3} -w f{(own + 2) % 3}"
    expected = run_command("pack own {others} {options} --min-count {min_count} -o expected")
    for i in 0..3 { write_file("f{i}", "gone") }
    expect run_command("pack own --counts beans {options}{chosen} -o out") == expected
    expect expected.exit_code == 0 and read_file_bytes("out") == read_file_bytes("expected")
    expect not expected.stderr.contains("\nkept ")
  })
}

test "counts that were saved in the first format still judge as fresh ones do" with scenarios {
  with_tool(() => {
    write_file("pinto", pinto)
    write_file("navy", navy)
    write_file("beans", beans_counts)
    expect run_command("pack pinto --counts beans -o out")
      == run_command("pack pinto --with navy -o expected")
    expect read_file_bytes("out") == read_file_bytes("expected")
  })
}

test "reads are packed from counts just if they're one member's" (seed: Int) with scenarios {
  var rng = random.new(seed)
  first = random_samples(edit rng)
  second = random_samples(edit rng).map(sample => Sample { ..sample, name: "{sample.name}/2" })
  var shuffled = copy first
  rng.shuffle(edit shuffled)
  with_tool(() => {
    write_file("first", random_fastq(edit rng, first))
    write_file("second", random_fastq(edit rng, second))
    _ = saved_counts("first second")
    for reads in [
      in_upper_case(first),
      second,
      shuffled,
      first + second,
      copy first.first_items(2),
      copy second.last_items(2),
      random_samples(edit rng),
    ] {
      write_file("reads", random_fastq(edit rng, reads))
      write_file("out", pinto_packed)
      result = run_command("pack reads --counts beans -o out")
      if [first, second].any(member => in_upper_case(member) == in_upper_case(reads)) {
        expect result.exit_code == 0
      } else {
        expect result == not_member("reads") and read_file_bytes("out") == pinto_packed
      }
    }
  })
}

fn in_upper_case(reads: [Sample]) -> List<Sample> {
  reads.map(sample => Sample { ..sample, letters: sample.letters.upper_ascii() })
}

test "a harmful or mistaken command line with --counts is refused" with scenarios {
  with_tool(() => {
    counted = saved_counts("in --min-count 5")
    write_file("navy", navy_1)
    expect run_command("pack in --counts beans --min-count 4")
      == failure(2, "--min-count must be at least 5 with these counts")
    expect run_command("pack navy --counts beans") == not_member("navy")
    expect run_command("pack in --counts beans --with navy -o out").exit_code == 2
    expect run_command("pack in --counts beans -o ./beans") == not_replaceable("./beans", "pack")
    expect read_file_bytes("beans") == counted and read_file_bytes("out") is none
  })
}

test "a damaged counts file, or any other kind, is named, and nothing is written" with scenarios {
  with_tool(() => {
    counted = saved_counts("in")
    var flipped = copy counted, newer = copy counted
    flipped[counted.size - 30] ^= 1
    newer[7] += 1
    for (damaged, message) in [
      (flipped, "the counts file is damaged"),
      (newer, "this was counted by another version of the program"),
      (copy counted[..counted.size - 16], "the counts file is cut short"),
      (counted + [0], "there's more data after the end of the counts"),
      (source.gzipped(counted), "this isn't a counts file"),
      (copy pinto_packed, "this isn't a counts file"),
      ([], "this isn't a counts file"),
    ] {
      write_file("bad", damaged)
      for command in ["members bad", "pack in --counts bad", "pack in --counts bad -o out"] {
        expect run_command(command) == failure(1, "bad: {message}")
      }
    }

    expect run_command("pack in --counts in") == failure(1, "in: this isn't a counts file")
    expect run_command("pack beans --counts beans")
      == failure(1, "beans:1: expected a read's name, beginning with @")
    expect read_file_bytes("out") is none
  })
}

const look_gene = "GTTCTGGAACGCGCTTCTATTAGGTAGTGCATCTATTTACATCTCTTAGT"
  + "GCCTAGGGAGTCCTGCATCCCGGCATTAGGCGTGCACAAATGTTTATATT"

// Five reads with every kind of layout. Lowering the scores of the three that agree saves nothing.
fn look_reads() -> List<Text> {
  scores = "IE".repeat(50)
  [
    "@pinto.1\nACGTN\n+pinto.1\n@EIE#\n",
    "@pinto.2\n{look_gene}\n+\n{scores}\n\n\n",
    "@pinto.3\r\n{look_gene}\r\n+\r\n{scores}\r\n",
    "@pinto.4\n{samples.other_strand(look_gene).utf8_lossy()}\n+\n{scores}\n",
    "@pinto.5\nacgt\n+\nIEIE",
  ]
}

fn with_packed_pinto(scene: fn([u8])) {
  with_tool(() => {
    write_file("pinto.fq", look_reads().join(""))
    expect run_command("pack pinto.fq -o pinto.scs").exit_code == 0
    scene(read_file_bytes("pinto.scs") else panic("it was just packed"))
  })
}

test "--first gives that many reads, or all if there are no more" with scenarios {
  reads = look_reads()
  with_packed_pinto(packed => {
    for count in [1, 2, 3, 4, 5, 6, 5_000_000_000] {
      expected = CommandResult { stdout: reads.first_items(count).join("") }
      expect run_command("unpack pinto.scs --first {count}") == expected
      expect run_command("unpack --first {count} -", input: packed) == expected
    }

    expect run_command("unpack pinto.scs --first {"9".repeat(40)}")
      == run_command("unpack pinto.scs")
    expect run_command("unpack pinto.scs --first +01").stdout == reads[0]

    expect run_command("unpack pinto.scs --first 3 -o look.fq") == CommandResult {}
    expect read_file("look.fq") == reads[..3].join("")
    expect run_command("pack look.fq -o look.scs").stderr.contains("reads 3, bytes 462 as FASTQ")
  })
}

test "--first takes only a whole number from 1 up, and only unpack has it" with scenarios {
  with_packed_pinto(_ => {
    for option in ["", "=", " 0", " -0", " -1", " 1.5", " 1e3", " 1,000", " 0x10", " +", " all"] {
      for output in ["", "-o look.fq "] {
        result = run_command("unpack pinto.scs {output}--first{option}")
        expect result.exit_code == 2 and result.stdout == "" and result.stderr.contains("--first")
      }
    }

    for command in ["pack in -o look.fq", "count in -o look.fq", "members in"] {
      expect run_command("{command} --first 1").exit_code == 2
    }

    expect read_file("look.fq") is none
    for help in ["--help", "unpack --help"] { expect run_command(help).stdout.contains("--first") }
  })
}

test "--first works on files that were packed in the first format" with scenarios {
  with_tool(() => {
    write_file("pinto", pinto_packed)
    write_file("varied", varied_packed)
    write_file("empty", empty_packed)
    expect run_command("unpack pinto --first 7").stdout
      == pinto.utf8_lossy().lines()[..28].join("\n") + "\n"
    expect run_command("unpack empty --first 1") == CommandResult {}
    expect run_command("unpack varied --first 9999 -o reads") == CommandResult {}
    expect read_file_bytes("reads") == varied
  })
}

test "--first refuses the files and the outputs that a whole unpack does" with scenarios {
  with_packed_pinto(packed => {
    write_file("short", packed[..packed.size - 1])
    write_file("long", concat([packed, packed]))
    write_file("out", navy_1)
    write_file("notes", "precious")
    for (arguments, exit_code) in [
      ("short -o out", 1),
      ("long -o out", 1),
      ("in -o out", 1),
      ("pinto.scs -o ./pinto.scs", 2),
      ("- -o notes", 2),
      ("missing -o out", 3),
    ] {
      refused = run_command("unpack {arguments} --first 1", input: packed)
      expect refused == run_command("unpack {arguments}", input: packed)
      expect refused.exit_code == exit_code
    }

    expect read_file("out") == navy_1 and read_file("notes") == "precious"
    expect read_file_bytes("pinto.scs") == packed
  })
}

test "whatever fails, the first reads are saved whole or not at all" with scenarios {
  with_packed_pinto(_ => {
    write_file("out", navy_1)
    check_all_or_nothing("unpack pinto.scs --first 2 -o out")
  })
}

test "packing while the counts are saved again uses the old ones or the new" with scenarios {
  with_tool(() => {
    _ = saved_counts("in")
    check_concurrent("pack in --counts beans -o out", "count in --min-count 4 -o beans")
  })
}

test "whatever fails, reads are packed from counts whole or not at all" with scenarios {
  with_tool(() => {
    _ = saved_counts("in")
    write_file("out", pinto_packed)
    check_all_or_nothing("pack in --counts beans -o out")
  })
}

test "whatever fails, the counts file is the old one or the whole new one" with scenarios {
  with_tool(() => {
    _ = saved_counts("in --min-count 4")
    check_all_or_nothing("count in -o beans")
  })
}

test "whatever fails, the output is the old file or the whole new one" with scenarios {
  with_tool(() => {
    write_file("out", pinto_packed)
    check_all_or_nothing("pack in -o out")
  })
}

test "whatever fails, unpacked reads are saved whole or not at all" with scenarios {
  with_tool(() => {
    _ = round_trip("in")
    write_file("out", navy_1)
    check_all_or_nothing("unpack packed -o out")
  })
}

test "two runs that save the same file act as if one ran after the other" with scenarios {
  with_tool(() => check_concurrent("pack in -o out", "pack in -o out --limit 0"))
}

fn all_files() -> Map<Text, List<u8>> {
  var files = Map<Text, List<u8>>()
  scenarios.main_host().edit_disk(disk => { files = disk.files })
  files
}

test "runs that are refused change no file, and the packed reads still come back" with scenarios {
  pinto_gene = "GGTAATCCTATCATGATTGGTATGCGCGGGACCGTTGAGCTATATCGCCCTCCTACGGATCACACACGGC"
    + "CGGTATGTGAATCGAGCCATTGGAATCCTCTATCACTAGTACCCTCCATAGTGTAGGACCACATAGGATT"
  navy_gene = pinto_gene[..70] + "A" + pinto_gene[71..]
  scores = [
    "GGIHFIFGGHFHFHEFGHIIGEGGHEHEIIGGHEHIIHHIFFIEFHIHEHFGHIFFFFEGFFIEGEEIHI"
      + "EHFHGGHFGIHHIEHIGFHEHHEGGHGEEFEEHIEGGHIFGGEGIHFFEGGEGIFHIFFGEEEHHHEFIH",
    "FHFEIIGGIGIEHFHIEHIGEGHGGFFFHEGHGGHGEHIIIEGEIEGIEHIGGEIEHHFIIHGGGHIEFG"
      + "HHIIFGGIFEFHHGGHIEGEHGIHHGHFEGGGIGHHGHHHIHGFIIGGGHGHHFHHHIIFGIIFFEIEIH",
    "GEGIEGHFFGGHIEHFEHHHGEFHEHFGHFEIGIEHHGHIEHHIHHHEFEFEEHEFGFEEIGEFFIHFFI"
      + "FGFGIHIGIHIGFIEGGIHHEFHIHIIGIFGFIGFIFIGIIGEHIEEEGHIEGGIEEFEFEIEIFEFIIG",
    "HHHIHIFHGGEHGHHGEIGEGFFFHEHFEIEGEGIGIHFEIHEIHIGHGHGGGEGFEFFGIEFIIIHGGE"
      + "HGGGHHHGFHIFFIFGIFEHGHIGGIEGFHGEGIEEEIEGHGEIEGGHGIIIEIFHEHIIIEHHGFHGGF",
  ]

  // The third read is from the other strand, so its scores are kept one letter earlier.
  var before = "", after = ""
  for i, line in scores {
    (letters, kept) = if i == 2 {
      (samples.other_strand(pinto_gene).utf8_lossy(), 67)
    } else {
      (pinto_gene, 68)
    }

    start = "@pinto.{i + 1}\n{letters}\n+\n"
    before.add("{start}{line}\n")
    after.add("{start}{"E".repeat(kept)}{line[kept..kept + 5]}{"E".repeat(135 - kept)}\n")
  }

  with_tool(() => {
    write_file("pinto.fq", before)
    write_file("navy.fq", List.filled_by(3, i => fastq_read("navy.{i + 1}", navy_gene)).join(""))
    write_file("lima.fq", "@lima.1\nACGT\n+\nIIII\n@lima.2\nACGT\n+\nIII\n")
    packed = run_command("pack pinto.fq --with navy.fq --margin 2 -o pinto.scs")
    expect packed.exit_code == 0 and packed.stdout == ""
    expect packed.stderr.contains("\nlimit 8, levels 36")
    expect run_command("count pinto.scs navy.fq --min-count 5 -o beans.counts") == CommandResult {}

    files = all_files()
    expect run_command("pack lima.fq -o pinto.scs")
      == failure(1, "lima.fq:8: expected one score for each letter")
    expect run_command("pack pinto.fq --with kidney.fq -o pinto.scs")
      == failure(3, "kidney.fq: no such file or folder")
    expect run_command("pack pinto.fq --counts beans.counts --min-count 4 -o pinto.scs")
      == failure(2, "--min-count must be at least 5 with these counts")
    expect run_command("pack pinto.fq --counts beans.counts --with navy.fq -o pinto.scs")
      == failure(2, "--with can't be used beside --counts, so count those reads as a member")
    expect run_command("members pinto.scs") == failure(1, "pinto.scs: this isn't a counts file")
    expect all_files() == files
    expect run_command("unpack pinto.scs") == CommandResult { stdout: after }
  })
}

// Each command line has two mistakes, and the message is about the one that's looked for first.
test "mistakes are reported in a fixed order" with scenarios {
  with_tool(() => {
    counted = saved_counts("in")
    write_file("short", counted[..20])
    write_file("short.gz", source.gzipped(navy_1)[..20])
    write_file("old", pinto_packed)
    write_file("copy", copies_of(gene, wavering, 3))
    for (arguments, words) in [
      ("pack in --counts beans --with in -o in", "--with can't be used beside --counts"),
      ("count - - -o in", "count only replaces"),
      ("count - - -o beans", "- is named twice"),
      ("pack - --with missing -o old", "the output exists"),
      ("pack old --with missing -o old", "would overwrite an input"),
      ("pack in --with old --with old -o old", "would overwrite an input"),
      ("pack in --with in --with missing", "a file is named twice"),
      ("pack short.gz --with missing", "no such file"),
      ("pack short.gz --counts missing", "no such file"),
      ("pack short.gz --counts short", "the counts file is cut short"),
      ("pack in --with copy --with short.gz", "two inputs are the same"),
      ("pack in --with short.gz --with copy", "the gzip data is damaged"),
    ] {
      expect run_command(arguments, input: pinto_1).stderr.contains(words)
    }
  })
}
