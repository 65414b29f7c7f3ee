// Counting a library from FASTQ and packed files, and packing its members from the saved counts.
import random
import server/scenarios { CommandResult, read_file_bytes, run_command, write_file }
import ../main { with_tool }
import ../samples { ballast, copies_of, fastq_read, scored_fastq }
import ../source
import ./helpers { Sample, beans_counts, failure, gene, navy, navy_1, navy_2, not_replaceable }
import ./helpers { packed_copy, pinto, pinto_1, pinto_packed, random_fastq, random_samples }
import ./helpers { saved_counts, shared_reads, wavering }

fn not_member(name: Str) -> CommandResult { failure(2, "{name}: not a member of these counts") }

test "a library is counted once, and a variety is packed from its counts" with scenarios {
  left = "CGGAACCTGGGGACATATAGCCTAATGATTACACGAGAATCCGCCAGTTG"
    + "CCGGAACGTGATCGACCTAGAGACCGACACCTCTATCAGTACTCAAAGTT"
  right = "ACTTGAGCGCTTACTCTGGGACCGGATCACTGGTTTCGTTGCCGGAGTTT"
    + "TGTCACCTGGGAGGCACCGAACGTGTCACCAGCACTACCACATGGACGT"
  own = "ACTTAGTCGGTGGCGCCCCAAGCATCTGCTTCAGTGTCGCCCCCTAACTG"
    + "ATTTCGCATTATACAAAGCAACTGAGGCGGTGGCGCCGGCTCTGTGCCGT"
  (pinto_gene, navy_gene) = (left + "G" + right, left + "T" + right)
  part = fastq_read("pinto.1", pinto_gene, "IE") + fastq_read("pinto.2", own, "IE")

  // Scores that just alternate pack so well that by themselves they aren't worth lowering.
  (more, read_count, scores) =
    each(("", 3, "IE".repeat(100)), (ballast("more"), 33, "{"E".repeat(98)}IEIEI{"E".repeat(97)}"))

  with_tool(() => {
    write_file("pinto.fq", part + fastq_read("pinto.3", own, "IE") + more)
    write_file("part.fq", part)
    write_file(
      "navy.fq",
      fastq_read("navy.1", navy_gene, "IE")
        + fastq_read("navy.2", samples.other_strand(navy_gene), "IE"),
    )

    expect run_command("pack navy.fq -o navy.scs").exit_code == 0
    expect run_command("count pinto.fq navy.scs -o beans.counts") == CommandResult {}
    expect run_command("members beans.counts").stdout
      == "min-count 3\n{read_count}\tpinto.fq\n2\tnavy.scs\n"
    expect run_command("pack pinto.fq --counts beans.counts -o pinto.scs").exit_code == 0
    expect run_command("unpack pinto.scs").stdout
      == "@pinto.1\n{pinto_gene}\n+\n{scores}\n"
        + fastq_read("pinto.2", own, "IE")
        + fastq_read("pinto.3", own, "IE")
        + more.replace("H", "E").replace("I", "E")

    navy_packed = read_file_bytes("navy.scs")
    expect run_command("pack part.fq --counts beans.counts -o part.scs") == not_member("part.fq")
    expect run_command("count -o navy.scs pinto.scs") == not_replaceable("navy.scs", "count")
    expect run_command("pack navy.fq --with pinto.scs --with navy.scs -o again.scs")
      == shared_reads("navy.fq", "navy.scs")
    expect read_file_bytes("navy.scs") == navy_packed
    expect read_file_bytes("part.scs") is none and read_file_bytes("again.scs") is none
  })
}

test "a packed file counts as the FASTQ that it unpacks to" with scenarios {
  with_tool(() => {
    write_file("pinto", pinto)
    write_file("navy", navy)
    packed = packed_copy("navy")
    write_file("navy.fq", if each(false, true) { source.gzipped(packed) } else { packed })
    expected = run_command("pack pinto --with navy -o expected")
    expect run_command("pack pinto --with navy.fq --passes 2 -o out") == expected
    expect read_file_bytes("out") == read_file_bytes("expected")
    expect expected != run_command("pack pinto -o alone")
  })
}

test "a packed file that's damaged isn't counted, and is named" with scenarios {
  with_tool(() => {
    write_file("navy", navy_1 + navy_2)
    packed = packed_copy("navy")
    var flipped = copy packed, newer = copy packed
    flipped[packed.size / 2] ^= 1
    newer[7] += 1
    for (damaged, message) in [
      (flipped, "the packed file is damaged"),
      (newer, "this was packed by another version of the program"),
      (copy packed[..packed.size - 16], "the packed file is cut short"),
      (packed + packed, "there's more data after the end of the packed reads"),
    ] {
      write_file("bad", damaged)
      expect run_command("pack in --with bad") == failure(1, "bad: {message}")
    }
  })
}

test "count saves its members in order, with their numbers of reads" with scenarios {
  with_tool(() => {
    write_file("navy", navy_1 + navy_2)
    _ = packed_copy("navy")
    write_file("empty", "")
    write_file("many.gz", source.gzipped("@\nA\n+\nI\n".repeat(1000)))
    expect run_command("count navy.scs ./in - empty many.gz --min-count 4 -o beans", input: pinto_1)
      == CommandResult {}
    listing = "min-count 4\n2\tnavy.scs\n3\t./in\n1\tstandard input\n0\tempty\n1000\tmany.gz\n"
    expect run_command("members beans") == CommandResult { stdout: listing }
  })
}

test "the counts file is the same in any number of passes, and from a packed file" with scenarios {
  with_tool(() => {
    write_file("pinto", pinto)
    write_file("navy", navy)
    expected = saved_counts("pinto navy")
    expect saved_counts("pinto navy --passes 7") == expected
    write_file("navy", packed_copy("navy"))
    expect saved_counts("pinto navy") == expected
    expect saved_counts("pinto navy --min-count 15").size < expected.size
  })
}

test "count refuses the inputs that pack does" with scenarios {
  (first, second, exit_code) = each(
    ("in", "./in", 2),
    ("in", "copy", 2),
    ("in", "merged", 2),
    ("merged", "in.scs", 2),
    ("in", "bad", 1),
    ("in", "short.gz", 1),
    ("in", "short.scs", 1),
    ("in", "beans", 1),
    ("beans", "in", 1),
    ("-", "in", 1),
    ("in", "missing", 3),
  )

  text = copies_of(gene, wavering, 3)
  with_tool(() => {
    write_file("copy", text)
    write_file("merged", navy_1 + text)
    write_file("bad", "@a\nACGT\n+\nIII\n")
    write_file("short.gz", source.gzipped(navy_1)[..20])
    write_file("short.scs", packed_copy("in")[..30])
    _ = saved_counts("in")
    refused = run_command("count {first} {second} -o out")
    expect refused == run_command("pack {first} --with {second} -o out")
    expect refused.exit_code == exit_code and read_file_bytes("out") is none
  })
}

test "packing from saved counts gives just what naming the other members does" (seed: Int)
    with scenarios {
  var rng = random.new(seed)
  varieties = samples.mixed_reads(seed, 60).chunks(20).list()
  counted_at = rng.between(2, 6)
  min_count = if rng.chance(0.5) { counted_at } else { rng.between(counted_at, 15) }
  options = "--limit {rng.below(20)} --margin {rng.below(5)} --passes {rng.between(1, 3)}"
  chosen = if min_count == counted_at and rng.chance(0.5) { "" } else { " --min-count {min_count}" }
  own = rng.below(3)
  more = List.filled_by(3, i => if i == own { ballast("more") } else { "" })
  with_tool(() => {
    for i, reads in varieties {
      write_file("f{i}", scored_fastq(edit rng, "f{i}", reads) + more[i])
    }

    _ = saved_counts("f0 f1 f2 --min-count {counted_at}")

    // The reads that are packed have other scores than those that were counted.
    write_file("own", scored_fastq(edit rng, "f{own}", varieties[own]) + more[own])
    others = "-w f{(own + 1) % 3} -w f{(own + 2) % 3}"
    expected = run_command("pack own {others} {options} --min-count {min_count} -o expected")
    for i in 0..3 { write_file("f{i}", "gone") }
    expect run_command("pack own --counts beans {options}{chosen} -o out") == expected
    expect expected.exit_code == 0 and read_file_bytes("out") == read_file_bytes("expected")
    expect not expected.stderr.contains("\nkept ")
  })
}

test "counts that were saved in the first format still judge as fresh ones do" with scenarios {
  with_tool(() => {
    write_file("pinto", pinto)
    write_file("navy", navy)
    write_file("beans", beans_counts)
    expect run_command("pack pinto --counts beans -o out")
      == run_command("pack pinto --with navy -o expected")
    expect read_file_bytes("out") == read_file_bytes("expected")
  })
}

fn in_upper_case(reads: [Sample]) -> List<Sample> {
  reads.map(sample => Sample { ..sample, letters: sample.letters.upper_ascii() })
}

test "reads are packed from counts just if they're one member's" (seed: Int) with scenarios {
  var rng = random.new(seed)
  first = random_samples(edit rng)
  second = random_samples(edit rng).map(sample => Sample { ..sample, name: "{sample.name}/2" })
  var shuffled = copy first
  rng.shuffle(edit shuffled)
  with_tool(() => {
    write_file("first", random_fastq(edit rng, first))
    write_file("second", random_fastq(edit rng, second))
    _ = saved_counts("first second")
    for reads in [
      in_upper_case(first),
      second,
      shuffled,
      first + second,
      copy first.first_items(2),
      copy second.last_items(2),
      random_samples(edit rng),
    ] {
      write_file("reads", random_fastq(edit rng, reads))
      write_file("out", pinto_packed)
      result = run_command("pack reads --counts beans -o out")
      if [first, second].any(member => in_upper_case(member) == in_upper_case(reads)) {
        expect result.exit_code == 0
      } else {
        expect result == not_member("reads") and read_file_bytes("out") == pinto_packed
      }
    }
  })
}

test "a harmful or mistaken command line with --counts is refused" with scenarios {
  with_tool(() => {
    counted = saved_counts("in --min-count 5")
    write_file("navy", navy_1)
    expect run_command("pack in --counts beans --min-count 4")
      == failure(2, "--min-count must be at least 5 with these counts")
    expect run_command("pack navy --counts beans") == not_member("navy")
    expect run_command("pack in --counts beans --with navy -o out").exit_code == 2
    expect read_file_bytes("beans") == counted and read_file_bytes("out") is none
  })
}

test "a damaged counts file, or any other kind, is named, and nothing is written" with scenarios {
  with_tool(() => {
    counted = saved_counts("in")
    var flipped = copy counted, newer = copy counted
    flipped[counted.size - 30] ^= 1
    newer[7] += 1
    for (damaged, message) in [
      (flipped, "the counts file is damaged"),
      (newer, "this was counted by another version of the program"),
      (copy counted[..counted.size - 16], "the counts file is cut short"),
      (counted + [0], "there's more data after the end of the counts"),
      (source.gzipped(counted), "this isn't a counts file"),
      (copy pinto_packed, "this isn't a counts file"),
      ([], "this isn't a counts file"),
    ] {
      write_file("bad", damaged)
      for command in ["members bad", "pack in --counts bad", "pack in --counts bad -o out"] {
        expect run_command(command) == failure(1, "bad: {message}")
      }
    }

    expect run_command("pack in --counts in") == failure(1, "in: this isn't a counts file")
    expect run_command("pack beans --counts beans")
      == failure(1, "beans:1: expected a read's name, beginning with @")
    expect read_file_bytes("out") is none
  })
}
