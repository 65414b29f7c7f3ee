// No read vouches for itself by way of a second input, whether that's FASTQ or a packed file.
import random
import server/scenarios { read_file, read_file_bytes, run_command, write_file }
import ../main { with_tool }
import ../samples { copies_of, fastq_read }
import ../source
import ./helpers { Sample, failure, gene, navy_1, navy_2, packed_copy, pinto_1, pinto_2 }
import ./helpers { random_fastq, random_samples, round_trip, shared_reads, wavering }

test "a file can't be counted twice" with scenarios {
  twice = "a file is named twice, so its reads would vouch for themselves"
  with_tool(() => {
    write_file("one", copies_of(gene, wavering, 1))
    expect run_command("pack one --with ./one -o out") == failure(2, "one and ./one: {twice}")
    expect run_command("pack one --with in --with in -o out") == failure(2, "in and in: {twice}")
  })
}

test "a read can't vouch for itself from a gzipped copy of its file" with scenarios {
  text = copies_of(gene, wavering, 1)
  with_tool(() => {
    write_file("one", text)
    write_file("one.gz", source.gzipped(text))
    expect run_command("pack one --with one.gz --min-count 2 -o out").exit_code == 2
  })
}

// The files are large, and differ in just one letter if at all, so all of each has to be compared.
// None of their reads is counted, so they aren't refused for sharing one.
test "inputs are refused just if two have the same text, however they're stored" with scenarios {
  text = copies_of(gene[..21], wavering[..21], 1) + "@{"x".repeat(150_000)}\nA\n+\nI\n"
  changed_at = each<Int?>(none, 10, 70_000, text.size - 6)
  var twin = copy text.bytes
  if changed_at is some(at) { twin[at] = 'N' }
  (inputs, names) = each(
    ("one -w twin", "one and twin"),
    ("one -w twin.gz", "one and twin.gz"),
    ("- -w twin", "standard input and twin"),
    ("in -w twin.gz -w empty -w one", "twin.gz and one"),
  )

  with_tool(() => {
    write_file("one", text)
    write_file("twin", twin)
    write_file("twin.gz", source.gzipped(twin))
    write_file("empty", "")
    result = run_command("pack {inputs} -o out", input: text)
    if changed_at is none {
      expect result
        == failure(2, "{names}: two inputs are the same, so their reads would vouch for themselves")
    } else {
      expect result.exit_code == 0
    }
  })
}

test "empty inputs aren't taken for copies of each other" with scenarios {
  with_tool(() => {
    for name in ["a", "b"] { write_file(name, "") }
    expect round_trip("in --with a --with b") == round_trip("in")
  })
}

test "reads can't vouch for themselves through a merger" with scenarios {
  with_tool(() => {
    write_file("pinto.fq", pinto_1 + pinto_2)
    write_file("all.fq", navy_1 + navy_2 + pinto_1 + pinto_2)
    expect run_command("pack pinto.fq --with all.fq --min-count 2 -o pinto.scs")
      == shared_reads("pinto.fq", "all.fq")

    expect read_file("pinto.scs") is none
  })
}

test "two --with files can't share a read, whatever its scores and line endings" with scenarios {
  too_short = fastq_read("kidney.1", "ATCCTTTCCGCCCACTTGCCA")
  with_tool(() => {
    write_file("pinto.fq", pinto_1 + pinto_2)
    write_file("navy.fq", navy_1 + navy_2)
    write_file("part.fq", too_short + navy_2.replace("I", "A").replace("\n", "\r\n"))
    expect run_command("pack pinto.fq --with part.fq --with navy.fq -o pinto.scs")
      == shared_reads("part.fq", "navy.fq")

    expect read_file("pinto.scs") is none
  })
}

test "the two files of a pair don't share reads" with scenarios {
  unread = fastq_read("run.1", "N".repeat(30), "#")
  (left, right) = ("GGTTGTACTGTACAGGAACTTATAGAATAA", "TTCTGGATGTTCCAAACGAGCCTCCCGATA")
  with_tool(() => {
    write_file("one.fq", unread + fastq_read("run.2", left) + fastq_read("run.3", right))
    write_file("two.fq", unread + fastq_read("run.2", right) + fastq_read("run.3", left))
    expect run_command("pack one.fq --with two.fq -o one.scs").exit_code == 0
  })
}

test "a packed file is only refused as a copy if it shares reads" with scenarios {
  is_counted = each(false, true)
  (inputs, first, second) =
    each(("a -w a.scs", "a", "a.scs"), ("in -w a.scs -w b.scs", "a.scs", "b.scs"))

  with_tool(() => {
    write_file("a", fastq_read("r", gene[..if is_counted { 22 } else { 21 }]))
    write_file("b.scs", packed_copy("a"))
    result = run_command("pack {inputs} -o out")
    expect if is_counted { result == shared_reads(first, second) } else { result.exit_code == 0 }
  })
}

// Whether `other` has the first counted read of `reads`.
fn has_first_counted(other: [Sample], reads: [Sample]) -> Bool {
  first = reads.first_where(sample => {
    sample.letters.bytes.upper_ascii()
      .split_where(c => not "ACGT".has(c))
      .any(run => run.size >= 22)
  }) else return false

  other.any(each => each.name == first.name and each.letters.equals_no_case_ascii(first.letters))
}

test "inputs are refused just if one has another's first counted read, or is a copy" (seed: Int)
    with scenarios {
  var rng = random.new(seed)
  inputs = List.filled_by(rng.between(2, 4), _ => random_samples(edit rng))
  texts = inputs.map(reads => random_fastq(edit rng, reads))
  stored = texts.map(text => if rng.chance(0.3) { source.gzipped(text) } else { copy text.bytes })
  is_piped = rng.chance(0.3) and not inputs[0].is_empty()
  names =
    List.filled_by(inputs.size, i => if i == 0 and is_piped { "standard input" } else { "f{i}" })

  is_packed = List.filled_by(inputs.size, i => i > 0 and rng.chance(0.3))

  var pairs = List<Text>(), arguments = if is_piped { "-" } else { "f0" }
  for j in 1..inputs.size {
    arguments.add(" -w f{j}")
    for i in 0..j {
      is_copy = texts[i] == texts[j] and not (texts[i].is_empty() or is_packed[i] or is_packed[j])
      if is_copy
          or has_first_counted(inputs[i], inputs[j])
          or has_first_counted(inputs[j], inputs[i]) {
        pairs.push("smoother: {names[i]} and {names[j]}: ")
      }
    }
  }

  with_tool(() => {
    for i, contents in stored {
      write_file("f{i}", contents)
      if is_packed[i] { write_file("f{i}", packed_copy("f{i}")) }
    }

    result = run_command("pack {arguments} -o out", input: stored[0])
    expect result.exit_code == if pairs.is_empty() { 0 } else { 2 }
    expect pairs.is_empty() or pairs.any(pair => result.stderr.starts_with(pair))
    expect (read_file_bytes("out") is none) == (not pairs.is_empty())
  })
}

test "if one input has all the reads of another, they're never counted twice" (seed: Int)
    with scenarios {
  var rng = random.new(seed)
  (part, rest) = (random_samples(edit rng), random_samples(edit rng))
  var whole = part + rest
  rng.shuffle(edit whole)
  texts = [part, rest, whole].map(reads => random_fastq(edit rng, reads))
  (doubled, once) = each(
    ("part -w whole", "part -w rest"),
    ("whole -w part", "whole"),
    ("in -w whole -w part", "in -w whole"),
  )

  with_tool(() => {
    for i, name in ["part", "rest", "whole"] { write_file(name, texts[i]) }
    result = run_command("pack {doubled} --min-count 2 -o doubled")
    if result.exit_code != 2 {
      expect result == run_command("pack {once} --min-count 2 -o once")
      expect read_file_bytes("doubled") == read_file_bytes("once")
    }
  })
}
