// Which scores `pack` lowers and which it keeps, and what it reports.
import random
import server/scenarios { read_file_bytes, run_command, write_file }
import ../main { with_tool }
import ../samples { PlainCounts, ballast, copies_of, scored_fastq }
import ../support { Rules }
import ./helpers { binned, gene, round_trip, unbinned, wavering }

// These differ at 65, which is too far from their ends for anything else to be hidden.
const long_gene = gene + "TTGACCGATACGGCTAAGTCCATTGCAGGATCTACGTTAGC"
const long_variant = long_gene[..65] + "A" + long_gene[66..]
const long_wavering = wavering + wavering[49..]

test "scores are flattened where reads agree, and not otherwise" with scenarios {
  with_tool(() => {
    expect round_trip("in") == copies_of(gene, "A".repeat(90), 3)
    expect round_trip("in --limit 4") == copies_of(gene, "E".repeat(89) + "A", 3)
    expect round_trip("in --limit 0") == copies_of(gene, wavering, 3)
    expect round_trip("in --min-count 4") == copies_of(gene, wavering, 3)
  })
}

test "scores are kept around a letter where varieties differ" with scenarios {
  with_tool(() => {
    write_file(
      "two",
      copies_of(long_gene, long_wavering, 3) + copies_of(long_variant, long_wavering, 3),
    )

    // The levels are A and F, and both runs have an E, which F is too high for.
    kept = "A".repeat(63) + long_wavering[63..68] + "A".repeat(63)
    expect round_trip("two --margin 2")
      == copies_of(long_gene, kept, 3) + copies_of(long_variant, kept, 3)
  })
}

test "reads in other files support and dispute letters, and aren't packed" with scenarios {
  with_tool(() => {
    write_file("one", copies_of(long_gene, long_wavering, 1))
    write_file("same", copies_of(long_gene, long_wavering, 3).replace("@bean", "@pea"))
    expect round_trip("one") == copies_of(long_gene, long_wavering, 1)
    expect round_trip("one --with same") == copies_of(long_gene, "A".repeat(131), 1)

    write_file("other", copies_of(long_variant, "#".repeat(131), 3))
    kept = "A".repeat(65) + long_wavering[65..66] + "A".repeat(65)
    expect round_trip("one --with same --with other --margin 0") == copies_of(long_gene, kept, 1)
  })
}

test "whatever limit is chosen, no score drops by more" with scenarios {
  limit = each(0, 1, 2, 9, 30, 60, 92, 93)
  scores = List.filled_by(90, i => "{Char('!' + u8(i * 31 % 94))}").join("")
  with_tool(() => {
    write_file("wide", copies_of(gene, scores, 3) + ballast("ballast"))
    expect run_command("pack wide -o out --limit {limit}").stderr.contains("\nlimit {limit}, ")
    after = run_command("unpack out").stdout.lines()[3]
    drops = List.filled_by(90, at => Int(scores[at]) - after[at])
    expect drops.all(drop => 0 <= drop <= limit) and (drops.sum() > 0) == (limit > 0)
  })
}

test "the spec's promises hold for generated reads" (seed: Int) with scenarios {
  reads = samples.mixed_reads(seed, 30)
  var rng = random.new(seed)
  text = scored_fastq(edit rng, "r", reads) + ballast("ballast")
  limit = rng.between(0, 20)
  plain = PlainCounts.of(reads)
  with_tool(() => {
    write_file("reads", text)
    unpacked = round_trip("reads --limit {limit}")
    (before, after) = (text.lines(), unpacked.lines())
    expect unpacked.size == text.size and (unpacked != text) == (limit > 0)
    for i, letters in reads {
      expect after[4 * i..4 * i + 3] == before[4 * i..4 * i + 3]
      for at, judged in support.plain_support(letters, plain, Rules { min_count: 3, margin: 3 }) {
        drop = Int(before[4 * i + 3][at]) - after[4 * i + 3][at]
        expect 0 <= drop <= if judged is :low | :medium | :high { limit } else { 0 }
      }
    }
  })
}

test "binned scores aren't lowered to a stray one, since that saves nothing" with scenarios {
  with_tool(() => {
    write_file("pinto.fq", binned)
    report = run_command("pack pinto.fq -o pinto.scs").stderr
    expect run_command("unpack pinto.scs").stdout.bytes == binned
    expect report.contains(" scores, since lowering them would save under 1%\nlimit 8, ")
    expect report.ends_with("\nreads 13, bytes 3,055 as FASTQ and 723 packed\n")

    write_file("navy.fq", unbinned)
    smoothed = run_command("pack navy.fq -o navy.scs").stderr
    expect smoothed.ends_with("\nreads 12, bytes 3,027 as FASTQ and 690 packed\n")
    expect not smoothed.contains("kept")
  })
}

test "the number of passes doesn't change the packed file" with scenarios {
  with_tool(() => {
    write_file("other", copies_of(gene[..25] + "T" + gene[26..], wavering, 3))
    expect run_command("pack in --with other -o once").exit_code == 0
    expect run_command("pack in --with other -o often --passes 5").exit_code == 0
    expect read_file_bytes("often") == read_file_bytes("once")
    expect run_command("unpack once").stdout != copies_of(gene, wavering, 3)
  })
}

test "pack reports the changes on standard error" with scenarios {
  with_tool(() => {
    result = run_command("pack in -o packed --limit 4")
    packed = read_file_bytes("packed") else panic("it was just packed")
    expect result.stdout == ""
    expect result.stderr.contains("\n3-7 reads       270  100.0%      246       2.62         4\n")
    expect result.stderr.ends_with("\nreads 3, bytes 576 as FASTQ and {packed.size} packed\n")
  })
}
