// `unpack --first`.
import server/scenarios { CommandResult, check_all_or_nothing, read_file, read_file_bytes }
import server/scenarios { run_command, write_file }
import ../main { with_tool }
import ../samples
import ./helpers { empty_packed, navy_1, pinto, pinto_packed, varied, varied_packed }

const look_gene = "GTTCTGGAACGCGCTTCTATTAGGTAGTGCATCTATTTACATCTCTTAGT"
  + "GCCTAGGGAGTCCTGCATCCCGGCATTAGGCGTGCACAAATGTTTATATT"

// Five reads with every kind of layout. Lowering the scores of the three that agree saves nothing.
fn look_reads() -> List<Text> {
  scores = "IE".repeat(50)
  [
    "@pinto.1\nACGTN\n+pinto.1\n@EIE#\n",
    "@pinto.2\n{look_gene}\n+\n{scores}\n\n\n",
    "@pinto.3\r\n{look_gene}\r\n+\r\n{scores}\r\n",
    "@pinto.4\n{samples.other_strand(look_gene).utf8_lossy()}\n+\n{scores}\n",
    "@pinto.5\nacgt\n+\nIEIE",
  ]
}

fn with_packed_pinto(scene: fn([u8])) {
  with_tool(() => {
    write_file("pinto.fq", look_reads().join(""))
    expect run_command("pack pinto.fq -o pinto.scs").exit_code == 0
    scene(read_file_bytes("pinto.scs") else panic("it was just packed"))
  })
}

test "--first gives that many reads, or all if there are no more" with scenarios {
  reads = look_reads()
  with_packed_pinto(packed => {
    for count in [1, 2, 3, 4, 5, 6, 5_000_000_000] {
      expected = CommandResult { stdout: reads.first_items(count).join("") }
      expect run_command("unpack pinto.scs --first {count}") == expected
      expect run_command("unpack --first {count} -", input: packed) == expected
    }

    expect run_command("unpack pinto.scs --first {"9".repeat(40)}")
      == run_command("unpack pinto.scs")
    expect run_command("unpack pinto.scs --first +01").stdout == reads[0]

    expect run_command("unpack pinto.scs --first 3 -o look.fq") == CommandResult {}
    expect read_file("look.fq") == reads[..3].join("")
    expect run_command("pack look.fq -o look.scs").stderr.contains("reads 3, bytes 462 as FASTQ")
  })
}

test "--first takes only a whole number from 1 up, and only unpack has it" with scenarios {
  with_packed_pinto(_ => {
    for option in ["", "=", " 0", " -0", " -1", " 1.5", " 1e3", " 1,000", " 0x10", " +", " all"] {
      for output in ["", "-o look.fq "] {
        result = run_command("unpack pinto.scs {output}--first{option}")
        expect result.exit_code == 2 and result.stdout == "" and result.stderr.contains("--first")
      }
    }

    for command in ["pack in -o look.fq", "count in -o look.fq", "members in"] {
      expect run_command("{command} --first 1").exit_code == 2
    }

    expect read_file("look.fq") is none
    for help in ["--help", "unpack --help"] { expect run_command(help).stdout.contains("--first") }
  })
}

test "--first works on files that were packed in the first format" with scenarios {
  with_tool(() => {
    write_file("pinto", pinto_packed)
    write_file("varied", varied_packed)
    write_file("empty", empty_packed)
    expect run_command("unpack pinto --first 7").stdout
      == pinto.utf8_lossy().lines()[..28].join("\n") + "\n"
    expect run_command("unpack empty --first 1") == CommandResult {}
    expect run_command("unpack varied --first 9999 -o reads") == CommandResult {}
    expect read_file_bytes("reads") == varied
  })
}

test "--first refuses the files and the outputs that a whole unpack does" with scenarios {
  with_packed_pinto(packed => {
    write_file("short", packed[..packed.size - 1])
    write_file("long", concat([packed, packed]))
    write_file("out", navy_1)
    write_file("notes", "precious")
    for (arguments, exit_code) in [
      ("short -o out", 1),
      ("long -o out", 1),
      ("in -o out", 1),
      ("pinto.scs -o ./pinto.scs", 2),
      ("- -o notes", 2),
      ("missing -o out", 3),
    ] {
      refused = run_command("unpack {arguments} --first 1", input: packed)
      expect refused == run_command("unpack {arguments}", input: packed)
      expect refused.exit_code == exit_code
    }

    expect read_file("out") == navy_1 and read_file("notes") == "precious"
    expect read_file_bytes("pinto.scs") == packed
  })
}

test "whatever fails, the first reads are saved whole or not at all" with scenarios {
  with_packed_pinto(_ => {
    write_file("out", navy_1)
    check_all_or_nothing("unpack pinto.scs --first 2 -o out")
  })
}
