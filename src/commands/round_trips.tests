// Everything but the scores comes back, however the input is stored, and bad input is refused.
import server/scenarios { CommandResult, read_file, read_file_bytes, run_command, write_file }
import ../main { with_tool }
import ../samples { copies_of }
import ../source
import ./helpers { empty_packed, failure, gene, navy_1, packed_copy, pinto, pinto_packed }
import ./helpers { round_trip, varied, varied_packed, wavering }

test "an empty file and unusual layouts come back as they were" with scenarios {
  text = each("", "@\n\n+\n", "@a\r\nACGN\r\n+a\r\n!~5I\r\n\r\n@b\nac\n+b\n@+\n@c\nT\n+\n#")
  with_tool(() => {
    write_file("odd", text)
    expect round_trip("odd") == text
  })
}

test "with a limit of 0, every kind of read comes back byte for byte" with scenarios {
  with_tool(() => {
    write_file("varied", varied)
    expect run_command("pack varied --limit 0 -o packed").exit_code == 0
    expect run_command("unpack packed -o reads") == CommandResult {}
    expect read_file_bytes("reads") == varied
  })
}

test "standard input and gzipped files are packed like plain ones" with scenarios {
  text = copies_of(gene, wavering, 3)
  zipped = source.gzipped(text[..100]) + source.gzipped(text[100..])
  with_tool(() => {
    expected = round_trip("in")
    write_file("in.gz", zipped)
    expect round_trip("in.gz") == expected

    for i, input in [text.bytes, zipped[..]] {
      expect run_command("pack - -o piped{i}", input: input).exit_code == 0
      piped = read_file_bytes("piped{i}") else panic("it was just packed")
      expect run_command("unpack -", input: piped) == CommandResult { stdout: expected }
    }

    write_file("short.gz", zipped[..zipped.size - 1])
    expect run_command("pack short.gz -o out")
      == failure(1, "short.gz: the gzip data is damaged or cut short")

    var flipped = copy zipped
    flipped[zipped.size - 8] ^= 1  // This is in the checksum.
    write_file("flipped.gz", flipped)
    expect run_command("pack flipped.gz -o out")
      == failure(1, "flipped.gz: the gzip data is damaged or cut short")
  })
}

// People delete what they've packed, so these files must stay readable. Don't make them again.
test "files that were packed in the first format still unpack" with scenarios {
  (packed, text) = each((pinto_packed, pinto), (varied_packed, varied), (empty_packed, "".bytes))
  with_tool(() => {
    write_file("old", packed)
    expect run_command("unpack old -o reads") == CommandResult {}
    expect read_file_bytes("reads") == text
  })
}

test "bad input is refused, and leaves the output alone" with scenarios {
  with_tool(() => {
    write_file("old.scs", pinto_packed)
    write_file("out", navy_1)
    write_file("bad", "@a\nACGT\n+\nIII\n")
    expect run_command("pack bad -o old.scs")
      == failure(1, "bad:4: expected one score for each letter")
    expect run_command("unpack in -o out") == failure(1, "this isn't a packed file")
    expect run_command("pack x -o old.scs") == failure(3, "x: no such file or folder")

    _ = round_trip("in")
    packed = read_file_bytes("packed") else panic("it was just packed")
    write_file("short", packed[..packed.size - 1])
    expect run_command("unpack short -o out") == failure(1, "the packed file is cut short")
    expect read_file("out") == navy_1 and read_file_bytes("old.scs") == pinto_packed
  })
}

test "the reads to be packed can't be packed already" with scenarios {
  with_tool(() => {
    _ = packed_copy("in")
    expect run_command("pack in.scs")
      == failure(1, "in.scs:1: expected a read's name, beginning with @")
  })
}

test "an empty pipe doesn't pass for reads" with scenarios {
  with_tool(() => {
    expect run_command("pack - -o new.scs") == failure(1, "standard input: no reads")
    expect read_file("new.scs") is none
  })
}
