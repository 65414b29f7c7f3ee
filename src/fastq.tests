test "reads are split into columns" {
  reads = parse("@a 1\nGATT\n+\nII#5\n@b\nNc\n+\n@+\n")
  expect reads.names == "a 1\nb\n".bytes
  expect reads.lengths == [4, 2]
  expect reads.letters == "GATTNc".bytes
  expect reads.scores == "II#5@+".bytes
}

// The scores and the names look like the other kinds of line.
table Content | name: Str | letters: Str | scores: Str {
  ordinary    | "r 1"     | "ACGT"       | "IIII"
  empty       | ""        | ""           | ""
  at_sign     | "@"       | "N.a"        | "@+@"
  plus_sign   | "+é"      | "TT"         | "+@"
}

type Comment = bare | name_again | other_text
data Sample { content: Content, comment: Comment, has_returns: Bool, has_blank_line: Bool }

fn Sample.text(self) -> Text {
  end = if @has_returns { "\r\n" } else { "\n" }
  comment = match @comment {
    :bare => ""
    :name_again => @content.name
    :other_text => "note"
  }

  lines = "@{@content.name}{end}{@content.letters}{end}+{comment}{end}{@content.scores}{end}"
  if @has_blank_line { lines + end } else { lines }
}

test "writing gives back the bytes that were read" (samples: List<Sample>, is_ended: Bool) {
  whole = samples.map(sample => sample.text()).join("")
  text = if is_ended { whole[..] } else { whole.trim_suffix("\n") }
  reads = parse(text)
  expect reads.lengths == samples.map(sample => sample.content.letters.size)
  expect reads.text() == text.bytes
}

test "text is only divided where a read begins" (samples: List<Sample>, cut: u8) {
  texts = samples.map(sample => sample.text())
  text = texts.join("")
  starts = List.filled_by(texts.size, i => texts[..i].sum(each => each.size))
  if find_last_read(text.bytes.first_items(cut)) is some(at) { expect at > 0 and starts.has(at) }
  if samples.size > 1 { expect find_last_read(text) == starts.last() }
}

test "the first reads have their blank lines, and no more" (samples: List<Sample>, is_ended: Bool) {
  texts = samples.map(sample => sample.text())
  whole = texts.join("")
  text = if is_ended { whole[..] } else { whole.trim_suffix("\n") }
  for count in 0..samples.size {
    expect first_reads(text, count) == texts[..count].join("").bytes
  }

  for extra in 0..2 { expect first_reads(text, samples.size + extra) == text.bytes }
}

fn refusal(text: Str) -> (Int, Problem)? {
  _ = parse(text) catch e { return (e.line, e.problem) }
  none
}

test refusal {
  ""                            => none
  ">a\nACGT\n"                  => (1, :no_name)
  "\n@a\nA\n+\nI\n"             => (1, :no_name)
  "@a\nA\n+\nI\n\nb\n"          => (6, :no_name)
  "@a\nA C\n+\nIII\n"           => (2, :bad_letter)
  "@a\nAC\nGT\n+\nIIII\n"       => (3, :no_plus)
  "@a\nACG\n+\nI I\n"           => (4, :bad_score)
  "@a\nACG\n+\nII\n"            => (4, :wrong_length)
  "@a\nA\n+\nI\n@b\nA\n+\nII\n" => (8, :wrong_length)
  "@a"                          => (1, :cut_short)
  "@a\nAC"                      => (2, :cut_short)
  "@a\nAC\n"                    => (3, :cut_short)
  "@a\nAC\n+\nI"                => (4, :cut_short)
}

test "just these bytes are letters, and just these are scores" {
  letters = "*-.ABCDEFGHIJKLMNOPQRSTUVWXYZabcdefghijklmnopqrstuvwxyz"
  for byte in 0..256 {
    expect is_accepted(concat(["@a\n", [u8(byte)], "\n+\nI\n"])) == letters.bytes.has(u8(byte))
    expect is_accepted(concat(["@a\nA\n+\n", [u8(byte)], "\n"])) == (33 <= byte <= 126)
  }
}

fn is_accepted(text: [u8]) -> Bool {
  _ = parse(text) catch _ { return false }
  true
}

test "columns that disagree are refused" {
  reads = parse("@a\nAC\n+\nII\n")
  expect Reads { ..reads, lengths: [3] }.text() fails Inconsistent {}
  expect Reads { ..reads, lengths: [1] }.text() fails Inconsistent {}
  expect Reads { ..reads, names: [] }.text() fails Inconsistent {}
  expect Reads { ..reads, layouts: [3] }.text() fails Inconsistent {}
}
