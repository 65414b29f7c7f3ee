import system { FakeDisk }

with Fs, Disk, FileInfo, FileControl = FakeDisk.new(), Stdin = system.FakeStdin.new([])

test "each member's fingerprint has all of its pieces once, in any number of passes" {
  texts = ["a", "b"].map(name => List.filled_by(9, i => "@{name}{i}\nAC\n+\nII\n").join(""))
  inputs = [source.source_of(texts[0], 20, "a"), source.source_of(texts[1], 50, "b")]
  for i, member in count_library(inputs, 3, each(1, 3)).header.members {
    var whole = Fingerprint {}
    whole.add([fastq.parse(texts[i])])
    expect member == Member { name: copy inputs[i].name.bytes, reads: whole }
  }
}
