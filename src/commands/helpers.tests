// What the tests of whole commands share: sample files, common steps and common refusals.
import random
import server/scenarios { CommandResult, read_file_bytes, run_command }
import ../samples { fastq_read }

pub const gene =
  "AGCGGAATCATCTCGAGTGGGATGCATCGTGTCTCTTAAGATTACAGGCTTAACCGTAGCTAGGATCCATGCAAGTCGATTGCCTAGAAC"

pub const wavering =
  "IGHFIIGHEIHGFIIHGIEFHIGIIHFGIHIEGHIFIHGIGHFIIGHEIHGFIIHGIEFHIGIIHFGIHIEGHIFIHGIIFHGEIHIGFA"

pub const pinto_1 = fastq_read("pinto.1", "GGTTGTACTGTACAGGAACTTATAGAATAA")
pub const pinto_2 = fastq_read("pinto.2", "TTCTGGATGTTCCAAACGAGCCTCCCGATA")
pub const navy_1 = fastq_read("navy.1", "GTATCGAAATATTTCCGTAGTTATACGTCT")
pub const navy_2 = fastq_read("navy.2", "GCCAAAGTAATGCAGTCCATACTAGTGTAC")

pub const pinto: [u8] = embed "../../samples/pinto.fastq"
pub const navy: [u8] = embed "../../samples/navy.fastq"
pub const pinto_packed: [u8] = embed "../../samples/format-1/pinto.scs"
pub const varied: [u8] = embed "../../samples/format-1/varied.fastq"
pub const varied_packed: [u8] = embed "../../samples/format-1/varied.scs"
pub const empty_packed: [u8] = embed "../../samples/format-1/empty.scs"
pub const beans_counts: [u8] = embed "../../samples/counts-1/beans.counts"
pub const binned: [u8] = embed "../../samples/savings/pinto.fastq"
pub const unbinned: [u8] = embed "../../samples/savings/navy.fastq"

// Returns what comes back after packing with these arguments.
pub fn round_trip(arguments: Str) -> Text {
  expect run_command("pack {arguments} -o packed").exit_code == 0
  unpacked = run_command("unpack packed")
  expect unpacked.exit_code == 0 and unpacked.stderr == ""
  unpacked.stdout
}

// Packs a file in a way that may change its scores, and returns what's saved as NAME.scs.
pub fn packed_copy(name: Str) -> List<u8> {
  expect run_command("pack {name} --min-count 2 -o {name}.scs").exit_code == 0
  read_file_bytes("{name}.scs") else panic("it was just packed")
}

pub fn saved_counts(arguments: Str) -> List<u8> {
  expect run_command("count {arguments} -o beans") == CommandResult {}
  read_file_bytes("beans") else panic("it was just saved")
}

pub fn failure(exit_code: Int, message: Str) -> CommandResult {
  CommandResult { exit_code, stderr: "smoother: {message}\n" }
}

pub fn not_replaceable(name: Str, command: Str) -> CommandResult {
  kind = match command {
    "pack" => "a packed file"
    "unpack" => "plain FASTQ"
    else => "a counts file"
  }

  failure(2, "{name}: {command} only replaces an empty file or {kind}")
}

pub fn shared_reads(first: Str, second: Str) -> CommandResult {
  failure(2, "{first} and {second}: two inputs share reads, which would vouch for themselves")
}

pub data Sample { name: Text, letters: Text }

// There are so few names and letters that inputs often have one or both in common.
pub fn random_samples(edit rng: random.Rng) -> List<Sample> {
  names = ["", "r", "R", "r 1", "r 2"]
  stretches = [
    "",
    gene[..21],
    gene[..22],
    gene[..23],
    gene[..22].lower_ascii(),
    "N" + gene[..22] + "N",
    gene[..21] + "N" + gene[..21],
    gene[..22] + "N",
    gene[..89] + "T",
    gene,
  ].map(letters => "{letters}")

  List.filled_by(rng.below(6), _ => Sample {
    name: names[rng.below(names.size)],
    letters: stretches[rng.below(stretches.size)],
  })
}

// Each read gets its own scores, line endings and text after the +.
pub fn random_fastq(edit rng: random.Rng, reads: [Sample]) -> Text {
  var text = ""
  for sample in reads {
    end = ["\n", "\r\n"][rng.below(2)]
    comment = ["", sample.name[..], "note"][rng.below(3)]
    scores = wavering[rng.below(wavering.size - sample.letters.size + 1)..][..sample.letters.size]
    text.add("@{sample.name}{end}{sample.letters}{end}+{comment}{end}{scores}{end}")
    if rng.chance(0.2) { text.add(end) }
  }

  text
}
