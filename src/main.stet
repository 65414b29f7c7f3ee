// smoother pack READS -o PACKED
// smoother unpack PACKED -o READS
// smoother count INPUT... -o COUNTS
// smoother members COUNTS
import cli
import cores
import io
import system
import ./counting
import ./counts { PassCount }
import ./counts_file
import ./frames
import ./inputs { Input }
import ./output { Output }
import ./overlaps { Overlap }
import ./packing
import ./smoothing { Limit }
import ./source
import ./support { MinCount, Rules }
import ./unpacking

// Only the output is written, and a temporary file that has no name.
claim never uses files except [files.read, io.save_or_print, source.spool]

// Nothing is written until what the output holds has been looked at.
claim before io.save_or_print(path, _) { output.prepare(path, _) returned _ }

// The output isn't touched until it has been checked against each input.
claim before io.save_or_print(path, _) {
  (every io.open(_) returned file { is_checked_against(path, file) })
    and every io.open_stdin() returned opened {
      if opened is some(file) {
        is_checked_against(path, file)
      } else {
        any Output.check_against_stream(out) returned _ { out.path == path }
      }
    }
}

spec fn is_checked_against(path: Path?, input: io.File) -> Bool {
  any Output.check_against_file(out, file) returned _ { out.path == path and file == input }
}

// Shrinks the confidence scores of DNA reads, by flattening them where other reads agree.
type Command =
  | pack(reads: cli.FileOrDash, Pack)  // smooth and compress FASTQ, which may be gzipped
  | unpack(packed: cli.FileOrDash, Unpack)  // turn a packed file, or its --first reads, into FASTQ
  | count(input: Files, Counting)  // count FASTQ and packed files together, and save the counts
  | members(counts: cli.FileOrDash)  // list the inputs that a counts file was made from

const default_min_count = 3

data Pack {
  out: cli.File?,          // where to save the packed file, instead of printing it
  others: List<cli.File>,  // more reads to count but not pack, as FASTQ or a packed file
  counts: cli.File?,       // judge by the counts that `count` saved, of which READS is a member
  limit: Limit = 8,        // the most that a score may be lowered by
  // the reads that it takes to support or dispute a letter (3, or as counted)
  min_count: MinCount?,
  margin: Size = 3,       // how many scores to keep on each side of a rare or conflicting letter
  passes: PassCount = 1,  // count in N passes, which is slower but takes less memory
}

data Unpack {
  out: cli.File?,     // where to save the reads, instead of printing them
  first: ReadCount?,  // give only the first N reads, but still check the whole file
}

// An Int would refuse a number that's too large for it, though that just means all of the reads.
type ReadCount { value: Size }

ReadCount is Shown {
  fn text(self) -> Text { "{@value}" }
}

ReadCount is FromText {
  misfit = "must be a whole number, 1 or more"

  fn read(text: Str) -> ReadCount? {
    value = try text.trim_prefix("+").parse_size_clamped()
    if value > 0 { ReadCount { value } } else { none }
  }
}

type Files = List<cli.FileOrDash> where it.size > 0

data Counting {
  out: cli.File,  // where to save the counts
  min_count: MinCount = default_min_count,  // the lowest --min-count that they can be packed with
  passes: PassCount = 1,  // count in N passes, which is slower but takes less memory
}

Command is cli.Cli

Pack is cli.Cli {
  out as "-o --out FILE",
  others as "-w --with FILE",
  limit as "-l --limit POINTS",
  counts as "--counts FILE"
}

Unpack is cli.Cli { out as "-o --out FILE", first as "--first N" }
Counting is cli.Cli { out as "-o --out FILE" }

data WithAndCounts {}

WithAndCounts is Shown {
  fn text(self) -> Text {
    "--with can't be used beside --counts, so count those reads as a member"
  }
}

fn pack(reads: Path?, options: Pack) {
  if options.counts is not none and not options.others.is_empty() { fail WithAndCounts {} }

  var named: List<Input> = [Input { path: reads, role: :to_pack }]
  for other in options.others { named.push(Input { path: other.path(), role: :to_count }) }
  if options.counts is some(counts) {
    named.push(Input { path: counts.path(), role: :saved_counts })
  }

  var out = output.prepare(options.out?.path(), :packed)
  (sources, library) = inputs.load(named, edit out)
  min_count = options.min_count else library?.header.min_count else default_min_count
  rules = Rules { min_count, margin: options.margin }
  settings = packing.Settings { limit: options.limit, rules, pass_count: options.passes }
  var report = ""
  out.save(add => {
    report = match library {
      some(saved) => packing.pack_member(sources[0], saved, settings, add).text()
      none => packing.pack(sources, settings, add).text()
    }
  })

  io.print_error(report)
}

fn unpack(packed: Path?, options: Unpack) {
  out = output.prepare(options.out?.path(), :fastq)
  input = Input { path: packed, role: :to_unpack }.open(out)
  var reader = frames.Reader.start(:packed, input.reader())
  out.save(add => match options.first {
    some(first) => unpacking.unpack_first(edit reader, first.value, add)
    none => unpacking.unpack(edit reader, add)
  })
}

fn count(files: [cli.FileOrDash], options: Counting) {
  var out = output.prepare(options.out.path(), :counts)
  (sources, _) =
    inputs.load(files.map(file => Input { path: file.path(), role: :to_count }), edit out)
  out.save(add => {
    counts_file.save(counting.count_library(sources, options.min_count, options.passes), add)
  })
}

fn list_members(counts: Path?) {
  out = output.prepare(none, :listing)
  input = Input { path: counts, role: :saved_counts }.open(out)
  header = counts_file.load_header(input.reader())
  out.save(add => add(header.listing()))
}

fn run(command: Command) {
  match command {
    :pack(reads, options) => pack(reads.path(), options)
    :unpack(packed, options) => unpack(packed.path(), options)
    :count(files, options) => count(files, options)
    :members(counts) => list_members(counts.path())
  }
}

const bad_input = 1
const bad_usage = 2
const file_failed = 3

// Prints the message on standard error, with any control characters escaped, and returns the code.
fn report_error(exit_code: u8, message: Str) -> u8 {
  io.report(exit_code, "smoother: {system.unquoted_line(message)}")
}

fn main() -> u8 {
  cores.use_huge_pages()

  // Even a message would spoil such a file, so this refusal has none.
  if output.holds_frames("/dev/stderr") { return bad_usage }

  command = cli.read<Command>("smoother", prints_help: false) catch e {
    if e.reason is not :help or not output.holds_frames("/dev/stdout") { return cli.report(e) }
    return report_error(bad_usage, output.Refusal.adds_to_frames("standard output").text())
  }

  // Each failure words its own message, so only the exit code is chosen here.
  run(command) catch failure {
    exit_code: u8 = match failure {
      source.NotFastq(_) | source.BadGzip(_) | source.BadPacked(_) | inputs.NoReads(_) => bad_input
      counts_file.BadCounts(_) | frames.Damage(_) => bad_input
      WithAndCounts(_) | inputs.DashTwice(_) | Overlap(_) => bad_usage
      packing.NotMember(_) | packing.MinCountTooLow(_) => bad_usage
      output.Refusal(_) | source.LinkedTemp(_) => bad_usage
      io.Error(e) => return report_error(file_failed, e.unquoted())
    }

    return report_error(exit_code, "{failure}")
  }

  0
}
