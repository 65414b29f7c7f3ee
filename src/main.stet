// smoother pack READS -o PACKED
// smoother unpack PACKED -o READS
// smoother count INPUT... -o COUNTS
// smoother members COUNTS
import cli
import cores
import io
import system
import tasks
import ./counts { PassCount }
import ./counts_file { Library }
import ./frames
import ./output { Output }
import ./overlaps { Overlap }
import ./packing
import ./smoothing { Limit }
import ./source { Source }
import ./support { MinCount, Rules }

// Only the output is written, and a temporary file that has no name.
claim never uses files except [files.read, io.save_or_print, source.spool]

// Nothing is written until what the output holds has been looked at.
claim before io.save_or_print(path, _) { output.prepare(path, _) returned _ }

// The output isn't touched until it has been checked against each input.
claim before io.save_or_print(path, _) {
  (every io.open(_) returned file { is_checked_against(path, file) })
    and every io.open_stdin() returned opened {
      if opened is some(file) {
        is_checked_against(path, file)
      } else {
        any Output.check_against_stream(out) returned _ { out.path == path }
      }
    }
}

spec fn is_checked_against(path: Path?, input: io.File) -> Bool {
  any Output.check_against_file(out, file) returned _ { out.path == path and file == input }
}

// Shrinks the confidence scores of DNA reads, by flattening them where other reads agree.
type Command =
  | pack(reads: cli.FileOrDash, Pack)  // smooth and compress FASTQ, which may be gzipped
  | unpack(packed: cli.FileOrDash, Unpack)  // turn a packed file, or its --first reads, into FASTQ
  | count(input: Inputs, Counting)  // count FASTQ and packed files together, and save the counts
  | members(counts: cli.FileOrDash)  // list the inputs that a counts file was made from

const default_min_count = 3

data Pack {
  out: cli.File?,          // where to save the packed file, instead of printing it
  others: List<cli.File>,  // more reads to count but not pack, as FASTQ or a packed file
  counts: cli.File?,       // judge by the counts that `count` saved, of which READS is a member
  limit: Limit = 8,        // the most that a score may be lowered by
  // the reads that it takes to support or dispute a letter (3, or as counted)
  min_count: MinCount?,
  margin: Size = 3,       // how many scores to keep on each side of a rare or conflicting letter
  passes: PassCount = 1,  // count in N passes, which is slower but takes less memory
}

data Unpack {
  out: cli.File?,     // where to save the reads, instead of printing them
  first: ReadCount?,  // give only the first N reads, but still check the whole file
}

// An Int would refuse a number that's too large for it, though that just means all of the reads.
type ReadCount { value: Size }

ReadCount is Shown {
  fn text(self) -> Text { "{@value}" }
}

ReadCount is FromText {
  misfit = "must be a whole number, 1 or more"

  fn read(text: Str) -> ReadCount? {
    value = try text.trim_prefix("+").parse_size_clamped()
    if value > 0 { ReadCount { value } } else { none }
  }
}

type Inputs = List<cli.FileOrDash> where it.size > 0

data Counting {
  out: cli.File,  // where to save the counts
  min_count: MinCount = default_min_count,  // the lowest --min-count that they can be packed with
  passes: PassCount = 1,  // count in N passes, which is slower but takes less memory
}

Command is cli.Cli

Pack is cli.Cli {
  out as "-o --out FILE",
  others as "-w --with FILE",
  limit as "-l --limit POINTS",
  counts as "--counts FILE"
}

Unpack is cli.Cli { out as "-o --out FILE", first as "--first N" }
Counting is cli.Cli { out as "-o --out FILE" }

data WithAndCounts {}

WithAndCounts is Shown {
  fn text(self) -> Text {
    "--with can't be used beside --counts, so count those reads as a member"
  }
}

data DashTwice {}

DashTwice is Shown {
  fn text(self) -> Text { "- is named twice, so its reads would vouch for themselves" }
}

data NoReads { name: Text }

NoReads is Shown {
  fn text(self) -> Text { "{@name}: no reads" }
}

fn pack(reads: Path?, options: Pack) {
  if options.counts is not none and not options.others.is_empty() { fail WithAndCounts {} }

  var out = output.prepare(options.out?.path(), :packed)
  var paths: List<Path?> = [reads]
  for other in options.others { paths.push(other.path()) }
  counts_path = options.counts?.path()
  has_pipe = paths.any(is_pipe) or (counts_path is not none and is_pipe(counts_path))
  if has_pipe { out.require_empty() }

  files = open_inputs(paths, out)
  (library, inputs) = read_inputs(paths, files, counts_path, out)
  min_count = options.min_count else library?.header.min_count else default_min_count
  rules = Rules { min_count, margin: options.margin }
  settings = packing.Settings { limit: options.limit, rules, pass_count: options.passes }
  var report = ""
  out.save(add => {
    report = match library {
      some(saved) => packing.pack_member(inputs[0], saved, settings, add).text()
      none => packing.pack(inputs, settings, add).text()
    }
  })

  io.print_error(report)
}

// The counts may come from the same writer as the reads, so the two are read side by side.
fn read_inputs(
  paths: [Path?],
  take files: List<io.File?>,
  counts_path: Path?,
  out: Output,
) -> (Library?, List<Source>) {
  if counts_path is none {
    return (none, sources_of(paths, files, first_may_be_packed: false))
  }

  file = open_input(counts_path, out) else panic("only standard input has no file")
  refuse_same_pipe([paths[0], counts_path])
  (inputs, library) = tasks.all(
    () => sources_of(paths, replace(edit files, []), first_may_be_packed: false),
    () => counts_file.load(file.reader()),
  )

  (library, inputs)
}

fn unpack(packed: Path?, options: Unpack) {
  out = output.prepare(options.out?.path(), :fastq)
  input = reader_of(open_input(packed, out))
  var reader = frames.Reader.start(:packed, input)
  out.save(add => match options.first {
    some(first) => packing.unpack_first(edit reader, first.value, add)
    none => packing.unpack(edit reader, add)
  })
}

fn count(paths: [Path?], options: Counting) {
  var out = output.prepare(options.out.path(), :counts)
  if paths.count(path => path is none) > 1 { fail DashTwice {} }

  if paths.any(is_pipe) { out.require_empty() }

  files = open_inputs(paths, out)
  inputs = sources_of(paths, files, first_may_be_packed: true)
  out.save(add => {
    counts_file.save(packing.count_library(inputs, options.min_count, options.passes), add)
  })
}

fn list_members(counts: Path?) {
  out = output.prepare(none, :listing)
  header = counts_file.load_header(reader_of(open_input(counts, out)))
  out.save(add => add(header.listing()))
}

fn reader_of(take file: io.File?) -> io.Reader {
  some(opened) = take file else return io.stdin()
  opened.into_reader()
}

// Every file is opened before any is read, so that a mistake in a name is reported at once.
fn open_inputs(paths: [Path?], out: Output) -> List<io.File?> {
  var files = List<io.File?>()
  for path in paths {
    file = open_input(path, out)
    for earlier in files {
      if earlier is some(first) and file is some(second) { refuse_same_file(first, second) }
    }

    files.push(file)
  }

  refuse_same_pipe(paths)
  files
}

// With no path, this opens standard input, and returns none if that isn't a file.
fn open_input(path: Path?, out: Output) -> io.File? {
  file: io.File? = if path is some(named) { io.open(named) } else { io.open_stdin() }
  if file is some(opened) {
    out.check_against_file(opened)
    if opened.stat().kind is :pipe { out.check_against_stream() }
  } else {
    out.check_against_stream()
  }

  file
}

// A file that's named may be meant to be empty, but an empty pipe is what a failed writer leaves.
fn source_of(take file: io.File?, is_dash: Bool, may_be_packed: Bool) -> Source {
  needs_reads = is_dash or (file is some(opened) and opened.stat().kind is :pipe)
  input = if may_be_packed { Source.of_fastq_or_packed(file) } else { Source.of(file) }
  if needs_reads and input.is_empty() { fail NoReads { name: input.name } }
  input
}

// The file is used up in making the source, which waits here if it's made ahead of its turn.
data Input { file: io.File?, is_dash: Bool, may_be_packed: Bool, source: Source? = none }

fn Input.take_source(edit self) -> Source {
  @source.take() else source_of(@file.take(), @is_dash, @may_be_packed)
}

// One writer may be filling several pipes, and it stops when any is full. So the pipes are all
// copied at once, before the other inputs have their turns.
fn sources_of(
  paths: [Path?],
  take files: List<io.File?>,
  first_may_be_packed: Bool,
) -> List<Source> {
  var inputs = List<Input>(), sources = List<Source>()
  for i, file in take files {
    inputs.push(Input {
      file,
      is_dash: paths[i] is none,
      may_be_packed: i > 0 or first_may_be_packed,
    })
  }

  tasks.each(edit inputs, (i, input) => if is_pipe(paths[i]) { input.source = input.take_source() })
  for edit input in inputs {
    next = input.take_source()
    for earlier in sources { refuse_copy(earlier, next) }
    sources.push(next)
  }

  sources
}

// Some shells make their pipes from sockets. A standard input that can't be seen may be either.
fn is_pipe(input: Path?) -> Bool {
  stat = io.stat(input else "/dev/stdin") else return input is none
  stat.kind is :pipe | :socket
}

fn refuse_same_file(first: io.File, second: io.File) {
  if first.stat().is_same_file(second.stat()) {
    fail Overlap { first: first.name, second: second.name, kind: :same_file }
  }
}

// Two readers of one pipe would each get a part of it. Standard input has no File to compare.
fn refuse_same_pipe(paths: [Path?]) {
  pipes = paths.filter(is_pipe)
  for i, second in pipes {
    for first in pipes[..i] {
      if io.is_same_file(first else "/dev/stdin", second else "/dev/stdin") {
        fail Overlap { first: name_of(first), second: name_of(second), kind: :same_file }
      }
    }
  }
}

fn name_of(input: Path?) -> Text { input?.display() else "standard input" }

fn refuse_copy(first: Source, second: Source) {
  if second.is_copy_of(first) {
    fail Overlap { first: first.name, second: second.name, kind: :same_text }
  }
}

fn run(command: Command) {
  match command {
    :pack(reads, options) => pack(reads.path(), options)
    :unpack(packed, options) => unpack(packed.path(), options)
    :count(inputs, options) => count(inputs.map(input => input.path()), options)
    :members(counts) => list_members(counts.path())
  }
}

const bad_input = 1
const bad_usage = 2
const file_failed = 3

// Prints the message on standard error, with any control characters escaped, and returns the code.
fn report_error(exit_code: u8, message: Str) -> u8 {
  io.report(exit_code, "smoother: {system.unquoted_line(message)}")
}

fn main() -> u8 {
  cores.use_huge_pages()

  // Even a message would spoil such a file, so this refusal has none.
  if output.holds_frames("/dev/stderr") { return bad_usage }

  command = cli.read<Command>("smoother", prints_help: false) catch e {
    if e.reason is not :help or not output.holds_frames("/dev/stdout") { return cli.report(e) }
    return report_error(bad_usage, output.Refusal.adds_to_frames("standard output").text())
  }

  // Each failure words its own message, so only the exit code is chosen here.
  run(command) catch failure {
    exit_code: u8 = match failure {
      source.NotFastq(_) | source.BadGzip(_) | source.BadPacked(_) | NoReads(_) => bad_input
      counts_file.BadCounts(_) | frames.Damage(_) => bad_input
      WithAndCounts(_) | DashTwice(_) | Overlap(_) => bad_usage
      packing.NotMember(_) | packing.MinCountTooLow(_) => bad_usage
      output.Refusal(_) | source.LinkedTemp(_) => bad_usage
      io.Error(e) => return report_error(file_failed, e.unquoted())
    }

    return report_error(exit_code, "{failure}")
  }

  0
}
