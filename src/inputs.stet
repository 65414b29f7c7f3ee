// Opens what a command is to read, and refuses inputs that can't be used together or with its
// output. Reads that are to be packed or counted become Sources.

import io
import tasks
import ./counts_file { Library }
import ./output { Output }
import ./overlaps { Overlap }
import ./source { Source }

// What an input is for. Reads that are only to be counted may be FASTQ or a packed file.
pub type Role = to_pack | to_count | to_unpack | saved_counts

// An input as the command line names it. Standard input, which is `-` there, has no path.
pub data Input { path: Path?, role: Role }

pub data DashTwice {}

DashTwice is Shown {
  fn text(self) -> Text { "- is named twice, so its reads would vouch for themselves" }
}

pub data NoReads { name: Text }

NoReads is Shown {
  fn text(self) -> Text { "{@name}: no reads" }
}

fn Input.name(self) -> Text { @path?.display() else "standard input" }

fn Input.stat(self) -> io.Stat? { io.stat(@path else "/dev/stdin") }

// Some shells make their pipes from sockets. A standard input that can't be seen may be either.
fn Input.is_pipe(self) -> Bool {
  stat = @stat() else return @path is none
  stat.kind is :pipe | :socket
}

pub type Opened {
  input: Input,
  is_pipe: Bool,
  file: io.File?,          // Standard input only has one if it was redirected from a file.
  source: Source? = none,  // This takes the file's place, once a pipe has been copied.
}

pub fn Input.open(self, out: Output) -> Opened {
  // A pipe hides the file that's behind it, even if the pipe has a name.
  claim if succeeds and result.is_pipe { Output.check_against_stream(out) returned _ }

  is_pipe = @is_pipe()
  file: io.File? = if @path is some(path) { io.open(path) } else { io.open_stdin() }
  if file is some(opened) { out.check_against_file(opened) }
  if file is none or is_pipe { out.check_against_stream() }
  Opened { input: self, is_pipe, file }
}

// The reader only works for as long as this is kept.
pub fn Opened.reader(self) -> io.Reader {
  if @file is some(file) { file.reader() } else { io.stdin() }
}

// Returns a source for each input of reads, in order, and the saved counts if there are any.
pub fn load(inputs: [Input], edit out: Output) -> (List<Source>, Library?) {
  if inputs.count(input => input.path is none) > 1 { fail DashTwice {} }

  // A pipe ends in the same way whether its writer finished or failed, so what came through it
  // can't be trusted to take the place of anything.
  if inputs.any(input => input.is_pipe()) { out.require_empty() }

  var opened = open_all(inputs, out)
  at = inputs.find_where(input => input.role is :saved_counts)
    else return (sources_of(edit opened), none)

  // The counts may come from the same writer as the reads, so the two are read side by side.
  counts = opened.remove(at)
  (sources, library) =
    tasks.all(() => sources_of(edit opened), () => counts_file.load(counts.reader()))

  (sources, library)
}

// Every input is opened before any is read, so that a mistake in a name is reported at once.
fn open_all(inputs: [Input], out: Output) -> List<Opened> {
  // A file of reads that's named twice would be counted twice.
  var opened = List<Opened>(), files = Seen {}
  for input in inputs {
    next = input.open(out)
    if next.file is some(file) and input.role is not :saved_counts { files.add(input, file.stat()) }
    opened.push(next)
  }

  // Two readers of one pipe would each get a part of it, even if one is `-` or wants the counts.
  var pipes = Seen {}
  for each in opened {
    if each.is_pipe and each.input.stat() is some(stat) { pipes.add(each.input, stat) }
  }

  opened
}

// Inputs that all have to be different files, whatever their names are.
type Seen { inputs: List<(Text, io.Stat)> = [] }

fn Seen.add(edit self, input: Input, stat: io.Stat) {
  for (first, earlier) in @inputs {
    if earlier.is_same_file(stat) {
      fail Overlap { first, second: input.name(), kind: :same_file }
    }
  }

  @inputs.push((input.name(), stat))
}

// One writer may be filling several pipes, and it stops when any is full. So the pipes are all
// copied at once, before the other inputs have their turns.
fn sources_of(edit opened: [Opened]) -> List<Source> {
  tasks.each(edit opened, (_, each) => if each.is_pipe { each.source = each.read_source() })

  var sources = List<Source>()
  for edit each in opened {
    next = each.source.take() else each.read_source()
    for earlier in sources {
      if next.is_copy_of(earlier) {
        fail Overlap { first: earlier.name, second: next.name, kind: :same_text }
      }
    }

    sources.push(next)
  }

  sources
}

// This uses up the file.
fn Opened.read_source(edit self) -> Source {
  file = @file.take()
  reads = if @input.role is :to_count { Source.of_fastq_or_packed(file) } else { Source.of(file) }

  // A file that's named may be meant to be empty, but an empty pipe is what a failed writer leaves.
  if (@is_pipe or @input.path is none) and reads.is_empty() { fail NoReads { name: reads.name } }
  reads
}
