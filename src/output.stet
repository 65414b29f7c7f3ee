// Saves or prints what a command makes, and refuses if that would spoil a file of the user's.
//
// A command gets its Output from `prepare`, before it reads anything. As it opens its inputs, it
// has the Output check that it's none of them. Last comes `save`, which looks at it once more.

import io
import ./counts_file
import ./fastq
import ./frames
import ./links

// What a command writes, and the bytes that it always begins with.
pub table Product | command: Str | title: Str          | first_bytes: [u8] {
  packed          | "pack"       | "a packed file"     | frames.Kind.packed.signature
  fastq           | "unpack"     | "plain FASTQ"       | fastq.signature
  counts          | "count"      | "a counts file"     | frames.Kind.counts.signature
  listing         | "members"    | "a list of members" | counts_file.listing_start
}

// Unlike text, a file of frames can have nothing before it or after it.
fn Product.is_framed(self) -> Bool { self is :packed | :counts }

// This many bytes of a file say what kind it is.
const telling_size = 4096

// Whether a file that begins like this is of the same kind. A file that's replaced is lost, and
// `first_bytes` would be the wrong test for that: a SAM file begins with FASTQ's @ too. But a file
// is still of its kind if it's from another version of the program, or is damaged further on.
fn Product.can_replace(self, start: [u8]) -> Bool {
  match self {
    :packed => frames.Kind.packed.matches(start)
    :fastq => fastq.begins_as_read(start)
    :counts => frames.Kind.counts.matches(start)
    :listing => false  // It's only ever printed.
  }
}

// Why the output can't be written. A Text is the output's name.
pub type Refusal =
  | replaces_other_kind(Text, Product)
  | adds_to_frames(Text)
  | adds_frames(Text, Product)
  | linked_out_of_temp(Text)
  | packed_to_terminal
  | report_in_packed
  | errors_in_counts
  | is_input
  | may_be_input
  | not_empty

Refusal is Shown {
  fn text(self) -> Text {
    match self {
      :replaces_other_kind(name, product) =>
        "{name}: {product.command} only replaces an empty file or {product.title}"
      :adds_to_frames(name) => "{name}: nothing can be added to a packed file or a counts file"
      :adds_frames(name, product) =>
        "{name}: {product.title} can't be added to a file that has anything in it"
      :linked_out_of_temp(name) =>
        "{name}: -o can't follow a link that leads out of /tmp or $TMPDIR,"
          + " so name the real path instead"
      :packed_to_terminal => "a packed file can't be shown on a terminal, so name one with --out"
      :report_in_packed => "the report would be mixed into the packed file, so name that with --out"
      :errors_in_counts => "the counts can't be saved in the same place as error messages"
      :is_input => "the output would overwrite an input"
      :may_be_input => "the output holds another kind of data, and may be the file that's piped in"
      :not_empty => "the output exists, and with a pipe the old file has to be removed first"
    }
  }
}

pub type Output {
  pub readonly path: Path?,  // This is none for standard output.
  product: Product,
  must_be_empty: Bool = false,
}

// Makes all the checks that don't depend on the inputs.
pub fn prepare(take path: Path?, product: Product) -> Output {
  if product is :packed and path is none and Terminal.is_terminal(:output) {
    fail Refusal.packed_to_terminal
  }

  out = Output { path, product }
  out.check_kind()
  if out.path is some(named) and links.leads_out_of_temp(named) {
    fail Refusal.linked_out_of_temp(out.name())
  }

  if product.is_framed() and out.is_also_stderr() {
    fail if product is :packed { Refusal.report_in_packed } else { Refusal.errors_in_counts }
  }

  out
}

// From now on, this refuses to take the place of anything, even a file of its own kind.
pub fn Output.require_empty(edit self) {
  @must_be_empty = true
  @check_empty()
}

// Refuses if the output is this very input.
pub fn Output.check_against_file(self, input: io.File) {
  existing = io.stat(@place()) else return

  // Standard output may be the terminal or the device that's read, unless it's named by --out.
  if @path is none and existing.kind is not :file { return }
  if existing.is_same_file(input.stat()) { fail Refusal.is_input }
}

// The file behind a stream can't be seen, so this refuses if the output could be that file. It's
// taken to be another if it begins just as this run's own output will.
pub fn Output.check_against_stream(self) {
  expected = @product.first_bytes
  if has_contents(@place()) and start_of(@place(), expected.size) != expected {
    fail Refusal.may_be_input
  }
}

// A run can take hours, in which another may have written the same file. So this looks at it again
// at the last moment: before the first byte is added to it, or before it's replaced.
pub fn Output.save<E>(
  self,
  fill: fn(fn([u8]) fails io.Error | Refusal) fails io.Error | Refusal | E,
) {
  is_direct = @is_written_directly()
  var has_begun = false
  io.save_or_print(@path, add => {
    fill(bytes => {
      if is_direct and not has_begun { @check_kind() }
      has_begun = true
      add(bytes)
    })

    if not is_direct {
      @check_kind()
      @check_empty()
    }
  })
}

// Refuses if the output holds a kind of file that the product can't replace, as after the slip
// `unpack -o *.scs`. A file that the shell opened is added to instead, which only suits text.
fn Output.check_kind(self) {
  if not has_contents(@place()) { return }
  if @is_written_directly() {
    if @product.is_framed() { fail Refusal.adds_frames(@name(), @product) }
    if holds_frames(@place()) { fail Refusal.adds_to_frames(@name()) }
  } else if not @product.can_replace(start_of(@place(), telling_size)) {
    fail Refusal.replaces_other_kind(@name(), @product)
  }
}

fn Output.check_empty(self) {
  if @must_be_empty and has_contents(@place()) { fail Refusal.not_empty }
}

// Where to look at what the output holds.
fn Output.place(self) -> Path { @path else "/dev/stdout" }

fn Output.name(self) -> Text { @path?.display() else "standard output" }

// Whether the output is a stream that the shell opened, which fills up as the run goes on.
fn Output.is_written_directly(self) -> Bool { links.is_descriptor(@path else return true) }

// nohup and `2>&1` send standard error wherever standard output goes. Only /dev/null can take both.
fn Output.is_also_stderr(self) -> Bool {
  written = io.stat(@place()) else return false
  errors = io.stat("/dev/stderr") else return false
  written.is_same_file(errors) and written.kind is not :char_device
}

// Whether it's a packed or counts file. A job may not be able to read its own log, so a file that
// can't be read is taken for text.
pub fn holds_frames(path: Path) -> Bool {
  {
    has_contents(path)
      and frames.Kind.all.any(kind => kind.matches(start_of(path, frames.signature_size)))
  } catch io.Error(_) {
    false
  }
}

fn has_contents(path: Path) -> Bool {
  io.stat(path) is some(stat) and stat.kind is :file and stat.size > 0
}

fn start_of(path: Path, size: Size) -> List<u8> {
  var existing = io.reader(path)
  _ = existing.fill(size)
  existing.buffered().first_items(size)
}
