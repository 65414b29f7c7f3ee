// Looks at what a command's output already holds, so that no file of the user's is spoiled.

import io
import ./fastq
import ./frames
import ./links

// What a command writes.
pub table Product | command: Str | title: Str {
  packed          | "pack"       | "a packed file"
  text            | "unpack"     | "plain FASTQ"
  counts          | "count"      | "a counts file"
}

// How writing would spoil the file that has this name.
pub type Spoiling = replaces(Text, Product) | adds_text(Text) | adds_frames(Text, Product)

pub fn Spoiling.message(self) -> Text {
  match self {
    :replaces(name, product) =>
      "{name}: {product.command} only replaces an empty file or {product.title}"
    :adds_text(name) => "{name}: nothing can be added to a packed file or a counts file"
    :adds_frames(name, product) =>
      "{name}: {product.title} can't be added to a file that has anything in it"
  }
}

pub data LinkedOutput { name: Text }

// This many bytes of a file say what kind it is.
const telling_size = 4096

// A file that's damaged further on is still of its kind.
fn Product.can_replace(self, start: [u8]) -> Bool {
  match self {
    :packed => frames.Kind.packed.matches(start)
    :text => fastq.begins_as_read(start)
    :counts => frames.Kind.counts.matches(start)
  }
}

// Every command does this before it reads anything.
pub fn check(out: Path?, product: Product) {
  refuse_to_spoil(out, product)
  if out is some(path) and links.leads_out_of_temp(path) {
    fail LinkedOutput { name: path.display() }
  }
}

// `unpack -o *.scs` would make a packed file the output. One that the shell opened isn't replaced
// but added to, and a packed or counts file can have nothing before it or after it.
pub fn refuse_to_spoil(out: Path?, product: Product) {
  path = out else "/dev/stdout"
  if not has_contents(path) { return }
  name = out?.display() else "standard output"
  if is_written_directly(out) {
    if product is not :text { fail Spoiling.adds_frames(name, product) }
    if is_framed(path) { fail Spoiling.adds_text(name) }
  } else if not product.can_replace(start_of(path, telling_size)) {
    fail Spoiling.replaces(name, product)
  }
}

// Whether the output is a stream that the shell opened, which fills up as the run goes on.
pub fn is_written_directly(out: Path?) -> Bool { links.is_descriptor(out else return true) }

// Whether it's a packed or counts file. A job may not be able to read its own log, so a file that
// can't be read is taken for text.
pub fn is_framed(path: Path) -> Bool {
  {
    has_contents(path)
      and frames.Kind.all.any(kind => kind.matches(start_of(path, frames.signature_size)))
  } catch io.Error(_) {
    false
  }
}

pub fn has_contents(path: Path) -> Bool {
  io.stat(path) is some(stat) and stat.kind is :file and stat.size > 0
}

pub fn start_of(path: Path, size: Size) -> List<u8> {
  var existing = io.reader(path)
  _ = existing.fill(size)
  existing.buffered().first_items(size)
}
