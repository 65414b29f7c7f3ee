// Looks at what a command's output already holds, so that no file of the user's is spoiled.

import io
import ./fastq
import ./frames
import ./links

// What a command writes.
pub table Product | command: Str | title: Str {
  packed          | "pack"       | "a packed file"
  text            | "unpack"     | "plain FASTQ"
  counts          | "count"      | "a counts file"
}

pub data NotReplaceable { name: Text, product: Product }
pub data LinkedOutput { name: Text }

// This many bytes of a file say what kind it is.
const telling_size = 4096

// A file that's damaged further on is still of its kind.
fn Product.can_replace(self, start: [u8]) -> Bool {
  match self {
    :packed => frames.Kind.packed.matches(start)
    :text => fastq.begins_as_read(start)
    :counts => frames.Kind.counts.matches(start)
  }
}

// Every command does this before it reads anything.
pub fn check(out: Path?, product: Product) {
  refuse_to_spoil(out, product)
  if out is some(path) and links.leads_out_of_temp(path) {
    fail LinkedOutput { name: path.display() }
  }
}

// `unpack -o *.scs` would make a packed file the output. One that the shell opened isn't replaced
// but added to, which would ruin even a counts file.
pub fn refuse_to_spoil(out: Path?, product: Product) {
  path = out else "/dev/stdout"
  if not has_contents(path) { return }
  is_safe = if is_written_directly(out) {
    product is not :counts
  } else {
    product.can_replace(start_of(path, telling_size))
  }

  if not is_safe { fail NotReplaceable { name: path.display(), product } }
}

// Whether the output is a stream that the shell opened, which fills up as the run goes on.
pub fn is_written_directly(out: Path?) -> Bool {
  name = out?.display() else return true
  name == "/dev/stdout" or name.starts_with("/dev/fd/")
}

pub fn has_contents(path: Path) -> Bool {
  io.stat(path) is some(stat) and stat.kind is :file and stat.size > 0
}

pub fn start_of(path: Path, size: Size) -> List<u8> {
  var existing = io.reader(path)
  _ = existing.fill(size)
  existing.buffered().first_items(size)
}
