// Notices when two inputs share reads, which would be counted twice and so vouch for themselves.
//
// Remembering every read would take too much memory, so each input's first counted read stands for
// it. If another input has all of its reads, it has that one. If it has no counted read, it adds
// nothing to the counts.

import ./contexts
import ./fastq { Reads }
import ./source { Source }

pub table Kind | message: Str {
  same_file    | "a file is named twice, so its reads would vouch for themselves"
  same_text    | "two inputs are the same, so their reads would vouch for themselves"
  shared_reads | "two inputs share reads, which would vouch for themselves"
}

// The inputs' names are in the order that they were given.
pub data Overlap { first: Text, second: Text, kind: Kind }

Overlap is Shown {
  fn text(self) -> Text { "{@first} and {@second}: {@kind.message}" }
}

// The inputs are numbered in the order that they're added.
pub type FirstReads {
  input_names: List<Text> = [],
  by_name: Map<List<u8>, List<FirstRead>> = Map(),
}

data FirstRead { input: Size, letters: List<u8> }

// The search of an input fails with this, so that the rest of it isn't read.
data Found { name: List<u8>, letters: List<u8> }

pub fn FirstReads.new() -> FirstReads { FirstReads {} }

pub fn FirstReads.add(edit self, input: Source) {
  if first_counted_read(input) is some(found) {
    first = FirstRead { input: @input_names.size, letters: found.letters }
    @by_name.get_or_insert(found.name, []).push(first)
  }

  @input_names.push(input.name)
}

// It's nearly always in the first piece, so only one is read at a time.
fn first_counted_read(input: Source) -> Found? {
  input.each_batch_to_count(1, batch => {
    batch[0].parse().each_read((name, letters) => {
      if contexts.is_counted(letters) { fail Found { name, letters } }
    })
  }) catch Found(found) {
    return found
  }

  none
}

// Fails if these reads, which are from the input with this number, have another's first read.
pub fn FirstReads.refuse_shared(self, input: Size, reads: Reads) fails Overlap {
  if @by_name.is_empty() { return }
  reads.each_read((name, letters) => {
    firsts = @by_name.get(name) else return
    for first in firsts {
      // The counts ignore case, so a copy in lower case would vouch for the read too.
      if first.input != input and first.letters.equals_no_case_ascii(letters) {
        fail Overlap {
          first: @input_names[min(first.input, input)],
          second: @input_names[max(first.input, input)],
          kind: :shared_reads,
        }
      }
    }
  })
}
