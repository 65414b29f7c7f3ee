// What the columns hold for a form's entries. The proofs of `parse` and `Reads.text` meet here.

part of fastq

import leb128

spec fn names_of(entries: [Entry]) -> [u8] { entries.flat_map(entry => entry.name + ['\n']) }
spec fn letters_of(entries: [Entry]) -> [u8] { entries.flat_map(entry => entry.letters) }
spec fn layouts_of(entries: [Entry]) -> [u8] { entries.flat_map(layout_bytes) }

spec fn layout_bytes(entry: Entry) -> List<u8> {
  match entry.layout {
    :as_before => [0]
    :repeats_name => [1]
    :other => [2] + prefixed(entry.middle) + prefixed(entry.end)
  }
}

spec fn prefixed(bytes: [u8]) -> List<u8> { leb128.encoding(bytes.size) + bytes }

// Whether the entry is a read, whose layout gives its spacing when it comes after these.
spec fn can_follow(entry: Entry, earlier: [Entry]) -> Bool {
  is_four_lines(entry.name, entry.letters, entry.middle, entry.end) and match entry.layout {
    :as_before => entry.middle == last_middle(earlier) and entry.end == last_end(earlier)
    :repeats_name => entry.middle == ['\n', '+'] + entry.name + ['\n'] and entry.end == ['\n']
    :other => true
  }
}

// Whether this is the spacing that `as_before` stands for, after these entries.
spec fn is_last_spacing(spacing: Spacing, entries: [Entry]) -> Bool {
  spacing.middle == last_middle(entries) and spacing.end == last_end(entries)
}

spec fn last_middle(entries: [Entry]) -> [u8] {
  last = entries.last() else return plain_spacing.middle
  if last.layout is :other { last.middle } else { last_middle(entries[..entries.size - 1]) }
}

spec fn last_end(entries: [Entry]) -> [u8] {
  last = entries.last() else return plain_spacing.end
  if last.layout is :other { last.end } else { last_end(entries[..entries.size - 1]) }
}

spec fn are_columns(entries: [Entry], names: [u8], letters: [u8], layouts: [u8]) -> Bool {
  names == names_of(entries) and letters == letters_of(entries) and layouts == layouts_of(entries)
}

// Whether the columns begin with this entry, and go on with the ones after it.
spec fn comes_next(
  entries: [Entry],
  number: Int,
  names: [u8],
  letters: [u8],
  layouts: [u8],
) -> Bool {
  entry = entries.get(number) else return false
  names == entry.name + ['\n'] + names_of(entries[number + 1..])
    and letters == entry.letters + letters_of(entries[number + 1..])
    and layouts == layout_bytes(entry) + layouts_of(entries[number + 1..])
    and can_follow(entry, entries[..number])
}

proof fn one_more_read(text: [u8], start: Size, count: Size, record: Record) {
  require start + record.size <= text.size, is_whole_reads(text[..start], count)
  require is_four_lines(record.name, record.letters, record.spacing.middle, record.spacing.end)
  require record.scores.size == record.letters.size
  require every score in record.scores { score is not '\r' | '\n' }
  require text[start..][..record.size]
    == name_line(record.name)
      + record.letters
      + record.spacing.middle
      + record.scores
      + record.spacing.end
  claim is_whole_reads(text[..start + record.size], count + 1)

  entry = Entry {
    name: record.name,
    letters: record.letters,
    middle: record.spacing.middle,
    end: record.spacing.end,
    layout: :other,
  }

  both = text[..start + record.size]
  prove is_text_of(both[start..], entry, record.scores)
  prove is_one_read(both[start..])
  prove both[..start] == text[..start]
}
