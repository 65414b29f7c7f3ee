// Reads and writes FASTQ, in which each read takes four lines:
//
//   @name
//   GATTACA
//   +
//   IIIHH#F
//
// The reads are held as columns, since scores are smoothed and compressed apart from the rest.
// Writing them gives back the very bytes that were read, including line endings and blank lines.

part proofs/fastq

import cursor { Cursor }

// How FASTQ begins, unless it's empty.
pub const signature: [u8] = ['@']

const letter_bytes = ascii_set_where(c => c is 'A'..='Z' | 'a'..='z' | '.' | '-' | '*')
const score_bytes = ascii_set_where(c => c is '!'..='~')
const line_breaks = ascii_set("\r\n")

pub data Reads {
  names: List<u8> = [],  // Each is followed by a line feed, and has no @.
  lengths: List<Size> = [],
  letters: List<u8> = [],
  scores: List<u8> = [],
  layouts: List<u8> = [],  // Each read has a Layout, and after `other` comes its Spacing.
}

// Passes on each read's name, without its line ending, and its letters.
pub fn Reads.each_read<E>(self, handle: fn([u8], [u8]) fails E) fails E {
  var names = @names[..], letters = @letters[..]
  for length in @lengths {
    name = names[..names.find_or_end('\n')]
    handle(name.strip_suffix("\r") else name, letters[..length])
    names = names[name.size + 1..]
    letters = letters[length..]
  }
}

// The letters of one read, given two of the columns.
pub spec fn letters_of_read(letters: [u8], lengths: [Size], number: Int) -> [u8] {
  if not 0 <= number < lengths.size { return [] }
  start = lengths[..number].sum()
  letters.slice(start, start + lengths[number]) else []
}

// What a read has between its letters and its scores, and after its scores.
data Spacing { middle: [u8], end: [u8] }

const plain_spacing = Spacing { middle: "\n+\n", end: "\n" }

// Says which Spacing a read has. The order of the cases is part of the packed format.
type Layout = as_before | repeats_name | other

pub table Problem | message: Str {
  no_name         | "expected a read's name, beginning with @"
  bad_letter      | "expected only DNA letters"
  no_plus         | "expected a line that begins with + (a read's letters must be on one line)"
  bad_score       | "expected only scores, from ! to ~"
  wrong_length    | "expected one score for each letter"
  cut_short       | "the input ends in the middle of a read"
}

// The line is counted from 1.
pub data Invalid { line: Int, problem: Problem }

// Says that columns don't describe any reads.
pub data Inconsistent {}

// One read, as it is in the text.
data Record { name: [u8], letters: [u8], scores: [u8], spacing: Spacing, size: Size }

// A text with its scores left blank. Two texts that fill one form differ in nothing else.
pub spec data Form { entries: List<Entry> }

// What a form has for one read. `layout` says how its spacing is stored.
spec data Entry {
  name: List<u8>,
  letters: List<u8>,
  middle: List<u8>,
  end: List<u8>,
  layout: Layout,
}

pub spec fn Form.filled_with(self, scores: [u8]) -> [u8] { filled(@entries, scores) }

spec fn filled(entries: [Entry], scores: [u8]) -> [u8] {
  last = entries.last() else return []
  start = max(scores.size - last.letters.size, 0)
  filled(entries[..entries.size - 1], scores[..start])
    + (name_line(last.name) + last.letters + last.middle + scores[start..] + last.end)
}

spec fn name_line(name: [u8]) -> [u8] { ['@'] + name + ['\n'] }

// Whether a read's name is its first line, its letters are its second, and its scores its fourth.
spec fn is_four_lines(name: [u8], letters: [u8], middle: [u8], end: [u8]) -> Bool {
  not name.has('\n')
    and (every letter in letters { letter is not '\r' | '\n' })
    and (middle.starts_with("\n+") or middle.starts_with("\r\n+"))
    and middle.count_of('\n') == 2
    and middle.last() == '\n'
    and every byte in end { byte is '\r' | '\n' }
}

// Whether the text is just this many reads.
pub spec fn is_whole_reads(text: [u8], count: Int) -> Bool {
  if count <= 0 { return count == 0 and text.is_empty() }
  any start in 0..text.size {
    is_whole_reads(text[..start], count - 1) and is_one_read(text[start..])
  }
}

spec fn is_one_read(text: [u8]) -> Bool {
  any entry: Entry {
    any scores: List<u8> { is_text_of(text, entry, scores) }
  }
}

spec fn is_text_of(text: [u8], entry: Entry, scores: [u8]) -> Bool {
  is_four_lines(entry.name, entry.letters, entry.middle, entry.end)
    and scores.size == entry.letters.size
    and (every score in scores { score is not '\r' | '\n' })
    and text == name_line(entry.name) + entry.letters + entry.middle + scores + entry.end
}

// Whether the columns hold just what the form says, and a score for each letter.
pub spec fn Reads.has_form(self, form: Form) -> Bool {
  @names == names_of(form.entries)
    and @lengths.size == form.entries.size
    and (every i, entry in form.entries { @lengths[i] == entry.letters.size })
    and @letters == letters_of(form.entries)
    and @scores.size == @letters.size
    and @layouts == layouts_of(form.entries)
    and every i, entry in form.entries { can_follow(entry, form.entries[..i]) }
}

pub fn parse(text: [u8]) -> Reads fails Invalid {
  // Nothing in the text is lost.
  claim if succeeds {
    any form: Form {
      result.has_form(form) and form.filled_with(result.scores) == text
    }
  }

  spec var entries = List<Entry>()
  var reads = Reads {}, previous = plain_spacing, at = 0
  reads.letters.reserve(text.size / 2)
  reads.scores.reserve(text.size / 2)
  while at < text.size {
    invariant reads.has_form(Form { entries })
    invariant filled(entries, reads.scores) == text[..at]
    invariant is_last_spacing(previous, entries)

    record = first_record(text[at..]) catch e {
      fail Invalid { ..e, line: count_lines(text[..at]) + e.line }
    }

    reads.names.extend(record.name)
    reads.names.push('\n')
    reads.lengths.push(record.letters.size)
    reads.letters.extend(record.letters)
    reads.scores.extend(record.scores)

    layout = layout_of(record, previous)
    reads.layouts.push(u8(Int(layout)))
    if layout is :other {
      cursor.put_length_prefixed(edit reads.layouts, record.spacing.middle)
      cursor.put_length_prefixed(edit reads.layouts, record.spacing.end)
      previous = record.spacing
    }

    spec entry = Entry {
      name: record.name,
      letters: record.letters,
      middle: record.spacing.middle,
      end: record.spacing.end,
      layout,
    }

    spec entries = entries + [entry]
    at += record.size
  }

  reads
}

// Returns the text of the first `count` reads, each with the blank lines after it, or all of the
// text if it has no more than that.
pub fn first_reads(text: [u8], count: Size) -> [u8] fails Invalid {
  claim if succeeds { text.starts_with(result) }
  claim if succeeds {
    any number in 0..=count {
      is_whole_reads(result, number) and (number == count or result == text)
    }
  }

  // It doesn't stop within a line, or before a blank one.
  claim if succeeds and 0 < result.size < text.size {
    text[result.size - 1] is '\r' | '\n' and text[result.size] is not '\r' | '\n'
  }

  var end = 0
  for number in 0..count {
    // The cut only ever moves by one whole read.
    invariant is_whole_reads(text[..end], number)

    if end == text.size { break }
    record = first_record(text[end..])
    proof one_more_read(text, end, number, record)
    end += record.size
  }

  text[..end]
}

// Whether a file that begins like this has a name, letters and a +, as far as it goes. An @ alone
// isn't enough, since a SAM file begins with one too.
pub fn begins_as_read(start: [u8]) -> Bool {
  _ = first_record(start) catch e { return e.problem is not :no_name | :bad_letter | :no_plus }
  true
}

pub fn count_lines(text: [u8]) -> Int { text.count(byte => byte == '\n') }

fn first_record(text: [u8]) -> Record fails Invalid {
  claim if succeeds {
    result.size <= text.size
      and result.scores.size == result.letters.size
      and text[..result.size]
        == name_line(result.name)
          + result.letters
          + result.spacing.middle
          + result.scores
          + result.spacing.end
  }

  claim if succeeds {
    is_four_lines(result.name, result.letters, result.spacing.middle, result.spacing.end)
  }

  claim if succeeds {
    every score in result.scores { score is not '\r' | '\n' }
  }

  claim if succeeds and result.size < text.size {
    text[result.size - 1] is '\r' | '\n' and text[result.size] is not '\r' | '\n'
  }

  if not text.starts_with("@") { fail Invalid { line: 1, problem: :no_name } }
  letters_start = next_line(text, 0) else fail Invalid { line: 1, problem: :cut_short }

  letters_end = text.skip(letters_start, letter_bytes)
  if not is_line_end(text[letters_end..]) { fail Invalid { line: 2, problem: :bad_letter } }
  plus = next_line(text, letters_end) else fail Invalid { line: 2, problem: :cut_short }

  if plus < text.size and text[plus] != '+' { fail Invalid { line: 3, problem: :no_plus } }
  scores_start = next_line(text, plus) else fail Invalid { line: 3, problem: :cut_short }

  scores_end = text.skip(scores_start, score_bytes)
  if not is_line_end(text[scores_end..]) { fail Invalid { line: 4, problem: :bad_score } }
  missing = (letters_end - letters_start) - (scores_end - scores_start)
  if missing > 0 and scores_end == text.size { fail Invalid { line: 4, problem: :cut_short } }
  if missing != 0 { fail Invalid { line: 4, problem: :wrong_length } }

  size = text.skip(scores_end, line_breaks)
  Record {
    name: text[1..letters_start - 1],
    letters: text[letters_start..letters_end],
    scores: text[scores_start..scores_end],
    spacing: Spacing { middle: text[letters_end..scores_start], end: text[scores_end..size] },
    size,
  }
}

fn next_line(text: [u8], from: Int) -> Int? { from + (try text[from..].find('\n')) + 1 }

fn is_line_end(rest: [u8]) -> Bool {
  rest.is_empty() or rest[0] == '\n' or rest == "\r".bytes or rest.starts_with("\r\n")
}

fn layout_of(record: Record, previous: Spacing) -> Layout {
  claim if result is :as_before { record.spacing == previous }
  claim if result is :repeats_name {
    record.spacing.middle == ['\n', '+'] + record.name + ['\n'] and record.spacing.end == ['\n']
  }

  if record.spacing == previous { return :as_before }
  repeated = record.spacing.middle.strip_prefix("\n+")?.strip_suffix("\n")
  if repeated == record.name and record.spacing.end == "\n".bytes { :repeats_name } else { :other }
}

// Returns the text that the reads were parsed from. The columns may have come from a packed file,
// so they needn't agree with each other.
pub fn Reads.text(self) -> List<u8> fails Inconsistent {
  claim every form: Form {
    if @has_form(form) { succeeds and result == form.filled_with(@scores) }
  }

  var text = List<u8>(), previous = plain_spacing
  text.reserve(@names.size + @letters.size + @scores.size + 5 * @lengths.size)
  var names = cursor.new(@names), layouts = cursor.new(@layouts)
  var letters = cursor.new(@letters), scores = cursor.new(@scores)
  {
    for number, length in @lengths {
      spec written = @scores.size - scores.rest.size

      invariant written >= 0 and scores.rest == @scores[written..]
      invariant every form: Form {
        if @has_form(form) {
          are_columns(form.entries[number..], names.rest, letters.rest, layouts.rest)
            and scores.rest.size == letters.rest.size
        }
      }

      invariant every form: Form {
        if @has_form(form) { is_last_spacing(previous, form.entries[..number]) }
      }

      invariant every form: Form {
        if @has_form(form) { text == filled(form.entries[..number], @scores[..written]) }
      }

      prove every form: Form {
        if @has_form(form) {
          comes_next(form.entries, number, names.rest, letters.rest, layouts.rest)
            and length == form.entries[number].letters.size
        }
      }

      name = next_name(edit names)
      text.push('@')
      text.extend(name)
      text.push('\n')
      text.extend(letters.bytes(length))

      layout = Layout.all.get(layouts.u8()) else fail Inconsistent {}
      prove every form: Form {
        if @has_form(form) {
          name == form.entries[number].name and layout == form.entries[number].layout
        }
      }

      if layout is :other { previous = next_spacing(edit layouts) }

      if layout is :repeats_name {
        text.extend("\n+")
        text.extend(name)
        text.push('\n')
        text.extend(scores.bytes(length))
        text.push('\n')
      } else {
        text.extend(previous.middle)
        text.extend(scores.bytes(length))
        text.extend(previous.end)
      }
    }
  } catch cursor.Error(_) {
    fail Inconsistent {}
  }

  is_used_up = names.is_at_end() and layouts.is_at_end() and letters.is_at_end()
  if not (is_used_up and scores.is_at_end()) { fail Inconsistent {} }
  text
}

fn next_name(edit names: Cursor) -> [u8] {
  from names
  claim every entry: Entry {
    if (old names.rest).starts_with(entry.name + ['\n']) and not entry.name.has('\n') {
      succeeds and result == entry.name and old names.rest == entry.name + ['\n'] + names.rest
    }
  }

  names.bytes_until('\n')
}

fn next_spacing(edit layouts: Cursor) -> Spacing {
  from layouts
  claim every entry: Entry {
    if (old layouts.rest).starts_with(prefixed(entry.middle) + prefixed(entry.end))
        and entry.middle.size <= 1 << 48
        and entry.end.size <= 1 << 48 {
      succeeds
        and result.middle == entry.middle
        and result.end == entry.end
        and old layouts.rest == prefixed(entry.middle) + prefixed(entry.end) + layouts.rest
    }
  }

  middle = layouts.length_prefixed()
  Spacing { middle, end: layouts.length_prefixed() }
}

// Returns where a read near the end of the text begins, so that a long input can be divided without
// parsing it. It's never 0. A line of scores can begin with @ too, but then the line that's two
// below it can't begin with +.
pub fn find_last_read(text: [u8]) -> Size? {
  var end = text.size, first_bytes_below = (u8('\n'), u8('\n'))
  loop {
    start = (try text[..end].find_last('\n')) + 1
    first_byte = if start < end { text[start] } else { '\n' }
    if first_byte == '@' and first_bytes_below.1 == '+' { return start }
    first_bytes_below = (first_byte, first_bytes_below.0)
    end = start - 1
  }
}
