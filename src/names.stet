// Compresses the reads' names. A name such as "A0012:45:HX2:1:1101:2356:1016" differs little from
// the one before, so it's split into numbers and the text between them, and each of those fields is
// compared with the last one in its column.
//
// The format is a byte for the number of columns, and then each column's streams, in the order that
// Column declares them, compressed by the rans module.

import cursor { Cursor }
import ./rans { Invalid }

// The last column takes all that's left of a name.
const max_columns = 40

// Nine digits fit in 32 bits. Zeros before a number belong to the text, so that they come back.
const max_digits = 9

// The order of the cases is part of the packed format.
type Tag = end | same | step | number | text

data Column {
  tags: List<u8> = [],
  texts: List<u8> = [],  // Each is followed by a line feed.
  steps: List<u8> = [],  // How much larger a number is than the last in its column.
  number_bytes: [List<u8>; 4] = [[], [], [], []],
}

// Each name in `names` is followed by a line feed.
pub fn put(edit out: List<u8>, names: [u8]) {
  var columns = List<Column>(), last_fields = List<[u8]>(), last_numbers = List<Int>()
  var unread = names
  while unread.find('\n') is some(size) {
    var rest = unread[..size]
    unread = unread[size + 1..]
    for index in 0..=max_columns {
      if index == columns.size {
        columns.push(Column {})
        last_fields.push([])
        last_numbers.push(0)
      }

      edit column = columns[index]
      if rest.is_empty() {
        column.tag(:end)
        break
      }

      (field_size, number) = if index == max_columns - 1 {
        (rest.size, 0)
      } else {
        first_field(rest)
      }

      field = rest[..field_size]
      rest = rest[field_size..]
      if field == last_fields[index] {
        column.tag(:same)
      } else {
        column.add(field, number, last_numbers[index])
        last_fields[index] = field
        last_numbers[index] = number
      }
    }
  }

  out.push(u8(columns.size))
  for column in columns {
    rans.put(edit out, column.tags, :alone)
    rans.put(edit out, column.texts, :previous_byte)
    rans.put(edit out, column.steps, :alone)
    for bytes in column.number_bytes { rans.put(edit out, bytes, :alone) }
  }
}

// Returns the field's size, and its value, which is 0 for text.
inline fn first_field(name: [u8]) -> (Int, Int) {
  var size = 0, number = 0
  if name[0] is not '1'..='9' {
    while size < name.size and name[size] is not '1'..='9' { size += 1 }
  } else {
    while size < min(name.size, max_digits) and name[size].is_digit() {
      number = 10 * number + (name[size] - '0')
      size += 1
    }
  }

  (size, number)
}

fn Column.tag(edit self, tag: Tag) { @tags.push(u8(Int(tag))) }

fn Column.add(edit self, field: [u8], number: Int, last_number: Int) {
  if number == 0 {
    @tag(:text)
    @texts.extend(field)
    @texts.push('\n')
  } else if u8.of(number - last_number) is some(step) {
    @tag(:step)
    @steps.push(step)
  } else {
    @tag(:number)
    for k, byte in u32(number).le_bytes() { @number_bytes[k].push(byte) }
  }
}

// A column that's being read, with its last field.
data ColumnReader {
  tags: Cursor,
  texts: Cursor,
  steps: Cursor,
  number_bytes: List<Cursor>,
  field: List<u8> = [],
  number: Int = 0,
}

pub fn get(edit input: Cursor, name_count: Size) -> List<u8> fails Invalid {
  {
    var columns = List<Column>()
    for _ in 0..input.u8() {
      var column = Column {}
      column.tags = rans.get(edit input, :alone)
      column.texts = rans.get(edit input, :previous_byte)
      column.steps = rans.get(edit input, :alone)
      for edit bytes in column.number_bytes { bytes = rans.get(edit input, :alone) }
      columns.push(column)
    }

    join_columns(columns, name_count)
  } catch _ {
    fail Invalid {}
  }
}

fn join_columns(columns: [Column], name_count: Size) -> List<u8> {
  var readers = columns.map(column => ColumnReader {
    tags: cursor.new(column.tags),
    texts: cursor.new(column.texts),
    steps: cursor.new(column.steps),
    number_bytes: column.number_bytes.map(bytes => cursor.new(bytes)),
  })

  var names = List<u8>()
  for _ in 0..name_count {
    var index = 0
    loop {
      edit reader = readers.get(index) else fail Invalid {}
      if not reader.advance() { break }
      names.extend(reader.field)
      index += 1
    }

    names.push('\n')
  }

  names
}

// Moves on to the next name's field. Returns false if that name has ended.
fn ColumnReader.advance(edit self) -> Bool {
  match Tag.all.get(@tags.u8()) else fail Invalid {} {
    :end => return false
    :same => {}
    :step => @set_number(@number + @steps.u8())
    :number => {
      var number = 0
      for k in 0..4 { number |= Int(@number_bytes[k].u8()) << (8 * k) }
      @set_number(number)
    }
    :text => {
      @field.clear()
      @field.extend(@texts.bytes_until('\n'))
      @number = 0
    }
  }

  true
}

fn ColumnReader.set_number(edit self, number: Int) {
  @number = number
  @field.clear()
  var left = number
  while left > 0 {
    @field.push('0' + u8(left % 10))
    left /= 10
  }

  @field.reverse()
}
