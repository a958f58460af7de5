// The forms in which a grid comes in and goes out.
import io
import ./grids { Fill, Shape }

// A raw grid is its rows end to end, as little-endian signed integers of this many bytes.
pub table Format | raw_bytes: Size? {
  csv            | none
  i16            | 2
  i32            | 4
  i64            | 8
}

pub fn Format.can_hold(self, fill: Fill) -> Bool {
  :number(value) = fill else return self == :csv
  match self {
    :i16 => i16.of(value) is not none
    :i32 => i32.of(value) is not none
    :csv | :i64 => true
  }
}

pub type Problem =
  | empty
  | not_an_integer(row: Size, column: Size)
  | line_break(row: Size)
  | no_line_end(row: Size)
  | ragged(row: Size, expected: Size, found: Size)
  | too_short(whole_rows: Size)
  | too_long
  | does_not_fit(value: Int, format: Format)
  | fill_does_not_fit(Fill, format: Format)
  | value_is_fill(Int)

pub Problem is Shown {
  fn text(self) -> LogLine {
    match self {
      :empty => "the input has no values"
      :not_an_integer(row, column) => "value {column} of row {row} isn't a 64-bit integer"
      :line_break(row) => "row {row} has a line break inside it, and rows must end in LF or CR LF"
      :no_line_end(row) => "row {row} has no line end (LF or CR LF), so the input may be cut off"
      :ragged(row, expected, found) => {
        "row {row} has {found} values where {expected} were expected"
      }
      :too_short(whole_rows) => "the input ends early, in row {whole_rows + 1}"
      :too_long => "the input has more than its shape holds"
      :does_not_fit(value, format) => "the value {value} doesn't fit in an {format}"
      :fill_does_not_fit(fill, format) => {
        "the grid's fill, {fill}, doesn't fit in an {format}: name another with --fill"
      }
      :value_is_fill(fill) => {
        "a cell that has a value would be written as the fill, {fill}: name another with --fill"
      }
    }
  }
}

// Reads a grid a row at a time. Every row that it gives has the same size, and none is empty.
pub type RowReader {
  input: io.Reader,
  format: Format,
  shape: Shape?,
  fill: Fill?,
  rows_read: Size = 0,
  row: List<Int> = [],
  nan_columns: List<Size> = [],  // where the text has nan, for which `row` has 0
  blank: List<Bool> = [],
}

// Starts at the first row. The input has to match `shape`, which only csv can do without.
pub fn RowReader.open(
  take input: io.Reader,
  format: Format,
  shape: Shape?,
  fill: Fill? = none,
) -> RowReader {
  require format == :csv or shape is not none

  var reader = RowReader { input, format, shape, fill }
  if not reader.advance() or reader.row.is_empty() { fail Problem.empty }
  reader
}

pub fn RowReader.current(self) -> [Int] { @row }

// Returns whether each cell of the current row is blank, or nothing if there's no fill.
pub fn RowReader.current_blank(self) -> [Bool] { @blank }

// Moves to the next row, or returns false if there are no more.
pub fn RowReader.advance(edit self) -> Bool {
  has_more = @input.fill(1) > 0
  if @shape is some(shape) and has_more != (@rows_read < shape.rows) {
    if has_more { fail Problem.too_long }
    fail Problem.too_short(@rows_read)
  }

  if not has_more { return false }
  if @format.raw_bytes is some(size) { @read_raw(size) } else { @read_line() }
  if @fill is some(fill) { @blank = @find_blanks(fill) }
  @rows_read += 1
  true
}

// Returns whether each cell of the row that has just been read is the fill.
fn RowReader.find_blanks(self, fill: Fill) -> List<Bool> {
  match fill {
    :number(number) => @row.map(value => value == number)
    :nan => {
      var blank = List.filled(@row.size, false)
      for column in @nan_columns { blank[column] = true }
      blank
    }
  }
}

const byte_order_mark = "\u{feff}"

fn RowReader.read_line(edit self) {
  expected: Size? = if @rows_read == 0 { @shape?.columns } else { @row.size }

  // The LF is consumed but isn't returned. A CR before it stays, and is read as a trailing space.
  start = @input.position()
  taken = @input.read_until('\n') else panic("there's more input")
  var line = taken[..]
  if @rows_read == 0 { line = line.strip_prefix(byte_order_mark) else line }
  if @input.position() - start == taken.size {
    if line.is_empty() { fail Problem.empty }  // The input is just a byte-order mark.
    fail Problem.no_line_end(@rows_read + 1)
  }

  @parse_line(line)
  if expected is some(size) and @row.size != size {
    fail Problem.ragged(@rows_read + 1, size, @row.size)
  }
}

fn RowReader.read_raw(edit self, value_bytes: Size) {
  shape = @shape else panic("a raw grid has a shape")
  size = shape.columns * value_bytes
  if @input.fill(size) < size { fail Problem.too_short(@rows_read) }
  raw = @input.buffered()[..size]
  @row = match value_bytes {
    2 => List.filled_by(shape.columns, i => Int(i16.wrap(raw.load_le16(2 * i))))
    4 => List.filled_by(shape.columns, i => Int(i32.wrap(raw.load_le32(4 * i))))
    else => List.filled_by(shape.columns, i => Int.wrap(raw.load_le64(8 * i)))
  }

  @input.skip(size)
}

const form_feed: u8 = 0x0c

// Values are separated by commas or, in a line that has none, by spaces and tabs.
fn RowReader.parse_line(edit self, line: [u8]) {
  // `words` and `trim` would take these for spaces, and run two rows together.
  inside = line.trim()
  if inside.has('\r') or inside.has(form_feed) { fail Problem.line_break(@rows_read + 1) }

  @row.clear()
  @nan_columns.clear()
  if line.has(',') {
    for cell in line.split(',') { @add_cell(cell.trim()) }
  } else {
    var rest = line
    loop {
      (before, after) = rest.cut('\t')
      for cell in before.words() { @add_cell(cell) }
      rest = after else break

      // A tab that doesn't follow a value closes an empty cell.
      if not ends_in_value(before) { fail Problem.not_an_integer(@rows_read + 1, @row.size + 1) }
    }
  }
}

// Only spaces may come after it. The cells have been read already, so a letter is the end of a nan.
inline fn ends_in_value(text: [u8]) -> Bool {
  text.last_where(byte => byte != ' ') is some(last) and (last.is_digit() or last.is_letter())
}

inline fn RowReader.add_cell(edit self, cell: [u8]) {
  if cell.to_int() is some(value) { @row.push(value) } else { @add_nan(cell) }
}

fn RowReader.add_nan(edit self, cell: [u8]) {
  is_nan = cell.equals_no_case_ascii("nan") or cell.equals_no_case_ascii("-nan")
  if not (is_nan and @fill == :nan) { fail Problem.not_an_integer(@rows_read + 1, @row.size + 1) }
  @nan_columns.push(@row.size)
  @row.push(0)
}

// `blank` has a flag for each cell, or is empty if none is blank.
pub fn write_row(row: [Int], blank: [Bool], fill: Fill?, format: Format, edit out: List<u8>) {
  require blank.is_empty() or (blank.size == row.size and fill is not none)
  require fill is not some(used) or format.can_hold(used)

  match fill {
    none => write_values(row, format, edit out)
    some(:number(number)) => write_values(filled(row, blank, number), format, edit out)
    some(:nan) => write_text(row, blank, edit out)
  }
}

// Puts the fill in the blank cells. A value that equals it would pass for blank, so it's refused.
fn filled(row: [Int], blank: [Bool], fill: Int) -> List<Int> {
  claim fails == any x, value in row { value == fill and blank.get(x) != true }
  claim if succeeds {
    result.size == row.size and every x, written in result {
      if blank.get(x) == true { written == fill } else { written == row[x] and written != fill }
    }
  }

  var written = copy row
  for x, value in row {
    if blank.get(x) == true {
      written[x] = fill
    } else if value == fill {
      fail Problem.value_is_fill(fill)
    }
  }

  written
}

// `is_nan` has a flag for each cell, or is empty if none is to be written as nan.
inline fn write_text(row: [Int], is_nan: [Bool], edit out: List<u8>) {
  for x, value in row {
    if x > 0 { out.push(',') }
    if is_nan.get(x) == true { out.extend("nan") } else { out.extend_number(value, 10) }
  }

  out.push('\n')
}

fn write_values(row: [Int], format: Format, edit out: List<u8>) {
  match format {
    :csv => write_text(row, is_nan: [], edit out)
    :i16 => for value in row {
      out.put_le16(u16.wrap(i16.of(value) else fail Problem.does_not_fit(value, format)))
    }
    :i32 => for value in row {
      out.put_le32(u32.wrap(i32.of(value) else fail Problem.does_not_fit(value, format)))
    }
    :i64 => for value in row { out.put_le64(u64.wrap(value)) }
  }
}
