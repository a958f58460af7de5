// The forms in which a grid comes in and goes out.
import io

pub type BadInput =
  | empty
  | not_an_integer(row: Size, column: Size)
  | ragged(row: Size, expected: Size, found: Size)

pub BadInput is Shown {
  fn text(self) -> LogLine {
    match self {
      :empty => "the input has no values"
      :not_an_integer(row, column) => "value {column} of row {row} isn't a 64-bit integer"
      :ragged(row, expected, found) => {
        "row {row} has {found} values where {expected} were expected"
      }
    }
  }
}

// Reads a grid a row at a time. Every row that it gives has the same size, and none is empty.
pub type RowReader { input: io.Reader, rows_read: Size = 0, row: List<Int> = [] }

// Starts at the first row.
pub fn RowReader.open(take input: io.Reader) -> RowReader {
  var reader = RowReader { input }
  if not reader.advance() or reader.row.is_empty() { fail BadInput.empty }
  reader
}

pub fn RowReader.current(self) -> [Int] { @row }

// Moves to the next row, or returns false if there are no more.
pub fn RowReader.advance(edit self) -> Bool {
  line = @input.read_line() else return false
  expected = @row.size
  @rows_read += 1
  parse_line(line, @rows_read, edit @row)
  if @rows_read > 1 and @row.size != expected {
    fail BadInput.ragged(@rows_read, expected, @row.size)
  }

  true
}

// Values are separated by commas or, in a line that has none, by spaces and tabs.
fn parse_line(line: [u8], row_number: Size, edit row: List<Int>) {
  row.clear()
  if line.has(',') {
    for cell in line.split(',') { add_cell(cell.trim(), row_number, edit row) }
  } else {
    for cell in line.words() { add_cell(cell, row_number, edit row) }
  }
}

inline fn add_cell(cell: [u8], row_number: Size, edit row: List<Int>) {
  value = cell.to_int() else fail BadInput.not_an_integer(row_number, row.size + 1)
  row.push(value)
}

pub fn write_row(row: [Int], edit out: List<u8>) {
  for column, value in row {
    if column > 0 { out.push(',') }
    out.extend_number(value, 10)
  }

  out.push('\n')
}
