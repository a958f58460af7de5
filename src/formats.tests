import system { FakeDisk }

with Fs, Disk, FileInfo, FileControl = FakeDisk.new()

fn rows_in(text: [u8]) -> List<List<Int>> {
  Fs.files["in"] = copy text
  var reader = RowReader.open(io.reader("in"), :csv, none)
  var rows = [copy reader.current()].list()
  while reader.advance() { rows.push(copy reader.current()) }
  rows
}

test "whatever byte ends its rows, a text grid is read as it was meant or refused" {
  (first, second) = each(("1 2", "3 4"), ("1,2", "3,4"), ("1,2,", "3,4"), ("1,2", ",3,4"))
  for code in 0..256 {
    ending = u8(code)
    if ending is '0'..='9' | '+' | '-' | ',' | ' ' | '\t' { continue }  // A row may have these.
    rows = rows_in(concat([first, [ending], second])) catch Problem(_) { continue }
    expect rows == [[1, 2], [3, 4]]
  }
}

test "the usual line endings are accepted" {
  // Python's csv module writes the last of these on Windows.
  ending = each("\n", "\r\n", "\r\r\n")
  between = each(",", ", ", " ", "\t")
  expect rows_in("1{between}2{ending}3{between}4{ending}") == [[1, 2], [3, 4]]
}
