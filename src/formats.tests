import system { FakeDisk }

with Fs, Disk, FileInfo, FileControl = FakeDisk.new()

fn rows_in(text: [u8]) -> List<List<Int>> {
  Fs.files["in"] = copy text
  var reader = RowReader.open(io.reader("in"), :csv, none)
  var rows = [copy reader.current()].list()
  while reader.advance() { rows.push(copy reader.current()) }
  rows
}

test "whatever byte ends its rows, a text grid is read as it was meant or refused" {
  (first, second) = each(("1 2", "3 4"), ("1,2", "3,4"), ("1,2,", "3,4"), ("1,2", ",3,4"))
  for code in 0..256 {
    ending = u8(code)
    if ending is '0'..='9' | '+' | '-' | ',' | ' ' | '\t' { continue }  // A row may have these.
    rows = rows_in(concat([first, [ending], second, "\n"])) catch Problem(_) { continue }
    expect rows == [[1, 2], [3, 4]]
  }
}

test "the usual line endings are accepted" {
  // Python's csv module writes the last of these on Windows.
  ending = each("\n", "\r\n", "\r\r\n")
  between = each(",", ", ", " ", "\t")
  expect rows_in("1{between}2{ending}3{between}4{ending}") == [[1, 2], [3, 4]]
}

type Cells = List<(Int, Int)> where 1 <= it.size <= 4

test "wherever a text grid is cut, it gives just its whole rows or is refused" (cells: Cells) {
  start = each("", "\u{feff}")
  (between, ending) = each((",", "\n"), (" ", "\r\n"), ("\t", "\t\n"), (", ", "\r\r\n"))
  var text = copy start.bytes, rows = List<List<Int>>()
  for (left, right) in cells {
    line = "{left}{between}{right}{ending}"
    for size in 1..line.size {
      expect rows_in(text + line.bytes[..size]) fails Problem(problem)
        and "{problem}".starts_with("row {rows.size + 1} has no line end")
    }

    text.extend(line)
    rows.push([left, right])
    expect rows_in(text) == rows
  }
}

// The input is read in pieces, the first of 4,096 bytes, and a line's end may lie across two.
test "a long row is whole only with its line end" {
  row = "7".pad_start(each(4093..=4097))
  expect rows_in("{row}\r\n") == [[7]]
  expect rows_in("{row}\r") fails Problem(_)
  expect rows_in(row) fails Problem(_)
}

// The rows that the text gives, or what's wrong with it.
fn outcome(text: Str) -> Text {
  "{rows_in(text)}" catch Problem(problem) { "{problem}" }
}

test "cells between tabs are read as they are between commas, empty or not" {
  cells = List.filled_by(each(2..=4), n => copy each("{n}", " -{n}  ", "", " "))
  ending = each("\n", "\r\n")

  // One tab may follow the last value, where a comma may not.
  meant = if cells[cells.size - 1].is_blank() { cells[..cells.size - 1] } else { cells[..] }
  expected = if meant[0].is_blank() {
    copy "value 1 of row 1 isn't a 64-bit integer"
  } else {
    outcome(meant.join(",") + ending)
  }

  expect outcome(cells.join("\t") + ending) == expected
}

test "only spaces may come between a value and its tab" {
  expect outcome("1 2 \t3  4\t \n") == "[[1, 2, 3, 4]]"
  expect outcome("1 2\n3 4{each("\t", "\r", "\u{c}")}\t\n")
    == "value 3 of row 2 isn't a 64-bit integer"
}

test "in a row without commas a space always separates values, even beside tabs" {
  expect outcome("101 325\t101 300\n") == "[[101, 325, 101, 300]]"
}

test "in a row with commas, tabs are just padding" {
  expect outcome("\t1\t\t,\t\t2\t\t\n") == "[[1, 2]]"
}

// The cells that the text gives, with _ for a blank one, or what's wrong with it.
fn cells_in(text: Str, fill: Fill?) -> Text {
  Fs.files["in"] = copy text.bytes
  {
    var reader = RowReader.open(io.reader("in"), :csv, none, fill), rows = List<Text>()
    loop {
      (row, blank) = (reader.current(), reader.current_blank())
      expect blank.size == row.size
      rows.push(List.filled_by(row.size, x => if blank[x] { "_" } else { "{row[x]}" }).join(" "))
      if not reader.advance() { break }
    }

    rows.join("; ")
  } catch Problem(problem) {
    "{problem}"
  }
}

test "nan is blank in any case, with or without a minus, and only if it's the fill" {
  nan = "{each("", "-")}{each("n", "N")}{each("a", "A")}{each("n", "N")}"
  text = "0,{nan},2\n{nan} 4 5\n6,7, {nan}\r\n9,0,1\n"
  refusal = "value 2 of row 1 isn't a 64-bit integer"
  expect cells_in(text, :nan) == "0 _ 2; _ 4 5; 6 7 _; 9 0 1"
  expect cells_in(text, :number(0)) == refusal and outcome(text) == refusal
}

test "nothing else is taken for nan" {
  cell = each("", "+nan", "--nan", "nan0", "nan(ind)", "na", "n", "inf", "-")
  expect cells_in("1,{cell},3\n", :nan) == "value 2 of row 1 isn't a 64-bit integer"
}

test "a cell that equals the fill is blank, however it's written" {
  expect cells_in("7,+7,007\n-7,70,7\n", :number(7)) == "_ _ _; -7 70 _"
}

test "nan counts as a value for the rules on tabs and on cut rows" {
  text = List.filled_by(each(1..=3), _ => copy each("0", " 0 ", "1", "", " ")).join("\t")
  ending = each("\n", "\r\n", "")
  expect cells_in(text.replace("0", "NaN") + ending, :nan) == cells_in(text + ending, :number(0))
}
