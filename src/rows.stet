// Reads a CSV file a line at a time, so that a line torn by a power cut spoils no other.
import csv
import ./stamps { Stamp }

// Something to tell the user about one line of a file.
pub data Remark { line: Int, message: Text }

pub type Row {
  pub readonly line: Int,
  content: Content,
  last_cell: Int? = none,  // Which of the cells ends the line, if any does.
}

type Content = cells(List<Text>) | damaged(csv.ErrorKind)

// Returns a trimmed cell for each column that `read` was asked for, in that order.
pub fn Row.cells(self) -> [Text] {
  match @content {
    :cells(cells) => cells
    :damaged(kind) => fail @remark("{kind.message()}")
  }
}

pub fn Row.remark(self, message: Str) -> Remark { Remark { line: @line, message } }

// Reads one of this row's cells as `stamps.parse` does, but fails if it may have been cut short.
pub fn Row.parse_stamp(self, at: Int, format: Text?) -> Stamp? {
  cell = @cells()[at]

  // strptime takes one digit for two, so it would read 07:40 torn to 07:4 as 07:04.
  if @last_cell == at and stamps.parse("{cell}0", format) is not none {
    fail @remark("the time at the end of the line seems to be cut short")
  }

  stamps.parse(cell, format)
}

// Reads one of this row's cells as a stamp in the standard format.
pub fn Row.stamp(self, at: Int) -> Stamp {
  @parse_stamp(at, none) else fail @remark("expected a time that exists, such as 2026-03-01 08:30")
}

// Fails unless the header names all of `columns`. Other columns are ignored.
pub fn read(contents: [u8], columns: [Str]) -> List<Row> {
  var reader = csv.named_line_reader(','), rows = List<Row>(), line = 0
  for text in contents.split('\n') {
    line += 1
    var outcome = reader.add_line(text.trim_end())
    if reader.is_mid_row() { outcome = reader.end() }

    match outcome {
      :need_input => {}
      :invalid(kind) => rows.push(Row { line, content: :damaged(kind) })
      :row => {
        cells = columns.filter_map(name => reader.get(name).map(cell => copy cell.trim()))
        last_cell = columns.find_where(name => name == reader.names[reader.names.size - 1])
        rows.push(Row { line, content: :cells(cells), last_cell })
      }
    }
  }

  if not columns.all(name => reader.names.has(name)) {
    fail Remark { line: 1, message: "expected a header with the columns {columns.join(",")}" }
  }

  rows
}
