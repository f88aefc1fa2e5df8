// Reads a CSV file that has a header, one row at a time.

import csv
import io
import system
import unicode

// What's wrong with an input file. The message begins with the file's name.
pub data BadInput { message: LogLine }

pub unique type Sheet { name: Text, input: io.Reader, rows: csv.LineReader }

pub fn Sheet.open(path: Path) -> Sheet {
  input = io.reader(path) catch e {
    fail BadInput { message: system.unquoted_line(e.unquoted()) }
  }

  var sheet = Sheet { name: input.name, input, rows: csv.named_line_reader(',') }
  sheet.rows.max_row_bytes = system.no_limit
  while sheet.header().is_empty() {
    if sheet.read_line() is :end { fail sheet.problem("there's no header row") }
  }

  sheet
}

pub fn Sheet.header(self) -> [Text] { @rows.names }

pub fn Sheet.row(self) -> [Text] { @rows.row }

// People type the headings, so their case and the spaces around them don't matter.
pub fn Sheet.find_column(self, name: Str) -> Size? {
  is_named = @header().map(heading => is_same_heading(heading, name))
  if is_named.count(named => named) > 1 { fail @problem("two columns are called {name}") }
  try is_named.find(true)
}

fn is_same_heading(a: Str, b: Str) -> Bool {
  unicode.name_key(a) == unicode.name_key(b) or turkish_key(a) == turkish_key(b)
}

// Turkish pairs I with ı and İ with i, which Unicode's default rules don't.
fn turkish_key(heading: Str) -> Text {
  unicode.name_key(unicode.nfc(heading).replace("I", "ı").replace("İ", "i"))
}

pub fn Sheet.column(self, name: Str) -> Size {
  @find_column(name) else fail @problem("there's no column called {name}")
}

// Moves to the next row, and returns false if there are no more.
pub fn Sheet.next(edit self) -> Bool {
  loop {
    match @read_line() {
      :row => return true
      :end => return false
      :no_row_yet => {}
    }
  }
}

// Spreadsheets often save rows of empty cells.
pub fn Sheet.next_filled_row(edit self) -> Bool {
  while @next() {
    if not @row().all(cell => cell.is_blank()) { return true }
  }

  false
}

pub fn Sheet.problem(self, what: LogLine) -> BadInput {
  BadInput { message: "{system.unquoted_line(@name)}: {what}" }
}

pub fn Sheet.row_problem(self, what: LogLine) -> BadInput { @problem("line {@rows.line}: {what}") }

type Progress = row | no_row_yet | end

fn Sheet.read_line(edit self) -> Progress {
  // This keeps a CR before the LF, since a quoted cell may hold one.
  line = @input.read_until('\n') catch e { fail @problem("{e.reason}") }
  result = if line is some(bytes) { @rows.add_line(concat([bytes, "\n"])) } else { @rows.end() }
  match result {
    :row => :row
    :need_input => if line is none { :end } else { :no_row_yet }
    :invalid(kind) => fail @problem("line {@rows.error_line()}: {kind.message()}")
  }
}
