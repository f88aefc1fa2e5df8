import system { FakeDisk }

with Fs, Disk, FileInfo, FileControl = FakeDisk.new()

fn cells_in(contents: [u8], column: Str) -> List<Text> {
  io.save("in.csv", contents)
  var sheet = Sheet.open("in.csv"), cells = List<Text>()
  at = sheet.column(column)
  while sheet.next() { cells.push(sheet.row()[at]) }
  cells
}

fn problem_in(contents: [u8]) -> Text {
  _ = cells_in(contents, "a") catch BadInput(e) { return "{e.message}" }
  "no problem"
}

test "cells are read exactly as they were written" {
  expect cells_in("\u{feff} A ,b\r\n x ,1\r\n\r\n\"y,\r\n\"\"z\",2\n,3", "a")
    == [" x ", "y,\r\n\"z", ""]
  expect cells_in("\n\na", "a").is_empty()
}

test "a heading is found whatever its case, in any alphabet" {
  (first, second) = each(
    ("DÉSIGNATION", "Désignation"),
    ("DE\u{301}SIGNATION", "désignation"),
    ("ОПИСАНИЕ", "описание"),
    ("ΟΔΌΣ", "οδός"),
    ("STRASSE", "Straße"),
    ("İŞLEM AÇIKLAMASI", "işlem açıklaması"),
  )
  expect cells_in("{first}\nx\n", second) == ["x"]
  expect cells_in("{second}\nx\n", first) == ["x"]
}

test "a heading's accents count" {
  (first, second) = each(("DÉSIGNATION", "designation"), ("İD", "ID"), ("sık", "sik"), ("Й", "и"))
  expect cells_in("{first},{second}\n1,2\n", first) == ["1"]
  expect cells_in("{first},{second}\n1,2\n", second) == ["2"]
}

test "a line of only spaces is a malformed row if there are several columns" {
  expect problem_in("a,b\n1,2\n  \n").starts_with("in.csv: line 3: ")
  expect cells_in("a\n1\n  \n", "a") == ["1", "  "]
}

test "a problem names its file and line" {
  expect problem_in("") == "in.csv: there's no header row"
  expect problem_in("b\n1\n") == "in.csv: there's no column called a"
  expect problem_in("a,A\n") == "in.csv: two columns are called a"
  expect problem_in("a,b\n1,2\n3\n").starts_with("in.csv: line 3: ")
  expect problem_in("a\n1\n\"2\n3\n").starts_with("in.csv: line 3: ")
  expect problem_in(['a', '\n', 0xe9, '\n']).starts_with("in.csv: line 2: ")
}
