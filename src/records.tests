// Gives each record as its line number and its fields, as in "1:buses,2".
fn split(file: [u8], chunk_size: Int = 1000) -> Text {
  var splitter = Splitter.new(), found = List<Record>()
  for chunk in file.chunks(chunk_size) { splitter.feed(chunk, record => found.push(record)) }
  splitter.end_line(record => found.push(record))
  found
    .map(
      record => "{record.line_number}:{record.fields.map(field => field.utf8_lossy()).join(",")}"
    )
    .join(" ")
}

test "blanks, comments and line ends are dropped, wherever the chunks end" {
  expect split("\r\n \ta  b\t\r\n# c\r\n\nd#e f\ng\r\nh", each(1..=8)) == "2:a,b 5:d 6:g 7:h"
}

test "a comment may hold any bytes" {
  junk: List<u8> = [0, 255, '\r', 'x']
  expect split(concat(["a #", junk, "\nb"])) == "1:a 2:b"
}

test "a CR is part of a line end only just before an LF" {
  expect split("a\rb\nc\r\r\nd\r \ne\r#\nf\r") == "1:a\rb 2:c\r 3:d\r 4:e\r 5:f\r"
}

test "a long run of leading zeros is shortened, but stays too long for a name" {
  expect split("0".repeat(5000) + "36000.000\r\n") == "1:{"0".repeat(65)}36000.000"
}

test "a line that can't be a record is refused before it fills memory" {
  expect split("\n" + "x".repeat(5000)) fails :line(2)
  expect split("\n1" + "0".repeat(5000)) fails :line(2)
  expect split("\n" + "x ".repeat(9)) fails :line(2)
}
