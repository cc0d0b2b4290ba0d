import ./sample_files { file_text }
import ./samples { idle_stop, with_writable_rates }

fn parse(file: [u8]) -> Line {
  var parser = Parser.new()
  for chunk in file.chunks(7) { parser.feed(chunk) }
  parser.finish()
}

test "a line that's written reads back" (drawn: Line) {
  line = with_writable_rates(drawn)
  stops = List.filled_by(line.stops.size, at => Stop { ..line.stops[at], name: "S{at}" })
  expect parse(file_text(line)) == Line { buses: line.buses, stops }
}

test "a file can't hold a rate that only demand can give" (line: Line) {
  first = line.stops.find_where(stop => stop.rate > 1_000_000) else return
  expect parse(file_text(line)) fails :line(number) and number == first + 2
}

test "each limit includes its ends" {
  line =
    parse("buses 0200\nstop {"z".repeat(64)} 36000 36000 1000 60 1 1\nstop aZ_-09 0.001 0 0 0 0 0")
  expect line.buses == 200 and line.stops.size == 2
}

test "a bad stop is reported by its line" {
  record = each(
    "stop B 0 0 0 0 0 0",
    "stop B 36000.001 0 0 0 0 0",
    "stop B 1 36000.001 0 0 0 0",
    "stop B 1 0 1000.001 0 0 0",
    "stop B 1 0 0 60.001 0 0",
    "stop B 1 0 0 0 1.001 0",
    "stop B 1 0 0 0 0 1.001",
    "stop B 1 0 0 0 0",
    "stop B 1 0 0 0 0 0 0",
    "stop A 1 0 0 0 0 0",
    "stop B.1 1 0 0 0 0 0",
    "stop é 1 0 0 0 0 0",
    "stop {"0".repeat(65)} 1 0 0 0 0 0",
    "Stop B 1 0 0 0 0 0",
    "buses 2",
  )
  expect parse("# loop\nbuses 2\n\nstop A 1 0 0 0 0 0\n{record}\nalso bad\n") fails :line(5)
}

test "the first record gives the number of buses" {
  record =
    each("buses 1", "buses 201", "buses 2.0", "buses", "buses 2 2", "bus 2", "stop B 1 0 0 0 0 0")
  expect parse("{record}\nstop A 1 0 0 0 0 0\n") fails :line(1)
}

test "names are case-sensitive" {
  expect parse("buses 2\nstop A 1 0 0 0 0 0\nstop a 1 0 0 0 0 0").stops.size == 2
}

test "a file needs buses and a stop" {
  expect parse(each("", " \n# nothing\n", "buses 2")) fails :incomplete
}

test "a 501st stop is refused" {
  full = file_text(Line { buses: 2, stops: List.filled(500, idle_stop()) })
  expect parse(full).stops.size == 500
  expect parse(full + "stop extra 1 0 0 0 0 0") fails :line(502)
}

test "a repeated name is found however far back it is" {
  lines = file_text(Line { buses: 2, stops: List.filled(499, idle_stop()) })
  expect parse(lines + "stop S{each(0, 250, 498)} 1 0 0 0 0 0") fails :line(501)
}

test "a changed byte is never blamed on an earlier line" (position: u16, byte: u8) {
  var file = copy "buses 2\r\n# note\nstop A 1.5 0 2 3 0.25 0\nstop B 1 0 0 0 0 0".bytes
  at = Int(position) % file.size
  file[at] = byte
  _ = parse(file) catch fault {
    expect fault is :line(number) and number > file[..at].count(earlier => earlier == '\n')
  }
}

// A plain reader of whole files, written from SPEC.md. It uses none of the real reader's helpers or
// limits, so that one slip can't change both.
type Reading = line(buses: Int, stops: List<(List<u8>, List<Int>)>) | refused(Malformed)

fn model_reading(file: [u8]) -> Reading {
  var buses: Int? = none, stops = List<(List<u8>, List<Int>)>()
  lines = file.split('\n').list()
  for index, line in lines {
    unended = if index < lines.size - 1 { line.strip_suffix("\r") else line } else { line }
    fields = unended.cut('#').0
      .split_where(byte => byte == ' ' or byte == '\t')
      .filter(field => field.size > 0)
    if fields.is_empty() { continue }
    bad_line = Reading.refused(:line(index + 1))
    if buses is none {
      if fields.size != 2 or fields[0] != "buses".bytes or fields[1].has('.') { return bad_line }
      buses = some((model_thousandths(fields[1], 2000, 200_000) else return bad_line) / 1000)
      continue
    }

    values = model_stop_values(fields) else return bad_line
    if stops.size == 500 or stops.any(stop => stop.0 == fields[1]) { return bad_line }
    stops.push((copy fields[1], values))
  }

  if buses is some(count) and stops.size > 0 { :line(count, stops) } else { :refused(:incomplete) }
}

fn model_stop_values(fields: [[u8]]) -> List<Int>? {
  if fields.size != 8 or fields[0] != "stop".bytes or fields[1].size > 64 { return none }
  if not fields[1].all(byte => byte.is_letter() or byte.is_digit() or "_-".bytes.has(byte)) {
    return none
  }

  [
    try model_thousandths(fields[2], 1, 36_000_000),
    try model_thousandths(fields[3], 0, 36_000_000),
    try model_thousandths(fields[4], 0, 1_000_000),
    try model_thousandths(fields[5], 0, 60_000),
    try model_thousandths(fields[6], 0, 1000),
    try model_thousandths(fields[7], 0, 1000),
  ]
}

fn model_thousandths(field: [u8], least: Int, most: Int) -> Int? {
  (whole, after_point) = field.cut('.')
  fraction = after_point else "0".bytes
  if whole.is_empty() or not 1 <= fraction.size <= 3 { return none }
  var value = 0
  for byte in concat([whole, fraction, "0".repeat(3 - fraction.size)]) {
    value = 10 * value + Int(try byte.to_digit(10))
    if value > most { return none }
  }

  if value >= least { value } else { none }
}

fn real_reading(file: [u8]) -> Reading {
  line = parse(file) catch fault { return :refused(fault) }
  :line(line.buses, line.stops.map(stop => {
    values: List<Int> = [stop.run, stop.fixed, stop.rate, stop.board, stop.forward, stop.backward]
    (copy stop.name.bytes, values)
  }))
}

// The stops lie at the two ends of every range.
const sample = "buses 200\r\n# n\n\nstop A 36000 36000 1000 60 1 1.0#\n stop\tB 0.001 0 0 0 0 0 "

type Edit = insert | replace | delete

fn edit_byte(edit file: List<u8>, kind: Edit, at: Int, byte: u8) {
  match kind {
    :insert => file.insert(at, byte)
    :replace => file[at] = byte
    :delete => _ = file.remove(at)
  }
}

test "every file that's one byte from the sample is read as the plain reader reads it" {
  expect model_reading(sample) is :line(200, _)
  kind = each(Edit.all)
  for at in 0..sample.size {
    for byte in 0..256 {
      var file = copy sample.bytes
      edit_byte(edit file, kind, at, u8(byte))
      expect real_reading(file) == model_reading(file)
    }
  }
}

// These edits use only bytes that mean something, so that several bad lines meet in one file.
test "a file with several edits is read as the plain reader reads it" (
  edits: List<(Edit, u16, u8)>,
) {
  meaningful = " \t\r\n#.01A"
  var file = copy sample.bytes
  for (kind, position, choice) in edits.first_items(sample.size) {
    edit_byte(edit file, kind, Int(position) % file.size, meaningful[Int(choice) % meaningful.size])
    expect real_reading(file) == model_reading(file)
  }
}
