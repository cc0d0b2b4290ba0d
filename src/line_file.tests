import ./samples { file_text, idle_stop }

fn parse(file: [u8]) -> Line {
  var parser = Parser.new()
  for chunk in file.chunks(7) { parser.feed(chunk) }
  parser.finish()
}

test "a line that's written reads back" (line: Line) {
  stops = List.filled_by(line.stops.size, at => Stop { ..line.stops[at], name: "S{at}" })
  expect parse(file_text(line)) == Line { buses: line.buses, stops }
}

test "each limit includes its ends" {
  line =
    parse("buses 0200\nstop {"z".repeat(64)} 36000 36000 1000 60 1 1\nstop aZ_-09 0.001 0 0 0 0 0")
  expect line.buses == 200 and line.stops.size == 2
}

test "a bad stop is reported by its line" {
  record = each(
    "stop B 0 0 0 0 0 0",
    "stop B 36000.001 0 0 0 0 0",
    "stop B 1 36000.001 0 0 0 0",
    "stop B 1 0 1000.001 0 0 0",
    "stop B 1 0 0 60.001 0 0",
    "stop B 1 0 0 0 1.001 0",
    "stop B 1 0 0 0 0 1.001",
    "stop B 1 0 0 0 0",
    "stop B 1 0 0 0 0 0 0",
    "stop A 1 0 0 0 0 0",
    "stop B.1 1 0 0 0 0 0",
    "stop é 1 0 0 0 0 0",
    "stop {"0".repeat(65)} 1 0 0 0 0 0",
    "Stop B 1 0 0 0 0 0",
    "buses 2",
  )
  expect parse("# loop\nbuses 2\n\nstop A 1 0 0 0 0 0\n{record}\nalso bad\n") fails :line(5)
}

test "the first record gives the number of buses" {
  record =
    each("buses 1", "buses 201", "buses 2.0", "buses", "buses 2 2", "bus 2", "stop B 1 0 0 0 0 0")
  expect parse("{record}\nstop A 1 0 0 0 0 0\n") fails :line(1)
}

test "names are case-sensitive" {
  expect parse("buses 2\nstop A 1 0 0 0 0 0\nstop a 1 0 0 0 0 0").stops.size == 2
}

test "a file needs buses and a stop" {
  expect parse(each("", " \n# nothing\n", "buses 2")) fails :incomplete
}

test "a 501st stop is refused" {
  full = file_text(Line { buses: 2, stops: List.filled(500, idle_stop()) })
  expect parse(full).stops.size == 500
  expect parse(full + "stop extra 1 0 0 0 0 0") fails :line(502)
}

test "a changed byte is never blamed on an earlier line" (position: u16, byte: u8) {
  var file = copy "buses 2\r\n# note\nstop A 1.5 0 2 3 0.25 0\nstop B 1 0 0 0 0 0".bytes
  at = Int(position) % file.size
  file[at] = byte
  _ = parse(file) catch fault {
    expect fault is :line(number) and number > file[..at].count(earlier => earlier == '\n')
  }
}
