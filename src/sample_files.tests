// The text of line files, for the tests of several modules. samples.tests has lines as values.
import ./bus_line { BusCount, Line }

// Takes each stop's six numbers as they're written, and names the stops S0, S1 and so on.
pub fn numbered_stops(buses: BusCount, stops: [Str]) -> Text {
  "buses {buses}\n" + List.filled_by(stops.size, at => "stop S{at} {stops[at]}\n").join("")
}

// The same for a test that has a Line, whose own names are dropped.
pub fn file_text(line: Line) -> Text {
  stops = line.stops.map(stop => {
    values: List<Int> = [stop.run, stop.fixed, stop.rate, stop.board, stop.forward, stop.backward]
    values.map(value => "{value / 1000}.{(value % 1000).zero_pad(3)}").join(" ")
  })

  numbered_stops(line.buses, stops)
}

// Two buses serve the stops A to D, which all have these six numbers.
pub fn four_like_stops(numbers: Str) -> Text {
  "buses 2\n" + ["A", "B", "C", "D"].map(name => "stop {name} {numbers}\n").join("")
}
