// The text of line files, for the tests of several modules. samples.tests has lines as values.
import ./bus_line { BusCount, Line }

// SPEC.md's first example. H is 300 and the radius is 1.4.
pub const unstable_line = "buses 2\nstop A 500 40 2 6 0 0\n"

// SPEC.md's second example. H is 300 and the radius is 0.707107.
pub const stable_line = "buses 4\nstop A 1100 70 2 3 0.6 0\n"

// SPEC.md's third example, with any FORWARD. The load is 0.1, so a gain of 0.1 just cancels it.
pub fn one_held_stop(forward: Str) -> Text { "buses 2\nstop A 560 10 2 3 {forward} 0\n" }

pub const two_stops = "buses 4\nstop A 540 30 2 3 0 0\nstop B 540 30 2 3 0 0\n"

// README.md's example.
pub const five_stops = """
  buses 6
  stop Depot 300 30 0.5 3 0 0
  stop Market 240 20 3 3 0 0
  stop School 280 20 1 3 0 0.05
  stop Station 320 40 4 3 0.1 0
  stop Park 260 20 1.5 2 0 0

  """

// Takes each stop's six numbers as they're written, and names the stops S0, S1 and so on.
pub fn numbered_stops(buses: BusCount, stops: [Str]) -> Text {
  "buses {buses}\n" + List.filled_by(stops.size, at => "stop S{at} {stops[at]}\n").join("")
}

// The same for a test that has a Line, whose own names are dropped.
pub fn file_text(line: Line) -> Text {
  stops = line.stops.map(stop => {
    values: List<Int> = [stop.run, stop.fixed, stop.rate, stop.board, stop.forward, stop.backward]
    values.map(value => "{value / 1000}.{(value % 1000).zero_pad(3)}").join(" ")
  })

  numbered_stops(line.buses, stops)
}

// Two buses serve the stops A to D, which all have these six numbers.
pub fn four_like_stops(numbers: Str) -> Text {
  "buses 2\n" + ["A", "B", "C", "D"].map(name => "stop {name} {numbers}\n").join("")
}

// A line of the largest size, whose holding all but removes many of its modes.
pub fn unevenly_held_line() -> Text {
  held = List.filled_by(377, at => {
    gain = (1.0 / (3.1 + 0.9 * F64(at).cos())).to_fixed(3)
    "60 0 0 0 {gain} {gain}"
  })

  numbered_stops(200, held + List.filled(123, "60 0 0.2 3 0 0"))
}
