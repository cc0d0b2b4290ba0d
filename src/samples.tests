// Lines for the tests of several modules.
import ./bus_line { Line, Stop }

// A stop that has no passengers and no control, so it leaves the headways alone.
pub fn idle_stop() -> Stop {
  Stop { name: "A", run: 1, fixed: 0, rate: 0, board: 0, forward: 0, backward: 0 }
}

// Writes a line as a file, with the names S0, S1 and so on in place of its own.
pub fn file_text(line: Line) -> Text {
  var text = "buses {line.buses}\n"
  for index, stop in line.stops {
    values: List<Int> = [stop.run, stop.fixed, stop.rate, stop.board, stop.forward, stop.backward]
    decimals = values.map(value => "{value / 1000}.{(value % 1000).zero_pad(3)}")
    text.add("stop S{index} {decimals.join(" ")}\n")
  }

  text
}
