// Lines for the tests of several modules.
import ./bus_line { Stop }

// A stop that has no passengers and no control, so it leaves the headways alone.
pub fn idle_stop() -> Stop {
  Stop { name: "A", run: 1, fixed: 0, rate: 0, board: 0, forward: 0, backward: 0 }
}
