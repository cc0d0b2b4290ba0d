// Stops, lines and plans for the tests of several modules. sample_files.tests has lines as text.
import ./bus_line { BusCount, Gain, Line, Stop, StopName }
import ./numbers { thousandths_text }
import ./plans { Direction, Plan, StopList }

// A stop that has no passengers and no control, so it leaves the headways alone.
pub fn idle_stop() -> Stop {
  Stop { name: "A", run: 1, fixed: 0, rate: 0, board: 0, forward: 0, backward: 0 }
}

// A stop whose load is one unit, which is the least that isn't zero.
pub fn barely_used_stop(forward: Gain = 0, backward: Gain = 0) -> Stop {
  Stop { ..idle_stop(), rate: 1, board: 1, forward, backward }
}

// A generated line may have rates that only demand can give. This lowers those to fit in a file.
// The bound is `max_written_rate`, written out so that the tests would catch a slip in it.
pub fn with_writable_rates(line: Line) -> Line {
  stops = line.stops.map(stop => Stop {
    ..stop,
    rate: if stop.rate > 1_000_000 { stop.rate / 10 } else { stop.rate },
  })

  Line { buses: line.buses, stops }
}

// Generated stops are nearly all saturated, so these are drawn with a load below 1.
pub data BusyStop { rate: UnsaturatedRate, forward: Gain, backward: Gain }
pub type UnsaturatedRate = Int where 0 <= it < 20_000
pub type BusyStops = List<BusyStop> where 1 <= it.size <= 500

// The stops are named S0, S1 and so on.
pub fn busy_line(buses: BusCount, drawn: BusyStops) -> Line {
  base = Stop { ..idle_stop(), run: 600_000, board: 3000 }
  stops = List.filled_by(drawn.size, index => Stop {
    ..base,
    name: "S{index}",
    rate: drawn[index].rate,
    forward: drawn[index].forward,
    backward: drawn[index].backward,
  })

  Line { buses, stops }
}

// Generated names are never those of a line's stops, so this makes a list from drawn numbers. With
// no numbers, there's no list.
pub fn picked_stops(stops: BusyStops, picks: [u16]) -> StopList? {
  var names = List<StopName>()
  for pick in picks { names.push_unique("S{pick % stops.size}") }
  StopList.of(names)
}

// Returns `--at` with its value, or an empty text if there's no list.
pub fn written_list(at: StopList?) -> Text { at.map(names => "--at {names.join(",")}") else "" }

// Returns each of a plan's options with its value.
pub fn written_plan(plan: Plan?) -> List<Text> {
  Plan { direction, gain, at } = plan else return []
  ["--gain {direction.name}", "--value {thousandths_text(gain)}", written_list(at)]
}

// The line that a planner would get by editing the file.
pub fn edited_line(
  buses: BusCount,
  stops: BusyStops,
  direction: Direction,
  gain: Gain,
  at: StopList?,
) -> Line {
  var edited = copy stops
  for index, edit stop in edited {
    if at is some(names) and not names.has("S{index}") { continue }
    if direction == :forward { stop.forward = gain } else { stop.backward = gain }
  }

  busy_line(buses, edited)
}
