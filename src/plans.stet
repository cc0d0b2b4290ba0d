// Selects stops by name (R14), and changes a gain at just those stops (R15).
import ./bus_line { Gain, Line, Stop, StopName }

pub type Direction = forward | backward

// The value of `--at`, in the order that it was written.
pub type StopList = List<StopName> where not it.is_empty() and Set.of(it).size == it.size

pub data Plan { direction: Direction, gain: Gain, at: StopList? }

pub data UnknownStop { name: Text }

spec fn has_stop(line: Line, name: Str) -> Bool { line.stops.any(stop => stop.name == name) }

pub spec fn has_listed_stops(line: Line, at: StopList?) -> Bool {
  if at is some(names) { names.all(name => has_stop(line, name)) } else { true }
}

spec fn is_selected(stop: Stop, at: StopList?) -> Bool {
  if at is some(names) { names.has(stop.name) } else { true }
}

// Returns the positions of the selected stops, counted from 0, in file order.
pub fn select(line: Line, at: StopList?) -> List<Size> {
  // R14. Neither claim on the result depends on the order of the list.
  claim if at is some(names)
      and names.first_where(name => not has_stop(line, name)) is some(first) {
    fails UnknownStop { name } and name == first
  } else {
    succeeds
  }

  claim if succeeds {
    every index, stop in line.stops { result.has(index) == is_selected(stop, at) }
  }

  claim if succeeds {
    result.all(position => position < line.stops.size)
      and every i in 1..result.size { result[i - 1] < result[i] }
  }

  if at is some(names)
      and names.first_where(name => not line.stops.any(stop => stop.name == name)) is some(name) {
    fail UnknownStop { name }
  }

  var positions = List<Size>()
  for position, stop in line.stops {
    if at is some(names) and not names.has(stop.name) { continue }
    positions.push(position)
  }

  positions
}

pub fn with_gain(line: Line, direction: Direction, gain: Gain, positions: [Size]) -> Line {
  // P8: the chosen gain is replaced at the given stops, and nothing else changes.
  claim result.buses == line.buses and result.stops.size == line.stops.size
  claim every index, stop in line.stops {
    result.stops[index] == Stop {
      ..stop,
      forward: if direction == :forward and positions.has(index) { gain } else { stop.forward },
      backward: if direction == :backward and positions.has(index) { gain } else { stop.backward },
    }
  }

  var stops = copy line.stops
  for position in positions {
    match direction {
      :forward => stops[position].forward = gain
      :backward => stops[position].backward = gain
    }
  }

  Line { buses: line.buses, stops }
}

// Returns the line as it would be with the plan written into its file.
pub fn apply(plan: Plan?, line: Line) -> Line {
  claim if plan is none { succeeds and result == line }
  claim if plan is some(given) { succeeds == has_listed_stops(line, given.at) }

  // R15 and P8, by the stops' names.
  claim if plan is some(given) and succeeds {
    result.buses == line.buses
      and result.stops.size == line.stops.size
      and every index, stop in line.stops {
        result.stops[index]
          == if not is_selected(stop, given.at) {
            stop
          } else if given.direction == :forward {
            Stop { ..stop, forward: given.gain }
          } else {
            Stop { ..stop, backward: given.gain }
          }
      }
  }

  Plan { direction, gain, at } = plan else return line
  with_gain(line, direction, gain, select(line, at))
}
