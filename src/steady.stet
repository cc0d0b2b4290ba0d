// Whether a line has a steady state (R2), and its headway there (R3).
import ./bus_line { BusCount, Line, Stop, full_load }

// `spare_load` is N less the sum of all β, in load units. `position` counts stops from 0.
pub type State = steady(spare_load: Int) | saturated(position: Size) | overloaded

pub fn state(buses: BusCount, loads: [Int]) -> State {
  // P1.
  claim (result is :steady(_))
    == (loads.all(load => load < 60_000_000) and loads.sum() < buses * 60_000_000)
  claim (result is :saturated(_)) == loads.any(load => load >= 60_000_000)
  claim if result is :saturated(first) {
    first < loads.size
      and loads[first] >= 60_000_000
      and every earlier in 0..first { loads[earlier] < 60_000_000 }
  }

  // The headway is never worked out by dividing by zero, or by a negative number.
  claim if result is :steady(spare) { spare > 0 and spare + loads.sum() == buses * 60_000_000 }

  if loads.find_where(load => load >= full_load) is some(first) { return :saturated(first) }
  spare_load = buses * full_load - loads.sum()
  if spare_load > 0 { :steady(spare_load) } else { :overloaded }
}

pub type NoSteadyState = saturated(name: Text) | overloaded

// R1 to R3 in the line file's own numbers. These share nothing with the code, so that one slip
// can't change both.
spec fn is_saturated(stop: Stop) -> Bool { stop.rate * stop.board >= 60_000_000 }

spec fn spare_units(line: Line) -> Int {
  line.buses * 60_000_000 - line.stops.sum(stop => stop.rate * stop.board)
}

spec fn time_units(line: Line) -> Int { line.stops.sum(stop => stop.run + stop.fixed) * 60_000_000 }

pub spec fn has_steady_state(line: Line) -> Bool {
  not line.stops.any(stop => is_saturated(stop)) and spare_units(line) > 0
}

// Returns H in milliseconds.
pub fn headway(line: Line) -> Int {
  claim never panics

  // R2.
  claim succeeds == has_steady_state(line)
  claim if line.stops.first_where(stop => is_saturated(stop)) is some(first) {
    fails NoSteadyState.saturated(name) and name == first.name
  } else if spare_units(line) <= 0 {
    fails NoSteadyState.overloaded
  }

  // R3: the exact headway, time_units / spare_units, is at least H − ½ and is below H + ½.
  claim if succeeds {
    (2 * result - 1) * spare_units(line)
      <= 2 * time_units(line)
      < (2 * result + 1) * spare_units(line)
  }

  match state(line.buses, line.stops.map(stop => stop.load_units())) {
    :saturated(position) => fail NoSteadyState.saturated(line.stops[position].name)
    :overloaded => fail NoSteadyState.overloaded
    :steady(spare_load) => {
      empty_lap_time = line.stops.sum(stop => stop.run + stop.fixed)
      empty_lap_time.mul_div(full_load, spare_load, :half_up)
        else panic("the limits keep H below 2^63 ms")
    }
  }
}
