// Whether a line has a steady state (R2), and its headway there (R3).
import ./bus_line { BusCount, Line, full_load }

// `spare_load` is N less the sum of all β, in load units. `position` counts stops from 0.
pub type State = steady(spare_load: Int) | saturated(position: Size) | overloaded

pub fn state(buses: BusCount, loads: [Int]) -> State {
  // P1.
  claim (result is :steady(_))
    == (loads.all(load => load < 60_000_000) and loads.sum() < buses * 60_000_000)
  claim (result is :saturated(_)) == loads.any(load => load >= 60_000_000)
  claim if result is :saturated(first) {
    first < loads.size
      and loads[first] >= 60_000_000
      and every earlier in 0..first { loads[earlier] < 60_000_000 }
  }

  // The headway is never worked out by dividing by zero, or by a negative number.
  claim if result is :steady(spare) { spare > 0 and spare + loads.sum() == buses * 60_000_000 }

  if loads.find_where(load => load >= full_load) is some(first) { return :saturated(first) }
  spare_load = buses * full_load - loads.sum()
  if spare_load > 0 { :steady(spare_load) } else { :overloaded }
}

pub type NoSteadyState = saturated(name: Text) | overloaded

// Returns H in milliseconds.
pub fn headway(line: Line) -> Int {
  match state(line.buses, line.stops.map(stop => stop.load_units())) {
    :saturated(position) => fail NoSteadyState.saturated(line.stops[position].name)
    :overloaded => fail NoSteadyState.overloaded
    :steady(spare_load) => {
      empty_lap_time = line.stops.sum(stop => stop.run + stop.fixed)
      empty_lap_time.mul_div(full_load, spare_load, :half_up)
        else panic("the limits keep H below 2^63 ms")
    }
  }
}
