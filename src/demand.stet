// Scales a line's passenger rates for a busier or quieter hour (R17).
import ./bus_line { Line, Stop, max_written_rate }

// A percentage of the rates in the file.
pub type Demand = Int where 0 <= it <= 1000

// Takes a line as it was read. One that's scaled already may have too high a rate to scale again.
pub fn apply(percent: Demand, line: Line) -> Line {
  require line.stops.all(stop => stop.rate <= max_written_rate)

  stops = line.stops.map(stop => Stop { ..stop, rate: (stop.rate * percent + 50) / 100 })
  Line { buses: line.buses, stops }
}
