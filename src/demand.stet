// Scales a line's passenger rates for a busier or quieter hour (R17).
import ./bus_line { Line, Stop, max_written_rate }

// A percentage of the rates in the file.
pub type Demand = Int where 0 <= it <= 1000

// Takes a line as it was read. One that's scaled already may have too high a rate to scale again.
pub fn apply(percent: Demand, line: Line) -> Line {
  proved require line.stops.all(stop => stop.rate <= max_written_rate)
  claim never panics

  // P11: nothing but the rates changes.
  claim result.buses == line.buses and result.stops.size == line.stops.size
  claim every index, stop in line.stops { Stop { ..result.stops[index], rate: stop.rate } == stop }

  // R17: at every stop, RATE × P / 100 is at least the new rate − ½ and is below the new rate + ½.
  claim every index, stop in line.stops {
    100 * result.stops[index].rate - 50 <= stop.rate * percent < 100 * result.stops[index].rate + 50
  }

  // P12.
  claim if percent == 100 { result == line }

  // Rounding never takes passengers from a busier hour, or gives them to a quieter or empty one.
  claim every index, stop in line.stops {
    if percent >= 100 {
      result.stops[index].rate >= stop.rate
    } else {
      result.stops[index].rate <= stop.rate
    }
  }

  claim if percent == 0 { result.stops.all(stop => stop.rate == 0) }

  stops = line.stops.map(stop => Stop { ..stop, rate: (stop.rate * percent + 50) / 100 })
  Line { buses: line.buses, stops }
}
