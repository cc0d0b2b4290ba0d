import ./bus_line { WrittenRate }
import ./samples { idle_stop, with_writable_rates }

fn scaled(rates: [WrittenRate], percent: Demand) -> List<Int> {
  line = Line { buses: 2, stops: rates.map(rate => Stop { ..idle_stop(), rate }) }
  apply(percent, line).stops.map(stop => Int(stop.rate))
}

test "each rate is rounded by itself to the nearest thousandth, halves up" {
  expect scaled([5, 1, 1, 4, 0], 50) == [3, 1, 1, 2, 0]
  expect scaled([49, 50, 149, 150], 1) == [0, 1, 1, 2]
}

test "the highest rate can be scaled to both ends of the range" {
  expect scaled([1_000_000], 0) == [0]
  expect scaled([1_000_000], 1000) == [10_000_000]
}

test "P11: demand changes nothing but the rates" (drawn: Line, percent: Demand) {
  line = with_writable_rates(drawn)
  changed = apply(percent, line)
  expect changed.buses == line.buses
  expect changed.stops.map(stop => Stop { ..stop, rate: 0 })
    == line.stops.map(stop => Stop { ..stop, rate: 0 })
}

test "P12: a demand of 100 changes nothing" (drawn: Line) {
  line = with_writable_rates(drawn)
  expect apply(100, line) == line
}
