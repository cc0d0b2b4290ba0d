// How passing a stop changes the headways (R4).
import ./bus_line { Stop, full_load }

// R4's a and b, which weigh a headway against that of the bus ahead and of the bus behind.
pub data Feedback { ahead: F64, behind: F64 }

pub fn Feedback.new(stop: Stop) -> Feedback {
  // Subtracting in load units leaves just one rounding, even when the gain nearly cancels the load.
  ahead_units = stop.load_units() - stop.forward * (full_load / 1000)
  Feedback { ahead: F64(ahead_units) / F64(full_load), behind: F64(stop.backward) / 1000.0 }
}

// R4 as the spec writes it, with buses counted from 0.
spec fn passed(stop: Feedback, h: [F64], n: Int) -> F64 {
  require 0 <= n < h.size

  ahead = if n == 0 { h.size - 1 } else { n - 1 }
  behind = if n == h.size - 1 { 0 } else { n + 1 }
  h[n] + stop.ahead * (h[n] - h[ahead]) + stop.behind * (h[behind] - h[n])
}

// Changes all the headways at once, from their old values.
pub fn Feedback.apply(self, edit headways: [F64]) {
  require headways.size >= 2
  claim every bus in 0..headways.size { identical(headways[bus], passed(self, old headways, bus)) }

  first = headways[0]
  last = headways.size - 1
  var previous = headways[last]
  for bus in 0..last {
    invariant every done in 0..bus { identical(headways[done], passed(self, old headways, done)) }
    invariant identical(previous, (old headways)[if bus == 0 { last } else { bus - 1 }])

    own = headways[bus]
    headways[bus] = @new_headway(previous, own, headways[bus + 1])
    previous = own
  }

  headways[last] = @new_headway(previous, headways[last], first)
}

fn Feedback.new_headway(self, previous: F64, own: F64, next: F64) -> F64 {
  own + @ahead * (own - previous) + @behind * (next - own)
}

test "each bus sees its neighbors' old headways, around the ring" {
  var headways = [120.0, 80.0, 100.0]
  Feedback { ahead: 0.25, behind: 0.5 }.apply(edit headways)
  expect headways == [105.0, 80.0, 115.0]
}
