import ./bus_line { Stop }
import ./samples { BusyStop, BusyStops, busy_line, idle_stop }

// Runs each mode's wave through R4, which shares none of R5's formulas.
fn expect_eigenvalues_match_a_lap(line: Line) {
  found = dominant(line, 100)
  expect found.map(mode => mode.k).sorted() == List.filled_by(line.buses / 2, index => index + 1)
  for mode in found {
    angles = List.filled_by(line.buses, bus => tau * F64(mode.k * (bus + 1)) / F64(line.buses))
    var re = angles.map(angle => angle.cos()), im = angles.map(angle => angle.sin())
    var bound = 1e-9
    for stop in line.stops {
      feedback = Feedback(stop)
      feedback.apply(edit re)
      feedback.apply(edit im)
      factor_re = 1.0 + (feedback.ahead - feedback.behind) * (1.0 - angles[0].cos())
      bound *= max(1.0, factor_re.hypot((feedback.ahead + feedback.behind) * angles[0].sin()))
    }

    Complex { re: x, im: y } = mode.eigenvalue
    for bus, angle in angles {
      error_re = re[bus] - (x * angle.cos() - y * angle.sin())
      error_im = im[bus] - (x * angle.sin() + y * angle.cos())
      expect error_re.hypot(error_im) <= bound
    }
  }
}

test "P5: a lap multiplies each mode by its eigenvalue" (buses: BusCount, stops: BusyStops) {
  expect_eigenvalues_match_a_lap(busy_line(buses, stops))
}

test "P5 holds on the largest line" {
  stops = List.filled_by(500, at => BusyStop { rate: at * 3, forward: at % 70, backward: at % 11 })
  expect_eigenvalues_match_a_lap(busy_line(200, stops))
}

test "the largest eigenvalue doesn't overflow" {
  stops = List.filled(500, Stop { ..idle_stop(), forward: 1000, backward: 1000 })
  expect "{radius(Line { buses: 4, stops })}" == "3.636029e+238"
}

test "the mode with 2k = N is exactly real" {
  stops = List.filled(500, Stop { ..idle_stop(), forward: 900, backward: 1000 })
  first = dominant(Line { buses: 4, stops }, 1)[0]
  expect first.k == 2 and first.eigenvalue.im == 0.0
}

test "a factor that's zero but for rounding isn't amplified by the other stops" {
  var stops = List.filled(500, Stop { ..idle_stop(), rate: 2000, board: 3000, backward: 1000 })
  stops[0] = Stop { ..idle_stop(), forward: 500, backward: 500 }
  first = dominant(Line { buses: 4, stops }, 1)[0]
  expect first.k == 1 and first.eigenvalue == Complex { re: 0.0, im: 0.0 }
}
