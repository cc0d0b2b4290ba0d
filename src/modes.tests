import random
import ./bus_line { Gain, Stop }
import ./figures { signed_text }
import ./samples { BusyStop, BusyStops, barely_used_stop, busy_line, idle_stop }

// Applies one stop of R4 to a wave of modulus 1, and returns what each bus was multiplied by.
fn measured_factors(stop: Stop, wave: [Complex]) -> List<Complex> {
  var re = wave.map(point => point.re), im = wave.map(point => point.im)
  Feedback(stop).apply(edit re)
  Feedback(stop).apply(edit im)
  List.filled_by(wave.size, bus => Complex {
    re: re[bus] * wave[bus].re + im[bus] * wave[bus].im,
    im: im[bus] * wave[bus].re - re[bus] * wave[bus].im,
  })
}

// Measures each mode's eigenvalue with R4, and none of R5's formulas. A wave that was carried
// through the whole lap would leak its rounding errors into modes that grow faster. So each stop
// gets a clean wave and has to give back a multiple of it. As R4 is linear, the lap gives their
// product.
fn expect_eigenvalues_match_a_lap(line: Line) {
  found = dominant(line, 100)
  expect found.map(mode => mode.k).sorted() == List.filled_by(line.buses / 2, index => index + 1)
  for mode in found {
    wave = List.filled_by(line.buses, bus => {
      angle = tau * F64(mode.k * (bus + 1) % line.buses) / F64(line.buses)
      Complex { re: angle.cos(), im: angle.sin() }
    })

    var size = 1.0, phase = 0.0, bound = 1e-9
    for stop in line.stops {
      factors = measured_factors(stop, wave)
      Complex { re, im } = factors[0]
      expect factors.all(factor => (factor.re - re).abs() + (factor.im - im).abs() <= 1e-13)
      size *= re.hypot(im)
      phase += im.atan2(re)
      bound *= max(1.0, re.hypot(im))
    }

    Complex { re: x, im: y } = mode.eigenvalue
    expect (x - size * phase.cos()).hypot(y - size * phase.sin()) <= bound
  }
}

test "P5: a lap multiplies each mode by its eigenvalue" (buses: BusCount, stops: BusyStops) {
  expect_eigenvalues_match_a_lap(busy_line(buses, stops))
}

test "P5 holds for a mode that another outgrows by millions of times" {
  rates: List<Int> = [
    10696, 12372, 11899, 12372, 9475, 11150, 5701, 10750, 11599, 11677, 11264, 11499, 12312, 11876,
    12086, 12181, 12322, 12163, 12246, 12170, 12252, 12358, 12353, 12320, 12357, 12362, 12365,
    12370, 12370, 12371, 12369, 12372, 12371, 12370, 12372, 12372, 12372, 12371, 12372, 12372,
    12372, 12372, 12372, 12372, 12372, 12372, 12372, 12372, 12372,
  ]
  stops = rates.map(rate => BusyStop { rate, forward: 0, backward: 0 })
  expect_eigenvalues_match_a_lap(busy_line(5, stops))
}

test "P5 holds on the largest line" {
  stops = List.filled_by(500, at => BusyStop { rate: at * 3, forward: at % 70, backward: at % 11 })
  expect_eigenvalues_match_a_lap(busy_line(200, stops))
}

test "the largest eigenvalue doesn't overflow" {
  stops = List.filled(500, Stop { ..idle_stop(), forward: 1000, backward: 1000 })
  expect "{radius(Line { buses: 4, stops })}" == "3.636029e+238"
}

test "the mode with 2k = N is exactly real" {
  stops = List.filled(500, Stop { ..idle_stop(), forward: 900, backward: 1000 })
  first = dominant(Line { buses: 4, stops }, 1)[0]
  expect first.k == 2 and first.eigenvalue.im == 0.0
}

test "a factor that's zero but for rounding isn't amplified by the other stops" {
  var stops = List.filled(500, Stop { ..idle_stop(), rate: 2000, board: 3000, backward: 1000 })
  stops[0] = Stop { ..idle_stop(), forward: 500, backward: 500 }
  first = dominant(Line { buses: 4, stops }, 1)[0]
  expect first.k == 1 and first.eigenvalue == Complex { re: 0.0, im: 0.0 }
}

fn first_mode(buses: BusCount, stop: Stop) -> Mode {
  dominant(Line { buses, stops: [stop] }, 100).first_where(mode => mode.k == 1)
    else panic("every line has a mode 1")
}

// With these gains and no load, mode 1's factor is zero. One load unit moves it by 2 sin(π/N) / 60
// million, and the last of these is the least nonzero factor that any line can have.
test "a factor counts as zero only if it's zero but for rounding" {
  (buses, gain, least) =
    each((2, 250, 3.333_333e-8), (4, 500, 2.357_023e-8), (6, 1000, 1.666_667e-8))
  unused = Stop { ..idle_stop(), forward: gain, backward: gain }
  expect first_mode(buses, unused).eigenvalue == Complex { re: 0.0, im: 0.0 }
  expect (first_mode(buses, barely_used_stop(gain, gain)).eigenvalue.modulus() - least).abs()
    < 1e-14
}

// A delay shrinks or grows furthest over many stops of one kind, so this draws 500 in stretches.
// It takes a seed because generated gains are mostly too near 0 or 1 to shrink a delay.
fn stretched_line(buses: BusCount, seed: u64) -> Line {
  var rng = random.new(seed), stops = List<BusyStop>()
  while stops.size < 500 {
    rate = if rng.below(2) == 0 { 0 } else { rng.below(20_000) }
    forward = rng.below(1001)
    backward = [0, forward, rng.below(1001)][rng.below(3)]
    stops.grow_by(1 + rng.below(500), BusyStop { rate, forward, backward })
  }

  stops.truncate(500)
  busy_line(buses, stops)
}

// Unlike test/speed.py, this also fails on a processor that's quick with subnormal floats. The next
// factor's parts are zero or over a quarter of epsilon, so multiplying by them stays normal too.
test "no lap computes with subnormal floats" (buses: BusCount, seed: u64) {
  least_part = F64.smallest_normal() / (F64.epsilon() / 4.0)
  line = stretched_line(buses, seed)
  stops = line.stops.map(stop => Feedback(stop))
  least_mode = all(line).min_by(mode => mode.eigenvalue.modulus()) else panic("there is a mode")
  for passed in 1..=stops.size {
    Complex { re, im } = lap_eigenvalue(stops[..passed], rotation(least_mode.k, buses))
    expect re == 0.0 or re.abs() >= least_part
    expect im == 0.0 or im.abs() >= least_part
  }
}

// Compares each mode's figures with those of R5's product, carried through every stop.
fn expect_figures_of_the_whole_product(line: Line) {
  for mode in all(line) {
    Complex { re: cos, im: sin } = rotation(mode.k, line.buses)
    var whole = Complex { re: 1.0, im: 0.0 }
    for stop in line.stops {
      Feedback { ahead: a, behind: b } = Feedback(stop)
      factor = Complex { re: 1.0 + (a - b) * (1.0 - cos), im: (a + b) * sin }
      whole =
        whole.times(if factor.modulus() < 1e-12 { Complex { re: 0.0, im: 0.0 } } else { factor })
    }

    expect signed_text(mode.eigenvalue.re) == signed_text(whole.re)
    expect signed_text(mode.eigenvalue.im) == signed_text(whole.im)
    expect mode.modulus == Figure(whole.modulus())
  }
}

test "the figures are those of the whole product" (buses: BusCount, seed: u64) {
  expect_figures_of_the_whole_product(stretched_line(buses, seed))
}

// The first stops shrink the last mode by as much as 10^7 each, and all the others triple it.
test "the figures are those of the whole product, however far it dips on the way" {
  shrinking = List.filled(each(0..=120), barely_used_stop(each(500, 499, 490), 0))
  tripling =
    List.filled(500 - shrinking.size, Stop { ..idle_stop(), forward: 1000, backward: 1000 })
  expect_figures_of_the_whole_product(Line { buses: each(2, 6), stops: shrinking + tripling })
}
