// The eigenvalues of one lap (R5), and the dominant ones among them (R7).
import math { tau }
import ./bus_line { BusCount, Line }
import ./feedback { Feedback }
import ./figures { Figure }
import ./ranking

pub data Complex { re: F64, im: F64 }

const zero = Complex { re: 0.0, im: 0.0 }

fn Complex.times(self, other: Complex) -> Complex {
  Complex { re: @re * other.re - @im * other.im, im: @re * other.im + @im * other.re }
}

// An eigenvalue can reach 3^500, so squaring its parts would overflow.
fn Complex.modulus(self) -> F64 { @re.hypot(@im) }

// A factor whose modulus is below this counts as zero.
const least_factor = 1e-12

// A product that falls below this counts as zero too. Otherwise it could go on down to subnormal
// floats, on which many processors are far slower. No figure changes: with a load below 1, no
// factor's modulus is over 3, so the rest of the lap can't grow it to half a millionth.
const least_product = 1e-250

expect least_product * 3.0.powi(bus_line.max_stops) < 0.000_000_5

pub data Mode { k: Int, eigenvalue: Complex, modulus: Figure }

fn Mode.new(stops: [Feedback], k: Int, buses: BusCount) -> Mode {
  eigenvalue = lap_eigenvalue(stops, rotation(k, buses))
  Mode { k, eigenvalue, modulus: Figure(eigenvalue.modulus()) }
}

// Returns all of the line's modes, in order of k.
fn all(line: Line) -> List<Mode> {
  // R5: the modes are k = 1 to floor(N/2).
  claim result.size == line.buses / 2
  claim every index, mode in result { mode.k == index + 1 }

  stops = line.stops.map(stop => Feedback(stop))
  List.filled_by(line.buses / 2, index => Mode(stops, index + 1, line.buses))
}

spec fn outranks(a: Mode, b: Mode) -> Bool {
  a.modulus > b.modulus or (a.modulus == b.modulus and a.k < b.k)
}

// Returns the first `count` modes by rank, or all of them if there are fewer.
pub fn dominant(line: Line, count: Size) -> List<Mode> {
  // R7, over all of the line's modes.
  claim result.size == min(count, line.buses / 2)
  claim every given in result {
    1 <= given.k <= line.buses / 2 and identical(given, all(line)[given.k - 1])
  }

  claim every i in 1..result.size { outranks(result[i - 1], result[i]) }
  claim every mode in all(line) {
    result.any(given => given.k == mode.k) or every given in result { outranks(given, mode) }
  }

  // No mode is worse than the one that's shown first.
  claim if count > 0 {
    every mode in all(line) { mode.modulus <= result[0].modulus }
  }

  modes = all(line)
  entries = modes.map(mode => ranking.Entry { k: mode.k, modulus: mode.modulus })
  ranking.top(count, entries).map(entry => modes[entry.k - 1])
}

pub fn radius(line: Line) -> Figure {
  claim all(line).any(mode => mode.modulus == result)
  claim every mode in all(line) { mode.modulus <= result }

  dominant(line, 1)[0].modulus
}

// Returns cos θ + i sin θ for mode k.
fn rotation(k: Int, buses: BusCount) -> Complex {
  if 2 * k == buses { return Complex { re: -1.0, im: 0.0 } }
  angle = tau * F64(k) / F64(buses)
  Complex { re: angle.cos(), im: angle.sin() }
}

fn lap_eigenvalue(stops: [Feedback], turn: Complex) -> Complex {
  var product = Complex { re: 1.0, im: 0.0 }
  for stop in stops {
    re = 1.0 + (stop.ahead - stop.behind) * (1.0 - turn.re)
    im = (stop.ahead + stop.behind) * turn.im
    if re * re + im * im < least_factor * least_factor { return zero }
    product = product.times(Complex { re, im })
    if product.re.abs() + product.im.abs() < least_product { return zero }
  }

  product
}
