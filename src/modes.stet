// The eigenvalues of one lap (R5), and the dominant ones among them (R7).
import math { tau }
import ./bus_line { BusCount, Line }
import ./feedback { Feedback }
import ./figures { Figure }
import ./ranking

pub data Complex { re: F64, im: F64 }

fn Complex.times(self, other: Complex) -> Complex {
  Complex { re: @re * other.re - @im * other.im, im: @re * other.im + @im * other.re }
}

// An eigenvalue can reach 3^500, so squaring its parts would overflow.
fn Complex.modulus(self) -> F64 { @re.hypot(@im) }

// A factor whose modulus is below this counts as zero.
const least_factor = 1e-12

pub data Mode { k: Int, eigenvalue: Complex, modulus: Figure }

// Returns the first `count` modes by rank, or all of them if there are fewer.
pub fn dominant(line: Line, count: Size) -> List<Mode> {
  stops = line.stops.map(stop => Feedback(stop))
  modes = List.filled_by(line.buses / 2, index => {
    k = index + 1
    eigenvalue = lap_eigenvalue(stops, rotation(k, line.buses))
    Mode { k, eigenvalue, modulus: Figure(eigenvalue.modulus()) }
  })

  entries = modes.map(mode => ranking.Entry { k: mode.k, modulus: mode.modulus })
  ranking.top(count, entries).map(entry => modes[entry.k - 1])
}

pub fn radius(line: Line) -> Figure { dominant(line, 1)[0].modulus }

// Returns cos θ + i sin θ for mode k.
fn rotation(k: Int, buses: BusCount) -> Complex {
  if 2 * k == buses { return Complex { re: -1.0, im: 0.0 } }
  angle = tau * F64(k) / F64(buses)
  Complex { re: angle.cos(), im: angle.sin() }
}

fn lap_eigenvalue(stops: [Feedback], turn: Complex) -> Complex {
  var product = Complex { re: 1.0, im: 0.0 }
  for stop in stops {
    re = 1.0 + (stop.ahead - stop.behind) * (1.0 - turn.re)
    im = (stop.ahead + stop.behind) * turn.im
    if re * re + im * im < least_factor * least_factor { return Complex { re: 0.0, im: 0.0 } }
    product = product.times(Complex { re, im })
  }

  product
}
