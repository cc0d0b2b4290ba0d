// The verdict on a spectral radius (R8).
import ./figures { Figure }

pub type Verdict = stable | unstable | undecided

// In millionths.
pub type Tolerance = Int where 0 <= it <= 500_000

// The radius, in millionths, at which a delay neither grows nor dies away.
const boundary = 1_000_000

pub fn of_millionths(radius: Int, tolerance: Tolerance) -> Verdict {
  // P2.
  claim (result == :undecided) == (-tolerance <= radius - 1_000_000 <= tolerance)
  claim (result == :stable) == (radius < 1_000_000 - tolerance)
  claim (result == :unstable) == (radius > 1_000_000 + tolerance)

  if radius < boundary - tolerance { return :stable }
  if radius > boundary + tolerance { return :unstable }
  :undecided
}

pub fn of_figure(radius: Figure, tolerance: Tolerance) -> Verdict {
  // Whatever the tolerance, no line whose delays last is called stable, and no other is called
  // unstable.
  claim if result == :stable { radius.exponent == 0 and radius.digits < 1_000_000 }
  claim if result == :unstable { radius.exponent > 0 or radius.digits > 1_000_000 }
  claim if radius.exponent > 0 { result == :unstable }
  claim if radius.exponent == 0 { result == of_millionths(radius.digits, tolerance) }

  if radius.is_plain() { of_millionths(radius.digits, tolerance) } else { :unstable }
}

expect of_millionths(998_999, 1000) == :stable
expect of_millionths(999_000, 1000) == :undecided
expect of_millionths(1_000_000, 0) == :undecided
expect of_millionths(1_001_000, 1000) == :undecided
expect of_millionths(1_001_001, 1000) == :unstable
expect of_figure(Figure(1e6), 1000) == :unstable
