// The `check` command.
import ./bus_line { Line }
import ./figures { signed_text }
import ./modes
import ./numbers { thousandths_text }
import ./verdicts { Tolerance }

pub type ModeCount = Int where 1 <= it <= 100

pub data Check { tolerance: Tolerance, top: ModeCount }

pub fn Check.report(self, line: Line, headway: Int) -> Text {
  claim result.starts_with("headway {thousandths_text(headway)}\n")

  // Whatever K is, the radius that's printed is the line's, and the verdict is the one on that
  // radius.
  claim if modes.radius(line) returns worst {
    result.ends_with("radius {worst}\nverdict {verdicts.of_figure(worst, @tolerance).name}\n")
  }

  dominant = modes.dominant(line, @top)
  var report = "headway {thousandths_text(headway)}\n"
  for mode in dominant {
    re = signed_text(mode.eigenvalue.re)
    im = signed_text(mode.eigenvalue.im)
    report.add("mode {mode.k} re {re} im {im} modulus {mode.modulus}\n")
  }

  radius = dominant[0].modulus
  report + "radius {radius}\nverdict {verdicts.of_figure(radius, @tolerance).name}\n"
}
