// The `sweep` command (R9 and R10).
import ./bus_line { Gain, Line, Stop }
import ./figures { Figure }
import ./modes
import ./numbers { thousandths_text }
import ./verdicts { Tolerance, Verdict }

pub type Direction = forward | backward

// In thousandths.
pub type Step = Int where 1 <= it <= 1000

pub data Sweep { direction: Direction, from: Gain, to: Gain, step: Step, tolerance: Tolerance }
  where from <= to

data Trial { gain: Gain, radius: Figure, verdict: Verdict }

pub fn Sweep.report(self, line: Line) -> Text {
  var trials = List<Trial>(), report = ""
  for gain in @from..=@to by @step {
    radius = modes.radius(with_gain(line, @direction, gain))
    verdict = verdicts.of_figure(radius, @tolerance)
    trials.push(Trial { gain, radius, verdict })
    report.add("gain {thousandths_text(gain)} radius {radius} {verdict.name}\n")
  }

  first = first_stable(trials).map(gain => thousandths_text(gain)) else "none"
  report + "first-stable {first}\nbest {thousandths_text(best(trials).gain)}\n"
}

fn with_gain(line: Line, direction: Direction, gain: Gain) -> Line {
  stops = line.stops.map(stop => match direction {
    :forward => Stop { ..stop, forward: gain }
    :backward => Stop { ..stop, backward: gain }
  })

  Line { buses: line.buses, stops }
}

fn first_stable(trials: [Trial]) -> Gain? {
  // P4.
  claim (result is none) == trials.all(trial => trial.verdict != :stable)
  claim if result is some(least) {
    trials.any(trial => trial.verdict == :stable and trial.gain == least)
      and every trial in trials {
        if trial.verdict == :stable { least <= trial.gain }
      }
  }

  trials.filter(trial => trial.verdict == :stable).min_by(trial => trial.gain)?.gain
}

fn best(trials: [Trial]) -> Trial {
  require not trials.is_empty()
  claim trials.has(result)
  claim every trial in trials {
    result.radius < trial.radius or (result.radius == trial.radius and result.gain <= trial.gain)
  }

  trials.min_by(trial => (trial.radius, trial.gain)) else panic("there is at least one trial")
}

test "the closing gains don't depend on the order of the trials" {
  trials = [
    Trial { gain: 900, radius: Figure(0.5), verdict: :stable },
    Trial { gain: 100, radius: Figure(1.0), verdict: :undecided },
    Trial { gain: 700, radius: Figure(0.500_000_4), verdict: :stable },
    Trial { gain: 300, radius: Figure(0.9), verdict: :stable },
  ]
  expect first_stable(trials) == 300 and best(trials).gain == 700
  expect first_stable([]) is none
}
