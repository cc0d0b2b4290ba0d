// The `sweep` command (R9 and R10).
import ./bus_line { Gain, Line }
import ./figures { Figure }
import ./modes
import ./numbers { thousandths_text }
import ./plans { Direction, StopList, with_gain }
import ./verdicts { Tolerance, Verdict }

// In thousandths.
pub type Step = Int where 1 <= it <= 1000

pub data Sweep {
  direction: Direction,
  from: Gain,
  to: Gain,
  step: Step,
  at: StopList? = none,
  tolerance: Tolerance,
} where from <= to

data Trial { gain: Gain, radius: Figure, verdict: Verdict }

pub fn Sweep.report(self, line: Line) -> Text {
  claim succeeds == plans.has_listed_stops(line, @at)

  // Every trial is printed, and the closing lines are chosen from those same trials.
  claim if plans.select(line, @at) returns selected and @trials(line, selected) returns tried {
    succeeds and result == gain_lines(tried) + closing_lines(first_stable(tried), best(tried).gain)
  }

  trials = @trials(line, plans.select(line, @at))
  gain_lines(trials) + closing_lines(first_stable(trials), best(trials).gain)
}

fn gain_lines(trials: [Trial]) -> Text {
  trials
    .map(
      trial => "gain {thousandths_text(trial.gain)} radius {trial.radius} {trial.verdict.name}\n"
    )
    .join("")
}

fn closing_lines(first_stable_gain: Gain?, best_gain: Gain) -> Text {
  first = first_stable_gain.map(gain => thousandths_text(gain)) else "none"
  "first-stable {first}\nbest {thousandths_text(best_gain)}\n"
}

fn Sweep.trials(self, line: Line, selected: [Size]) -> List<Trial> {
  // R9: the gains are A, A + C and so on, and the next one would be past B.
  claim every index, trial in result { trial.gain == @from + index * @step and trial.gain <= @to }
  claim @from + result.size * @step > @to

  // P7: these are the radius and the verdict that `check` is proved to print.
  claim every trial in result {
    trial.radius == modes.radius(with_gain(line, @direction, trial.gain, selected))
      and trial.verdict == verdicts.of_figure(trial.radius, @tolerance)
  }

  List.filled_by((@to - @from) / @step + 1, index => {
    gain = @from + index * @step
    radius = modes.radius(with_gain(line, @direction, gain, selected))
    Trial { gain, radius, verdict: verdicts.of_figure(radius, @tolerance) }
  })
}

fn first_stable(trials: [Trial]) -> Gain? {
  // P4.
  claim (result is none) == trials.all(trial => trial.verdict != :stable)
  claim if result is some(least) {
    trials.any(trial => trial.verdict == :stable and trial.gain == least)
      and every trial in trials {
        if trial.verdict == :stable { least <= trial.gain }
      }
  }

  trials.filter(trial => trial.verdict == :stable).min_by(trial => trial.gain)?.gain
}

fn best(trials: [Trial]) -> Trial {
  require not trials.is_empty()
  claim trials.has(result)
  claim every trial in trials {
    result.radius < trial.radius or (result.radius == trial.radius and result.gain <= trial.gain)
  }

  trials.min_by(trial => (trial.radius, trial.gain)) else panic("there is at least one trial")
}

test "the closing gains don't depend on the order of the trials" {
  trials = [
    Trial { gain: 900, radius: Figure(0.5), verdict: :stable },
    Trial { gain: 100, radius: Figure(1.0), verdict: :undecided },
    Trial { gain: 700, radius: Figure(0.500_000_4), verdict: :stable },
    Trial { gain: 300, radius: Figure(0.9), verdict: :stable },
  ]
  expect first_stable(trials) == 300 and best(trials).gain == 700
  expect first_stable([]) is none
}
