// The `place` command (R16). A stop is known here by its position in the file, counted from 0.
import ./bus_line { Gain, Line }
import ./figures { Figure }
import ./modes
import ./plans { Direction, StopList, with_gain }
import ./verdicts { Tolerance }

pub type StopLimit = Int where 1 <= it <= 20

pub data Place {
  direction: Direction,
  gain: Gain,
  limit: StopLimit,
  at: StopList?,
  tolerance: Tolerance,
}

type Ending = stable | limit | stalled

// `chosen` is in the order of choosing, and `radii[n]` is the radius with the first n of them.
data Placement { chosen: List<Size>, radii: List<Figure>, ending: Ending }

data Trial { position: Size, radius: Figure }

pub fn Place.report(self, line: Line) -> Text {
  @describe(line, @search(line, plans.select(line, @at)))
}

fn Place.search(self, line: Line, candidates: [Size]) -> Placement {
  var chosen = List<Size>(), radii: List<Figure> = [modes.radius(line)]
  loop {
    present = radii[chosen.size]
    if verdicts.of_figure(present, @tolerance) == :stable {
      return Placement { chosen, radii, ending: :stable }
    }

    if chosen.size == @limit { return Placement { chosen, radii, ending: :limit } }
    if @best_trial(line, candidates, chosen) is some(best) and best.radius < present {
      chosen.push(best.position)
      radii.push(best.radius)
    } else {
      return Placement { chosen, radii, ending: :stalled }
    }
  }
}

// Returns none if every candidate is chosen already.
fn Place.best_trial(self, line: Line, candidates: [Size], chosen: [Size]) -> Trial? {
  candidates
    .filter(position => not chosen.has(position))
    .map(position => Trial { position, radius: @radius_with(line, chosen, position) })
    .min_by(trial => (trial.radius, trial.position))
}

// This works out the whole lap again. Swapping one factor of a kept product would be faster, but it
// would round differently from `check`, and can't undo a factor of zero.
fn Place.radius_with(self, line: Line, chosen: [Size], added: Size) -> Figure {
  modes.radius(with_gain(line, @direction, @gain, chosen + [added]))
}

fn Place.describe(self, line: Line, placement: Placement) -> Text {
  Placement { chosen, radii, ending } = placement
  var report = "start {@radius_text(radii[0])}\n"
  for index, position in chosen {
    report.add("add {line.stops[position].name} {@radius_text(radii[index + 1])}\n")
  }

  names = chosen.sorted().map(position => line.stops[position].name)
  list = if names.is_empty() { "" } else { " {names.join(",")}" }
  report + "stops {names.size}{list}\nended {ending.name}\n"
}

fn Place.radius_text(self, radius: Figure) -> Text {
  "radius {radius} {verdicts.of_figure(radius, @tolerance).name}"
}
