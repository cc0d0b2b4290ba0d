// The `place` command (R16). A stop is known here by its position in the file, counted from 0.
import ./bus_line { Line }
import ./figures { Figure }
import ./modes
import ./plans { Plan, with_gain }
import ./verdicts { Tolerance }

pub type StopLimit = Int where 1 <= it <= 20

// The plan's stops are the candidates, and only those that are chosen get its gain.
pub data Place { plan: Plan, limit: StopLimit, tolerance: Tolerance }

type Ending = stable | limit | stalled

// `chosen` is in the order of choosing, and `radii[n]` is the radius with the first n of them.
data Placement { chosen: List<Size>, radii: List<Figure>, ending: Ending }

data Trial { position: Size, radius: Figure }

pub fn Place.report(self, line: Line) -> Text {
  claim succeeds == plans.has_listed_stops(line, @plan.at)

  // What's described is the search over just the selected stops.
  claim if plans.select(line, @plan.at) returns selected and @search(line, selected) returns found {
    succeeds and result == @describe(line, found)
  }

  @describe(line, @search(line, plans.select(line, @plan.at)))
}

spec fn is_preferred(stop: Int, radius: Figure, other: Int, other_radius: Figure) -> Bool {
  radius < other_radius or (radius == other_radius and stop <= other)
}

fn Place.search(self, line: Line, candidates: [Size]) -> Placement {
  // P9: no stop is chosen twice or from outside the list, and no more than M are.
  claim result.chosen.size <= @limit and result.chosen.all_distinct(position => position)
  claim every position in result.chosen { candidates.has(position) }

  // P8: each radius is that of the line with the stops so far written in.
  claim result.radii.size == result.chosen.size + 1 and result.radii[0] == modes.radius(line)
  claim every n in 1..=result.chosen.size {
    result.radii[n]
      == modes.radius(with_gain(line, @plan.direction, @plan.gain, result.chosen[..n]))
  }

  // P9: each stop lowers the radius. No other would have lowered it more, and no earlier one as
  // much.
  claim every n in 0..result.chosen.size { result.radii[n + 1] < result.radii[n] }
  claim every n, added in result.chosen {
    every other in candidates {
      result.chosen[..n].has(other)
        or is_preferred(
          added,
          result.radii[n + 1],
          other,
          @radius_with(line, result.chosen[..n], other),
        )
    }
  }

  // P10, and the order of R16's steps. No stop is added to a line that's stable already.
  claim every n, radius in result.radii {
    (verdicts.of_figure(radius, @tolerance) == :stable)
      == (n == result.chosen.size and result.ending == :stable)
  }

  claim result.ending == :stable or (result.ending == :limit) == (result.chosen.size == @limit)
  claim if result.ending == :stalled {
    every other in candidates {
      result.chosen.has(other)
        or @radius_with(line, result.chosen, other) >= result.radii[result.chosen.size]
    }
  }

  // Whatever the gain, following the advice never leaves the line worse than it was.
  claim every radius in result.radii { radius <= result.radii[0] }

  var chosen = List<Size>(), radii: List<Figure> = [modes.radius(line)]
  loop {
    present = radii[chosen.size]
    if verdicts.of_figure(present, @tolerance) == :stable {
      return Placement { chosen, radii, ending: :stable }
    }

    if chosen.size == @limit { return Placement { chosen, radii, ending: :limit } }
    if @best_trial(line, candidates, chosen) is some(best) and best.radius < present {
      chosen.push(best.position)
      radii.push(best.radius)
    } else {
      return Placement { chosen, radii, ending: :stalled }
    }
  }
}

// Returns none if every candidate is chosen already.
fn Place.best_trial(self, line: Line, candidates: [Size], chosen: [Size]) -> Trial? {
  claim (result is none) == candidates.all(position => chosen.has(position))
  claim if result is some(best) {
    candidates.has(best.position)
      and not chosen.has(best.position)
      and best.radius == @radius_with(line, chosen, best.position)
      and every other in candidates {
        chosen.has(other)
          or is_preferred(best.position, best.radius, other, @radius_with(line, chosen, other))
      }
  }

  candidates
    .filter(position => not chosen.has(position))
    .map(position => Trial { position, radius: @radius_with(line, chosen, position) })
    .min_by(trial => (trial.radius, trial.position))
}

// This works out the whole lap again. Swapping one factor of a kept product would be faster, but it
// would round differently from `check`, and can't undo a factor of zero.
fn Place.radius_with(self, line: Line, chosen: [Size], added: Size) -> Figure {
  // The search's claims rely on this function, so it's pinned down here.
  claim result == modes.radius(with_gain(line, @plan.direction, @plan.gain, chosen + [added]))

  modes.radius(with_gain(line, @plan.direction, @plan.gain, chosen + [added]))
}

fn Place.describe(self, line: Line, placement: Placement) -> Text {
  Placement { chosen, radii, ending } = placement
  var report = "start {@radius_text(radii[0])}\n"
  for index, position in chosen {
    report.add("add {line.stops[position].name} {@radius_text(radii[index + 1])}\n")
  }

  names = chosen.sorted().map(position => line.stops[position].name)
  list = if names.is_empty() { "" } else { " {names.join(",")}" }
  report + "stops {names.size}{list}\nended {ending.name}\n"
}

fn Place.radius_text(self, radius: Figure) -> Text {
  "radius {radius} {verdicts.of_figure(radius, @tolerance).name}"
}
