// The `trace` command (R11 and R12).
//
// R4 uses only differences between headways, so it's applied here to each headway's excess over H,
// in milliseconds. Were H added in, a float would lose an excess that's small beside it, even
// though later stops may grow that excess again. One that's small beside the rounding errors of
// earlier stops can still be lost, as README.md warns.
import ./bus_line { Line }
import ./feedback { Feedback }
import ./numbers { thousandths_text }

// In milliseconds.
pub type Delay = Int where 0 <= it <= 36_000_000
pub type LapCount = Int where 1 <= it <= 1000

pub data Trace { delay: Delay, laps: LapCount }

pub data DelayTooLarge {}

pub fn Trace.report(self, line: Line, headway: Int) -> Text {
  claim fails == (@delay >= headway)

  if @delay >= headway { fail DelayTooLarge {} }
  var excesses = List.filled(line.buses, 0.0)
  excesses[0] = F64(@delay)
  excesses[1] = -F64(@delay)

  var report = lap_line(0, headway, excesses)
  for lap in 1..=@laps {
    for stop in line.stops {
      Feedback(stop).apply(edit excesses)
      if excesses.find_where(excess => is_bunched(headway, excess)) is some(index) {
        return report + "bunched lap {lap} stop {stop.name} bus {index + 1}\n"
      }
    }

    report.add(lap_line(lap, headway, excesses))
  }

  report + "spaced laps {@laps}\n"
}

fn lap_line(lap: Int, headway: Int, excesses: [F64]) -> Text {
  headways = excesses.map(excess => thousandths_text(rounded_headway(headway, excess)))
  "lap {lap} {headways.join(" ")}\n"
}

fn is_bunched(headway: Int, excess: F64) -> Bool {
  // The first test only saves time: it spares most buses the exact rounding.
  excess < -0.5 * F64(headway) and rounded_headway(headway, excess) <= 0
}

// H fits in an Int, but an excess can be several times H, so it's converted in two exact parts.
fn rounded_headway(headway: Int, excess: F64) -> i128 {
  part_size = 1 << 32
  whole = excess.round_half_ceiling()
  high = (whole / F64(part_size)).to_int() else panic("an excess is below N × H")
  low = (whole - F64(high) * F64(part_size)).to_int() else panic("the rest is below 2^32")
  i128(headway) + i128(high) * part_size + low
}
