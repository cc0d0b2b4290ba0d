import ./bus_line { BusCount, Gain, Stop, StopName }
import ./checking { Check }
import ./plans { StopList }
import ./samples {
  BusyStop, UnsaturatedRate, barely_used_stop, busy_line, edited_line, idle_stop, picked_stops,
}

// Few values, so that stops often tie, and loads that a few stops can make up for.
type FewValues = Int where 0 <= it <= 3
data DrawnStop { load: FewValues, forward: FewValues, backward: FewValues }
type DrawnStops = List<DrawnStop> where 1 <= it.size <= 25

// Returns what `check` prints of a line, as in "radius 1.400000 unstable", and that radius.
fn checked(line: Line, tolerance: Tolerance) -> (Text, F64) {
  words = Check { tolerance, top: 1 }.report(line, 0).words().map(word => "{word}")
  [_, radius, _, verdict] = words.last_items(4) else panic("check ends with four words")
  ("radius {radius} {verdict}", radius.to_float() else panic("not a figure"))
}

// R16 as a planner would follow it by hand, editing the file and running `check` each time.
fn placed_by_hand(place: Place, buses: BusCount, stops: List<BusyStop>) -> Text {
  Plan { direction, gain, at: candidates } = place.plan
  names = List.filled_by(stops.size, index => "S{index}")
  var chosen = List<Text>(), present = checked(busy_line(buses, stops), place.tolerance)
  var report = "start {present.0}\n", ending = "stable"
  while not present.0.ends_with(" stable") {
    if chosen.size == place.limit {
      ending = "limit"
      break
    }

    var best: Text? = none
    for name in names {
      if chosen.has(name) or (candidates is some(listed) and not listed.has(name)) { continue }
      at = StopList.of((chosen + [name]).filter_map(text => StopName.of(text)))
      tried = checked(edited_line(buses, stops, direction, gain, at), place.tolerance)
      if tried.1 < present.1 {
        present = tried
        best = name
      }
    }

    name = best else {
      ending = "stalled"
      break
    }

    chosen.push(name)
    report.add("add {name} {present.0}\n")
  }

  stops_line = "stops {chosen.size} {names.filter(name => chosen.has(name)).join(",")}"
  report + "{stops_line.trim()}\nended {ending}\n"
}

test "place chooses as a planner would by hand" (
  buses: BusCount,
  drawn_stops: DrawnStops,
  drawn: Place,
  picks: List<u16>,
) {
  stops = drawn_stops.map(stop => BusyStop {
    rate: stop.load * 2000,
    forward: stop.forward * 50,
    backward: stop.backward * 50,
  })

  plan = Plan { ..drawn.plan, at: each(none, picked_stops(stops, picks)) }
  place = Place { ..drawn, plan }
  expect place.report(busy_line(buses, stops)) == placed_by_hand(place, buses, stops)
}

fn forward_anywhere(gain: Gain) -> Plan { Plan { direction: :forward, gain, at: none } }

// With two buses, a stop's factor is 1 + 2(rate / 20,000 − forward / 1000).
fn placed(gain: Gain, limit: StopLimit, stops: List<BusyStop>) -> Text {
  Place { plan: forward_anywhere(gain), limit, tolerance: 1000 }.report(busy_line(2, stops))
}

fn stop_with(rate: UnsaturatedRate, forward: Gain = 0) -> BusyStop {
  BusyStop { rate, forward, backward: 0 }
}

test "stable comes before limit, and limit before stalled" {
  expect placed(200, 1, [stop_with(2000)]).ends_with("0.800000 stable\nstops 1 S0\nended stable\n")
  expect placed(100, 1, [stop_with(2000)]).ends_with(" undecided\nstops 1 S0\nended limit\n")
  expect placed(100, 2, [stop_with(2000)]).ends_with(" undecided\nstops 1 S0\nended stalled\n")
}

test "a stop's gain is replaced even if the file's is higher" {
  expect placed(400, 20, [stop_with(0, 1000), stop_with(10_000)]).lines() == [
    "start radius 2.000000 unstable",
    "add S0 radius 0.400000 stable",
    "stops 1 S0",
    "ended stable",
  ]
}

test "a stop may be given a factor of zero, and a radius may be in exponent form" {
  stops = List.filled(20, stop_with(19_000)) + [stop_with(0)]
  expect placed(500, 20, stops).lines() == [
    "start radius 1.769946e+09 unstable",
    "add S20 radius 0.000000 stable",
    "stops 1 S20",
    "ended stable",
  ]
}

test "of two stops whose radii differ only past the sixth decimal, the earlier is chosen" {
  earlier = Stop { ..barely_used_stop(), name: "Earlier" }
  line = Line { buses: 2, stops: [earlier, Stop { ..idle_stop(), name: "Later" }] }
  place = Place { plan: forward_anywhere(100), limit: 20, tolerance: 1000 }
  expect place.report(line).contains("add Earlier radius 0.800000 stable\n")
}

// The factor would go from 1.000000033 to −0.999999967.
test "a radius that's lower only past the sixth decimal isn't lower" {
  line = Line { buses: 2, stops: [barely_used_stop()] }
  expect Place { plan: forward_anywhere(1000), limit: 20, tolerance: 0 }.report(line)
    == "start radius 1.000000 undecided\nstops 0\nended stalled\n"
}
