import ./bus_line { Stop }
import ./samples { idle_stop }

expect state(2, [59_999_999, 59_999_999, 1]) == :steady(1)
expect state(2, [59_999_999, 59_999_999, 2]) == :overloaded
expect state(2, [59_999_999, 60_000_000, 90_000_000]) == :saturated(1)

test "the headway is rounded to the nearest millisecond, halves up" {
  expect headway(Line { buses: 2, stops: [idle_stop()] }) == 1
  expect headway(Line { buses: 3, stops: [idle_stop()] }) == 0
  expect headway(Line { buses: 2, stops: [Stop { ..idle_stop(), fixed: 4 }] }) == 3
}

test "boarding lengthens the headway" {
  stop = Stop { ..idle_stop(), run: 500_000, fixed: 40_000, rate: 2000, board: 6000 }
  expect headway(Line { buses: 2, stops: [stop] }) == 300_000
}

test "the longest headway is exact" {
  slow = Stop { ..idle_stop(), run: 36_000_000, fixed: 36_000_000, rate: 240_000, board: 1 }
  var stops = List.filled(500, slow)
  expect headway(Line { buses: 2, stops }) fails :overloaded
  stops[0].rate -= 1
  expect headway(Line { buses: 2, stops }) == 2_160_000_000_000_000_000
}

test "the saturated stop is named" {
  full = Stop { ..idle_stop(), name: "B", rate: 20_000, board: 3000 }
  expect headway(Line { buses: 2, stops: [idle_stop(), full] }) fails :saturated("B")
}
