import random
import system { FakeEnv }
import ./numbers { millionths_text, thousandths_text }
import ./samples { written_list, written_plan }

fn requested(command_line: Str) -> Request {
  with Env = FakeEnv { arguments: command_line.words().map(word => "{word}") } { parse(Env.args()) }
}

fn parsed(command_line: Str) -> Command { requested(command_line).command }

test "check accepts both ends of each option's range" {
  (tolerance_text, tolerance) = each(("0", 0), ("0.000001", 1), ("00.500000", 500_000))
  top = each(1, 100)
  expect parsed("check f --top {top} --tol {tolerance_text}")
    == :check(Check { tolerance, top }, none)
}

test "sweep accepts both ends of each option's range, and --from may equal --to" {
  (range, from, to) = each(
    ("--from 0 --to 1", 0, 1000),
    ("--from 0 --to 0", 0, 0),
    ("--from 0.25 --to 0.250", 250, 250),
    ("--from 1 --to 1", 1000, 1000),
  )
  (step_text, step) = each(("0.001", 1), ("1", 1000))

  // T has the same default as in `check`.
  expect parsed("sweep f --gain backward {range} --step {step_text}")
    == :sweep(Sweep { direction: :backward, from, to, step, tolerance: 1000 })
}

test "trace accepts both ends of each option's range" {
  (delay_text, delay) = each(("0", 0), ("36000", 36_000_000))
  laps = each(1, 1000)
  expect parsed("trace f --delay {delay_text} --laps {laps}") == :trace(Trace { delay, laps }, none)
}

test "place accepts both ends of --max's range, and T has its usual default" {
  limit = each(1, 20)
  plan = Plan { direction: :forward, gain: 1000, at: none }
  expect parsed("place f --gain forward --value 1 --max {limit}")
    == :place(Place { plan, limit, tolerance: 1000 })
}

test "a plan accepts both ends of --value's range" {
  (text, gain) = each(("0", 0), ("1.000", 1000))
  expect parsed("check f --value {text} --gain backward")
    == :check(Check { tolerance: 1000, top: 3 }, Plan { direction: :backward, gain, at: none })
}

test "every command accepts both ends of --demand's range, and P defaults to 100" {
  command = each(
    "check f",
    "sweep f --gain forward --from 0 --to 1 --step 1",
    "trace f --delay 1 --laps 1",
    "place f --gain forward --value 1 --max 1",
  )
  (option, percent) = each(("--demand 0", 0), ("--demand 01000", 1000), ("", 100))
  expect requested("{command} {option}")
    == Request { command: parsed(command), file: "f", demand: percent }
}

test "a list keeps its order, and may hold any name that a file can" {
  longest = "x".repeat(64)
  expect parse_stop_list("b,B,--at,0,_,{longest}") is some(names)
    and names == ["b", "B", "--at", "0", "_", longest]
}

test "a list may not have an empty, ill-formed or repeated name" {
  for text in ["", ",", "A,", ",A", "A,,B", "A, B", "A B", "A;B", "é", "A\n", "A,A", "A,B,A"] {
    expect parse_stop_list(text) is none
  }

  expect parse_stop_list("x".repeat(65)) is none
}

// Returns the command's name and all of its options.
fn written(command: Command, percent: Demand) -> (Text, List<Text>) {
  (name, options) = written_command(command)
  (name, options + ["--demand {percent}"])
}

fn written_command(command: Command) -> (Text, List<Text>) {
  match command {
    :check(check, plan) => (
      "check",
      ["--tol {millionths_text(check.tolerance)}", "--top {check.top}"] + written_plan(plan),
    )
    :sweep(sweep) => (
      "sweep",
      [
        "--gain {sweep.direction.name}",
        "--from {thousandths_text(sweep.from)}",
        "--to {thousandths_text(sweep.to)}",
        "--step {thousandths_text(sweep.step)}",
        "--tol {millionths_text(sweep.tolerance)}",
        written_list(sweep.at),
      ],
    )
    :trace(traced, plan) => (
      "trace",
      ["--delay {thousandths_text(traced.delay)}", "--laps {traced.laps}"] + written_plan(plan),
    )
    :place(place) => (
      "place",
      ["--max {place.limit}", "--tol {millionths_text(place.tolerance)}"]
        + written_plan(place.plan),
    )
  }
}

test "a command that's written reads back, with its options in any order" (
  command: Command,
  percent: Demand,
  seed: u64,
) {
  (name, in_order) = written(command, percent)
  var options = copy in_order, rng = random.new(seed)
  rng.shuffle(edit options)
  expect requested("{name} f {options.join(" ")}")
    == Request { command, file: "f", demand: percent }
}

// Each of these is given already, belongs to another command, or is half of a plan.
test "a command that has all of its options accepts no other" (command: Command, percent: Demand) {
  (name, options) = written(command, percent)
  for option in [
    "tol 0", "top 1", "gain forward", "from 0", "to 1", "step 1", "delay 0", "laps 1", "value 0",
    "max 1", "demand 100",
  ] {
    expect parsed("{name} f {options.join(" ")} --{option}") fails Usage { .. }
  }
}

fn expect_reason(command_line: Str, expected: Str) {
  expect requested(command_line) fails Usage { reason } and reason == expected
}

test "a fault in the form of the command line is named before any bad value" {
  expect_reason("", "expected a command: check, sweep, trace or place")
  expect_reason("verify", "unknown command verify: expected check, sweep, trace or place")
  expect_reason("trace", "expected FILE after the command")
  expect_reason("check f --top x y", "extra argument y")
  expect_reason("check f --top x --laps", "check has no option --laps")
  expect_reason("check f --top x --top", "--top is given twice")
  expect_reason("check f --top x --demand", "--demand needs a value")
}

test "a missing or bad value is named, with what's expected of it" {
  expect_reason("check f --at A", "--gain is required")
  expect_reason("check f --top 0", "--top must be an integer from 1 to 100")
  expect_reason("trace f --delay x", "--delay must be from 0 to 36000, with at most three decimals")
  expect_reason("sweep f --gain forward --from 1 --to 0 --step x", "--from must be at most --to")
}

test "bad values are reported in a fixed order, whatever order they're written in" {
  (name, in_order) = each(
    ("check", "--tol 0 --top 1 --gain forward --value 0 --at A --demand 0"),
    ("sweep", "--gain forward --from 0 --to 0 --step 1 --at A --tol 0 --demand 0"),
    ("trace", "--delay 0 --laps 1 --gain forward --value 0 --at A --demand 0"),
    ("place", "--gain forward --value 0 --at A --max 1 --tol 0 --demand 0"),
  )
  words = in_order.words().list()
  for first_bad in 0..words.size by 2 {
    var command_line = "{name} f"
    for at, option in reverse words {
      if at % 2 == 1 { continue }
      command_line.add(" {option} {if at < first_bad { words[at + 1] } else { "?" }}")
    }

    expect requested(command_line) fails Usage { reason }
      and reason.starts_with("{words[first_bad]} must be ")
  }
}
