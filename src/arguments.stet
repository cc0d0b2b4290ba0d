// Reads the command line. std/cli would accept forms that the spec refuses, such as `--top=2` and
// an option before FILE.
import system { Setting }
import ./bus_line { Gain, StopName }
import ./checking { Check, ModeCount }
import ./demand { Demand }
import ./numbers { parse_integer, parse_millionths, parse_thousandths }
import ./placing { Place, StopLimit }
import ./plans { Direction, Plan, StopList }
import ./sweeping { Step, Sweep }
import ./tracing { Delay, LapCount, Trace }
import ./verdicts { Tolerance }

pub type Command = check(Check, Plan?) | sweep(Sweep) | trace(Trace, Plan?) | place(Place)

// FILE stays a Setting, because a Text that's copied from one isn't trusted to name a file.
pub data Request { command: Command, file: Setting, demand: Demand }

pub data Usage { reason: Text }

table CommandName | own_options: List<Text> {
  check           | ["--tol", "--top", "--gain", "--value", "--at"]
  sweep           | ["--gain", "--from", "--to", "--step", "--at", "--tol"]
  trace           | ["--delay", "--laps", "--gain", "--value", "--at"]
  place           | ["--gain", "--value", "--max", "--at", "--tol"]
}

const shared_options: List<Text> = ["--demand"]
const command_names = "check, sweep, trace or place"
const default_tolerance = 1000
const default_top = 3
const default_demand = 100

// Only the first fault is reported, so the order in which the options are read matters.
pub fn parse(words: [Setting]) -> Request {
  first = words.first() else fail Usage { reason: "expected a command: {command_names}" }
  name = CommandName.from_name(first)
    else fail Usage { reason: "unknown command {first}: expected {command_names}" }

  // With `get` in place of this pattern, `stet needs` would say that any argument may be opened.
  [_, file, ..] = words else fail Usage { reason: "expected FILE after the command" }
  options = Options(name, words[2..].map(word => "{word}"))
  command = match name {
    :check => parse_check(options)
    :sweep => parse_sweep(options)
    :trace => parse_trace(options)
    :place => parse_place(options)
  }

  Request { command, file, demand: options.demand() }
}

fn parse_check(options: Options) -> Command {
  check = Check { tolerance: options.tolerance(), top: options.top() }
  :check(check, options.optional_plan())
}

fn parse_sweep(options: Options) -> Command {
  direction = options.direction()
  from = options.gain("--from")
  to = options.gain("--to")
  if from > to { fail Usage { reason: "--from must be at most --to" } }
  step = options.required(
    "--step",
    "from 0.001 to 1, with at most three decimals",
    text => Step.of(try parse_thousandths(text)),
  )
  :sweep(Sweep { direction, from, to, step, at: options.at(), tolerance: options.tolerance() })
}

fn parse_trace(options: Options) -> Command {
  delay = options.required(
    "--delay",
    "from 0 to 36000, with at most three decimals",
    text => Delay.of(try parse_thousandths(text)),
  )
  laps = options.required(
    "--laps",
    "an integer from 1 to 1000",
    text => LapCount.of(try parse_integer(text)),
  )
  :trace(Trace { delay, laps }, options.optional_plan())
}

fn parse_place(options: Options) -> Command {
  plan = options.plan()
  limit = options.required(
    "--max",
    "an integer from 1 to 20",
    text => StopLimit.of(try parse_integer(text)),
  )
  :place(Place { plan, limit, tolerance: options.tolerance() })
}

type Options { values: Map<Text, Text> }

// Takes the words that follow FILE.
fn Options.new(command: CommandName, words: [Text]) -> Options {
  known = command.own_options + shared_options
  var values = Map<Text, Text>()
  for at in 0..words.size by 2 {
    name = words[at]
    if not name.starts_with("--") { fail Usage { reason: "extra argument {name}" } }
    if not known.has(name) { fail Usage { reason: "{command.name} has no option {name}" } }
    if values.has(name) { fail Usage { reason: "{name} is given twice" } }
    values[name] = words.get(at + 1) else fail Usage { reason: "{name} needs a value" }
  }

  Options { values }
}

// Returns none if the option is absent, and fails if its value is bad.
fn Options.optional<T>(self, name: Str, expected: Str, parse_value: fn(Str) -> T?) -> T? {
  text = try @values.get(name)
  some(parse_value(text) else fail Usage { reason: "{name} must be {expected}" })
}

fn Options.required<T>(self, name: Str, expected: Str, parse_value: fn(Str) -> T?) -> T {
  @optional(name, expected, parse_value) else fail Usage { reason: "{name} is required" }
}

// Any one of a plan's options makes --gain and --value required.
fn Options.optional_plan(self) -> Plan? {
  if ["--gain", "--value", "--at"].any(name => @values.has(name)) { @plan() } else { none }
}

fn Options.plan(self) -> Plan {
  Plan { direction: @direction(), gain: @gain("--value"), at: @at() }
}

fn Options.direction(self) -> Direction {
  @required("--gain", "forward or backward", text => Direction.from_name(text))
}

fn Options.gain(self, name: Str) -> Gain {
  @required(
    name,
    "from 0 to 1, with at most three decimals",
    text => Gain.of(try parse_thousandths(text)),
  )
}

fn Options.at(self) -> StopList? {
  @optional("--at", "stop names joined by commas, each given once", parse_stop_list)
}

fn parse_stop_list(text: Str) -> StopList? {
  var names = List<StopName>()
  for name in text.split(',') { names.push(try StopName.of(name)) }
  StopList.of(names)
}

fn Options.tolerance(self) -> Tolerance {
  @optional(
    "--tol",
    "from 0 to 0.5, with at most six decimals",
    text => Tolerance.of(try parse_millionths(text)),
  ) else default_tolerance
}

fn Options.top(self) -> ModeCount {
  @optional("--top", "an integer from 1 to 100", text => ModeCount.of(try parse_integer(text)))
    else default_top
}

fn Options.demand(self) -> Demand {
  @optional("--demand", "an integer from 0 to 1000", text => Demand.of(try parse_integer(text)))
    else default_demand
}
