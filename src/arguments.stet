// Reads the command line. std/cli would accept forms that the spec refuses, such as `--top=2` and
// an option before FILE.
import ./bus_line { Gain, StopName }
import ./checking { Check, ModeCount }
import ./demand { Demand }
import ./numbers { parse_integer, parse_millionths, parse_thousandths }
import ./placing { Place, StopLimit }
import ./plans { Direction, Plan, StopList }
import ./sweeping { Step, Sweep }
import ./tracing { Delay, LapCount, Trace }
import ./verdicts { Tolerance }

pub type Command = check(Check, Plan?) | sweep(Sweep) | trace(Trace, Plan?) | place(Place)

pub data Request { command: Command, demand: Demand }

pub data Usage { reason: Text }

const command_names = "check, sweep, trace or place"
const default_tolerance = 1000
const default_top = 3
const default_demand = 100

// Takes all the arguments. FILE is the second, which is left for the caller to open.
pub fn parse(words: [Text]) -> Request {
  name = words.first() else fail Usage { reason: "expected a command: {command_names}" }
  match name {
    "check" => parse_check(words)
    "sweep" => parse_sweep(words)
    "trace" => parse_trace(words)
    "place" => parse_place(words)
    else => fail Usage { reason: "unknown command {name}: expected {command_names}" }
  }
}

fn parse_check(words: [Text]) -> Request {
  options = Options(words, ["--tol", "--top", "--gain", "--value", "--at", "--demand"])
  check = Check { tolerance: options.tolerance(), top: options.top() }
  Request { command: :check(check, options.optional_plan()), demand: options.demand() }
}

fn parse_sweep(words: [Text]) -> Request {
  options = Options(words, ["--gain", "--from", "--to", "--step", "--at", "--tol", "--demand"])
  direction = options.direction()
  from = options.gain("--from")
  to = options.gain("--to")
  if from > to { fail Usage { reason: "--from must be at most --to" } }
  step = options.required(
    "--step",
    "from 0.001 to 1, with at most three decimals",
    text => Step.of(try parse_thousandths(text)),
  )
  sweep = Sweep { direction, from, to, step, at: options.at(), tolerance: options.tolerance() }
  Request { command: :sweep(sweep), demand: options.demand() }
}

fn parse_trace(words: [Text]) -> Request {
  options = Options(words, ["--delay", "--laps", "--gain", "--value", "--at", "--demand"])
  delay = options.required(
    "--delay",
    "from 0 to 36000, with at most three decimals",
    text => Delay.of(try parse_thousandths(text)),
  )
  laps = options.required(
    "--laps",
    "an integer from 1 to 1000",
    text => LapCount.of(try parse_integer(text)),
  )
  traced = Trace { delay, laps }
  Request { command: :trace(traced, options.optional_plan()), demand: options.demand() }
}

fn parse_place(words: [Text]) -> Request {
  options = Options(words, ["--gain", "--value", "--max", "--at", "--tol", "--demand"])
  plan = options.plan()
  limit = options.required(
    "--max",
    "an integer from 1 to 20",
    text => StopLimit.of(try parse_integer(text)),
  )
  place = Place { plan, limit, tolerance: options.tolerance() }
  Request { command: :place(place), demand: options.demand() }
}

type Options { values: Map<Text, Text> }

fn Options.new(words: [Text], known: [Str]) -> Options {
  if words.size < 2 { fail Usage { reason: "expected FILE after the command" } }
  var values = Map<Text, Text>()
  for at in 2..words.size by 2 {
    name = words[at]
    if not name.starts_with("--") { fail Usage { reason: "extra argument {name}" } }
    if not known.has(name) { fail Usage { reason: "{words[0]} has no option {name}" } }
    if values.has(name) { fail Usage { reason: "{name} is given twice" } }
    values[name] = words.get(at + 1) else fail Usage { reason: "{name} needs a value" }
  }

  Options { values }
}

fn Options.required<T>(self, name: Str, expected: Str, parse_value: fn(Str) -> T?) -> T {
  text = @values.get(name) else fail Usage { reason: "{name} is required" }
  parse_value(text) else fail Usage { reason: "{name} must be {expected}" }
}

// Any one of a plan's options makes --gain and --value required.
fn Options.optional_plan(self) -> Plan? {
  if ["--gain", "--value", "--at"].any(name => @values.has(name)) { @plan() } else { none }
}

fn Options.plan(self) -> Plan {
  Plan { direction: @direction(), gain: @gain("--value"), at: @at() }
}

fn Options.direction(self) -> Direction {
  @required("--gain", "forward or backward", text => Direction.from_name(text))
}

fn Options.gain(self, name: Str) -> Gain {
  @required(
    name,
    "from 0 to 1, with at most three decimals",
    text => Gain.of(try parse_thousandths(text)),
  )
}

fn Options.at(self) -> StopList? {
  if not @values.has("--at") { return none }
  some(@required("--at", "stop names joined by commas, each given once", parse_stop_list))
}

fn parse_stop_list(text: Str) -> StopList? {
  var names = List<StopName>()
  for name in text.split(',') { names.push(try StopName.of(name)) }
  StopList.of(names)
}

fn Options.tolerance(self) -> Tolerance {
  if not @values.has("--tol") { return default_tolerance }
  @required(
    "--tol",
    "from 0 to 0.5, with at most six decimals",
    text => Tolerance.of(try parse_millionths(text)),
  )
}

fn Options.top(self) -> ModeCount {
  if not @values.has("--top") { return default_top }
  @required("--top", "an integer from 1 to 100", text => ModeCount.of(try parse_integer(text)))
}

fn Options.demand(self) -> Demand {
  if not @values.has("--demand") { return default_demand }
  @required("--demand", "an integer from 0 to 1000", text => Demand.of(try parse_integer(text)))
}
