// Reads a line file into a Line.
import ./bus_line {
  BoardingTime, BusCount, FixedTime, Gain, Line, RunTime, Stop, StopName, WrittenRate, max_stops,
}
import ./numbers { parse_integer, parse_thousandths }
import ./records { Malformed, Record, Splitter }

pub type Parser { splitter: Splitter, draft: Draft, first_fault: Malformed? = none }

pub fn Parser.new() -> Parser { Parser { splitter: Splitter.new(), draft: Draft {} } }

// Takes the next bytes of the file. A fault is kept for `finish`, because a file that can't be read
// to its end has to be reported as unreadable, even if it's malformed too.
pub fn Parser.feed(edit self, bytes: [u8]) {
  if @first_fault is not none { return }
  @splitter.feed(bytes, record => @draft.add(record)) catch fault { @first_fault = fault }
}

pub fn Parser.finish(take self) -> Line {
  claim if succeeds { result.stops.all_distinct(stop => stop.name) }

  // `demand.apply` requires this, so that a scaled rate fits its type. The bound is RATE's limit,
  // `max_written_rate`. It's written out so that a slip in that constant can't loosen the claim.
  claim if succeeds { result.stops.all(stop => stop.rate <= 1_000_000) }

  if @first_fault is some(fault) { fail fault }
  @splitter.end_line(record => @draft.add(record))
  buses = @draft.buses else fail Malformed.incomplete
  if @draft.stops.is_empty() { fail Malformed.incomplete }
  Line { buses, stops: @draft.stops }
}

// What the records have said so far.
type Draft { buses: BusCount? = none, stops: List<Stop> = [] } where stops.size <= max_stops
  claim @stops.all_distinct(stop => stop.name)
  // This carries RATE's limit from each record to the claim in `Parser.finish`, which explains it.
  claim @stops.all(stop => stop.rate <= 1_000_000)

fn Draft.add(edit self, record: Record) {
  bad_line = Malformed.line(record.line_number)
  if @buses is none {
    @buses = some(parse_buses(record.fields) else fail bad_line)
    return
  }

  stop = parse_stop(record.fields) else fail bad_line
  if @stops.size == max_stops or @stops.any(earlier => earlier.name == stop.name) { fail bad_line }
  @stops.push(stop)
}

fn parse_buses(fields: [List<u8>]) -> BusCount? {
  [keyword, count] = fields else return none
  if keyword != "buses".bytes { return none }
  BusCount.of(try parse_integer(count))
}

fn parse_stop(fields: [List<u8>]) -> Stop? {
  [keyword, name, run, fixed, rate, board, forward, backward] = fields else return none
  if keyword != "stop".bytes { return none }
  Stop {
    name: try StopName.of(try name.utf8()),
    run: try RunTime.of(try parse_thousandths(run)),
    fixed: try FixedTime.of(try parse_thousandths(fixed)),
    rate: try WrittenRate.of(try parse_thousandths(rate)),
    board: try BoardingTime.of(try parse_thousandths(board)),
    forward: try Gain.of(try parse_thousandths(forward)),
    backward: try Gain.of(try parse_thousandths(backward)),
  }
}
