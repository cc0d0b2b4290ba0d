// Tells whether a small delay on a circular bus line dies away or grows. SPEC.md has the rules that
// comments cite, such as R4 and P1.
import io
import system { Setting }
import ./arguments { Usage }
import ./bus_line { Line }
import ./checking { Check }
import ./demand
import ./line_file
import ./placing { Place }
import ./plans { UnknownStop }
import ./records { Malformed }
import ./steady { NoSteadyState }
import ./sweeping { Sweep }
import ./tracing { DelayTooLarge, Trace }

type Unreadable { file: Text }

fn read_line_file(file: Setting) -> Line {
  var parser = line_file.Parser.new()
  {
    var reader = if file == "-" { io.stdin() } else { io.reader("{file}") }
    while reader.next() is some(chunk) { parser.feed(chunk) }
  } catch io.Error(_) {
    fail Unreadable { file: copy Str(file) }
  }

  parser.finish()
}

// Returns the whole output, so that a failure can't follow part of an answer.
fn answer() -> Text {
  // Whatever the command, only a line that has a steady state at that demand gets an answer.
  claim if succeeds {
    any arguments.parse(_) returned asked {
      any read_line_file(_) returned read {
        steady.has_steady_state(demand.apply(asked.demand, read))
      }
    }
  }

  // P11: the file's line is scaled by the demand that was asked for, and every command gets that.
  claim before demand.apply(percent, written) {
    any arguments.parse(_) returned asked {
      any read_line_file(_) returned read { percent == asked.demand and written == read }
    }
  }

  claim before Sweep.report(_, given) {
    any demand.apply(_, _) returned scaled { given == scaled }
  }

  claim before Place.report(_, given) {
    any demand.apply(_, _) returned scaled { given == scaled }
  }

  // The other two get it by way of their plan, and get its headway.
  claim before plans.apply(_, given) {
    any demand.apply(_, _) returned scaled { given == scaled }
  }

  claim before steady.headway(given) {
    any demand.apply(_, _) returned scaled { given == scaled }
  }

  claim before Check.report(_, given, h) {
    any plans.apply(_, _) returned planned {
      any steady.headway(_) returned found { given == planned and h == found }
    }
  }

  claim before Trace.report(_, given, h) {
    any plans.apply(_, _) returned planned {
      any steady.headway(_) returned found { given == planned and h == found }
    }
  }

  request = arguments.parse(Env.args())
  line = demand.apply(request.demand, read_line_file(request.file))
  headway = steady.headway(line)  // No gain affects this, so it holds for any plan too.
  match request.command {
    :check(check, plan) => check.report(plans.apply(plan, line), headway)
    :sweep(sweep) => sweep.report(line)
    :trace(traced, plan) => traced.report(plans.apply(plan, line), headway)
    :place(place) => place.report(line)
  }
}

// Control characters are escaped, so a message is one line whatever the arguments hold.
fn report_failure(exit_code: u8, message: Str) -> u8 {
  io.report(exit_code, system.unquoted_line(message))
}

fn main() -> u8 {
  // Only a whole answer is handed to standard output, and only once.
  claim before io.write_stdout(bytes) {
    any answer() returned whole { bytes == whole.bytes }
  }

  claim io.write_stdout.calls.size <= 1
  claim never uses Stdout except [io.write_stdout]

  // A run either writes its answer and exits with 0, or reports one failure and doesn't.
  claim (result == 0) == (io.write_stdout returned _)
  claim report_failure.calls.size == if result == 0 { 0 } else { 1 }

  output = answer() catch failure {
    return match failure {
      Usage { reason } => report_failure(2, "usage: {reason}")
      Unreadable { file } => report_failure(3, "cannot read: {file}")
      Malformed(:line(number)) => report_failure(4, "malformed: line {number}")
      Malformed(:incomplete) => report_failure(4, "malformed: incomplete")
      NoSteadyState(:saturated(name)) => report_failure(5, "saturated: {name}")
      NoSteadyState(:overloaded) => report_failure(5, "overloaded")
      UnknownStop { name } => report_failure(5, "unknown stop: {name}")
      DelayTooLarge {} => report_failure(5, "delay too large")
    }
  }

  io.write_stdout(output) catch e { return report_failure(1, "cannot write: {e.unquoted()}") }
  0
}
