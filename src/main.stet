// The command. It exits with 0 if it recommends a plan, 1 if no plan is safe, 2 for bad input or
// options, and 3 if its output was lost.
import cli
import io
import system
import ./input { PositiveTime }
import ./planner { NightCount, Request }
import ./units { Span }
import ./verdicts { Confidence }

// Rehearses a large database rewrite, and recommends a batch size and a throttle.
data Options {
  scenario: cli.FileOrDash,                    // a JSON file that describes the job and the servers
  nights: NightCount = 500,                    // rehearse each plan on N nights, 1 to 1,000,000
  confidence: Confidence = 99,                 // the percentage of nights that must go well
  every: PositiveTime = Span { length: 30m },  // the time between checkpoints
  seed: Int = 1,                               // chooses the random slowdowns
}

Options is cli.Cli { scenario as "SCENARIO", every as "--every TIME" }

fn report_error(exit_code: u8, message: Str) -> u8 {
  io.report(exit_code, "backfill: {system.unquoted_line(message)}")
}

fn main() -> u8 {
  // What's printed is the answer for the scenario and the options that were read.
  claim before planner.answer(scenario, request) {
    (last input.parse returned parsed and parsed == scenario)
      and any cli.read<Options>(_, _, _, _, _) returned options {
        request.nights == options.nights
          and request.seed == options.seed
          and request.confidence == options.confidence
          and request.interval == options.every.length.seconds()
      }
  }

  // Every night takes memory, so no more are rehearsed than the help allows.
  claim before planner.answer(_, request) { request.nights <= 1_000_000 }

  claim before io.write_stdout(bytes) {
    last planner.answer returned answer and bytes == answer.text
  }

  claim never uses Stdout except [io.write_stdout, cli.read, cli.report]

  // A scenario that could be read gets an answer. Any other exits with 2.
  claim after input.parse(_) returned _ { planner.answer called and io.write_stdout called }
  claim not (cli.read returned _) or planner.answer called or result == 2

  // The exit code says whether the answer has a plan, and is 3 just when it couldn't be printed.
  claim every planner.answer returned answer {
    result == if not (io.write_stdout returned _) { 3 } else if answer.has_plan { 0 } else { 1 }
  }

  options = cli.read<Options>("backfill") catch e { return cli.report(e) }
  scenario = input.parse(io.reader_or_stdin(options.scenario.path()).read_all()) catch e {
    return report_error(2, "{e}")
  }

  answer = planner.answer(scenario, Request {
    nights: options.nights,
    seed: options.seed,
    confidence: options.confidence,
    interval: options.every.length.seconds(),
  })

  io.write_stdout(answer.text) catch e { return report_error(3, "the output is incomplete: {e}") }
  if answer.has_plan { 0 } else { 1 }
}
