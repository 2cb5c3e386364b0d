// The command. It exits with 0 if it recommends a plan, 1 if no plan is safe, 2 for bad input or
// options, and 3 if its output was lost.
import cli
import io
import system
import ./input { ClockTime, PositiveTime, second_of_day }
import ./outcome { Rows }
import ./planner { NightCount, Request }
import ./plans { Plan }
import ./scenario { Backlog, MarkedBytes, Scenario, max_log_bytes }
import ./standing { Standing }
import ./units { Amount, Span, seconds_per_day }
import ./verdicts { Confidence }

type SleepTime = Span
  where 0s <= it.length <= 24h and it.length.micros() % 1000 == 0,
    "must be whole milliseconds, from 0ms to 24h"

// Rehearses a large database rewrite, and recommends a batch size and a throttle.
data Options {
  scenario: cli.FileOrDash,                    // a JSON file that describes the job and the servers
  nights: NightCount = 500,                    // rehearse each plan on N nights, 1 to 1,000,000
  confidence: Confidence = 99,                 // the percentage of nights that must go well
  every: PositiveTime = Span { length: 30m },  // the time between checkpoints
  seed: Int = 1,                               // chooses the random slowdowns
  at: ClockTime?,                              // plan again from this time of night, with --done
  done: Rows?,                                 // the rows that are finished by then
  lag: PositiveTime?,                          // the worst lag that isn't ignored, with --waiting
  waiting: Amount?,                            // the most log that an unmarked replica lacks
  marked_waiting: Amount?,                     // the most log that an ignore_lag replica lacks
  batch: Int?,                                 // try your own batch size, with --sleep and --pause
  sleep: SleepTime?,                           // your sleep before each batch
  pause: PositiveTime?,                        // the lag above which you pause
}
  where marked_waiting is none or at is not none, "--marked-waiting needs --at",
    (at is none) == (done is none), "--at and --done go together",
    (lag is none) == (waiting is none), "--lag and --waiting go together",
    lag is none or at is not none, "--lag and --waiting need --at",
    (batch is none) == (sleep is none) and (batch is none) == (pause is none),
    "--batch, --sleep and --pause go together"

Options is cli.Cli {
  scenario as "SCENARIO"
  every as "--every TIME"
  at as "--at HH:MM"
  lag as "--lag TIME"
  waiting as "--waiting SIZE"
  marked_waiting as "--marked-waiting SIZE"
  sleep as "--sleep TIME"
  pause as "--pause TIME"
}

// An option that doesn't suit the scenario, or another option.
table Misfit     | message: Str {
  at             | "--at must be from the window's opening until before the deadline"
  done           | "--done must be fewer than the table's rows"
  waiting        | "--waiting must be from 1B to 100GB for each second of lag"
  marked_waiting | "--marked-waiting must be from 0B to 1000TB"
  no_marks       | "--marked-waiting needs a replica that's marked ignore_lag"
  batch          | "--batch must be within the range of sizes that were measured"
}

// The seconds from the opening until the clock first shows this time.
fn elapsed_at(at: ClockTime, scenario: Scenario) -> Int {
  claim 0 <= result < seconds_per_day
  claim (scenario.window.opens + result) % seconds_per_day == second_of_day(at)

  (second_of_day(at) - scenario.window.opens).floor_mod(seconds_per_day)
}

fn Options.marked_bytes(self, scenario: Scenario) -> MarkedBytes? {
  waiting = try @marked_waiting
  if not scenario.has_marks() { fail Misfit.no_marks }
  MarkedBytes.of(waiting.bytes) else fail Misfit.marked_waiting
}

fn Options.backlog(self, scenario: Scenario) -> Backlog {
  marked_bytes = @marked_bytes(scenario)
  (some(time), some(waiting)) = (@lag, @waiting) else return Backlog { marked_bytes }
  lag = time.length.seconds()
  if not (1 <= waiting.bytes <= lag * max_log_bytes) { fail Misfit.waiting }
  Backlog { lag, unmarked_bytes: waiting.bytes, marked_bytes }
}

fn Options.standing(self, scenario: Scenario) -> Standing? {
  (some(at), some(done)) = (@at, @done) else return none
  elapsed = elapsed_at(at, scenario)
  if elapsed >= scenario.window.deadline() { fail Misfit.at }
  if done >= scenario.table_rows { fail Misfit.done }
  Standing { elapsed, done, backlog: @backlog(scenario) }
}

fn Options.own_plan(self, scenario: Scenario) -> Plan? {
  (some(rows), some(sleep), some(pause)) = (@batch, @sleep, @pause) else return none
  batch = plans.batch_of(scenario.measured, rows) else fail Misfit.batch
  Plan { batch, sleep_ms: sleep.length.ms(), pause_above: pause.length.seconds() }
}

// Whether the options suit the scenario.
spec fn Options.suit(self, scenario: Scenario) -> Bool {
  (if @at is some(at) { elapsed_at(at, scenario) < scenario.window.deadline() })
    and (if @done is some(done) { done < scenario.table_rows })
    and (if @lag is some(lag) and @waiting is some(waiting) {
      1 <= waiting.bytes <= lag.length.seconds() * 100_000_000_000
    })
    and (if @marked_waiting is some(waiting) {
      scenario.has_marks() and 0 <= waiting.bytes <= 1_000_000_000_000_000
    })
    and (if @batch is some(rows) { plans.batch_of(scenario.measured, rows) is not none })
}

// Whether a request is for just what the options say.
spec fn Options.ask_for(self, request: Request, scenario: Scenario) -> Bool {
  request.nights == @nights
    and request.seed == @seed
    and request.confidence == @confidence
    and request.interval == @every.length.seconds()
    and request.own?.batch.rows == @batch
    and request.own?.sleep_ms == @sleep?.length.ms()
    and request.own?.pause_above == @pause?.length.seconds()
    and (request.standing is none) == (@at is none)
    and if request.standing is some(standing) {
      @at is some(at)
        and standing.elapsed == elapsed_at(at, scenario)
        and @done == standing.done
        and standing.backlog.lag == (@lag?.length.seconds() else 0)
        and standing.backlog.unmarked_bytes == (@waiting?.bytes else 0)
        and standing.backlog.marked_bytes == @marked_waiting?.bytes
    }
}

fn Options.request(self, scenario: Scenario) -> Request {
  claim succeeds == @suit(scenario)
  claim if succeeds {
    @ask_for(result, scenario) and result.is_costed_from(scenario)
  }

  Request {
    nights: @nights,
    seed: @seed,
    confidence: @confidence,
    interval: @every.length.seconds(),
    standing: @standing(scenario),
    own: @own_plan(scenario),
  }
}

fn report_error(exit_code: u8, message: Str) -> u8 {
  io.report(exit_code, "backfill: {system.unquoted_line(message)}")
}

fn main() -> u8 {
  // What's printed is the answer for the scenario and the options that were read.
  claim before planner.answer(scenario, request) {
    (last input.parse returned parsed and parsed == scenario)
      and any cli.read<Options>(_, _, _, _, _) returned options {
        options.ask_for(request, scenario)
      }
  }

  // Every night takes memory, so no more are rehearsed than the help allows.
  claim before planner.answer(_, request) { request.nights <= 1_000_000 }

  claim before io.write_stdout(bytes) {
    last planner.answer returned answer and bytes == answer.text
  }

  claim never uses Stdout except [io.write_stdout, cli.read, cli.report]

  // A scenario that could be read gets an answer, if the options suit it. Any other exits with 2.
  claim after input.parse(_) returned _ { Options.request called }
  claim after Options.request(_, _) returned _ { planner.answer called and io.write_stdout called }
  claim not (cli.read returned _) or planner.answer called or result == 2

  // The exit code says whether the answer has a plan, and is 3 just when it couldn't be printed.
  claim every planner.answer returned answer {
    result == if not (io.write_stdout returned _) { 3 } else if answer.has_plan { 0 } else { 1 }
  }

  options = cli.read<Options>("backfill") catch e { return cli.report(e) }
  scenario = input.parse(io.reader_or_stdin(options.scenario.path()).read_all()) catch e {
    return report_error(2, "{e}")
  }

  request = options.request(scenario) catch e { return report_error(2, e.message) }
  answer = planner.answer(scenario, request)
  io.write_stdout(answer.text) catch e { return report_error(3, "the output is incomplete: {e}") }
  if answer.has_plan { 0 } else { 1 }
}
