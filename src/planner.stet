// The whole job, from a scenario to its report.
import parallel
import ./advice { Advice, is_hopeless, refusal_under_way, within_limit }
import ./checkpoints { Checkpoint }
import ./groups { Group, nights_of }
import ./hardness { hardest_first }
import ./lanes { no_known_peaks }
import ./model { Case, highest, night_lag }
import ./nights as weather
import ./nights { Night, drawn }
import ./outcome { Rehearsal }
import ./plain
import ./plans { Plan }
import ./report
import ./scenario { PositiveSeconds, Scenario }
import ./search { Search }
import ./standing { Standing }
import ./verdicts { Confidence, Floors, Record, Verdict }

part promises, proofs/planner

pub type NightCount = Int where 1 <= it <= 1_000_000, "must be 1 to 1,000,000"

pub data Request {
  nights: NightCount,
  seed: Int,
  confidence: Confidence,
  interval: PositiveSeconds,
  standing: Standing? = none,  // if it's made during the night
  own: Plan? = none,           // the administrator's own settings
}

// Whether any settings of her own are costed from the scenario's measurements.
pub spec fn Request.is_costed_from(self, scenario: Scenario) -> Bool {
  if @own is some(plan) { plans.is_backed_by(plan.batch, scenario.measured) }
}

fn Request.start(self) -> Standing { @standing else Standing {} }

pub data Answer { text: Text, has_plan: Bool }

// All that the report says.
pub data Findings { plans: Size, search: Search, own: Verdict?, advice: Advice }

// The nights that a request stands for: those that its seed gives the numbers from 0.
pub spec fn Request.trials(self, scenario: Scenario) -> [Night] {
  range_list(0, @nights).map(number => drawn(scenario, @seed, number))
}

// The proofs take the compiler and the processor on trust. So a plan's hardest nights are also run
// both ways, on the vector instructions that this machine has, before anyone relies on it.
fn confirm(scenario: Scenario, plan: Plan, group: Group, seed: Int, numbers: [u32]) {
  rehearsal = lanes.rehearse_group(scenario, plan, group, no_known_peaks)
  replays = parallel.filled_by(group.size, at => {
    night = weather.draw_one(scenario, seed, numbers[at], rehearsal.outcomes[at].watched_until)
    plain.rehearse(scenario, plan, [night])
  })

  replayed = Rehearsal {
    outcomes: replays.flat_map(replay => replay.outcomes),
    peak_lag: replays.map(replay => replay.peak_lag).max() else panic("there's always a night"),
  }

  if replayed != rehearsal { panic("the lanes and the plain run disagree") }
}

// The scenario is the rest of the night, so the findings' times and rows count from its start.
pub fn decide(scenario: Scenario, request: Request) -> Findings {
  spec trials = request.trials(scenario)
  spec candidates = plans.candidates(scenario)
  proved require request.is_costed_from(scenario)

  // src/promises.stet spells these out.
  claim result.spare_disk(scenario, request)
  claim result.choose_well(scenario, request, candidates)
  claim result.respect_own_settings(scenario, request)
  claim result.have_sound_checkpoints(scenario, request)
  claim result.refuse_rightly(scenario, request, candidates)
  claim result.refuse_safely(scenario, request, candidates)

  numbers = hardest_first(scenario, request.seed, request.nights)
  nights = groups.draw(scenario, request.seed, numbers)
  all = plans.candidates(scenario)

  // Every measured batch is tried flat out, up to the lag limit.
  prove every batch in scenario.measured {
    all.has(Plan { batch, sleep_ms: 0, pause_above: scenario.max_lag })
  }

  found = search.race(scenario, all, nights, request.confidence)
  proof has_every_trial(scenario, request, numbers)
  proof search_in_any_order(found, scenario, all, nights_of(nights), trials, request.confidence)

  own = request.own.map(plan => search.verdict_on(scenario, plan, nights))
  proof if own is some(verdict) {
    own_in_any_order(verdict, scenario, nights_of(nights), trials, request.confidence)
  }

  is_kept = own is some(verdict) and verdict.qualifies(request.confidence)
  chosen = if is_kept { own } else { found.best_safe }
  proof hopeless_in_any_order(scenario, all, request, nights_of(nights))
  advice: Advice = match chosen {
    some(best) => {
      confirm(scenario, best.plan, nights[0], request.seed, numbers)
      schedule =
        checkpoints.schedule(scenario, best.plan, nights, request.interval, request.start().elapsed)
      proof schedule_in_any_order(schedule, scenario, best.plan, nights_of(nights), trials)
      proof does_no_harm(schedule, scenario, best.plan, request)
      proof starts_within_limits(scenario, best.plan, request)
      :recommend(best, schedule)
    }
    none if request.standing is none => :refuse(:no_plan_beforehand)
    none => :refuse(refusal_under_way(scenario, all, request.own, nights))
  }

  Findings { plans: all.size, search: found, own, advice }
}

// The checkpoints as they're printed, which count from the real opening.
fn Request.timetable(self, schedule: [Checkpoint]) -> List<Checkpoint> {
  schedule.map(checkpoint => @start().since_opening(checkpoint))
}

// All that comes before the advice.
fn Findings.heading(self, scenario: Scenario, rest: Scenario, request: Request) -> Text {
  position = if request.standing is some(standing) {
    report.position(scenario, standing)
  } else {
    ""
  }

  opinion = if @own is some(own) { "\n{report.opinion(rest, own, request.confidence)}" } else { "" }
  report.heading(@plans, request.nights, request.seed) + position + report.marks(rest) + opinion
}

fn Findings.text(self, scenario: Scenario, rest: Scenario, request: Request) -> Text {
  advice = match @advice {
    :recommend(best, schedule) => {
      warning = if best.uncleared > 0 { "{report.warning(best.uncleared)}\n" } else { "" }
      timetable = report.timetable(scenario, request.timetable(schedule))
      "{report.recommendation(rest, best)}\n{warning}{timetable}"
    }
    :refuse(refusal) => report.refusal(scenario, refusal, request.confidence)
  }

  "{@heading(scenario, rest, request)}\n{advice}\n{report.comparison(rest, @search.finalists)}"
}

pub fn answer(scenario: Scenario, request: Request) -> Answer {
  proved require request.is_costed_from(scenario)
  spec remainder = request.start().rest_of(scenario)
  spec findings = decide(remainder, request)
  spec heading = findings.heading(scenario, remainder, request)
  spec comparison = report.comparison(remainder, findings.search.finalists)

  // The report is of what was decided, and has nothing else.
  claim result.has_plan == (findings.advice is :recommend(_, _))
  claim match findings.advice {
    :recommend(best, schedule) => result.text
      == "{heading}\n{report.recommendation(remainder, best)}\n"
        + (if best.uncleared > 0 { "{report.warning(best.uncleared)}\n" } else { "" })
        + "{report.timetable(scenario, request.timetable(schedule))}\n{comparison}"
    :refuse(refusal) => result.text
      == "{heading}\n{report.refusal(scenario, refusal, request.confidence)}\n{comparison}"
  }

  // Whenever it's asked, the last checkpoint is the real deadline, and is for the whole table.
  claim if findings.advice is :recommend(_, schedule) {
    timetable = request.timetable(schedule)
    timetable.last() is some(last)
      and last.abandon_below == scenario.table_rows
      and last.at + scenario.window.rollback == scenario.window.length
      and every checkpoint in timetable { request.start().elapsed < checkpoint.at <= last.at }
  }

  rest = request.start().rest_of(scenario)
  decided = decide(rest, request)
  Answer {
    text: decided.text(scenario, rest, request),
    has_plan: decided.advice.recommended() is not none,
  }
}
