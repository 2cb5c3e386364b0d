// The whole job, from a scenario to its report.
import parallel
import ./checkpoints
import ./groups
import ./hardness { hardest_first }
import ./lanes
import ./nights as weather
import ./nights { Night }
import ./outcome { Rehearsal }
import ./plain
import ./plans { Plan }
import ./report
import ./scenario { PositiveSeconds, Scenario }
import ./verdicts { Confidence }
import ./search

pub type NightCount = Int where 1 <= it <= Int(u32.max_value())

pub data Request {
  nights: NightCount,
  seed: Int,
  confidence: Confidence,
  interval: PositiveSeconds,
}

pub data Answer { text: Text, has_plan: Bool }

// The lanes are only tested against the plain run, so a plan's hardest nights are run again before
// anyone relies on it. Running all of them again would take several times as long as the search.
fn confirm(scenario: Scenario, plan: Plan, nights: [Night]) {
  replays =
    parallel.filled_by(nights.size, at => plain.rehearse(scenario, plan, nights[at..at + 1]))
  replayed = Rehearsal {
    outcomes: replays.flat_map(replay => replay.outcomes),
    peak_lag: replays.map(replay => replay.peak_lag).max() else panic("there's always a night"),
  }

  if replayed != lanes.rehearse(scenario, plan, nights) {
    panic("the lanes and the plain run disagree")
  }
}

pub fn answer(scenario: Scenario, request: Request) -> Answer {
  numbers = hardest_first(scenario, request.seed, request.nights)
  nights = groups.draw(scenario, request.seed, numbers)
  candidates = plans.candidates(scenario)
  found = search.race(scenario, candidates, nights, request.confidence)

  var sections: List<Text> = [report.heading(candidates.size, request.nights, request.seed)]
  if found.recommended is some(best) {
    hardest = numbers.first_items(groups.width)
    confirm(
      scenario,
      best.plan,
      hardest.map(number => weather.draw_one(scenario, request.seed, number)),
    )
    schedule = checkpoints.schedule(scenario, best.plan, nights, request.interval)
    sections.push(report.recommendation(scenario, best))
    sections.push(report.timetable(scenario, schedule))
  } else {
    sections.push(report.refusal(request.confidence))
  }

  sections.push(report.comparison(scenario, found.finalists))
  Answer { text: sections.join("\n"), has_plan: found.recommended is not none }
}
