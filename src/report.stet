// The text that the administrator takes into the night.
import unicode
import ./advice { Refusal }
import ./checkpoints { Checkpoint }
import ./scenario { Scenario, Second }
import ./standing { Standing }
import ./units { bytes_text, clock_text, seconds_text }
import ./verdicts { Confidence, Verdict }

fn clock_at(scenario: Scenario, second: Second) -> Text {
  clock_text(scenario.window.opens + second)
}

fn latest_finish(scenario: Scenario, verdict: Verdict) -> Text {
  if verdict.latest_finish is some(at) { clock_at(scenario, at) } else { "late" }
}

fn right_aligned(rows: [List<Text>]) -> Text {
  unicode.format_table(rows, List.filled(rows[0].size, unicode.Align.right))
}

pub fn heading(plans: Size, nights: Size, seed: Int) -> Text {
  trials = "{plans.with_noun("plan", "plans")} on {nights.with_noun("night", "nights")}"
  "Rehearsed {trials}, from seed {seed}.\n"
}

pub fn position(scenario: Scenario, standing: Standing) -> Text {
  time = "{clock_at(scenario, standing.elapsed)}, {seconds_text(standing.elapsed)} in"
  left = (scenario.table_rows - standing.done).with_commas()
  backlog = standing.backlog
  replicas = if backlog.marked_bytes is none { "Replicas" } else { "Unmarked replicas" }
  state = if backlog.lag == 0 {
    "caught up"
  } else {
    "{seconds_text(backlog.lag)} behind, with {bytes_text(backlog.unmarked_bytes)} waiting"
  }

  """
    From {time}, with {standing.done.with_noun("row", "rows")} finished and {left} left.
    {replicas} are {state}.

    """
}

// The line that names the marked replicas, if there are any, with any backlog of their own.
pub fn marks(scenario: Scenario) -> Text {
  var numbers = List<Text>()
  for index, replica in scenario.replicas {
    if replica.ignore_lag { numbers.push("{index + 1}") }
  }

  last = numbers.pop() else return ""
  waiting = scenario.backlog.marked_bytes.map(bytes => ", with {bytes_text(bytes)} waiting") else ""
  if numbers.is_empty() { return "Lag is ignored on replica {last}{waiting}.\n" }
  "Lag is ignored on replicas {numbers.join(", ")} and {last}{waiting}.\n"
}

pub fn recommendation(scenario: Scenario, best: Verdict) -> Text {
  plan = best.plan
  nights = best.nights.with_noun("night", "nights")
  sleep = if plan.sleep_ms == 0 { "none" } else { "{plan.sleep_ms}ms before each batch" }
  replica = if scenario.has_marks() { "other replica" } else { "replica" }
  finish = if best.late == 0 {
    latest_finish(scenario, best)
  } else {
    "late on {best.late.with_noun("night", "nights")}"
  }

  """
    Recommended settings
      Batch size  {plan.batch.rows.with_noun("row", "rows")}
      Sleep       {sleep}
      Pause       while any {replica} is more than {seconds_text(plan.pause_above)} behind

    They went well on {best.good.with_commas()} of {nights}. At worst:
      Finish      {finish}, for a deadline of {clock_at(scenario, scenario.window.deadline())}
      Lag         {seconds_text(best.peak_lag)}, for a limit of {seconds_text(scenario.max_lag)}
      Log         {bytes_text(best.peak_log)}, in a space of {bytes_text(scenario.log_space)}

    """
}

// On these nights, the log that's shown may only be where the watch ended.
pub fn warning(uncleared: Size) -> Text {
  nights = uncleared.with_noun("night", "nights")
  "Warning: the backlog never cleared on {nights}, so the log disk may fill later.\n"
}

fn when_to_abandon(scenario: Scenario) -> Text {
  window = scenario.window
  deadline = "{clock_at(scenario, window.deadline())}, {seconds_text(window.deadline())} in"
  closes = clock_at(scenario, window.length)
  """
    Abandon the job at {deadline}, if it hasn't finished.
    That leaves {seconds_text(window.rollback)} to roll back before the window closes at {closes}.

    """
}

fn no_plan(confidence: Confidence) -> Text {
  """
    No plan is recommended. Each one filled the log disk on some night, or finished in time
    with no replica too far behind on fewer than {confidence}% of nights.

    """
}

// Each one for a job that's under way shows the deadline.
pub fn refusal(scenario: Scenario, kind: Refusal, confidence: Confidence) -> Text {
  limit = seconds_text(scenario.max_lag)
  deadline = clock_at(scenario, scenario.window.deadline())
  match kind {
    :no_plan_beforehand => no_plan(confidence)
    :no_plan_under_way => "{no_plan(confidence)}\n{when_to_abandon(scenario)}"
    :pause =>
      "Pause the job, and ask again once the lag is within {limit}.\n\n{when_to_abandon(scenario)}"
    :abandon => "Abandon the job now. No plan finished by {deadline} on any night.\n"
  }
}

pub fn timetable(scenario: Scenario, checkpoints: [Checkpoint]) -> Text {
  var rows: List<List<Text>> = [["Time", "Elapsed", "Expected", "Slowest night", "Abandon below"]]
  for checkpoint in checkpoints {
    rows.push([
      clock_at(scenario, checkpoint.at),
      seconds_text(checkpoint.at),
      checkpoint.expected.with_commas(),
      checkpoint.slowest.with_commas(),
      if checkpoint.abandon_below == 0 { "-" } else { checkpoint.abandon_below.with_commas() },
    ])
  }

  """
    Checkpoints, in rows finished since {clock_at(scenario, 0)}
    {right_aligned(rows)}
    {when_to_abandon(scenario)}
    """
}

fn figures(scenario: Scenario, verdicts: [Verdict]) -> Text {
  var rows: List<List<Text>> = [
    ["Batch", "Sleep", "Pause", "Good", "Late", "Behind", "Disk full", "Finish", "Lag", "Log"],
  ]

  for verdict in verdicts {
    rows.push([
      verdict.plan.batch.rows.with_commas(),
      "{verdict.plan.sleep_ms}ms",
      seconds_text(verdict.plan.pause_above),
      verdict.good.with_commas(),
      verdict.late.with_commas(),
      verdict.too_far_behind.with_commas(),
      verdict.filled.with_commas(),
      latest_finish(scenario, verdict),
      seconds_text(verdict.peak_lag),
      bytes_text(verdict.peak_log),
    ])
  }

  right_aligned(rows)
}

// What's said of the administrator's own settings.
pub fn opinion(scenario: Scenario, own: Verdict, confidence: Confidence) -> Text {
  if own.qualifies(confidence) { return "Your settings are safe, so keep them.\n" }
  "Your settings aren't safe:\n{figures(scenario, [own])}"
}

// Shows what each batch size can do at best, and so which limit stands in its way.
pub fn comparison(scenario: Scenario, finalists: [Verdict]) -> Text {
  "Each batch size at its best: counts of nights, and then the worst figures\n"
    + figures(scenario, finalists)
}
