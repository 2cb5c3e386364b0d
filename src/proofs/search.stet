// Why dropping plans early loses none that could have won.
part of search

spec fn Contender.is_true(self, scenario: Scenario, plan: Plan, groups: [Group]) -> Bool {
  @groups_done <= groups.size
    and @verdict.plan == plan
    and @verdict.sums_up(scenario, nights_of(groups[..@groups_done]), floors_of(scenario, plan))
    and @sure.are_within(Record { scenario, plan, nights: nights_of(groups) })
}

spec fn is_rank_of(rank: Rank, verdict: Verdict) -> Bool {
  rank.0 == verdict.filled and rank.1 == verdict.nights - verdict.good
}

spec fn Contender.has_rank(self, rank: Rank) -> Bool {
  rank.0 == max(@verdict.filled, @sure.filled)
    and rank.1 == max(@verdict.nights - @verdict.good, @sure.bad)
}

spec fn is_no_worse(rank: Rank, other: Rank) -> Bool {
  rank.0 < other.0 or (rank.0 == other.0 and rank.1 <= other.1)
}

proof fn groups_split(groups: [Group], at: Int) {
  require 0 <= at <= groups.size
  decreases groups.size
  claim nights_of(groups) == nights_of(groups[..at]) + nights_of(groups[at..])

  if at < groups.size { groups_split(groups[..groups.size - 1], at) }
}

pub proof fn backlog_spoils(record: Record) {
  claim if record.scenario.starts_full() { record.filled() == record.nights.size }
  claim if record.scenario.starts_too_far_behind() { record.good() == 0 }

  prove every case in record.cases() {
    (if record.scenario.starts_full() { case.fills_disk() })
      and if record.scenario.starts_too_far_behind() { not case.goes_well() }
  } by {
    case.is_spoiled()
  }
}

proof fn leader_beats(
  best: Contender,
  other: Contender,
  ours: Rank,
  theirs: Rank,
  scenario: Scenario,
  groups: [Group],
) {
  require other.is_true(scenario, other.verdict.plan, groups)
  require best.has_rank(ours), other.has_rank(theirs)
  require is_no_worse(ours, theirs)
  require best.is_true(scenario, best.verdict.plan, groups), best.groups_done == groups.size

  claim best.verdict.beats(Record { scenario, plan: other.verdict.plan, nights: nights_of(groups) })

  groups_split(groups, other.groups_done)
  (done, rest) = (nights_of(groups[..other.groups_done]), nights_of(groups[other.groups_done..]))

  // The nights that the other plan hasn't had could only add to its losses.
  more_nights_only_hurt(scenario, other.verdict.plan, done, rest)
}

proof fn sizes_cover(plans: [Plan]) {
  decreases plans.size

  sizes = plans.chunks_by(plan => plan.batch.rows)
  claim every plan in plans {
    any alike in sizes { alike.has(plan) }
  }

  if plans.size > 0 { sizes_cover(plans[sizes[0].size..]) }
}

proof fn Search.follows_from_finalists(
  self,
  scenario: Scenario,
  plans: [Plan],
  nights: [Night],
  confidence: Confidence,
) {
  require @has_finalists(scenario, plans, nights)
  require is_choice(@best_safe, @finalists, confidence)
  claim @has_best_safe(scenario, plans, nights, confidence)

  prove every plan in plans {
    record = Record { scenario, plan, nights }
    if record.is_safe(confidence) { @best_safe is some(best) and best.good >= record.good() }
  } by {
    record = Record { scenario, plan, nights }
    record.safe_by_counts(confidence)
  }

  if @best_safe is some(best) {
    Record { scenario, plan: best.plan, nights }.safe_by_counts(confidence)
  }
}

// A night is late just when its tally at the deadline falls short.
proof fn reads_finishes(tally: Tally, scenario: Scenario, plan: Plan, group: Group) {
  require is_tally(tally, scenario, plan, group, scenario.window.deadline())
  claim (every lane in 0..width { tally[lane] * plan.batch.rows < scenario.table_rows })
    == Record { scenario, plan, nights: group.nights() }.is_always_late()

  prove every lane in 0..width {
    Case { scenario, plan, night: group.night(lane) }.is_late()
      == (tally[lane] * plan.batch.rows < scenario.table_rows)
  }
}

proof fn late_in_every_group(scenario: Scenario, plan: Plan, groups: [Group]) {
  decreases groups.size
  claim Record { scenario, plan, nights: nights_of(groups) }.is_always_late()
    == every group in groups {
      Record { scenario, plan, nights: group.nights() }.is_always_late()
    }

  if groups.size > 0 {
    late_in_every_group(scenario, plan, groups[..groups.size - 1])
  }
}
