// Why dropping plans early loses none that could have won.
part of search

spec fn Contender.is_true(self, scenario: Scenario, plan: Plan, groups: [Group]) -> Bool {
  @groups_done <= groups.size
    and @verdict.plan == plan
    and @verdict.sums_up(scenario, nights_of(groups[..@groups_done]), floors_of(scenario, plan))
}

spec fn is_rank_of(rank: Rank, verdict: Verdict) -> Bool {
  rank.0 == verdict.filled and rank.1 == verdict.nights - verdict.good
}

spec fn is_no_worse(rank: Rank, other: Rank) -> Bool {
  rank.0 < other.0 or (rank.0 == other.0 and rank.1 <= other.1)
}

proof fn groups_split(groups: [Group], at: Int) {
  require 0 <= at <= groups.size
  decreases groups.size
  claim nights_of(groups) == nights_of(groups[..at]) + nights_of(groups[at..])

  if at < groups.size { groups_split(groups[..groups.size - 1], at) }
}

proof fn leader_beats(best: Contender, other: Contender, scenario: Scenario, groups: [Group]) {
  require other.is_true(scenario, other.verdict.plan, groups)

  (ours, theirs) = (best.verdict, other.verdict)

  require (ours.filled, ours.nights - ours.good) <= (theirs.filled, theirs.nights - theirs.good)
  require best.is_true(scenario, best.verdict.plan, groups), best.groups_done == groups.size

  claim best.verdict.beats(Record { scenario, plan: other.verdict.plan, nights: nights_of(groups) })

  groups_split(groups, other.groups_done)
  (done, rest) = (nights_of(groups[..other.groups_done]), nights_of(groups[other.groups_done..]))
  more_nights_only_hurt(scenario, other.verdict.plan, done, rest)
}

proof fn sizes_cover(plans: [Plan]) {
  decreases plans.size

  sizes = plans.chunks_by(plan => plan.batch.rows)
  claim every plan in plans {
    any alike in sizes { alike.has(plan) }
  }

  if plans.size > 0 { sizes_cover(plans[sizes[0].size..]) }
}

proof fn Search.follows_from_finalists(
  self,
  scenario: Scenario,
  plans: [Plan],
  nights: [Night],
  confidence: Confidence,
) {
  require @has_finalists(scenario, plans, nights)
  require is_choice(@recommended, @finalists, confidence)
  claim @has_recommendation(scenario, plans, nights, confidence)

  prove every plan in plans {
    record = Record { scenario, plan, nights }
    if record.is_safe(confidence) { @recommended is some(best) and best.good >= record.good() }
  } by {
    record = Record { scenario, plan, nights }
    record.safe_by_counts(confidence)
  }

  if @recommended is some(best) {
    Record { scenario, plan: best.plan, nights }.safe_by_counts(confidence)
  }
}
