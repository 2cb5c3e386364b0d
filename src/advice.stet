// What the administrator is told to do, and what that is when there's nothing to recommend.
import ./checkpoints { Checkpoint }
import ./groups { Group, nights_of }
import ./nights { Night }
import ./plans { Plan }
import ./scenario { Scenario }
import ./search { ever_finishes }
import ./verdicts { Record, Verdict }

// The recommended settings are her own if those are safe, and otherwise the best safe plan.
pub type Advice = recommend(best: Verdict, schedule: List<Checkpoint>) | refuse(Refusal)

pub type Refusal =
  | no_plan_beforehand  // the job hasn't started
  | no_plan_under_way   // it has, and neither of the next two applies
  | pause               // the lag is over the limit, and a job that waits for it can still finish
  | abandon             // no plan can finish

pub fn Advice.recommended(self) -> Verdict? {
  if self is :recommend(best, _) { best } else { none }
}

// No plan finishes on any of the nights, and nor do the administrator's own settings.
pub spec fn is_hopeless(scenario: Scenario, listed: [Plan], own: Plan?, nights: [Night]) -> Bool {
  (every plan in listed { Record { scenario, plan, nights }.is_always_late() })
    and if own is some(plan) { Record { scenario, plan, nights }.is_always_late() }
}

// Her own settings, if they pause at the lag limit or sooner, as every listed plan does.
pub spec fn within_limit(scenario: Scenario, own: Plan?) -> Plan? {
  if own is some(plan) and plan.pause_above <= scenario.max_lag { own } else { none }
}

// Which plans finish on some night, whatever their lag or log.
type Finishers = nobody | only_pausing_past_limit | some_pausing_within_limit

fn finishers(scenario: Scenario, listed: [Plan], own: Plan?, nights: [Group]) -> Finishers {
  claim (result == :nobody) == is_hopeless(scenario, listed, own, nights_of(nights))
  claim (result == :some_pausing_within_limit)
    == not is_hopeless(scenario, listed, within_limit(scenario, own), nights_of(nights))

  own_finishes = own is some(plan) and ever_finishes(scenario, plan, nights)
  own_is_within_limit = own is some(plan) and plan.pause_above <= scenario.max_lag
  if (own_finishes and own_is_within_limit)
      or listed.any(plan => ever_finishes(scenario, plan, nights)) {
    :some_pausing_within_limit
  } else if own_finishes {
    :only_pausing_past_limit
  } else {
    :nobody
  }
}

// What to do with a job that's under way, when no plan is safe.
pub fn refusal_under_way(
  scenario: Scenario,
  listed: [Plan],
  own: Plan?,
  nights: [Group],
) -> Refusal {
  claim result != :no_plan_beforehand
  claim (result == :abandon) == is_hopeless(scenario, listed, own, nights_of(nights))
  claim (result == :pause)
    == (scenario.backlog.lag > scenario.max_lag
      and not is_hopeless(scenario, listed, within_limit(scenario, own), nights_of(nights)))

  match finishers(scenario, listed, own, nights) {
    :nobody => :abandon
    :some_pausing_within_limit if scenario.backlog.lag > scenario.max_lag => :pause
    :some_pausing_within_limit | :only_pausing_past_limit => :no_plan_under_way
  }
}
