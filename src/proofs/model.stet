// Facts about the model, for the proofs of the code.
part of model

pub proof fn Case.starts(self, t: Int) {
  require t <= 0
  claim @turned(t) == 0 and @batches(t) == 0 and @job_log(t) == 0 and @written(t) == 0
  claim @applied(t) == 0 and @peak_log(t) == 0 and @peak_lag(t) == 0
}

proof fn Case.first_are_least(self, count: Int, t: Int) {
  claim every replica in 0..count { @applied_by_first(count, t) <= @applied_by(replica, t) }
  claim count <= 0
    or any replica in 0..count { @applied_by_first(count, t) == @applied_by(replica, t) }
}

pub proof fn Case.applied_is_least(self, t: Int) {
  claim every replica in 0..@replicas() { @applied(t) <= @applied_by(replica, t) }
  claim any replica in 0..@replicas() { @applied(t) == @applied_by(replica, t) }

  @first_are_least(@replicas(), t)
}

proof fn Case.turns_forward(self, from: Int, to: Int) {
  require from <= to
  decreases to - from
  claim @turned(from) <= @turned(to)
  claim @traffic_log(from) <= @traffic_log(to)

  if from < to { @turns_forward(from, to - 1) }
}

pub proof fn Case.writes_forward(self, from: Int, to: Int) {
  require from <= to
  claim @batches(from) <= @batches(to) and @job_log(from) <= @job_log(to)
  claim @written(from) <= @written(to)

  @turns_forward(from, to)
  @turns_forward(min(from, @deadline()), min(to, @deadline()))
}

proof fn Case.replica_goes_forward(self, replica: Int, from: Int, to: Int) {
  require from <= to
  decreases to - from
  claim @applied_by(replica, from) <= @applied_by(replica, to)

  if from < to {
    @replica_goes_forward(replica, from, to - 1)
    @writes_forward(to - 1, to)
  }
}

pub proof fn Case.applies_forward(self, from: Int, to: Int) {
  require from <= to
  claim @applied(from) <= @applied(to)

  @applied_is_least(from)
  @applied_is_least(to)
  prove every replica in 0..@replicas() { @applied(from) <= @applied_by(replica, to) } by {
    @replica_goes_forward(replica, from, to)
  }
}

proof fn Case.caught_up_is_latest(self, t: Int, latest: Int, moment: Int) {
  require 0 <= latest, moment <= latest
  decreases latest
  claim 0 <= @caught_up_to(t, latest) <= latest
  claim (moment <= @caught_up_to(t, latest)) == (@written(moment) <= @applied(t))

  @writes_forward(moment, latest)
  @starts(0)
  if latest > 0 { @caught_up_is_latest(t, latest - 1, min(moment, latest - 1)) }
}

// The lag is over some seconds just when log that old is still waiting.
pub proof fn Case.lag_is_over(self, t: Int, seconds: Int) {
  require t >= 0, seconds >= 0
  claim 0 <= @lag(t) <= t
  claim (@lag(t) > seconds) == (@applied(t) < @written(t - seconds))

  @caught_up_is_latest(t, t, t - seconds)
}

pub proof fn Case.lag_grows_slowly(self, t: Int) {
  require t >= 0
  claim 0 <= @lag(t + 1) <= @lag(t) + 1 and 0 <= @lag(t) <= @peak_lag(t)

  @lag_is_over(t, 0)
  @lag_is_over(t, @lag(t))
  @lag_is_over(t + 1, @lag(t) + 1)
  @applies_forward(t, t + 1)
}

pub proof fn Case.done_means_every_row(self, t: Int) {
  claim @is_done(t) == (@rows(t) == @scenario.table_rows)
  claim @is_done(t) == (@batches(t) * @plan.batch.rows >= @scenario.table_rows)

  unfold @batches_needed()
  scaling_keeps_order(@batches(t), @batches_needed(), @plan.batch.rows)
}

pub proof fn Case.finishes_once(self, t: Int) {
  require t >= 0
  decreases t
  claim 0 <= @busy_until(t) <= t
  claim if @is_done(t) {
    @is_done(@busy_until(t)) and not @is_done(@busy_until(t) - 1) and @busy_until(t) <= @deadline()
  }

  @starts(0)
  if t > 0 { @finishes_once(t - 1) }
}
