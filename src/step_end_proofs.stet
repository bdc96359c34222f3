// Proves that a step ends, at a reading or by NEXT, just as the brewer would work it out from every
// reading that the step has had, whether or not it's still kept. Nothing here runs. The code for a
// step's conditions is in batch.stet, steady.stet and rest.stet.
import ./batch { Batch, Reading, ended_step, is_new, may_end_step, steps_done, took_reading }
import ./history { Accepted, is_in_order }
import ./rest { rested_time }
import ./schedule { Schedule, Step }
import ./steady { is_run, steady_time }
import ./units { Name, Tolerance, Uptime }

// The minimum time has passed, and the last three readings agree.
spec fn may_end_without_conditions(batch: Batch, history: [Accepted], now: Uptime) -> Bool {
  now - batch.step_began_at >= batch.step().minimum_time
    and history.size >= 3
    and is_run(history, history.size - 3, batch.schedule.tolerance)
}

spec fn meets_conditions(step: Step, history: [Accepted], tolerance: Tolerance) -> Bool {
  is_low = if step.below is some(limit) {
    history.size >= 3 and every i in history.size - 3..history.size { history[i].gravity <= limit }
  }

  is_low
    and (if step.steady is some(needed) { steady_time(history, tolerance) >= needed })
    and (if step.rest is some(needed) { rested_time(history, step.target) >= needed })
}

// What the batch keeps of its current step agrees with `history`.
spec fn sums_up(batch: Batch, history: [Accepted]) -> Bool {
  step = batch.step()
  count = batch.step_gravities.size
  is_in_order(history)
    and count == min(history.size, 3)
    and (every i, kept in batch.step_gravities {
      kept == history[history.size - count + i].gravity
    })
    and (if step.steady is not none {
      steady.sums_up(batch.steady, history, batch.schedule.tolerance)
    })
    and (if step.rest is not none { rest.sums_up(batch.rest, history, step.target) })
}

// The batch's step had had the `earlier` readings, and then it took this one.
spec fn took_next(
  before: Batch,
  after: Batch,
  earlier: [Accepted],
  reading: Reading,
  now: Uptime,
) -> Bool {
  sums_up(before, earlier)
    and took_reading(before, after, reading, now)
    and every accepted in earlier { accepted.at <= now }
}

// ## Ending at a reading

pub proof fn starts_from_zero(batch: Batch, name: Name, schedule: Schedule, now: Uptime) {
  require is_new(batch, name, schedule, now)
  claim sums_up(batch, [])
}

pub proof fn moves_on_exactly_when_due(
  before: Batch,
  after: Batch,
  earlier: [Accepted],
  reading: Reading,
  now: Uptime,
) {
  require took_next(before, after, earlier, reading, now)

  spec latest = Accepted { temperature: reading.temperature, gravity: reading.gravity, at: now }
  spec history = earlier + [latest]
  spec step = before.step()
  spec tolerance = before.schedule.tolerance
  spec is_due = not before.is_finished
    and may_end_without_conditions(before, history, now)
    and meets_conditions(step, history, tolerance)
  claim steps_done(after) == steps_done(before) + if is_due { 1 } else { 0 }

  // So all of this holds at the next reading too, even once the batch has finished.
  claim if after.step_index == before.step_index {
    sums_up(after, history)
  } else {
    sums_up(after, [])
  }

  // Each of the two times takes the reading in.
  if step.steady is not none { steady.keeps_up(before.steady, earlier, latest, tolerance) }
  if step.rest is not none { rest.keeps_up(before.rest, earlier, latest, step.target) }
  if earlier.size >= 2 {
    // The batch's last three readings are the step's.
    spec count = after.readings.size
    prove after.readings[count - 1].reading.gravity == history[history.size - 1].gravity
    prove after.readings[count - 2].reading.gravity == history[history.size - 2].gravity
    prove after.readings[count - 3].reading.gravity == history[history.size - 3].gravity
  }
}

// `loose` is `strict` with any of its conditions left out.
spec fn has_fewer_conditions(loose: Step, strict: Step) -> Bool {
  loose == Step { ..strict, below: loose.below, steady: loose.steady, rest: loose.rest }
    and (loose.below is none or loose.below == strict.below)
    and (loose.steady is none or loose.steady == strict.steady)
    and (loose.rest is none or loose.rest == strict.rest)
}

// A reading that ends a step would also have ended it without any of its conditions.
pub proof fn never_ends_a_step_sooner(
  strict: Batch,
  strict_after: Batch,
  loose: Batch,
  loose_after: Batch,
  earlier: [Accepted],
  reading: Reading,
  now: Uptime,
) {
  require has_fewer_conditions(loose.step(), strict.step())
  require loose.schedule.tolerance == strict.schedule.tolerance
  require loose.step_began_at == strict.step_began_at, not loose.is_finished
  require took_next(strict, strict_after, earlier, reading, now)
  require took_next(loose, loose_after, earlier, reading, now)
  claim if steps_done(strict_after) > steps_done(strict) {
    steps_done(loose_after) > steps_done(loose)
  }

  moves_on_exactly_when_due(strict, strict_after, earlier, reading, now)
  moves_on_exactly_when_due(loose, loose_after, earlier, reading, now)
}

// ## Ending by NEXT

// The brewer may end a step exactly when it could end if it had no conditions.
pub proof fn brewer_skips_only_conditions(batch: Batch, history: [Accepted], now: Uptime) {
  require sums_up(batch, history)
  claim may_end_step(batch, now)
    == (not batch.is_finished and may_end_without_conditions(batch, history, now))
}

// The next step's conditions then start from zero, and a finished batch's two times go on.
pub proof fn carries_on_after_brewer(
  before: Batch,
  after: Batch,
  history: [Accepted],
  now: Uptime,
) {
  require sums_up(before, history), ended_step(before, after, now)
  claim if after.is_finished { sums_up(after, history) } else { sums_up(after, []) }
}
