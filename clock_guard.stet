// Refuses a run whose clock has jumped, since it would charge fees that aren't due.

part of dormancy

const longest_gap = 35 * 24h

// Why a run was refused. Either the clock is wrong, or there was an outage, which the issuer can
// vouch for with `confirm_time`.
pub data ClockJump { last_run: Moment, now: Moment }

ClockJump is Shown {
  fn text(self) -> Text {
    "the clock says {@now}, which is more than 35 days past the last run at {@last_run}"
  }
}

// Vouches for the present time, so that runs go ahead again after an outage of more than 35 days.
// It becomes the last run's time even if that was later, so a mistake can be undone. It sends
// nothing.
pub fn Schedule.confirm_time(edit self, now: Moment) {
  claim never panics
  claim identical(self, Schedule { ..old self, last_run: now })

  @last_run = now
}

// Counts a run at this time, or refuses it. `run_due`'s claims are about its one call of this, as
// an operation of Fees, and Stet rejects them if `next_request` calls it too. So the work is in
// `count_run`, which both use.
internal fn Schedule.admit_run(edit self, now: Moment) fails ClockJump {
  claim never panics
  claim fails == (old self).has_jumped(now)
  claim if fails {
    identical(self, old self)
  } else {
    @last_run == max(old @last_run else now, now)
  }

  claim identical(self, Schedule { ..old self, last_run: @last_run })

  @count_run(now)
}

fn Schedule.count_run(edit self, now: Moment) fails ClockJump {
  if @last_run is some(last_run) and now - last_run > longest_gap {
    fail ClockJump { last_run, now }
  }

  @last_run = max(@last_run else now, now)
}

spec fn Schedule.has_jumped(self, now: Moment) -> Bool {
  @last_run is some(last_run) and now - last_run > 35 * 24h
}
