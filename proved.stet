// Laws about several calls. This file is only here for its proofs, and users can't import it.

import time
import ./card { Card }
import ./months { month_of }
import ./posting { Action, Outcome, Request }
import ./terms { Fee, Money }

// A request as it reaches the ledger, with whatever the card's balance is by then.
pub data Delivery { request: Request, balance: Money }

// Returns the change that one month's requests make to a balance, in all. Whatever their number and
// order, they take the fee once or not at all, and nothing if one of them is a waiver.
pub fn total_change(fee: Fee, deliveries: [Delivery]) -> Money {
  require deliveries.all(delivery => delivery.request.fee == fee)

  claim result == 0 or result == -fee
  claim if deliveries.any(delivery => delivery.request.action is :waive(_)) { result == 0 }
  claim if deliveries.first() is some(first)
      and first.request.action is :charge
      and fee <= first.balance {
    result == -fee or deliveries.any(delivery => delivery.request.action is :waive(_))
  }

  var outcome: Outcome? = none, total: Money = 0
  for index, delivery in deliveries {
    invariant total == -(outcome?.cost() else 0) and (total == 0 or total == -fee)
    invariant (outcome is none) == (index == 0)

    posting = delivery.request.apply(delivery.balance, outcome)
    outcome = posting.outcome
    total += posting.balance_change
  }

  total
}

// Whether a whole period of calendar months has passed. This counts by dates, as a holder would,
// and shares nothing with the code's month numbers.
spec fn has_passed(months: Int, since: Moment, now: Moment) -> Bool {
  time.date(since).plus_months(months) is some(last_day) and last_day < time.date(now)
}

// No charge is requested until the disclosed period has passed since the sale and every activity.
pub proof fn a_charge_waits_for_the_whole_period(card: Card, now: Moment) {
  require card.next_request(now) is some(request) and request.action is :charge

  claim has_passed(card.terms.dormant_months, card.sold_at, now)
  claim every activity in card.activities {
    has_passed(card.terms.dormant_months, activity.at, now)
  }
}

// In elapsed time, a disclosed year is never short, whatever the leap days or the time of day.
pub proof fn a_year_is_at_least_365_days(card: Card, now: Moment) {
  require card.terms.dormant_months >= 12
  require card.next_request(now) is some(request) and request.action is :charge

  claim now - card.sold_at > 365 * 24h
  claim every activity in card.activities { now - activity.at > 365 * 24h } by {
    thirteen_months_apart(activity.at, now)
  }

  thirteen_months_apart(card.sold_at, now)
}

proof fn thirteen_months_apart(since: Moment, now: Moment) {
  require month_of(now) - month_of(since) > 12

  claim now - since > 365 * 24h

  // The anniversary is at least 365 days on, and `now` is in a later month than that.
  start = time.date(since)
  anniversary = time.Date {
    year: start.year + 1,
    month: start.month,
    day: min(start.day, time.days_in_month(start.year + 1, start.month)),
  }

  prove anniversary.day_number() - start.day_number() >= 365
}
