// Laws about several calls. This file is only here for its proofs, and users can't import it.

import time { YearMonth }
import ./card { Card }
import ./explanation { Explanation, explain }
import ./months { MonthNumber, Span, month_count, month_number, month_of }
import ./posting { Action, FailedTry, Outcome, Request }
import ./terms { Activity, Fee, Money }

// A request as it reaches the ledger, with whatever the card's balance is by then.
pub data Delivery { request: Request, balance: Money }

// Returns the change that one month's requests make to a balance, in all. Whatever their number and
// order, they take the fee once or not at all, and nothing if one of them waives or voids it.
pub fn total_change(fee: Fee, deliveries: [Delivery]) -> Money {
  require deliveries.all(delivery => delivery.request.fee == fee)

  claim result == 0 or result == -fee
  claim if deliveries.any(delivery => delivery.request.action is :waive(_) | :void) { result == 0 }
  claim if deliveries.first() is some(first)
      and first.request.action is :charge
      and fee <= first.balance {
    result == -fee or deliveries.any(delivery => delivery.request.action is :waive(_) | :void)
  }

  var outcome: Outcome? = none, total: Money = 0
  for index, delivery in deliveries {
    invariant total == -(outcome?.cost() else 0) and (total == 0 or total == -fee)
    invariant (outcome is none) == (index == 0)

    posting = delivery.request.apply(delivery.balance, outcome)
    outcome = posting.outcome
    total += posting.balance_change
  }

  total
}

// Something that can happen to one month's fee. Requests and replies are picked by their position,
// so each may be lost, repeated or overtaken.
pub type Event =
  | report(Activity)
  | withdraw(Activity, Moment)
  | close(Moment)
  | send(Moment)          // A run asks for the card's next request.
  | deliver(Size, Money)  // A request reaches the ledger, where the card has this balance.
  | reply(Size)           // An answer reaches the schedule.
  | give_up(FailedTry)
  | other_month(Request, Outcome)

pub data Reply { request: Request, answer: Outcome }

pub data Ending { card: Card, taken: Money, was_sent: Bool, has_refused: Bool, was_promised: Bool }

// Plays out a month between a card and a ledger that follows `apply`, from before its first
// request. Returns the card, the money that the holder is out of, whether any request was sent,
// whether any answer was taken for a bad one, and whether the fee was ever due to be waived or
// refunded once it had been sent. Support then asks at `now`, which may be any time.
pub fn play(start: Card, month: YearMonth, events: [Event], now: Moment) -> Ending {
  spec number = month_number(month)

  require start.outcome(month_number(month)) is none

  claim never panics
  claim not result.has_refused

  // Support never says that a fee wasn't taken when it was, or the other way round.
  claim match explain(result.card, month, now).status {
    :too_early | :not_due(_) | :closed => result.taken == 0 and not result.was_sent
    :settled(outcome) => result.taken == outcome.cost()
    :unconfirmed(_, _) | :refund_owed(_, _) | :refund_owed_on_closing(_) => true
  }

  // Once a run finds no request waiting, and none was sent later than that, a fee that came due
  // after activity or a closing has cost nothing.
  claim if result.card.next_request(now) is none and result.card.must_be_free(number) {
    result.taken == 0 or events.any(event => event is :send(at) and at > now)
  }

  // No withdrawal takes that away from a fee that has been sent.
  claim if result.was_promised { result.card.must_be_free(number) }

  var card = copy start, sent = List<Request>(), replies = List<Reply>(), has_refused = false
  var held: Outcome? = none, taken: Money = 0, was_promised = false
  for event in events {
    invariant if was_promised { sent.size > 0 and card.must_be_free(number) }
    invariant not has_refused and taken == (held?.cost() else 0)

    // The ledger has only heard of a month that has come up, and only refunded what had to be.
    invariant every request in sent {
      request.month == month
        and card.could_request(request)
        and card.last_sent is not none
        and card.was_sent(number)
        and (number <= month_of(now)
          or card.outcome(number) is not none
          or events.any(sending => sending is :send(at) and at > now))
        and (not request.action.refunds() or card.must_be_free(number))
        and (request.action is not :stop | :void or card.closed_at is not none)
    }

    invariant if held is some(outcome) {
      sent.size > 0
        and Request { ..sent[0], action: :charge }.allows(outcome)
        and (outcome is not :refunded(_, _) | :refunded_on_closing(_) or card.must_be_free(number))
        and (outcome is not :closed | :refunded_on_closing(_) or card.closed_at is not none)
    }

    // Each answer, and so the card's record, is what the ledger holds or once held.
    invariant every reply in replies {
      sent.has(reply.request)
        and reply.request.allows(reply.answer)
        and held is some(outcome)
        and reply.answer.can_become(outcome)
    }

    invariant if card.outcome(number) is some(known) {
      held is some(outcome) and known.can_become(outcome)
    }

    match event {
      :report(activity) => card.report(activity)
      :withdraw(activity, at) => if card.has_report(activity) { card.withdraw(activity, at) }
      :close(at) => card.close(at)
      :send(at) => if card.start_request(at) is some(request) and request.month == month {
        sent.push(request)
      }
      :deliver(index, balance) => if sent.get(index) is some(request) {
        posting = request.apply(balance, held)
        held = posting.outcome
        taken -= posting.balance_change
        replies.push(Reply { request, answer: posting.outcome })
      }
      :reply(index) => if replies.get(index) is some(reply) {
        if card.accepts(reply.request, reply.answer) {
          card.settle(month_number(month), reply.answer)
        } else {
          has_refused = true
        }
      }
      :give_up(failure) => card.note_failure(failure)
      :other_month(request, answer) => if request.month != month and card.accepts(request, answer) {
        card.settle(month_number(request.month), answer)
      }
    }

    if sent.size > 0 and card.action_for(month_number(month), now).refunds() { was_promised = true }
  }

  Ending { card, taken, was_sent: sent.size > 0, has_refused, was_promised }
}

// Something that can happen to a card, or to its fee for any month.
pub type Step =
  | report(Activity)
  | withdraw(Activity, Moment)
  | close(Moment)
  | send(Moment)
  | deliver(Size, Money)
  | reply(Size)
  | save
  // The card goes back to any earlier copy, and forgets all that has happened since.
  | restore(Size)

pub data History { card: Card, held: Map<Int, Outcome>, replies: List<Reply> }

// Plays out all of a new card's months, up to `now`. Returns the card, the outcome that the ledger
// holds for each month, and every answer that it gave.
pub fn play_with_restores(start: Card, steps: [Step], now: Moment) -> History {
  spec first = start.first_fee_month()

  require start.outcomes.is_empty()
  require steps.all(step => step is not :send(at) or at <= now)

  // A card that has had its last request hasn't missed a later fee, whichever copy it came from.
  claim if result.card.has_ended() {
    every month, _ in result.held { month < result.card.scheduled_month() }
  }

  // Once it has nothing due, each fee that its closing or its activity rules out has cost nothing.
  claim if result.card.next_request(now) is none {
    every month, outcome in result.held {
      outcome.cost() == 0 or not result.card.must_be_free(month)
    }
  }

  // That includes each month that had begun when its report was withdrawn, whatever the card knew
  // then of what had been sent.
  claim if result.card.next_request(now) is none {
    every withdrawal in result.card.withdrawals() {
      every month, outcome in result.held {
        if withdrawal.made_at is some(at)
            and month - result.card.terms.dormant_months <= month_of(withdrawal.activity.at) < month
            and month <= month_of(at) {
          outcome.cost() == 0
        }
      }
    }
  }

  // A month that the ledger has waived, canceled or refunded is never charged afterward.
  claim every reply in result.replies {
    reply.answer.cost() > 0 or result.held.get(month_number(reply.request.month)) == reply.answer
  }

  var card = copy start, copies = List<Card>(), held = Map<Int, Outcome>()
  var sent = List<Request>(), replies = List<Reply>()
  for step in steps {
    invariant card.first_fee_month() == first and agrees(card, held)
    invariant every saved in copies { saved.first_fee_month() == first and agrees(saved, held) }
    invariant every request in sent { is_reached(month_number(request.month), first, held, now) }
    invariant every month, _ in held { is_reached(month, first, held, now) }
    invariant every reply in replies {
      held.get(month_number(reply.request.month)) is some(outcome)
        and reply.answer.can_become(outcome)
    }

    match step {
      :report(activity) => card.report(activity)
      :withdraw(activity, at) => if card.has_report(activity) { card.withdraw(activity, at) }
      :close(at) => card.close(at)
      :send(at) => if card.start_request(at) is some(request) { sent.push(request) }
      :deliver(index, balance) => if sent.get(index) is some(request) {
        month = month_number(request.month)
        answer = request.apply(balance, held.get(month)).outcome
        held[month] = answer
        replies.push(Reply { request, answer })
      }
      :reply(index) => if replies.get(index) is some(reply)
          and card.accepts(reply.request, reply.answer) {
        card.settle(month_number(reply.request.month), reply.answer)
      }
      :save => copies.push(card)
      :restore(index) => if copies.get(index) is some(saved) { card = saved }
    }
  }

  History { card, held, replies }
}

// Whether each of a card's outcomes is what the ledger holds or once held.
spec fn agrees(card: Card, held: Map<Int, Outcome>) -> Bool {
  every month in card.first_fee_month()..card.scheduled_month() {
    held.get(month) is some(outcome)
      and card.outcomes[month - card.first_fee_month()].can_become(outcome)
  }
}

// Whether a month has begun, and the ledger has settled each earlier one without ending the fees.
spec fn is_reached(month: Int, first: Int, held: Map<Int, Outcome>, now: Moment) -> Bool {
  first <= month <= month_of(now) and every earlier in first..month {
    held.get(earlier) is some(outcome) and outcome is not :closed
  }
}

// Makes a closed card's next request. If the ledger has nothing for that month, which begins after
// the closing, its one answer leaves the card with no request to make, now or later.
pub fn close_out(take card: Card, now: Moment, balance: Money) -> Card {
  require card.was_closed_by(card.scheduled_month())

  claim if not (old card).owes_refund() and (old card).next_request(now) is not none {
    every later: Moment { result.next_request(later) is none }
  }

  if card.start_request(now) is some(request) {
    answer = request.apply(balance, none).outcome
    if card.accepts(request, answer) { card.settle(month_number(request.month), answer) }
  }

  card
}

// Whether a month hasn't been sent, and hadn't begun when any of the card's reports was withdrawn.
spec fn is_later(card: Card, month: MonthNumber) -> Bool {
  not card.was_sent(month)
    and card.withdrawals()
      .all(withdrawal => withdrawal.made_at is not some(at) or month_of(at) < month)
}

// Such a fee goes by the reports that stand, and by no other.
pub proof fn a_later_fee_ignores_withdrawn_reports(
  card: Card,
  month: MonthNumber,
  from: Int,
  until: Int,
) {
  require is_later(card, month)

  claim card.was_used_between(month, from, until) == any report: Activity {
    card.has_report(report) and from <= month_of(report.at) < until
  }

  claim every span: Span {
    if card.latest_activity(span, month) is some(latest) {
      card.has_report(latest) and every report: Activity {
        if card.has_report(report) and span.from <= month_of(report.at) < span.until {
          report.at <= latest.at
        }
      }
    }
  }
}

// Makes a report, withdraws it and makes it again. A later fee is then decided as it was at the
// start.
pub fn take_back(start: Card, mistake: Activity, made_at: Moment, month: MonthNumber) -> Card {
  require not start.has_report(mistake) and not start.has_withdrawn(mistake)
  require month >= start.scheduled_month() and month > month_of(made_at)
  proved require is_later(start, month)

  claim result.is_dormant(month) == start.is_dormant(month)
  claim result.must_be_free(month) == start.must_be_free(month)

  var card = copy start
  card.report(mistake)
  card.withdraw(mistake, made_at)
  card.report(mistake)

  spec from = month - start.terms.dormant_months
  proof a_later_fee_ignores_withdrawn_reports(start, month, from, month)
  proof a_later_fee_ignores_withdrawn_reports(card, month, from, month)
  proof a_later_fee_ignores_withdrawn_reports(start, month, from, month_count)
  proof a_later_fee_ignores_withdrawn_reports(card, month, from, month_count)
  card
}

// Support is asked about a month, and then any reports are withdrawn, as of any times. If support
// didn't warn of that, what it promised still holds.
pub fn withdraw_after_asking(
  start: Card,
  month: YearMonth,
  now: Moment,
  withdrawals: [(Activity, Moment)],
) -> Card {
  spec number = month_number(month)
  spec told = explain(start, month, now)

  // A fee that was to be waived or canceled is never requested.
  claim if told.status is :not_due(action) | :unconfirmed(action, _)
      and action is :waive(_) | :cancel(_)
      and not told.unless_withdrawn {
    every later: Moment { result.action_for(number, later) is not :charge }
  }

  // One that may have been taken, and was to be waived or refunded, is still to cost nothing.
  claim if told.status is :unconfirmed(:waive(_), _) | :refund_owed(_, _)
      and not told.unless_withdrawn {
    result.must_be_free(number)
  }

  spec is_fixed = start.was_sent(number) or start.outcome(number) is not none
  var card = copy start
  for (report, made_at) in withdrawals {
    invariant every withdrawal in start.withdrawals() { card.withdrawals().has(withdrawal) }
    invariant if is_fixed {
      (card.was_sent(number) or card.outcome(number) is not none)
        and card.must_be_free(number) == start.must_be_free(number)
        and card.is_dormant(number) == start.is_dormant(number)
    }

    if card.has_report(report) { card.withdraw(report, made_at) }
  }

  card
}

// Has a try fail for one reason, and the same try of the same card for another. Support is told
// just the same, so nothing that the ledger says can be read out.
pub fn explain_failures(
  card: Card,
  failure: FailedTry,
  reasons: (Text, Text),
  month: YearMonth,
  now: Moment,
) -> (Explanation, Explanation) {
  claim result.0 == result.1

  var one = copy card, other = copy card
  one.note_failure(FailedTry { ..failure, problem: :ledger_failed(reasons.0) })
  other.note_failure(FailedTry { ..failure, problem: :ledger_failed(reasons.1) })
  (explain(one, month, now), explain(other, month, now))
}

// Whether a whole period of calendar months has passed. This counts by dates, as a holder would,
// and shares nothing with the code's month numbers.
spec fn has_passed(months: Int, since: Moment, now: Moment) -> Bool {
  time.date(since).plus_months(months) is some(last_day) and last_day < time.date(now)
}

// No charge is requested until the disclosed period has passed since the sale and every report
// that stands, or once the card has been closed.
pub proof fn a_charge_waits_for_the_whole_period(card: Card, now: Moment) {
  require card.next_request(now) is some(request) and request.action is :charge

  claim card.closed_at is none
  claim has_passed(card.terms.dormant_months, card.sold_at, now)
  claim every activity: Activity {
    if card.has_report(activity) { has_passed(card.terms.dormant_months, activity.at, now) }
  }
}

// The month numbers that the other claims use say the same as the dates do. So no fee is too early,
// and none is too late either.
pub proof fn months_agree_with_dates(card: Card, month: YearMonth) {
  spec period = card.terms.dormant_months
  spec due_at = month.first_day().start_of_day()

  claim month_of(due_at) == month_number(month)
  claim (month_number(month) >= card.first_fee_month()) == has_passed(period, card.sold_at, due_at)
  claim card.was_closed_by(month_number(month)) == (card.closed_at is some(at) and at <= due_at)
  claim card.was_used_in_period(month_number(month))
    == (card.latest_per_month.any(activity => is_in_period(period, activity.at, month))
      or card.withdrawals().any(
        withdrawal => ((withdrawal.last_sent is some(last) and month <= last)
            or (withdrawal.made_at is some(at) and due_at <= at))
          and is_in_period(period, withdrawal.activity.at, month)
      ))
}

spec fn is_in_period(months: Int, at: Moment, month: YearMonth) -> Bool {
  time.date(at) < month.first_day() and not has_passed(months, at, month.first_day().start_of_day())
}

// In elapsed time, a disclosed year is never short, whatever the leap days or the time of day.
pub proof fn a_year_is_at_least_365_days(card: Card, now: Moment) {
  require card.terms.dormant_months >= 12
  require card.next_request(now) is some(request) and request.action is :charge

  claim now - card.sold_at > 365 * 24h
  claim every activity: Activity {
    if card.has_report(activity) { now - activity.at > 365 * 24h }
  } by {
    thirteen_months_apart(activity.at, now)
  }

  thirteen_months_apart(card.sold_at, now)
}

proof fn thirteen_months_apart(since: Moment, now: Moment) {
  require month_of(now) - month_of(since) > 12

  claim now - since > 365 * 24h

  // The anniversary is at least 365 days on, and `now` is in a later month than that.
  start = time.date(since)
  anniversary = time.Date {
    year: start.year + 1,
    month: start.month,
    day: min(start.day, time.days_in_month(start.year + 1, start.month)),
  }

  prove anniversary.day_number() - start.day_number() >= 365
}
