// One card's history, and the rules that decide its fees. Its reports are kept by reports.stet,
// and allowances.stet makes up for what an older version's copy lacks.
//
// A month's fee comes due as that month begins. So a card that's sold or used at any time in
// January, with a period of 12 months, owes nothing until February 1 of the next year.

part reports, allowances

import json { Json }
import time { YearMonth }
import ./months { Bound, MonthNumber, Span, month_count, month_number, month_of, year_month }
import ./posting { Action, FailedTry, Outcome, Request }
import ./terms { Activity, Terms }

pub type Card {
  pub readonly id: Text,
  pub readonly terms: Terms,
  pub readonly sold_at: Moment,

  // The latest activity of each month that had any. Fees go by these alone, so a busy card takes
  // no longer to decide.
  pub readonly latest_per_month: List<Activity>,

  // Every report of the months that have had several, in the order that they came.
  pub readonly all_in_busy_months: Set<Activity>?,

  // The reports that have been taken out of those two.
  withdrawn: List<Withdrawal>?,

  // What the ledger has confirmed, for each month in turn from the first fee's. The next month is
  // the one that's scheduled. None is skipped, even while the card is in use, so a schedule that's
  // restored from an old copy still hears of every charge that the ledger has made.
  pub readonly outcomes: List<Outcome>,

  // The latest failure of the request that's waiting, for support staff to see.
  pub readonly failed_try: FailedTry?,

  // The latest month for which a request has gone to the ledger, whether or not it was answered.
  // An older copy may lack it, so ask `was_sent`.
  pub readonly last_sent: YearMonth?,

  // The earliest time as of which the card has been closed, which may be in the future.
  pub readonly closed_at: Moment?,
}
  claim every outcome in @outcomes { outcome.cost() == 0 or outcome.cost() == @terms.monthly_fee },
    `breaks a rule on "terms" and "outcomes"`
  claim @outcomes.is_empty()
      or month_of(@sold_at) + @terms.dormant_months + @outcomes.size < month_count,
    `breaks a rule on "terms", "sold_at" and "outcomes"`
  claim every index in 1..@outcomes.size { @outcomes[index - 1] is not :closed },
    `breaks a rule on "outcomes"`
  claim @closed_at is not none or @outcomes.last() is not some(:closed),
    `breaks a rule on "outcomes" and "closed_at"`

  // Each report counts, through its month's latest, until it's withdrawn. From then on it only
  // counts for months that had begun or been sent.
  claim if @all_in_busy_months is some(reports) {
    every report in reports {
      @latest_per_month.any(
        kept => month_of(kept.at) == month_of(report.at) and kept.at >= report.at
      )
    }
  },
    `breaks a rule on "activities" and "crowded"`
  claim if @withdrawn is some(all) {
    every withdrawal in all {
      not @latest_per_month.has(withdrawal.activity)
        and not (@all_in_busy_months is some(reports) and reports.has(withdrawal.activity))
        and if withdrawal.last_sent is some(then) {
          @last_sent is some(latest) and month_number(then) <= month_number(latest)
        }
    }
  },
    `breaks a rule on "activities", "crowded", "withdrawn" and "last_sent"`
  claim every method except [withdraw] { @withdrawn == old @withdrawn }
  claim every method {
    @id == old @id and @terms == old @terms and @sold_at == old @sold_at
  }
  claim every method { @outcomes.size >= old @outcomes.size }
  claim every method except [close] { @closed_at == old @closed_at }

// The lists have no defaults, so that a damaged copy can't be read as a card that was never used.
// Saved copies keep the names that the fields first had. A type that renames any gets no message of
// Stet's for a copy that breaks a claim, so the claims above spell theirs out.
pub Card is Json {
  latest_per_month as "activities"
  all_in_busy_months as "crowded"
}

pub fn Card.new(id: Str, terms: Terms, sold_at: Moment) -> Card {
  Card {
    id,
    terms,
    sold_at,
    latest_per_month: [],
    all_in_busy_months: none,
    withdrawn: none,
    outcomes: [],
    failed_try: none,
    last_sent: none,
    closed_at: none,
  }
}

pub fn Card.close(edit self, at: Moment) {
  claim identical(self, Card { ..old self, closed_at: min(old @closed_at else at, at) })

  @closed_at = min(@closed_at else at, at)
}

// The first month whose fee comes due at or after the card's closing. It may be past the end of the
// calendar.
fn Card.first_closed_month(self) -> Int? {
  at = try @closed_at
  month = month_of(at)
  if at <= year_month(month).first_day().start_of_day() { month } else { month + 1 }
}

// Whether the card was closed by the time a month's fee came due, which must then cost nothing.
pub fn Card.was_closed_by(self, month: Int) -> Bool {
  @first_closed_month() is some(first) and first <= month
}

// The first month that begins after the card's sale and a whole dormant period.
pub fn Card.first_fee_month(self) -> Int { month_of(@sold_at) + @terms.dormant_months + 1 }

// The month of the next fee, which may be past the end of the calendar.
pub fn Card.scheduled_month(self) -> Int { @first_fee_month() + @outcomes.size }

// Whether the card has had its last fee. The ledger only answers `:closed` for a month that it had
// no outcome for, and a month is only sent once the one before has been answered. So it can't have
// charged a later month, even one that a schedule restored from an old copy never heard of.
pub fn Card.has_ended(self) -> Bool { @outcomes.last() is some(:closed) }

pub fn Card.outcome(self, month: MonthNumber) -> Outcome? {
  @outcomes.get(month - @first_fee_month())
}

pub spec fn Card.must_be_free(self, month: Int) -> Bool {
  @was_used_in_period(month) or @was_closed_by(month)
}

// What to do about a fee that has come due. This is asked again for each try, so a retry sees the
// activity since the last one.
pub fn Card.action_for(self, month: MonthNumber, now: Moment) -> Action {
  claim (result is :void) == @was_closed_by(month)
  claim result.refunds() == @must_be_free(month)
  claim (result is :charge)
    == (@closed_at is none and month == month_of(now) and @is_dormant(month))

  // The reason that's given, which support staff see, is a true one.
  claim match result {
    :charge => true
    :stop | :void => @closed_at is not none
    :waive(activity) =>
      @is_latest(activity, month, from: month - @terms.dormant_months, until: month)
    :cancel(activity) =>
      month == month_of(now) and @is_latest(activity, month, from: month, until: month_count)
    :expire => month != month_of(now)
  }

  // This comes before a waiver, which wouldn't end the card's requests.
  if @was_closed_by(month) { return :void }
  if @activity_in_period(month) is some(activity) { return :waive(activity) }
  if month != month_of(now) { return :expire }
  if @latest_activity(Span.since(month), fee_month: month) is some(activity) {
    return :cancel(activity)
  }

  if @closed_at is none { :charge } else { :stop }
}

// A month that was charged although, by a report that came too late, the card had been used or
// closed. This looks only at the months that follow those, so it doesn't slow down as a card ages.
fn Card.month_to_refund(self) -> Int? {
  claim (result is not none) == @owes_refund()
  claim if result is some(month) {
    @first_fee_month() <= month < @scheduled_month()
      and @must_be_free(month)
      and @outcomes[month - @first_fee_month()] is :charged(_)
  }

  first = @first_fee_month()
  if @find_in_waived_months(months => first_charge(@outcomes, first, months)) is some(month) {
    return month
  }

  first_charge(@outcomes, first, Span.since(try @first_closed_month()))
}

// The earliest month in a span that has been charged, and not refunded. The outcomes start at the
// month `first`.
fn first_charge(outcomes: [Outcome], first: Bound, span: Span) -> Int? {
  claim match result {
    some(month) =>
      span.from <= month < span.until and outcomes.get(month - first) is some(:charged(_))
    none => every index, outcome in outcomes {
      outcome is not :charged(_) or not (span.from <= first + index < span.until)
    }
  }

  for index in max(span.from - first, 0)..min(span.until - first, outcomes.size) {
    if outcomes[index] is :charged(_) { return first + index }
  }

  none
}

// The request that's waiting to go to the ledger, if there is one. Refunds come first.
pub fn Card.next_request(self, now: Moment) -> Request? {
  claim if result is some(request) { request.card_id == @id and request.fee == @terms.monthly_fee }
  claim if result is some(request) { @could_request(request) }

  // No month is settled before it has begun, unless that's to refund it.
  claim if result is some(request) {
    request.action == @action_for(month_number(request.month), now)
      and (@owes_refund() or month_number(request.month) == @scheduled_month() <= month_of(now))
  }

  // The only fee that's charged is the current month's, and only if it's not yet settled.
  claim if result is some(request) and request.action is :charge {
    month_number(request.month) == month_of(now) and month_of(now) == @scheduled_month()
  }

  // A fee that's sent after activity in its period, or after the closing, is always refunded.
  claim if result is some(request) and @must_be_free(month_number(request.month)) {
    request.action.refunds()
  }

  claim if @owes_refund() {
    result is some(request)
      and request.action.refunds()
      and @outcome(month_number(request.month)) is some(:charged(_))
  }

  // There's work to do until every fee that's due is settled, and every wrong one refunded.
  claim (result is none)
    == ((@has_ended() or @scheduled_month() > month_of(now)) and not @owes_refund())

  // A dormant card is charged.
  claim if @scheduled_month() == month_of(now) and not @owes_refund() and @closed_at is none {
    if @is_dormant(month_of(now)) { result is some(request) and request.action is :charge }
  }

  month = @month_to_refund() else {
    if @has_ended() or @scheduled_month() > month_of(now) { return none }
    @scheduled_month()
  }

  Request {
    card_id: @id,
    month: year_month(month),
    fee: @terms.monthly_fee,
    action: @action_for(month, now),
  }
}

// Returns the next request, and notes that it's about to be sent.
pub fn Card.start_request(edit self, now: Moment) -> Request? {
  claim result == (old self).next_request(now)
  claim if result is some(request) { @was_sent(month_number(request.month)) }

  // No other month is called sent, but for the earlier ones, and none is forgotten.
  claim every month: MonthNumber {
    @was_sent(month)
      == ((old self).was_sent(month)
        or (result is some(request) and month <= month_number(request.month)))
  }

  claim identical(self, Card { ..old self, last_sent: @last_sent })

  request = try @next_request(now)
  @last_sent = if @was_sent(month_number(request.month)) { @sent_through() } else { request.month }
  request
}

pub fn Card.was_sent(self, month: MonthNumber) -> Bool {
  @sent_through() is some(latest) and month <= month_number(latest)
}

pub spec fn Card.owes_refund(self) -> Bool {
  any index in 0..@outcomes.size {
    @outcomes[index].cost() > 0 and @must_be_free(@first_fee_month() + index)
  }
}

// Whether a ledger that follows `Request.apply` could have given this answer.
pub fn Card.accepts(self, request: Request, answer: Outcome) -> Bool {
  @could_request(request)
    and request.allows(answer)
    and @agrees_with(month_number(request.month), answer)
}

// Whether the card could have made this request, now or earlier. That's true of all that it makes,
// and stays true, but the proofs can't follow a request to the ledger and back.
pub fn Card.could_request(self, request: Request) -> Bool {
  request.fee == @terms.monthly_fee and @can_settle(month_number(request.month))
}

fn Card.can_settle(self, month: MonthNumber) -> Bool {
  @outcome(month) is not none or (month == @scheduled_month() and not @has_ended())
}

// Whether an answer fits the card, and what the ledger has said about the month before. When runs
// overlap, answers can be repeated or arrive out of order, so a charge may follow its own refund.
pub fn Card.agrees_with(self, month: MonthNumber, answer: Outcome) -> Bool {
  if @closed_at is none and answer is :closed | :refunded_on_closing(_) { return false }
  known = @outcome(month) else return true
  known.can_become(answer) or answer.can_become(known)
}

// Records the ledger's answer for a month. The only one that replaces another is a refund.
pub fn Card.settle(edit self, month: MonthNumber, outcome: Outcome) {
  require @can_settle(month)
  require outcome.cost() == 0 or outcome.cost() == @terms.monthly_fee
  require @agrees_with(month, outcome)

  claim @outcome(month) == match (old self).outcome(month) {
    some(earlier) => if earlier.cost() > 0 { outcome } else { earlier }
    none => outcome
  }

  claim every other: MonthNumber {
    other == month or @outcome(other) == (old self).outcome(other)
  }

  claim @latest_per_month == old @latest_per_month and @failed_try is none
  claim identical(@all_in_busy_months, old @all_in_busy_months)

  @failed_try = none
  index = month - @first_fee_month()
  if index == @outcomes.size {
    @outcomes.push(outcome)
  } else if @outcomes[index] is :charged(_) {
    @outcomes[index] = outcome
  }
}

// A failure is dropped if an overlapping run has settled its month in the meantime.
pub fn Card.note_failure(edit self, take failure: FailedTry) {
  claim if (old self).next_request((old failure).at)?.month == (old failure).month {
    @failed_try == old failure
  } else {
    @failed_try == old @failed_try
  }

  claim identical(self, Card { ..old self, failed_try: @failed_try })

  if @next_request(failure.at)?.month == failure.month { @failed_try = failure }
}

// The first month that can still be charged if the card isn't used again. It may be past the end of
// the calendar.
pub fn Card.next_chargeable_month(self, now: Moment) -> Int {
  claim @is_chargeable(result, now) and not @is_chargeable(result - 1, now)

  max(max(@scheduled_month(), month_of(now)), @dormant_from())
}

// Whether a month is still to be settled, hasn't ended, and begins a whole period after every
// activity that counts for it. If one month is, so is each later one.
pub spec fn Card.is_chargeable(self, month: Int, now: Moment) -> Bool {
  month >= @scheduled_month() and month >= month_of(now) and @is_dormant(month)
}
