// Tells support staff why a month's fee was or wasn't charged.

import time { YearMonth }
import ./card { Card }
import ./months { MonthNumber, Span, month_number, month_of }
import ./posting { Action, FailedTry, Outcome }
import ./terms { Activity, Terms }

pub type Status =
  | too_early  // The month begins before the first dormant period after the sale has ended.
  | not_due(Action)  // The month hasn't begun or been sent. Its activity so far calls for this.
  | unconfirmed(Action, FailedTry?)  // The ledger hasn't answered, so it may have charged the fee.
  | refund_owed(Activity, FailedTry?)  // The fee was charged before this activity was reported.
  | refund_owed_on_closing(FailedTry?)  // The fee was charged before the closing was reported.
  | settled(Outcome)
  | closed  // The ledger has confirmed that a closing ended the card's fees before this month.

// It prints as a sentence or two that support staff can read out.
pub data Explanation {
  month: YearMonth,
  terms: Terms,
  sold_at: Moment,
  // This is the latest before the month began, of those that count for it.
  last_activity: Activity?,
  status: Status,
  closed_at: Moment? = none,
  is_yet_to_close: Bool = false,  // That time is still to come.
  // The status has a waiver or a cancellation, but a withdrawal could still bring the fee back.
  unless_withdrawn: Bool = false,
}

pub fn explain(card: Card, month: YearMonth, now: Moment) -> Explanation {
  claim result.month == month and result.terms == card.terms and result.sold_at == card.sold_at
  claim result.status == status(card, month, now, failure_to_show(card))
    and result.closed_at == card.closed_at
  claim match result.last_activity {
    some(last) => card.is_latest(last, month_number(month), from: 0, until: month_number(month))
    none => not card.was_used_between(month_number(month), from: 0, until: month_number(month))
  }

  number = month_number(month)
  told = status(card, month, now, failure_to_show(card))
  Explanation {
    month,
    terms: card.terms,
    sold_at: card.sold_at,
    last_activity: card.latest_activity(Span.before(number), fee_month: number),
    status: told,
    closed_at: card.closed_at,
    is_yet_to_close: card.closed_at is some(at) and now < at,
    unless_withdrawn: could_come_back(card, number, told),
  }
}

// A fee is only safe once it has been sent. That its month has begun isn't enough, since the
// schedule may yet hear of a withdrawal that was made before then.
fn could_come_back(card: Card, month: MonthNumber, told: Status) -> Bool {
  if card.was_sent(month) { return false }

  period = card.dormant_period(month)
  match told {
    // A restored copy may not know that this was charged, and then nothing but a waiver will do.
    :unconfirmed(:waive(_), _) => not card.has_lasting_report(period, fee_month: month)
    :not_due(:waive(_) | :cancel(_)) | :unconfirmed(:cancel(_), _) => card.closed_at is none
      and not card.has_lasting_report(Span.since(period.from), fee_month: month)
    else => false
  }
}

// A card's number is as good as its money, and nobody can tell whether a ledger's reason for
// failing has one in it. So support gets none of the ledger's words.
fn failure_to_show(card: Card) -> FailedTry? {
  claim if card.failed_try is some(failure) and failure.problem is :ledger_failed(_) {
    result is some(shown)
      and shown.problem is :ledger_failed(_)
      and FailedTry { ..shown, problem: failure.problem } == failure
  } else {
    result == card.failed_try
  }

  failure = try card.failed_try
  if failure.problem is not :ledger_failed(_) { return failure }
  FailedTry { ..failure, problem: :ledger_failed("the ledger reported an error") }
}

fn status(card: Card, month: YearMonth, now: Moment, failed_try: FailedTry?) -> Status {
  spec asked = month_number(month)
  spec start = month.first_day().start_of_day()
  spec has_come_up = asked <= month_of(now) or card.was_sent(asked)
  spec is_open = asked >= card.scheduled_month() and not card.has_ended()

  // Only what the ledger has confirmed is called settled.
  claim if result is :settled(outcome) { card.outcome(asked) == outcome }
  claim (result is :too_early) == (asked < card.first_fee_month())
  claim (result is :closed) == (card.has_ended() and asked >= card.scheduled_month())

  // Once a month has begun or been sent, its fee may have been taken, whether or not the ledger has
  // said so.
  claim (result is :unconfirmed(_, _)) == (is_open and has_come_up)
  claim (result is :not_due(_)) == (is_open and not has_come_up)

  // A charge is never defended after activity or a closing that should have stopped it.
  claim (result is :refund_owed(_, _) | :refund_owed_on_closing(_))
    == (card.outcome(asked) is some(:charged(_)) and card.must_be_free(asked))

  // What's said to come next is what a run would ask for.
  claim match result {
    :not_due(action) => action is not :expire and action == card.action_for(asked, start)
    :unconfirmed(action, failure) => action
        == card.action_for(asked, if asked <= month_of(now) { now } else { start })
      and failure == failed_try
    :refund_owed(activity, failure) =>
      card.action_for(asked, now) == :waive(activity) and failure == failed_try
    :refund_owed_on_closing(failure) => card.was_closed_by(asked) and failure == failed_try
    :too_early | :settled(_) | :closed => true
  }

  number = month_number(month)
  if number < card.first_fee_month() { return :too_early }

  outcome = card.outcome(number) else {
    if card.has_ended() { return :closed }
    if number <= month_of(now) {
      return :unconfirmed(card.action_for(number, now), failed_try)
    }

    // A run's clock may be ahead of the one that support uses.
    action = card.action_for(number, month.first_day().start_of_day())
    return if card.was_sent(number) { :unconfirmed(action, failed_try) } else { :not_due(action) }
  }

  if outcome is :charged(_) {
    if card.was_closed_by(number) { return :refund_owed_on_closing(failed_try) }
    if card.activity_in_period(number) is some(activity) {
      return :refund_owed(activity, failed_try)
    }
  }

  :settled(outcome)
}

Explanation is Shown {
  fn text(self) -> Text {
    fee = "The {@terms.monthly_fee} fee for {@month}"
    match @status {
      :too_early => "There is no fee for {@month}. {@period()} had not passed since {@sale()}."
      :not_due(:void) => "There will be no fee for {@month}, because {@closing()}."
      :not_due(action) => "{fee} is not due until {@month.first_day()}. {@plan(action)}"
      :unconfirmed(action, failure) =>
        "{fee} came due, but the ledger has not confirmed whether it was charged. {@plan(action)}"
          + retry_note(failure)
      :refund_owed(activity, failure) =>
        "{fee} was charged, and is being refunded because of {activity}, which was reported late."
          + retry_note(failure)
      :refund_owed_on_closing(failure) =>
        "{fee} was charged, and is being refunded because {@closing()}." + retry_note(failure)
      :settled(outcome) => "{fee} {@verdict(outcome)}"
      :closed => "There is no fee for {@month}, because {@closing()}."
    }
  }
}

fn Explanation.verdict(self, outcome: Outcome) -> Text {
  match outcome {
    :charged(_) => {
      last_use = if @last_activity is some(activity) and activity.at >= @sold_at {
        "{activity}"
      } else {
        @sale()
      }

      "was charged. {@period()} had passed with no activity since {last_use}."
    }
    :low_balance(balance) => "was not charged, because the balance of {balance} did not cover it."
    :waived(activity) => "was not charged, because of {activity}, within the dormant period."
    :refunded(_, activity) => "was charged and then refunded, because of {activity}."
    :canceled(activity) => "was not charged, because of {activity}, before it was collected."
    :expired => "was not charged, because it was not collected before the month ended."
    :closed => "was not charged, because {@closing()}."
    :refunded_on_closing(_) => "was charged and then refunded, because {@closing()}."
  }
}

// Only an action that refunds can promise that the fee won't be paid.
fn Explanation.plan(self, action: Action) -> Text {
  dropped = "Unless a charge was already sent, it will not be collected"
  unless = "unless that report is withdrawn"
  match action {
    :charge => "It is to be charged if the card stays unused and the balance covers it."
    :waive(activity) if @unless_withdrawn => "It is to be waived, because of {activity}, {unless}."
    :waive(activity) => "It is to be waived, because of {activity}."
    :cancel(activity) if @unless_withdrawn =>
      "{dropped}, because of {activity}. That holds {unless}."
    :cancel(activity) => "{dropped}, because of {activity}."
    :expire => "{dropped}, because {@month} has ended."
    :stop => "{dropped}, because {@closing()}."
    :void => "If it was, it is to be refunded, because {@closing()}."
  }
}

fn Explanation.period(self) -> Text { "The {@terms.dormant_months}-month dormant period" }

fn Explanation.sale(self) -> Text { "the card's sale on {time.date(@sold_at)}" }

fn Explanation.closing(self) -> Text {
  closes: Str = if @is_yet_to_close { "the card is to close" } else { "the card was closed" }
  if @closed_at is some(at) { "{closes} on {time.date(at)}" } else { closes }
}

fn retry_note(failure: FailedTry?) -> Text {
  if failure is some(last) { " The last try failed, and will be repeated ({last})." } else { "" }
}
