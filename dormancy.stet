// Schedules monthly inactivity fees on gift cards. Tell `Fees` about each sale and each use of a
// card, provide a `Ledger`, and call `run_due` from time to time.

pub module

must only panic explicitly

part schedule, refusals, clock_guard, runs, saving

import json { Json }
import time { YearMonth }
import ./card { Card, Withdrawal }
import ./explanation
import ./months { MonthNumber, is_on_calendar, month_count, month_number, month_of, year_month }
import ./numbers { Numbers, first_number, later_numbers, newest_number, number_after }
import ./posting
import ./queue { Queue }
import ./terms

pub type Money = terms.Money
pub type Fee = terms.Fee
pub type DormantMonths = terms.DormantMonths
pub type Terms = terms.Terms
pub type ActivityKind = terms.ActivityKind
pub type Activity = terms.Activity

pub type Request = posting.Request
pub type Action = posting.Action
pub type Outcome = posting.Outcome
pub type Posting = posting.Posting
pub type Problem = posting.Problem
pub type FailedTry = posting.FailedTry

pub type Explanation = explanation.Explanation
pub type Status = explanation.Status

// The issuer's cards, which all of its tasks and cores can share.
pub locked port Fees = Schedule

// The issuer's ledger, which holds the balances.
pub port Ledger {
  // In one transaction, reads the card's balance and any outcome that's stored for the request's
  // card and month, passes them to `request.apply`, and writes the Posting that it returns. Reading
  // the balance here isn't a balance check, so it mustn't be reported as activity. If the card has
  // been replaced, the balance is its newest number's, and the outcome may be from any of its
  // numbers.
  post(request: Request) keeps within 30s -> posted(Outcome) | failed(Text)
}

// Settles every fee and refund that's due, one card at a time. Returns the tries that failed, which
// the next run makes again. If the run is canceled, it stops at the try that says so. It's refused
// if the clock is more than 35 days past the last run.
pub fn run_due() -> List<FailedTry> fails ClockJump uses Clock, Fees, Ledger {
  // Every card that's due gets its turn, and every failure is returned.
  claim before Fees.due_cards(now) { last Clock.now returned reading and reading == now }
  claim if succeeds {
    (result.last() is some(failure) and failure.problem is :canceled)
      or (last Fees.due_cards returned due and every id in due { run_card(id, _) called })
  }

  claim if succeeds {
    every run_card(_, _) returned tried {
      if tried is some(failure) { result.has(failure) }
    }
  }

  // A run counts even if nothing is due, and only the schedule refuses one.
  claim before Fees.due_cards(now) { Fees.admit_run(now) returned _ }
  claim fails == (Fees.admit_run failed or run_card failed)
  claim never uses Fees.confirm_time

  now = Clock.now()
  Fees.admit_run(now)

  var failures = List<FailedTry>()
  for index, card_id in Fees.due_cards(now) {
    failure = (run_card(card_id, may_be_first: index == 0) catch Refusal(_) {
      panic("a card is never dropped")
    }) else continue

    failures.push(failure)
    if failure.problem is :canceled { break }
  }

  failures
}

// Settles whatever is due for one card, or returns the try that failed. Runs may overlap, even for
// the same card. It counts as a run, and is refused as `run_due` is. If several runs work through
// `due_cards` at once, set `may_be_first` to false for all but the first card on each one's list.
pub fn run_card(card_id: Str, may_be_first: Bool = true) -> FailedTry? fails Refusal | ClockJump
    uses Clock, Fees, Ledger {
  // Each request is the schedule's latest decision, and only the ledger's answer to it is recorded.
  claim before Ledger.post(sent) { last Fees.next_request returned some(next) and next == sent }
  claim before Fees.settle(settled, outcome) {
    last Ledger.post(sent) returned :posted(answer) and sent == settled and answer == outcome
  }

  // That decision is for this card, at the clock's time.
  claim before Fees.next_request(id, now) {
    id == card_id and last Clock.now returned reading and reading == now
  }

  // Only the schedule refuses a run, and a run never vouches for its own clock.
  claim if fails ClockJump { Fees.next_request failed }
  claim never uses Fees.confirm_time

  // It only reports success when nothing is left to do, and no answer was refused.
  claim if succeeds and result is none {
    last Fees.next_request returned none
      and every Fees.settle(_, _) returned is_accepted { is_accepted }
  }

  claim if succeeds and result is some(failure) {
    last Ledger.post(sent) returned _
      and failure.month == sent.month
      and failure.card_id == sent.card_id
      and Fees.note_failure(failure) called
  }

  while Fees.next_request(card_id, Clock.now()) is some(request) {
    problem: Problem = match Ledger.post(request) {
      :posted(outcome) => {
        if Fees.settle(request, outcome) { continue }
        :bad_answer
      }
      :malformed => :bad_answer
      :failed(reason) => :ledger_failed(reason)
      :timed_out | :cut_short(_) => :timed_out
      :canceled => :canceled
    }

    failure = FailedTry { card_id: request.card_id, month: request.month, at: Clock.now(), problem }
    Fees.note_failure(failure)
    Fees.end_turn(failure, may_be_first)
    return failure
  }

  none
}
