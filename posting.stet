// The ledger's side of a fee.
//
// Only the ledger can test a balance and change it in one step, and only the ledger knows whether a
// request whose reply was lost took effect. So it keeps one Outcome for each card and month, and
// calls `Request.apply` inside its own transaction to learn what to write.

import json { Json }
import time { YearMonth }
import ./terms { Activity, Fee, Money }

// Asks the ledger to settle one card's fee for one month. It's safe to send any number of times.
pub data Request { card_id: Text, month: YearMonth, fee: Fee, action: Action }

// A fee that isn't to be charged is sent too, since an earlier try to charge it may have gone
// through, or may still be on its way.
pub type Action =
  | charge
  | waive(Activity)  // The card was used in the dormant period. This also refunds a charge.
  | cancel(Activity)  // The card was used after the fee came due.
  | expire  // The month has ended.
  | stop  // The card has been closed, as of a time after the fee came due.
  | void  // The card was closed by the time the fee came due. This also refunds a charge.

// Whether this leaves the month costing nothing, whatever reached the ledger before it.
internal fn Action.refunds(self) -> Bool { self is :waive(_) | :void }

// How a month's fee was settled. It's final, except that a charge can be refunded.
pub type Outcome =
  | charged(Fee)
  | low_balance(Money)
  | waived(Activity)
  | refunded(Fee, Activity)
  | canceled(Activity)
  | expired
  | closed  // A closing stopped the fee. No request is ever made for a later month.
  | refunded_on_closing(Fee)

// A ledger can store an outcome as JSON.
pub Outcome is Json { is_saved = true }

// What the ledger has to write, in one transaction. The change is added to the card's balance.
pub data Posting { outcome: Outcome, balance_change: Money = 0 }

// What the month has cost the holder.
pub fn Outcome.cost(self) -> Money {
  if self is :charged(fee) { fee } else { 0 }
}

// Whether a ledger that holds this outcome for a month could hold the other one later.
internal fn Outcome.can_become(self, later: Outcome) -> Bool {
  later == self
    or (self is :charged(fee)
      and later is :refunded(refund, _) | :refunded_on_closing(refund)
      and refund == fee)
}

// Decides the request, given the card's balance and the outcome that the ledger already has for
// this card and month.
pub fn Request.apply(self, balance: Money, earlier: Outcome?) -> Posting {
  // Money is taken exactly when a month's first request is a charge that the balance covers.
  claim (result.balance_change < 0) == (earlier is none and @action is :charge and @fee <= balance)
  claim if result.balance_change < 0 { result.balance_change == -@fee }
  claim if balance >= 0 { balance + result.balance_change >= 0 }

  // The outcome accounts for all the money that has moved.
  claim result.outcome.cost() == (earlier?.cost() else 0) - result.balance_change
  claim if @action is :waive(_) | :void { result.outcome.cost() == 0 }
  claim if earlier is some(outcome) and not @action.refunds() { result.outcome == outcome }

  // Its answer is never taken for a bad one. The earlier outcome came from a request for the same
  // fee, and a request to charge it allows every outcome that any of those does.
  claim if earlier is some(outcome) { outcome.can_become(result.outcome) }
  claim match earlier {
    some(outcome) => if Request { ..self, action: :charge }.allows(outcome) {
      @allows(result.outcome)
    }
    none => @allows(result.outcome)
  }

  if earlier is some(outcome) {
    if outcome is :charged(fee) and @action is :waive(activity) {
      return Posting { outcome: :refunded(fee, activity), balance_change: fee }
    }

    if outcome is :charged(fee) and @action is :void {
      return Posting { outcome: :refunded_on_closing(fee), balance_change: fee }
    }

    return Posting { outcome }
  }

  match @action {
    :charge if @fee <= balance => Posting { outcome: :charged(@fee), balance_change: -Money(@fee) }
    :charge => Posting { outcome: :low_balance(balance) }
    :waive(activity) => Posting { outcome: :waived(activity) }
    :cancel(activity) => Posting { outcome: :canceled(activity) }
    :expire => Posting { outcome: :expired }
    :stop | :void => Posting { outcome: :closed }
  }
}

// Whether a ledger that follows `apply` could give this answer. Any other mustn't be believed. An
// answer that passes may still contradict an earlier one, which only the schedule can tell.
pub fn Request.allows(self, outcome: Outcome) -> Bool {
  match outcome {
    :charged(fee) => fee == @fee and not @action.refunds()
    :refunded(fee, _) | :refunded_on_closing(fee) => fee == @fee
    :low_balance(balance) => balance < @fee
    :waived(_) | :canceled(_) | :expired | :closed => true
  }
}

// Why a request has to be sent again. In every case, it may or may not have taken effect.
pub type Problem = ledger_failed(Text) | timed_out | canceled | bad_answer

pub data FailedTry { card_id: Text, month: YearMonth, at: Moment, problem: Problem }
pub FailedTry is Json

// This leaves out the id, since a gift card's number is as good as its money and this may be
// logged.
FailedTry is Shown {
  fn text(self) -> Text {
    why: Text = match @problem {
      :ledger_failed(reason) => reason
      :timed_out => "the ledger did not answer in time"
      :canceled => "the run was canceled"
      :bad_answer => "the ledger's answer did not fit the request"
    }

    "{@month} fee, tried at {@at}: {why}"
  }
}
