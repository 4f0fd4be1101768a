// Laws about several calls. This file is only here for its proofs, and users can't import it.

import ./posting { Action, Outcome, Request }
import ./terms { Fee, Money }

// A request as it reaches the ledger, with whatever the card's balance is by then.
pub data Delivery { request: Request, balance: Money }

// Returns the change that one month's requests make to a balance, in all. Whatever their number and
// order, they take the fee once or not at all, and nothing if one of them is a waiver.
pub fn total_change(fee: Fee, deliveries: [Delivery]) -> Money {
  require deliveries.all(delivery => delivery.request.fee == fee)

  claim result == 0 or result == -fee
  claim if deliveries.any(delivery => delivery.request.action is :waive(_)) { result == 0 }

  var outcome: Outcome? = none, total: Money = 0
  for index, delivery in deliveries {
    invariant total == -(outcome?.cost() else 0) and (total == 0 or total == -fee)
    invariant if deliveries[..index].any(done => done.request.action is :waive(_)) {
      outcome is not none and total == 0
    }

    posting = delivery.request.apply(delivery.balance, outcome)
    outcome = posting.outcome
    total += posting.balance_change
  }

  total
}
