import ./dormancy { month }

const purchase = Activity { kind: :purchase, at: Moment.epoch() }

fn request(action: Action) -> Request {
  Request { card_id: "ann", month: month("2028-02"), fee: 2.50, action }
}

test "a fee is charged in full, down to the last cent" {
  expect request(:charge).apply(each(2.50, 100.00), none)
    == Posting { outcome: :charged(2.50), balance_change: -2.50 }
}

test "a balance that's less than the fee is left alone" {
  balance: Money = each(2.49, 0.00, -1.00)
  expect request(:charge).apply(balance, none) == Posting { outcome: :low_balance(balance) }
}

test "a settled month is never charged" {
  earlier: Outcome = each(
    :charged(2.50),
    :low_balance(1.00),
    :waived(purchase),
    :refunded(2.50, purchase),
    :canceled(purchase),
    :expired,
    :closed,
    :refunded_on_closing(2.50),
  )
  expect request(:charge).apply(100.00, earlier) == Posting { outcome: earlier }
}

test "a waiver refunds a charge once" {
  waiver = request(:waive(purchase))
  refund = waiver.apply(0.00, :charged(2.50))
  expect refund == Posting { outcome: :refunded(2.50, purchase), balance_change: 2.50 }
  expect waiver.apply(2.50, refund.outcome) == Posting { outcome: refund.outcome }
}

test "voiding a fee refunds its charge once" {
  refund = request(:void).apply(0.00, :charged(2.50))
  expect refund == Posting { outcome: :refunded_on_closing(2.50), balance_change: 2.50 }
  expect request(each(:void, :waive(purchase))).apply(2.50, refund.outcome)
    == Posting { outcome: refund.outcome }
}

test "a charge that was rightly taken isn't undone" {
  expect request(each(:cancel(purchase), :expire, :stop)).apply(10.00, :charged(2.50))
    == Posting { outcome: :charged(2.50) }
}

test "a charge can only become a refund of the same amount" {
  refund: Fee = each(2.49, 2.50, 2.51)
  expect Outcome.charged(2.50).can_become(:refunded(refund, purchase)) == (refund == 2.50)
}
