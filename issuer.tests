// Helpers for tests in which Ann's card A1 is closed or replaced, or has a report withdrawn.

import time
import ./dormancy { Fees, Ledger, Terms, moment, month, run_due }

with dormancy

pub fn sell(card_id: Str = "A1") {
  Fees.issue(card_id, Terms { monthly_fee: 2.50 }, moment("2027-01-15"))
  Ledger.balances[card_id] = 25.00
}

// Runs the fees at 00:05 each day, up to and including this one. Returns how many tries failed.
pub fn run_daily_until(date: Str) -> Int {
  var failures = 0
  loop {
    var next = time.date(Clock.now()).start_of_day() + 5m
    if next <= Clock.now() { next += 24h }
    if next > moment(date) + 5m { return failures }
    Clock.advance(next - Clock.now())
    failures += run_due().size
  }
}

pub fn why(fee_month: Str, card_id: Str = "A1") -> Text {
  "{Fees.explain(card_id, month(fee_month), Clock.now())}"
}
