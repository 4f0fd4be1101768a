// Replacing a card, through the package's public names alone.

import ./dormancy { Fees, Ledger, Money, moment, run_due }
import ./issuer { run_daily_until, sell }

with dormancy

// What A1, A2 and so on hold.
fn balances() -> List<Money> { Ledger.balances.values() }

test "the ledger sends fees and refunds on to the newest number, before the schedule has heard" {
  sell()
  expect run_daily_until("2028-02-10") == 0
  for _ in 0..2 {
    Ledger.replace("A1", "A2")
    Ledger.replace("A2", "A3")
  }

  expect run_daily_until("2028-03-10") == 0 and balances() == [0.00, 0.00, 20.00]
  Fees.report("A1", :purchase, moment("2028-01-20"))
  expect run_due().is_empty() and balances() == [0.00, 0.00, 25.00]
  expect Ledger.movements.map(moved => moved.card_id) == ["A1", "A3", "A3", "A3"]
}
