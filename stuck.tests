// Runs that are stopped before they've got past the cards that keep failing.

import sim
import tasks
import ./dormancy { Fees, Ledger, Request, Schedule, Terms, moment, run_due }

with dormancy

fn sell(card_id: Str) {
  Fees.issue(card_id, Terms { monthly_fee: 2.50 }, moment("2027-01-15"))
  Ledger.balances[card_id] = 25.00
}

// Never answers in time, except for Ann.
type StuckLedger {}

StuckLedger is Ledger {
  fn post(self, request: Request) -> Ledger.post {
    if request.card_id != "ann" { Sim.delay(60_000) }
    Ledger.post(request)
  }
}

test "stuck cards don't keep a later one from its fee" {
  (stuck, runs) = each((8, 3), (20, 5))
  for index in 0..stuck { sell("stuck {index}") }
  sell("ann")

  Clock.set("2028-02-01")
  with Ledger = StuckLedger {} {
    for _ in 0..runs {
      _ = tasks.within(4m, () => run_due())
      Clock.advance(5m)
    }
  }

  expect Ledger.balances["ann"] == 22.50
  expect Fees.due_cards(Clock.now()).size == stuck
}
