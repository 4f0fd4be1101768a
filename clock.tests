// Runs whose clock is wrong, through the package's public names alone.

import ./dormancy { Fees, Ledger, Terms, moment, run_due }

with dormancy

fn sell() {
  Fees.issue("ann", Terms { monthly_fee: 2.50 }, moment("2027-01-15"))
  Ledger.balances["ann"] = 25.00
}

fn run_on(date: Str) {
  Clock.set(date)
  expect run_due().is_empty()
}

test "a run with a clock ten years ahead charges nothing" {
  sell()
  Fees.report("ann", :purchase, moment("2027-05-20"))
  run_on("2027-06-01")
  run_on("2037-06-01")
  expect Ledger.balances["ann"] == 25.00
}
