// Which fees a card is charged, and when. Each other subject has a .tests file named after it.

import ./issuer {
  balance_on, movements, next_charge, report, run_months, run_on, sell, standard, why,
}

with dormancy

test "a dormant card is charged once a month after its year" {
  sell()
  expect run_on("2028-01-31T23:59:59Z").is_empty() and Ledger.post never called

  run_months("2028-02", "2028-03")
  expect run_on("2028-03-31").is_empty()
  expect movements() == ["2028-02 -2.50", "2028-03 -2.50"]
  expect Ledger.balances["ann"] == 20.00
}

test "any activity puts the fees off for another whole year" {
  sell()
  run_months("2028-02", "2028-02")
  Fees.report("ann", each(ActivityKind.all), moment("2028-02-29T23:59:59Z"))
  run_months("2028-03", "2029-03")
  expect movements() == ["2028-02 -2.50", "2029-03 -2.50"]
}

test "activity goes by its date in UTC" {
  sell()
  report("2027-01-31T23:30:00-05:00")
  expect balance_on("2028-02-01") == 25.00 and next_charge() == "2028-03"
  expect why("2028-02")
    .ends_with("was not charged, because of a purchase on 2027-02-01, within the dormant period.")
}

test "fees stop when the balance no longer covers one" {
  sell("ann", 6.00)
  run_months("2028-02", "2028-06")
  expect movements() == ["2028-02 -2.50", "2028-03 -2.50"]
  expect Ledger.balances["ann"] == 1.00
}

test "a month that the balance didn't cover isn't tried again after a credit" {
  sell(balance: 1.00)
  expect balance_on("2028-02-10") == 1.00
  Ledger.balances["ann"] += 10.00

  expect balance_on("2028-02-29") == 11.00
  expect why("2028-02").ends_with("was not charged, because the balance of 1.00 did not cover it.")
  expect balance_on("2028-03-01") == 8.50
}

test "a new rate applies only to new cards" {
  sell()
  dearer = Terms { monthly_fee: 4.00 }
  sell("bo", 25.00, dearer)
  expect Fees.issue("ann", dearer, Clock.now()) fails :already_issued

  run_months("2028-02", "2028-02")
  expect Ledger.balances["ann"] == 22.50 and Ledger.balances["bo"] == 21.00
}

test "a sale can be repeated, but not backdated" {
  sell()
  Fees.report("ann", :purchase, moment("2027-06-01"))
  expect Fees.issue("ann", standard, Clock.now()) succeeds
  expect Fees.issue("ann", standard, moment("2020-01-01")) fails :already_issued

  run_months("2028-02", "2028-02")
  expect movements().is_empty()
}

test "a late report has every fee that it should have stopped refunded" {
  sell()
  run_months("2028-02", "2028-04")
  Fees.report("ann", :purchase, moment("2027-03-31"))
  Ledger.fail_next(each(Fault.all))
  expect run_due().size == 1 and run_due().is_empty()

  Ledger.deliver_held()
  expect movements()[3..] == ["2028-02 2.50", "2028-03 2.50"]
  expect Ledger.balances["ann"] == 22.50
}

test "months that were missed aren't charged later" {
  sell()
  Ledger.is_down = true
  expect run_on("2028-02-01").size == 1

  Ledger.is_down = false
  Fees.confirm_time(moment("2028-06-10"))
  expect run_on("2028-06-10").is_empty()
  expect movements() == ["2028-06 -2.50"]
}

test "a clock that goes back charges nothing again" {
  sell()
  run_months("2028-02", "2028-03")
  run_months("2028-02", "2028-03")
  expect movements() == ["2028-02 -2.50", "2028-03 -2.50"]
}

test "activity pushes the next charge back" {
  sell()
  expect Fees.next_charge("ann", Clock.now()) == month("2028-02")
  Fees.report("ann", :reload, moment("2027-06-30"))
  expect Fees.next_charge("ann", Clock.now()) == month("2028-07")

  Clock.set("2028-09-15")
  expect Fees.next_charge("ann", Clock.now()) == month("2028-09")
  expect run_due().is_empty() and Fees.next_charge("ann", Clock.now()) == month("2028-10")

  Fees.report("ann", :reload, moment("9999-01-01"))
  expect Fees.next_charge("ann", Clock.now()) is none
}

test "activity pushes the next charge back by the card's own period" {
  (period, first, later): (DormantMonths, Str, Str) =
    each((1, "2027-03", "2027-08"), (24, "2029-02", "2029-07"))
  sell("ann", 25.00, Terms { monthly_fee: 2.50, dormant_months: period })
  expect Fees.next_charge("ann", Clock.now()) == month(first)
  Fees.report("ann", :reload, moment("2027-06-30"))
  expect Fees.next_charge("ann", Clock.now()) == month(later)

  run_months("2027-07", later)
  expect movements() == ["{later} -2.50"]
}
