with dormancy

const standard = Terms { monthly_fee: 2.50 }

// Sells a card at the clock's time, which starts at 2027-01-15. Its first fee is then for 2028-02.
fn sell(card_id: Str, balance: Money = 25.00, printed: Terms = standard) {
  Fees.issue(card_id, printed, Clock.now())
  Ledger.balances[card_id] = balance
}

fn run_on(date: Str) -> List<FailedTry> {
  Clock.set(date)
  run_due()
}

// Runs the fees at the start of each month in a range, with no failures.
fn run_months(first: Str, last: Str) {
  for each_month in month(first).through(month(last)) {
    expect run_on("{each_month.first_day()}").is_empty()
  }
}

fn movements() -> List<Text> {
  Ledger.movements.map(moved => "{moved.month} {moved.amount}")
}

test "a dormant card is charged once a month after its year" {
  sell("ann")
  expect run_on("2028-01-31T23:59:59Z").is_empty() and Ledger.post never called

  run_months("2028-02", "2028-03")
  expect run_on("2028-03-31").is_empty()
  expect movements() == ["2028-02 -2.50", "2028-03 -2.50"]
  expect Ledger.balances["ann"] == 20.00
}

test "any activity puts the fees off for another whole year" {
  sell("ann")
  run_months("2028-02", "2028-02")
  Fees.report("ann", each(ActivityKind.all), moment("2028-02-29T23:59:59Z"))
  run_months("2028-03", "2029-03")
  expect movements() == ["2028-02 -2.50", "2029-03 -2.50"]
}

test "fees stop when the balance no longer covers one" {
  sell("ann", 6.00)
  run_months("2028-02", "2028-06")
  expect movements() == ["2028-02 -2.50", "2028-03 -2.50"]
  expect Ledger.balances["ann"] == 1.00
}

test "a new rate applies only to new cards" {
  sell("ann")
  dearer = Terms { monthly_fee: 4.00 }
  sell("bo", 25.00, dearer)
  expect Fees.issue("ann", dearer, Clock.now()) fails :already_issued

  run_months("2028-02", "2028-02")
  expect Ledger.balances["ann"] == 22.50 and Ledger.balances["bo"] == 21.00
}

test "a sale can be repeated, but not backdated" {
  sell("ann")
  Fees.report("ann", :purchase, moment("2027-06-01"))
  expect Fees.issue("ann", standard, Clock.now()) succeeds
  expect Fees.issue("ann", standard, moment("2020-01-01")) fails :already_issued

  run_months("2028-02", "2028-02")
  expect movements().is_empty()
}

test "an unknown card or an impossible time is refused" {
  sell("ann")
  impossible = each(moment("0000-01-01") - 1us, moment("9999-12-31") + 24h)
  expect Fees.issue("bo", standard, impossible) fails :time_out_of_range
  expect Fees.report("ann", :reload, impossible) fails :time_out_of_range
  expect Fees.report("bo", :reload, Clock.now()) fails :unknown_card
  expect run_card("bo") fails :unknown_card
}
