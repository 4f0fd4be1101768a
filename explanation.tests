import ./dormancy { Fees, Ledger, Schedule, moment, month, run_due }
import ./issuer { expect_february_sent, run_daily_until, run_on, sell, why }

with dormancy

test "a month in the first year has no fee" {
  sell()
  expect why("2028-01")
    == "There is no fee for 2028-01. The 12-month dormant period had not passed since the card's "
      + "sale on 2027-01-15."
}

test "a fee that isn't due says what is expected" {
  sell()
  expect why("2028-02")
    == "The 2.50 fee for 2028-02 is not due until 2028-02-01. It is to be charged if the card "
      + "stays unused and the balance covers it."

  Fees.report("ann", :reload, moment("2027-05-05"))
  expect why("2028-02").ends_with(
    "It is to be waived, because of a reload on 2027-05-05, unless that report is withdrawn."
  )
}

test "a charge names the card's last use before it" {
  sell()
  expect run_on("2028-02-01").is_empty()
  Fees.report("ann", :purchase, moment("2028-02-10"))
  Fees.confirm_time(moment("2029-03-01"))
  expect run_on("2029-03-01").is_empty()

  expect why("2028-02")
    == "The 2.50 fee for 2028-02 was charged. The 12-month dormant period had passed with no "
      + "activity since the card's sale on 2027-01-15."
  expect why("2028-03")
    == "The 2.50 fee for 2028-03 was not charged, because of a purchase on 2028-02-10, within the "
      + "dormant period."
  expect why("2029-03").ends_with("had passed with no activity since a purchase on 2028-02-10.")
}

test "a missed month and a low balance are explained" {
  sell(balance: 1.00)
  Clock.set("2028-03-01")
  expect why("2028-02").ends_with(
    "Unless a charge was already sent, it will not be collected, because 2028-02 has ended."
  )

  expect run_on("2028-03-01").is_empty()
  expect why("2028-02")
    .ends_with("not charged, because it was not collected before the month ended.")
  expect why("2028-03").ends_with("not charged, because the balance of 1.00 did not cover it.")
}

test "a fee whose reply was lost is unconfirmed until the ledger says what happened" {
  sell()
  Ledger.fail_next(:lost_reply)
  expect run_on("2028-02-01").size == 1
  Fees.report("ann", :balance_check, moment("2028-02-02"))
  expect why("2028-02")
    == "The 2.50 fee for 2028-02 came due, but the ledger has not confirmed whether it was "
      + "charged. Unless a charge was already sent, it will not be collected, because of a balance "
      + "check on 2028-02-02. The last try failed, and will be repeated (2028-02 fee, tried at "
      + "2028-02-01T00:00:00.000Z: the ledger reported an error)."

  expect run_on("2028-02-03").is_empty()
  expect why("2028-02").starts_with("The 2.50 fee for 2028-02 was charged.")
}

test "a fee that has been sent is unconfirmed, even by a slow clock" {
  sell()
  Ledger.fail_next(:lost_reply)
  expect run_on("2028-02-01T00:00:01Z").size == 1
  expect Ledger.balances["ann"] == 22.50

  expect_february_sent(Schedule.restore(Fees.save()))
  Clock.set("2028-01-31T23:59:59Z")
  expect why("2028-02").starts_with(
    "The 2.50 fee for 2028-02 came due, but the ledger has not confirmed whether it was charged. "
      + "It is to be charged if"
  )
  expect why("2028-03").starts_with("The 2.50 fee for 2028-03 is not due until 2028-03-01.")
}

// Takes each fee, and has support ask about it before the answer is back.
type AskedMeanwhile {}

AskedMeanwhile is Ledger {
  fn post(self, request: posting.Request) -> Ledger.post {
    answer = Ledger.post(request)
    ask_about_february() catch _ { panic("the card was issued") }
    answer
  }
}

fn ask_about_february() {
  expect_february_sent(Schedule.restore(Fees.save()))
  expect Fees.explain("ann", month("2028-02"), moment("2028-01-31T23:59:59Z")).status
    == :unconfirmed(:charge, none)
}

test "a fee is unconfirmed from the moment that it's sent" {
  sell()
  with Ledger = AskedMeanwhile {} { expect run_on("2028-02-01T00:00:01Z").is_empty() }
  expect Ledger.balances["ann"] == 22.50
  expect Fees.explain("ann", month("2028-02"), moment("2028-01-31")).status
    == :settled(:charged(2.50))
}

test "a charge that's still on its way isn't ruled out" {
  sell()
  Ledger.fail_next(:held_up)
  expect run_on("2028-02-01").size == 1
  Fees.report("ann", :purchase, moment("2028-02-02"))

  (today, reason): (Str, Str) =
    each(("2028-02-02", "of a purchase on 2028-02-02"), ("2028-03-01", "2028-02 has ended"))
  Clock.set(today)
  told = why("2028-02")

  Ledger.deliver_held()
  expect run_on(today).is_empty()
  expect Ledger.balances["ann"] == 22.50
  expect told.contains(
    "Unless a charge was already sent, it will not be collected, because {reason}."
  )
}

test "a fee that activity overtook is explained" {
  sell()
  Fees.report("ann", :balance_check, moment("2028-02-01T00:00:05Z"))
  expect run_on("2028-02-01T00:01:00Z").is_empty()
  expect why("2028-02")
    .ends_with("not charged, because of a balance check on 2028-02-01, before it was collected.")
}

test "a refund is explained before and after it's made" {
  sell()
  expect run_on("2028-02-01").is_empty()
  Fees.report("ann", :purchase, moment("2028-01-31"))
  expect why("2028-02")
    .ends_with("is being refunded because of a purchase on 2028-01-31, which was reported late.")

  expect run_on("2028-02-02").is_empty()
  expect why("2028-02").ends_with("charged and then refunded, because of a purchase on 2028-01-31.")
}

test "each answer gives the card's own fee and period" {
  sell("ann", 20.00, Terms { monthly_fee: 13.05, dormant_months: 24 })
  expect why("2029-01")
    == "There is no fee for 2029-01. The 24-month dormant period had not passed since the card's "
      + "sale on 2027-01-15."
  expect why("2029-02").starts_with("The 13.05 fee for 2029-02 is not due until 2029-02-01.")

  Clock.set("2029-02-01")
  expect why("2029-02").starts_with("The 13.05 fee for 2029-02 came due,")

  expect run_on("2029-02-01").is_empty()
  expect run_on("2029-03-01").is_empty()
  expect why("2029-02")
    == "The 13.05 fee for 2029-02 was charged. The 24-month dormant period had passed with no "
      + "activity since the card's sale on 2027-01-15."
  expect why("2029-03")
    == "The 13.05 fee for 2029-03 was not charged, because the balance of 6.95 did not cover it."

  Fees.report("ann", :reload, moment("2027-02-01"))
  Ledger.fail_next(:refused)
  expect run_on("2029-03-02").size == 1
  expect why("2029-02")
    == "The 13.05 fee for 2029-02 was charged, and is being refunded because of a reload on "
      + "2027-02-01, which was reported late. The last try failed, and will be repeated (2029-02 "
      + "fee, tried at 2029-03-02T00:00:00.000Z: the ledger reported an error)."

  expect run_on("2029-03-03").is_empty()
  expect why("2029-02")
    == "The 13.05 fee for 2029-02 was charged and then refunded, because of a reload on 2027-02-01."
}

test "any fee and period are quoted as they were printed" (printed: Terms) {
  card = Card.new("ann", printed, moment("0000-01-01"))
  expect "{explain(card, month("0000-01"), Clock.now())}".contains(
    "The {printed.dormant_months}-month dormant period had not passed"
  )

  if month("0000-02").plus_months(printed.dormant_months) is some(first) {
    expect "{explain(card, first, Clock.now())}".starts_with(
      "The {printed.monthly_fee} fee for {first} "
    )
  }
}

test "a charge is dated from the sale, if the card's only use came before that" {
  sell()
  Fees.report("ann", :balance_check, moment("2027-01-14"))
  expect run_on("2028-02-01").is_empty()
  expect why("2028-02").ends_with("with no activity since the card's sale on 2027-01-15.")
}

test "a failure isn't mentioned once its month is settled" {
  sell()
  Ledger.fail_next(:refused)
  expect run_on("2028-02-01").size == 1
  expect run_on("2028-02-02").is_empty()

  Clock.set("2028-03-01")
  expect why("2028-03")
    == "The 2.50 fee for 2028-03 came due, but the ledger has not confirmed whether it was "
      + "charged. It is to be charged if the card stays unused and the balance covers it."
}

test "support gets none of the ledger's words, and the run's failed try has them whole" {
  number = "6006491234567890"
  Fees.issue(number, Terms { monthly_fee: 2.50 }, moment("2027-01-15"))
  reason: Str =
    each("card 6006 4912 3456 7890 is locked", "deadlock with 6006490000001111", "disk full")
  Ledger.post.answer_next(:failed(reason))
  Clock.set("2028-02-01T00:05:00Z")
  expect run_due().map(failure => failure.problem) == [:ledger_failed(reason)]

  told = Fees.explain(number, month("2028-02"), Clock.now())
  expect "{told}".contains(
    "The last try failed, and will be repeated (2028-02 fee, tried at 2028-02-01T00:05:00.000Z"
  )
  expect not "{told}".contains(reason)
  expect told.status is :unconfirmed(:charge, some(last)) and not "{last.problem}".contains(reason)
}

test "a saved copy has the ledger's reason whole, and support still doesn't once it's restored" {
  sell()
  Ledger.post.answer_next(:failed("disk full"))
  expect run_daily_until("2028-02-01") == 1
  saved = Fees.save()
  expect saved.contains(`"disk full"`)

  with Fees = Schedule.restore(saved) {
    expect why("2028-02")
      .ends_with("(2028-02 fee, tried at 2028-02-01T00:05:00.000Z: the ledger reported an error).")
  }
}
