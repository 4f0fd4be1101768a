// Closing a card, through the package's public names alone.

import ./dormancy { Fault, Fees, Ledger, Money, Outcome, Schedule, moment, month, run_due }
import ./issuer { run_daily_until, sell, why }

with dormancy

fn close(at: Str) { Fees.close("ann", moment(at)) }

fn charge_february_to_april() {
  sell()
  expect run_daily_until("2028-04-10") == 0 and Ledger.balances["ann"] == 17.50
}

test "a spent card that's closed gets one request, and a reload doesn't reopen it" {
  sell()
  expect run_daily_until("2027-03-10") == 0
  Ledger.balances["ann"] = 0.00
  Fees.report("ann", :purchase, moment("2027-03-10"))
  close("2027-03-10")

  expect run_daily_until("2030-12-31") == 0 and Ledger.post.calls.size == 1
  expect Fees.due_cards(moment("9999-12-31")).is_empty()
  expect Fees.next_charge("ann", Clock.now()) is none
  expect why("2029-06") == "There is no fee for 2029-06, because the card was closed on 2027-03-10."

  expect run_daily_until("2031-01-04") == 0
  Ledger.balances["ann"] += 10.00
  Fees.report("ann", :reload, moment("2031-01-05"))
  expect run_daily_until("2032-06-01") == 0
  expect Ledger.balances["ann"] == 10.00 and Ledger.post.calls.size == 1
}

test "the months after a closing get one request, even after an outage or a restore" {
  sell()
  unused = Fees.save()
  expect run_daily_until("2028-02-10") == 0
  close("2028-02-10")

  Clock.set("2029-01-01")
  Fees.confirm_time(Clock.now())
  expect run_due().is_empty()
  with Fees = Schedule.restore(unused) {
    close("2028-02-10")
    expect run_daily_until("2029-06-01") == 0
  }

  expect Ledger.post.calls.map(call => "{call.args.request.month}")
    == ["2028-02", "2028-03", "2028-02", "2028-03"]
}

test "a closed card's last request is repeated once for a restore, and once more if that fails" {
  sell()
  close("2027-01-15")
  saved = Fees.save()
  expect run_daily_until("2028-02-01") == 0

  with Fees = Schedule.restore(saved) {
    Ledger.fail_next(:held_up)
    expect run_daily_until("2028-06-01") == 1
  }

  expect Ledger.post.calls.map(call => "{call.args.request.month}")
    == ["2028-02", "2028-02", "2028-02"]
}

test "a save keeps a closing" {
  charge_february_to_april()
  close("2028-03-01")
  expect run_daily_until(each("2028-04-10", "2028-04-11", "2028-05-01")) == 0

  with Fees = Schedule.restore(Fees.save()) {
    expect run_daily_until("2028-07-01") == 0 and Ledger.balances["ann"] == 22.50
    expect Fees.explain("ann", month("2028-06"), Clock.now()).status == :closed
  }
}

test "a late closing has the fees since then refunded" {
  charge_february_to_april()
  close("2028-03-01")
  for fee_month in ["2028-03", "2028-04"] {
    expect why(fee_month)
      == "The 2.50 fee for {fee_month} was charged, and is being refunded because the card was "
        + "closed on 2028-03-01."
  }

  expect run_daily_until("2028-04-11") == 0 and Ledger.balances["ann"] == 22.50
  expect why("2028-02").starts_with("The 2.50 fee for 2028-02 was charged. ")
  expect why("2028-03")
    == "The 2.50 fee for 2028-03 was charged and then refunded, because the card was closed on "
      + "2028-03-01."
}

test "a refund names the closing if that came by the time the fee was due, and else the report" {
  charge_february_to_april()
  Fees.report("ann", :purchase, moment("2028-01-20"))
  close("2028-03-01")
  expect run_daily_until("2028-04-11") == 0 and Ledger.balances["ann"] == 25.00

  refunded = "was charged and then refunded, because"
  expect why("2028-02").ends_with("{refunded} of a purchase on 2028-01-20.")
  for fee_month in ["2028-03", "2028-04"] {
    expect why(fee_month).ends_with("{refunded} the card was closed on 2028-03-01.")
  }
}

test "a fee that came due just before the closing stands" {
  charge_february_to_april()
  close(each("2028-03-01T00:00:01Z", "2028-03-01T00:00:00.000001Z"))
  expect run_daily_until("2028-04-11") == 0 and Ledger.balances["ann"] == 20.00
}

test "of two closings the earlier stands, and support gives its date" {
  charge_february_to_april()
  later = each("2028-03-01T00:00:01Z", "2028-03-20")
  runs_between = each(false, true)
  for at in each(["2028-03-01", later], [later, "2028-03-01"]) {
    close(at)
    if runs_between { expect run_due().is_empty() }
  }

  expect run_due().is_empty() and Ledger.balances["ann"] == 22.50
  expect why("2028-04").ends_with("refunded, because the card was closed on 2028-03-01.")
}

test "a closing refunds fees that an older copy never heard of" {
  sell()
  expect run_daily_until("2028-02-15") == 0
  saved = Fees.save()
  expect run_daily_until("2028-04-10") == 0
  close("2028-03-01")

  with Fees = Schedule.restore(saved) {
    close("2028-03-01")
    Fees.confirm_time(Clock.now())
    for fee_month in ["2028-03", "2028-04"] {
      expect why(fee_month)
        == "The 2.50 fee for {fee_month} came due, but the ledger has not confirmed whether it was "
          + "charged. If it was, it is to be refunded, because the card was closed on 2028-03-01."
    }

    expect run_due().is_empty() and Ledger.balances["ann"] == 22.50
    for fee_month in ["2028-03", "2028-04"] {
      expect why(fee_month).contains("was charged and then refunded, because the card was closed")
    }
  }
}

test "a fee that the ledger never got isn't charged after a closing" {
  sell()
  expect run_daily_until("2028-01-31") == 0
  Ledger.is_down = true
  expect run_daily_until("2028-02-03") == 3
  close("2028-02-03")
  expect why("2028-02").contains(
    "Unless a charge was already sent, it will not be collected, because the card was closed on "
      + "2028-02-03."
  )

  expect run_daily_until("2028-02-04") == 1
  Ledger.is_down = false
  expect run_daily_until("2028-04-01") == 0 and Ledger.balances["ann"] == 25.00
  expect why("2028-02")
    == "The 2.50 fee for 2028-02 was not charged, because the card was closed on 2028-02-03."
}

test "a fee that was taken before the closing stands, until a late report" {
  sell()
  Ledger.fail_next(:lost_reply)
  expect run_daily_until("2028-02-01") == 1
  Ledger.is_down = true
  expect run_daily_until("2028-02-03") == 2
  close("2028-02-03")

  Ledger.is_down = false
  expect run_daily_until(each("2028-02-05", "2028-06-01")) == 0 and Ledger.balances["ann"] == 22.50
  expect why("2028-02").starts_with("The 2.50 fee for 2028-02 was charged. ")

  Fees.report("ann", :purchase, moment("2027-12-01"))
  expect run_due().is_empty() and Ledger.balances["ann"] == 25.00
}

test "a charge that's on its way stands just if it came due and arrives first" {
  sell()
  Ledger.fail_next(:held_up)
  expect run_daily_until("2028-02-01") == 1
  (at, arrives_first, left): (Str, Bool, Money) = each(
    ("2028-02-01T00:00:01Z", true, 22.50),
    ("2028-02-01T00:00:01Z", false, 25.00),
    ("2028-02-01", true, 25.00),
    ("2028-02-01", false, 25.00),
  )
  close(at)
  if arrives_first { Ledger.deliver_held() }
  expect run_due().is_empty()
  Ledger.deliver_held()
  expect Ledger.balances["ann"] == left
}

test "a closing that's dated in the future stops new charges at once" {
  sell()
  expect run_daily_until("2028-02-10") == 0
  close(each("2028-05-20", "9999-12-31T23:59:59Z"))
  expect Fees.next_charge("ann", Clock.now()) is none
  expect run_daily_until("2028-07-01") == 0 and Ledger.balances["ann"] == 22.50
  expect Ledger.post.calls.size == 2
}

test "a closing's refund is retried, and made once" {
  charge_february_to_april()
  close("2028-04-01")
  Ledger.fail_next(each(Fault.all))
  expect run_due().size == 1 and why("2028-04").contains("The last try failed")
  expect run_due().is_empty()
  Ledger.deliver_held()
  expect Ledger.balances["ann"] == 20.00
}

test "a closing's refund that the ledger didn't make stays owed" {
  charge_february_to_april()
  close("2028-04-01")
  answer: Outcome = each(:charged(2.50), :closed, :refunded_on_closing(2.49))
  Ledger.post.answer_next(:posted(answer))
  expect run_due().map(failure => failure.problem) == [:bad_answer]
  expect run_due().is_empty() and Ledger.balances["ann"] == 20.00
}

test "the ledger can't close a card" {
  sell()
  answer: Outcome = each(:closed, :refunded_on_closing(2.50))
  Ledger.post.answer_next(:posted(answer))
  expect run_daily_until("2028-02-02") == 1 and Ledger.balances["ann"] == 22.50
}

test "a closing is refused for an unknown card, an impossible time or one before the sale" {
  sell()
  saved = Fees.save()
  expect Fees.close("bo", Clock.now()) fails :unknown_card
  expect Fees.close(
    "ann",
    each(moment("1970-01-01"), moment("9999-12-31") + 24h),
  ) fails :time_out_of_range
  expect Fees.close("ann", moment("2027-01-15") - 1us) fails :before_sale
  expect Fees.save() == saved

  close("2027-01-15")
  expect why("2028-02")
    == "There will be no fee for 2028-02, because the card was closed on 2027-01-15."
}

test "a card is to close until the time of its closing, and then was closed" {
  sell()
  expect run_daily_until("2028-02-10") == 0
  close("2028-12-31")
  expect run_daily_until("2028-04-10") == 0
  reason = "The 2.50 fee for 2028-03 was not charged, because the card"
  expect why("2028-03") == "{reason} is to close on 2028-12-31."

  Clock.set("2028-12-30T23:59:59Z")
  expect why("2028-03") == "{reason} is to close on 2028-12-31."
  Clock.set(each("2028-12-31", "2029-01-02"))
  expect why("2028-03") == "{reason} was closed on 2028-12-31."
}
