// Withdrawing a report, through the package's public names alone.

import ./dormancy { Fault, Fees, Ledger, Money, Schedule, moment, month, run_due }
import ./issuer {
  balance_on, next_charge, report, run_daily_until, sell, standard, unless, why, withdraw,
  withdraw_as_of,
}

with dormancy

fn report_2072() {
  expect balance_on("2027-06-10") == 25.00
  report("2072-06-10")
  expect next_charge() == "2073-07"
}

fn expect_february_to_april_uncharged() {
  for fee_month in ["2028-02", "2028-03", "2028-04"] {
    expect why(fee_month).starts_with("The 2.50 fee for {fee_month} was not charged, ")
  }
}

test "a report that's withdrawn before any fee leaves no trace in them" {
  sell()
  report_2072()
  expect balance_on("2027-06-11") == 25.00
  withdraw("2072-06-10")
  expect next_charge() == "2028-02"
  expect why("2028-02").ends_with("charged if the card stays unused and the balance covers it.")

  expect balance_on("2028-03-01") == 20.00
  expect why("2028-02")
    == "The 2.50 fee for 2028-02 was charged. The 12-month dormant period had passed with no "
      + "activity since the card's sale on 2027-01-15."
}

test "the fees that a report has stopped aren't charged once it's withdrawn" {
  sell()
  report_2072()
  expect balance_on("2028-04-10") == 25.00
  withdraw("2072-06-10")

  expect balance_on("2028-04-30") == 25.00 and next_charge() == "2028-05"
  expect_february_to_april_uncharged()
  expect balance_on("2028-05-01") == 22.50
}

test "the card's other reports still count" {
  sell()
  Fees.report("ann", :balance_check, moment("2027-03-05"))
  report("2027-09-20")
  expect balance_on("2027-10-01") == 25.00 and next_charge() == "2028-10"

  withdraw("2027-09-20")
  expect next_charge() == "2028-04"
  expect why("2028-03").ends_with("waived, because of a balance check on 2027-03-05, {unless}.")
  expect balance_on("2028-03-31") == 25.00 and balance_on("2028-04-01") == 22.50
}

test "a month is used until its last report is withdrawn" {
  sell()
  dates = each(["2027-09-05", "2027-09-20"], ["2027-09-20", "2027-09-05"])
  for date in dates { report(date) }

  first = each(0, 1)
  withdraw(dates[first])
  expect next_charge() == "2028-10"
  expect why("2028-09").ends_with("waived, because of a purchase on {dates[1 - first]}, {unless}.")

  withdraw(dates[1 - first])
  expect next_charge() == "2028-02"
}

test "of two reports at the same time the first is named, and each withdrawal brings up the next" {
  sell()
  Fees.report("ann", :reload, moment("2027-09-20"))
  report("2027-09-20")
  Fees.report("ann", :balance_check, moment("2027-09-05"))
  expect run_daily_until("2027-10-01") == 0
  expect why("2028-02").ends_with("waived, because of a reload on 2027-09-20, {unless}.")

  Fees.withdraw("ann", :reload, moment("2027-09-20"), Clock.now())
  expect why("2028-02").ends_with("waived, because of a purchase on 2027-09-20, {unless}.")

  withdraw("2027-09-20")
  expect why("2028-02").ends_with("waived, because of a balance check on 2027-09-05, {unless}.")
  expect next_charge() == "2028-10"
}

test "a refund that a report has earned is still made" {
  sell()
  expect balance_on("2028-04-10") == 17.50
  report("2028-02-20")
  withdraw("2028-02-20")
  expect why("2028-04").contains("is being refunded because of a purchase on 2028-02-20")

  expect balance_on("2028-04-11") == 22.50 and balance_on("2028-05-01") == 20.00
  expect balance_on("2028-06-10") == 17.50
}

test "a withdrawal or a report that's repeated or refused changes nothing" {
  sell()
  report_2072()
  withdraw("2072-06-10")
  expect run_daily_until(each("2027-06-11", "2028-03-01")) == 0
  saved = Fees.save()

  for is_report in each([true, false], [false, true]) {
    if is_report { report("2072-06-10") } else { withdraw("2072-06-10") }
    expect Fees.save() == saved
  }

  expect Fees.withdraw("ann", :reload, moment("2072-06-10"), Clock.now()) fails :unknown_report
  expect withdraw(each("2072-06-10T00:00:01Z", "1970-01-01")) fails :unknown_report
  expect Fees.withdraw(
    "ann",
    :purchase,
    moment("9999-12-31") + 24h,
    Clock.now(),
  ) fails :unknown_report
  expect Fees.withdraw("bo", :purchase, moment("2072-06-10"), Clock.now()) fails :unknown_card
  expect Fees.save() == saved
}

test "a report is withdrawn under any of the card's numbers, and a closed card stays closed" {
  sell()
  report_2072()
  Fees.replace("ann", "ann 2")
  Ledger.replace("ann", "ann 2")
  is_closed = each(false, true)
  if is_closed { Fees.close("ann 2", moment("2027-06-10")) }

  Fees.withdraw(each("ann", "ann 2"), :purchase, moment("2072-06-10"), Clock.now())
  Fees.report(each("ann", "ann 2"), :purchase, moment("2072-06-10"))
  for number in ["ann", "ann 2"] {
    expect next_charge(number) == if is_closed { "none" } else { "2028-02" }
  }

  if is_closed { expect balance_on("2028-06-01", "ann 2") == 25.00 }
}

test "a withdrawal that's repeated after a restore charges no month that was let off" {
  sell()
  expect run_daily_until("2027-06-01") == 0
  var copies: List<Text> = [Fees.save()]
  report_2072()
  expect run_daily_until("2028-03-15") == 0
  copies.push(Fees.save())
  expect run_daily_until("2028-04-10") == 0
  withdraw("2072-06-10")
  expect run_daily_until("2028-05-05") == 0
  copies.push(Fees.save())
  expect run_daily_until("2028-05-10") == 0

  with Fees = Schedule.restore(copies[each(0..3)]) {
    report("2072-06-10")
    withdraw_as_of("2072-06-10", "2028-04-10T00:05:00Z")
    Fees.confirm_time(Clock.now())
    expect balance_on("2028-05-11") == 22.50
    expect why("2028-05").starts_with("The 2.50 fee for 2028-05 was charged. ")
    expect_february_to_april_uncharged()
  }
}

test "a fee that has been sent ends as it would have, even if it hasn't been answered" {
  sell()
  at: Str = each("2027-09-20", "2072-06-10")
  report(at)
  Ledger.fail_next(each(Fault.all))
  expect run_daily_until("2028-02-01") == 1
  told = why("2028-02")

  withdraw(at)
  expect why("2028-02") == told and next_charge() == "2028-03"
  expect balance_on("2028-02-29") == 25.00 and why("2028-02").contains("not charged, because of a")
  Ledger.deliver_held()
  expect balance_on("2028-03-01") == 22.50
}

test "a charge that's on its way is still refunded or canceled" {
  sell()
  Ledger.fail_next(:held_up)
  expect run_daily_until("2028-02-01") == 1
  (at, arrives_first, left): (Str, Bool, Money) = each(
    ("2028-01-20", true, 25.00),
    ("2028-01-20", false, 25.00),
    ("2072-06-10", true, 22.50),
    ("2072-06-10", false, 25.00),
  )
  report(at)
  withdraw(at)
  if arrives_first { Ledger.deliver_held() }
  expect run_due().is_empty()
  Ledger.deliver_held()
  expect Ledger.balances["ann"] == left
}

test "a fee that hasn't been sent keeps its waiver just if its month had begun" {
  sell()
  report("2027-09-20")
  expect balance_on("2028-01-31") == 25.00
  Clock.set("2028-02-01")
  (made_at, next, left): (Str, Str, Money) =
    each(("2028-02-01T00:00:00Z", "2028-03", 25.00), ("2028-01-31T23:59:59Z", "2028-02", 22.50))
  withdraw_as_of("2027-09-20", made_at)

  saved = Fees.save()
  withdraw_as_of("2027-09-20", each("2028-01-31T23:59:59Z", "2028-02-01", "2028-06-01"))
  expect Fees.save() == saved and next_charge() == next
  expect balance_on("2028-02-01") == left and next_charge() == "2028-03"
}

test "a fee that has been sent keeps its waiver, even if the withdrawal was made before its month" {
  sell()
  report("2027-09-20")
  Ledger.fail_next(:refused)
  expect run_daily_until("2028-02-01") == 1
  withdraw_as_of("2027-09-20", "2028-01-20")
  expect balance_on("2028-02-29") == 25.00 and balance_on("2028-03-01") == 22.50
}

test "a withdrawal that's dated ahead lets off every month until then" {
  sell()
  report("2027-09-20")
  expect run_daily_until("2028-01-20") == 0
  withdraw_as_of("2027-09-20", "2028-04-15")

  expect next_charge() == "2028-05"
  expect why("2028-04").ends_with("is to be waived, because of a purchase on 2027-09-20.")
  expect balance_on("2028-04-30") == 25.00 and balance_on("2028-05-01") == 22.50
}

test "a withdrawal that's made at an impossible time is refused, even as a repeat" {
  sell()
  report("2027-09-20")
  if each(false, true) {
    withdraw_as_of("2027-09-20", each("2000-01-01", "9999-12-31T23:59:59Z"))
  }

  saved = Fees.save()

  made_at = each(moment("1999-12-31"), moment("2000-01-01") - 1us, moment("9999-12-31") + 24h)
  expect Fees.withdraw("ann", :purchase, moment("2027-09-20"), made_at) fails :time_out_of_range
  expect Fees.save() == saved
}

test "a save keeps a withdrawal, the refund that's owed and the month's other reports" {
  sell()
  expect balance_on("2028-04-10") == 17.50
  for at in ["2028-02-20", "2027-02-05", "2027-02-06"] { report(at) }
  withdraw("2028-02-20")

  with Fees = Schedule.restore(Fees.save()) {
    report("2028-02-20")
    withdraw("2027-02-05")
    expect why("2028-05").contains("It is to be charged")
    expect balance_on("2028-04-11") == 25.00 and balance_on("2028-05-01") == 22.50
  }
}

test "a withdrawal that's repeated on an older copy refunds no fee that came after it" {
  sell()
  saved = Fees.save()
  report("2027-09-20")
  withdraw("2027-09-20")
  expect balance_on("2028-04-10") == 17.50

  with Fees = Schedule.restore(saved) {
    report("2027-09-20")
    withdraw_as_of("2027-09-20", "2027-01-15")
    expect balance_on("2028-04-11") == 17.50
  }
}

test "a refund that hasn't reached the ledger is made from any copy" {
  sell()
  older = Fees.save()
  expect balance_on("2028-02-10") == 22.50
  report("2027-09-20")
  withdraw("2027-09-20")
  Ledger.fail_next(:held_up)
  expect run_due().size == 1

  with Fees = Schedule.restore(each(Fees.save(), older)) {
    report("2027-09-20")
    withdraw("2027-09-20")
    expect balance_on("2028-02-11") == 25.00

    Ledger.deliver_held()
    expect balance_on("2028-02-12") == 25.00
    expect why("2028-02").contains("was charged and then refunded")
  }
}

fn repeat_every_call() {
  Fees.issue("ann", standard, moment("2027-01-15"))
  report("2028-02-20")
  withdraw_as_of("2028-02-20", "2028-04-10T09:00:00Z")
  Fees.confirm_time(Clock.now())
}

test "a repeated withdrawal keeps its refunds and earns no more, however often it's restored" {
  sell()
  expect balance_on("2028-01-20") == 25.00
  saved = each(Fees.save(), Schedule.new().save())
  expect balance_on("2028-04-10") == 17.50
  Clock.set("2028-04-10T09:00:00Z")
  report("2028-02-20")
  withdraw("2028-02-20")

  with Fees = Schedule.restore(saved) {
    repeat_every_call()
    expect balance_on("2028-04-11") == 22.50 and balance_on("2028-05-01") == 20.00
    expect balance_on("2028-05-10") == 20.00
  }

  with Fees = Schedule.restore(saved) {
    repeat_every_call()
    expect balance_on("2028-05-11") == 20.00
  }
}

test "a withdrawal just after a restore keeps the refund that its report had earned" {
  sell()
  expect balance_on("2028-02-25") == 22.50
  saved = Fees.save()
  expect balance_on("2028-03-10") == 20.00

  with Fees = Schedule.restore(saved) {
    Clock.set("2028-03-10T09:00:00Z")
    report("2028-02-20")
    withdraw("2028-02-20")
    expect balance_on("2028-03-11") == 22.50
    expect why("2028-02").starts_with("The 2.50 fee for 2028-02 was charged. ")
    expect why("2028-03").starts_with("The 2.50 fee for 2028-03 was charged and then refunded")
    expect balance_on("2028-04-01") == 20.00
  }
}

test "a withdrawal just after a restore keeps the waiver that had been sent" {
  sell()
  report("2027-09-20")
  expect balance_on("2028-01-31") == 25.00
  saved = Fees.save()
  Ledger.fail_next(each(:refused, :held_up))
  expect run_daily_until("2028-02-01") == 1

  with Fees = Schedule.restore(saved) {
    Clock.set("2028-02-01T09:00:00Z")
    withdraw("2027-09-20")
    expect balance_on("2028-02-02") == 25.00
    Ledger.deliver_held()
    expect balance_on("2028-02-29") == 25.00 and why("2028-02").contains("was not charged")
    expect balance_on("2028-03-01") == 22.50
  }
}

test "support says that a waiver hangs on its report, until the fee has been sent" {
  sell()
  report("2027-09-20")
  expect balance_on("2028-01-20") == 25.00
  planned = "It is to be waived, because of a purchase on 2027-09-20"
  expect why("2028-02")
    == "The 2.50 fee for 2028-02 is not due until 2028-02-01. {planned}, {unless}."

  // A withdrawal that was made in January may still be on its way.
  Clock.set("2028-02-01")
  expect why("2028-02").ends_with("{planned}, {unless}.")

  Ledger.fail_next(:refused)
  expect run_daily_until("2028-02-01") == 1
  expect why("2028-02").contains("{planned}. The last try failed")
  expect balance_on("2028-02-02") == 25.00
  expect why("2028-02")
    == "The 2.50 fee for 2028-02 was not charged, because of a purchase on 2027-09-20, within the "
      + "dormant period."
}

test "support says that a cancellation hangs on its report" {
  sell()
  report_2072()
  expect why("2028-02").ends_with(
    "it will not be collected, because of a purchase on 2072-06-10. That holds {unless}."
  )
}

test "support doesn't warn of a withdrawal that couldn't bring the fee back" {
  sell()
  report("2027-09-20")
  if each(false, true) {
    Fees.close("ann", moment("2028-12-31"))
  } else {
    withdraw_as_of("2027-09-20", "2028-02-01")
  }

  expect why("2028-02").ends_with("It is to be waived, because of a purchase on 2027-09-20.")
}
