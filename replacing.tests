// Replacing a card, through the package's public names alone.

import ./dormancy { Fees, Ledger, Money, Schedule, moment, month, run_card, run_due }
import ./issuer { run_daily_until, sell, standard, why }

with dormancy

fn reissue(old_id: Str, new_id: Str) {
  Fees.replace(old_id, new_id)
  Ledger.replace(old_id, new_id)
}

// What each of the card's numbers holds, oldest first.
fn balances() -> List<Money> { Ledger.balances.values() }

test "the ledger sends fees and refunds on to the newest number, before the schedule has heard" {
  sell()
  expect run_daily_until("2028-02-10") == 0
  for _ in 0..2 {
    Ledger.replace("ann", "ann 2")
    Ledger.replace("ann 2", "ann 3")
  }

  expect run_daily_until("2028-03-10") == 0 and balances() == [0.00, 0.00, 20.00]
  Fees.report("ann", :purchase, moment("2028-01-20"))
  expect run_due().is_empty() and balances() == [0.00, 0.00, 25.00]
  expect Ledger.movements.map(moved => moved.card_id) == ["ann", "ann 3", "ann 3", "ann 3"]
}

test "a card that's replaced twice keeps its fees, and its refunds go to the newest number" {
  sell()
  expect run_daily_until("2028-02-10") == 0
  reissue("ann", "ann 2")
  expect run_daily_until("2028-03-10") == 0
  reissue("ann 2", "ann 3")
  expect run_daily_until("2028-04-01") == 0 and balances() == [0.00, 0.00, 17.50]

  number: Str = each("ann", "ann 2", "ann 3")
  for fee_month in ["2028-02", "2028-03", "2028-04"] {
    expect why(fee_month, number)
      == "The 2.50 fee for {fee_month} was charged. The 12-month dormant period had passed with no "
        + "activity since the card's sale on 2027-01-15."
  }

  Fees.report(each("ann", "ann 2", "ann 3"), :purchase, moment("2028-01-20"))
  expect Fees.due_cards(Clock.now()) == ["ann 3"]
  expect run_due().is_empty() and balances() == [0.00, 0.00, 25.00]
  expect Fees.next_charge(number, Clock.now()) == month("2029-02")
  expect Ledger.post.calls.map(call => call.args.request.card_id)
    == ["ann", "ann 2", "ann 3", "ann 3", "ann 3", "ann 3"]
}

test "a charge or a refund that's on its way reaches the newest number, once" {
  sell()
  expect run_daily_until("2028-01-31") == 0
  saved = Fees.save()
  Ledger.fail_next(:held_up)
  expect run_daily_until("2028-02-01") == 1
  reissue("ann", "ann 2")

  if each(true, false) { Ledger.deliver_held() }
  expect run_due().is_empty()
  Ledger.deliver_held()
  expect balances() == [0.00, 22.50]

  with Fees = Schedule.restore(saved) {
    Fees.replace("ann", "ann 2")
    expect run_due().is_empty() and balances() == [0.00, 22.50]

    Fees.report("ann 2", :purchase, moment("2028-01-20"))
    Ledger.fail_next(:held_up)
    expect run_due().size == 1
    reissue("ann 2", "ann 3")
    Ledger.deliver_held()
    expect balances() == [0.00, 0.00, 25.00]
    expect run_due().is_empty() and balances() == [0.00, 0.00, 25.00]
  }
}

test "a replacement or a sale that's refused or repeated changes nothing" {
  sell()
  sell("bo")
  Fees.replace("ann", "ann 2")
  saved = Fees.save()
  expect Fees.replace("ann 2", each("bo", "ann", "ann 2")) fails :number_in_use
  expect Fees.replace("bo", each("bo", "ann", "ann 2")) fails :number_in_use
  expect Fees.replace("ann", "ann 3") fails :already_replaced
  expect Fees.replace("cy", "cy 2") fails :unknown_card
  expect Fees.issue("ann 2", standard, moment("2027-01-15")) fails :number_in_use
  expect Fees.close("ann 2", moment("2027-01-14")) fails :before_sale
  expect Fees.save() == saved

  Fees.close("ann", moment(each("2027-01-15", "2030-01-01")))
  closed = Fees.save()
  expect Fees.replace("ann 2", "ann 3") fails :card_closed
  Fees.replace("ann", "ann 2")
  sell()
  expect Fees.save() == closed
}

test "a save keeps replacements, and repeating them in order changes nothing" {
  sell()
  steps = [("ann", "ann 2"), ("ann 2", "ann 3"), ("ann 3", "ann 4")]
  for (old_id, new_id) in steps { Fees.replace(old_id, new_id) }
  saved = Fees.save()

  with Fees = Schedule.restore(saved) {
    for (old_id, new_id) in steps { Fees.replace(old_id, new_id) }
    expect Fees.replace("ann", "ann 3") fails :already_replaced
    expect Fees.save() == saved and Fees.due_cards(moment("2028-02-01")) == ["ann 4"]
  }
}

test "a fee fails under the newest number until the ledger has moved the balance" {
  sell()
  Fees.replace("ann", "ann 2")
  Clock.set("2028-02-01")
  expect run_card(each("ann", "ann 2"))?.card_id == "ann 2"
  expect why("2028-02", each("ann", "ann 2")).ends_with("the ledger reported an error).")

  Ledger.replace("ann", "ann 2")
  expect run_card(each("ann", "ann 2")) is none and balances() == [0.00, 22.50]
}

test "a failing card keeps its place in the queue when it's replaced" {
  for card_id in ["ann", "bo", "cy"] { sell(card_id) }
  reissue("ann", "ann 2")
  Clock.set("2028-02-01")
  for card_id in ["bo", "ann 2"] {
    Ledger.fail_next(:refused)
    expect run_card(card_id) is not none
  }

  reissue("ann 2", "ann 3")
  expect Fees.due_cards(Clock.now()) == ["bo", "cy", "ann 3"]
  expect run_due().is_empty() and Fees.due_cards(moment("2028-03-01")) == ["ann 3", "bo", "cy"]
}

type Work = fee | late_report | closing

test "support reads out no number, even if the ledger's reason has one" {
  sell()
  reissue("ann", "ann 2")
  reissue("ann 2", "ann 3")
  expect run_daily_until("2028-02-01") == 0
  match each(Work.all) {
    :fee => Clock.set("2028-03-01")
    :late_report => Fees.report("ann", :purchase, moment("2028-01-20"))
    :closing => Fees.close("ann 2", moment("2028-01-20"))
  }

  reason = "row {each("ann", "ann 2", "ann 3")} is locked"
  Ledger.post.answer_next(:failed(reason))
  [failure] = run_due() else panic("one try fails")
  expect failure.problem == :ledger_failed(reason)
  expect why("{failure.month}").ends_with(": the ledger reported an error).")
  for fee_month in month("2028-01").through(month("2028-04")) {
    told = why("{fee_month}")
    expect ["ann", "ann 2", "ann 3"].all(
      number => not told.contains(number) and why("{fee_month}", number) == told
    )
  }
}
