// Replacing a card, through the package's public names alone.

import ./dormancy { Fees, Ledger, Money, Schedule, Terms, moment, month, run_card, run_due }
import ./issuer { run_daily_until, sell, why }

with dormancy

fn reissue(old_id: Str, new_id: Str) {
  Fees.replace(old_id, new_id)
  Ledger.replace(old_id, new_id)
}

// What A1, A2 and so on hold.
fn balances() -> List<Money> { Ledger.balances.values() }

test "the ledger sends fees and refunds on to the newest number, before the schedule has heard" {
  sell()
  expect run_daily_until("2028-02-10") == 0
  for _ in 0..2 {
    Ledger.replace("A1", "A2")
    Ledger.replace("A2", "A3")
  }

  expect run_daily_until("2028-03-10") == 0 and balances() == [0.00, 0.00, 20.00]
  Fees.report("A1", :purchase, moment("2028-01-20"))
  expect run_due().is_empty() and balances() == [0.00, 0.00, 25.00]
  expect Ledger.movements.map(moved => moved.card_id) == ["A1", "A3", "A3", "A3"]
}

test "a card that's replaced twice keeps its fees, and its refunds go to the newest number" {
  sell()
  expect run_daily_until("2028-02-10") == 0
  reissue("A1", "A2")
  expect run_daily_until("2028-03-10") == 0
  reissue("A2", "A3")
  expect run_daily_until("2028-04-01") == 0 and balances() == [0.00, 0.00, 17.50]

  number: Str = each("A1", "A2", "A3")
  for fee_month in ["2028-02", "2028-03", "2028-04"] {
    expect why(fee_month, number)
      == "The 2.50 fee for {fee_month} was charged. The 12-month dormant period had passed with no "
        + "activity since the card's sale on 2027-01-15."
  }

  Fees.report(each("A1", "A2", "A3"), :purchase, moment("2028-01-20"))
  expect Fees.due_cards(Clock.now()) == ["A3"]
  expect run_due().is_empty() and balances() == [0.00, 0.00, 25.00]
  expect Fees.next_charge(number, Clock.now()) == month("2029-02")
  expect Ledger.post.calls.map(call => call.args.request.card_id)
    == ["A1", "A2", "A3", "A3", "A3", "A3"]
}

test "a charge or a refund that's on its way reaches the newest number, once" {
  sell()
  expect run_daily_until("2028-01-31") == 0
  saved = Fees.save()
  Ledger.fail_next(:held_up)
  expect run_daily_until("2028-02-01") == 1
  reissue("A1", "A2")

  if each(true, false) { Ledger.deliver_held() }
  expect run_due().is_empty()
  Ledger.deliver_held()
  expect balances() == [0.00, 22.50]

  with Fees = Schedule.restore(saved) {
    Fees.replace("A1", "A2")
    expect run_due().is_empty() and balances() == [0.00, 22.50]

    Fees.report("A2", :purchase, moment("2028-01-20"))
    Ledger.fail_next(:held_up)
    expect run_due().size == 1
    reissue("A2", "A3")
    Ledger.deliver_held()
    expect balances() == [0.00, 0.00, 25.00]
    expect run_due().is_empty() and balances() == [0.00, 0.00, 25.00]
  }
}

test "a replacement or a sale that's refused or repeated changes nothing" {
  sell()
  sell("B1")
  Fees.replace("A1", "A2")
  saved = Fees.save()
  expect Fees.replace("A2", each("B1", "A1", "A2")) fails :number_in_use
  expect Fees.replace("B1", each("B1", "A1", "A2")) fails :number_in_use
  expect Fees.replace("A1", "A3") fails :already_replaced
  expect Fees.replace("C1", "C2") fails :unknown_card
  expect Fees.issue("A2", Terms { monthly_fee: 2.50 }, moment("2027-01-15")) fails :number_in_use
  expect Fees.close("A2", moment("2027-01-14")) fails :before_sale
  expect Fees.save() == saved

  Fees.close("A1", moment(each("2027-01-15", "2030-01-01")))
  closed = Fees.save()
  expect Fees.replace("A2", "A3") fails :card_closed
  Fees.replace("A1", "A2")
  sell()
  expect Fees.save() == closed
}

test "a save keeps replacements, and repeating them in order changes nothing" {
  sell()
  steps = [("A1", "A2"), ("A2", "A3"), ("A3", "A4")]
  for (old_id, new_id) in steps { Fees.replace(old_id, new_id) }
  saved = Fees.save()

  with Fees = Schedule.restore(saved) {
    for (old_id, new_id) in steps { Fees.replace(old_id, new_id) }
    expect Fees.replace("A1", "A3") fails :already_replaced
    expect Fees.save() == saved and Fees.due_cards(moment("2028-02-01")) == ["A4"]
  }
}

test "a fee fails under the newest number until the ledger has moved the balance" {
  sell()
  Fees.replace("A1", "A2")
  Clock.set("2028-02-01")
  expect run_card(each("A1", "A2"))?.card_id == "A2"
  expect why("2028-02", each("A1", "A2")).ends_with("the ledger reported an error).")

  Ledger.replace("A1", "A2")
  expect run_card(each("A1", "A2")) is none and balances() == [0.00, 22.50]
}

test "a failing card keeps its place in the queue when it's replaced" {
  for card_id in ["A1", "B1", "C1"] { sell(card_id) }
  reissue("A1", "A2")
  Clock.set("2028-02-01")
  for card_id in ["B1", "A2"] {
    Ledger.fail_next(:refused)
    expect run_card(card_id) is not none
  }

  reissue("A2", "A3")
  expect Fees.due_cards(Clock.now()) == ["B1", "C1", "A3"]
  expect run_due().is_empty() and Fees.due_cards(moment("2028-03-01")) == ["A3", "B1", "C1"]
}

type Work = fee | late_report | closing

test "support reads out no number, even if the ledger's reason has one" {
  sell()
  reissue("A1", "A2")
  reissue("A2", "A3")
  expect run_daily_until("2028-02-01") == 0
  match each(Work.all) {
    :fee => Clock.set("2028-03-01")
    :late_report => Fees.report("A1", :purchase, moment("2028-01-20"))
    :closing => Fees.close("A2", moment("2028-01-20"))
  }

  reason = "row {each("A1", "A2", "A3")} is locked"
  Ledger.post.answer_next(:failed(reason))
  [failure] = run_due() else panic("one try fails")
  expect failure.problem == :ledger_failed(reason)
  expect why("{failure.month}").ends_with(": the ledger reported an error).")
  for fee_month in month("2028-01").through(month("2028-04")) {
    told = why("{fee_month}")
    expect ["A1", "A2", "A3"].all(
      number => not told.contains(number) and why("{fee_month}", number) == told
    )
  }
}
