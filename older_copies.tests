// What earlier versions of the package saved. It all has to go on loading, and to mean what it did.

import json
import ./dormancy { Activity, ClockJump, Fees, Ledger, Outcome, Schedule, moment, month }
import ./issuer {
  balance_on, expect_february_sent, fail_card, movements, next_charge, report, run_daily_until,
  run_on, sell, unless, why, withdraw, withdraw_as_of,
}

with dormancy

// A copy that only has Ann's card, on the standard terms. `history` is the rest of the card's JSON.
fn copy_of_ann(history: Str, sold_on: Str = "2027-01-15") -> Text {
  `{"cards":{"ann":{"id":"ann","terms":{"monthly_fee":2.50,"dormant_months":12},`
    + `"sold_at":"`
    + sold_on
    + `T00:00:00.000Z",`
    + history
    + `}}}`
}

test "a copy that holds an empty date is still restored" {
  saved = copy_of_ann(
    `"activities":[{"kind":"purchase","at":"0001-01-01T00:00:00.000Z"}],"outcomes":[]`,
    sold_on: "1970-01-01",
  )
  expect Schedule.restore(saved).save() == saved
}

test "a card that was saved with an empty sale date can be closed as of its real one" {
  saved = copy_of_ann(`"activities":[],"outcomes":[]`, sold_on: "1970-01-01")
  Ledger.balances["ann"] = 25.00
  Clock.set("2027-02-01")

  with Fees = Schedule.restore(saved) {
    expect run_daily_until("2027-03-01") == 0 and Ledger.balances["ann"] == 20.00
    Fees.close("ann", moment("2027-01-15"))
    expect run_daily_until("2027-05-01") == 0 and Ledger.balances["ann"] == 25.00
  }
}

test "a copy from before runs were remembered believes its first clock" {
  saved = copy_of_ann(`"activities":[],"outcomes":[{"charged":2.50}]`)
  Ledger.balances["ann"] = 22.50

  with Fees = Schedule.restore(saved) {
    expect run_on("2028-06-01").is_empty()
    expect movements() == ["2028-06 -2.50"] and Ledger.balances["ann"] == 20.00
    expect run_on("2028-08-01") fails ClockJump { .. }
  }
}

test "an older copy knows that a fee was sent from its failed try, even after a refund" {
  saved = copy_of_ann(
    `"activities":[],"outcomes":[{"charged":2.50}],`
      + `"failed_try":{"card_id":"ann","month":"2028-02","at":"2028-02-01T00:00:01.000Z",`
      + `"problem":"timed_out"}`,
    sold_on: "2026-12-15",
  )
  Ledger.is_down = true

  with Fees = Schedule.restore(saved) {
    expect_february_sent(Schedule.restore(saved))

    Fees.report("ann", :purchase, moment("2027-01-10"))
    expect run_on("2028-02-02").size == 1
    expect Ledger.post.calls.map(call => call.args.request.month) == [month("2028-01")]
    expect_february_sent(Schedule.restore(Fees.save()))
  }
}

test "an older copy's failed try keeps the fee's waiver through a withdrawal" {
  saved = copy_of_ann(
    `"activities":[{"kind":"purchase","at":"2027-09-20T00:00:00.000Z"}],"outcomes":[],`
      + `"failed_try":{"card_id":"ann","month":"2028-02","at":"2028-02-01T00:00:00.000Z",`
      + `"problem":"timed_out"}`
  )
  Ledger.balances["ann"] = 25.00
  Clock.set("2028-02-01")

  with Fees = Schedule.restore(saved) {
    withdraw_as_of("2027-09-20", "2028-01-20")
    expect next_charge() == "2028-03"
    expect balance_on("2028-02-29") == 25.00 and balance_on("2028-03-01") == 22.50
  }
}

test "a copy from before requests were remembered still makes the refund that was earned" {
  sell()
  expect balance_on("2028-03-10") == 20.00
  saved = Fees.save().replace(`,"last_sent":"2028-03"`, "")
  expect saved != Fees.save()

  with Fees = Schedule.restore(saved) {
    report("2028-01-20")
    withdraw("2028-01-20")
    expect balance_on("2028-03-11") == 25.00 and balance_on("2028-04-01") == 22.50
  }
}

test "a report is withdrawn from an earlier version's copy, and the month's others can be repeated" {
  // A version without withdrawals saved this. It had also been told of a balance check on
  // 2027-09-05, but only kept each month's latest report.
  saved = copy_of_ann(
    `"activities":[{"kind":"purchase","at":"2027-09-20T00:00:00.000Z"},`
      + `{"kind":"purchase","at":"2072-06-10T00:00:00.000Z"}],"outcomes":[]`
  )

  with Fees = Schedule.restore(saved) {
    expect Fees.save() == saved
    withdraw("2072-06-10")
    expect next_charge() == "2028-10"

    for is_report in each([true, false], [false, true]) {
      if is_report {
        Fees.report("ann", :balance_check, moment("2027-09-05"))
      } else {
        withdraw("2027-09-20")
      }
    }

    expect why("2028-09").ends_with("waived, because of a balance check on 2027-09-05, {unless}.")
  }
}

test "a withdrawal that was saved without a time counts for the months that it had sent" {
  saved = copy_of_ann(
    `"activities":[],"withdrawn":[{"activity":`
      + `{"kind":"purchase","at":"2027-09-20T00:00:00.000Z"},"last_sent":"2028-02"}],`
      + `"outcomes":[{"charged":2.50}],"last_sent":"2028-02"`
  )
  sell()
  expect balance_on("2028-02-29") == 22.50

  with Fees = Schedule.restore(saved) {
    withdraw_as_of("2027-09-20", "2028-03-01")
    expect Fees.save() == saved and balance_on("2028-03-01") == 22.50
    expect why("2028-02").contains("was charged and then refunded")
    expect why("2028-03").starts_with("The 2.50 fee for 2028-03 was charged. ")
  }
}

test "a copy from before first place went round keeps its order, and goes on from there" {
  for card_id in ["cy", "bo", "ann"] { sell(card_id) }
  Clock.set("2028-02-01")
  saved = Fees.save().trim_suffix("}")
    + `,"queue":{"turns":{"cy":1,"bo":2,"ann":3},"last_turn":3,"goes_first":"ann"}}`

  with Fees = Schedule.restore(saved) {
    expect Fees.save() == saved and Fees.due_cards(Clock.now()) == ["ann", "cy", "bo"]
    fail_card("ann")
    expect Fees.due_cards(Clock.now()) == ["cy", "bo", "ann"]
  }
}

test "outcomes that were stored before cards could be closed still load" {
  used = Activity { kind: :reload, at: moment("2028-01-31") }
  activity = `{"kind":"reload","at":"2028-01-31T00:00:00.000Z"}`
  stored = `[{"charged":2.50},{"low_balance":1.00},{"waived":`
    + activity
    + `},{"refunded":[2.50,`
    + activity
    + `]},{"canceled":`
    + activity
    + `},"expired"]`
  expect json.decode<List<Outcome>>(stored) == [
    :charged(2.50),
    :low_balance(1.00),
    :waived(used),
    :refunded(2.50, used),
    :canceled(used),
    :expired,
  ]
}
