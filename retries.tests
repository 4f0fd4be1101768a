// Tries that fail, because the ledger doesn't answer or gives an answer that can't be right.

import ./dormancy {
  Activity, FailedTry, Fault, Fees, Ledger, Outcome, Problem, Request, Schedule, moment, month,
  run_due,
}
import ./issuer { SlowLedger, movements, run_months, run_on, sell, standard }

with dormancy

test "the fake ledger refuses a card that has no balance" {
  Fees.issue("ann", standard, Clock.now())
  expect run_on("2028-02-01").map(failure => failure.problem)
    == [:ledger_failed("the ledger has no such card")]
}

test "a fee that fails is retried, and charged once" {
  sell()
  Ledger.fail_next(each(Fault.all))
  expect run_on("2028-02-01") == [
    FailedTry {
      card_id: "ann",
      month: month("2028-02"),
      at: moment("2028-02-01"),
      problem: :ledger_failed("the connection was lost"),
    },
  ]

  expect run_on("2028-02-02").is_empty()
  Ledger.deliver_held()
  expect movements() == ["2028-02 -2.50"]
}

test "a fee isn't charged if the card is used before the retry" {
  sell()
  Ledger.fail_next(each(:refused, :held_up))
  expect run_on("2028-02-01").size == 1

  Fees.report("ann", :balance_check, moment("2028-02-02"))
  expect run_on("2028-02-03").is_empty()
  Ledger.deliver_held()
  expect movements().is_empty()
}

test "one card's failure doesn't hold up the others" {
  sell()
  sell("bo")
  (answer, problem): (Ledger.post, Problem) = each(
    (:timed_out, :timed_out),
    (:malformed, :bad_answer),
    (:posted(:charged(4.00)), :bad_answer),
    (:posted(:refunded(4.00, Activity { kind: :reload, at: Clock.now() })), :bad_answer),
    (:posted(:low_balance(2.50)), :bad_answer),
  )
  Ledger.post.answer_next(answer)
  expect run_on("2028-02-01").map(failure => (failure.card_id, failure.problem))
    == [("ann", problem)]
  expect Ledger.balances["bo"] == 22.50 and Fees.due_cards(Clock.now()) == ["ann"]
  expect Fees.explain("ann", month("2028-02"), Clock.now()).status
      is :unconfirmed(:charge, some(last))
    and last.problem == problem
}

test "the ledger has 30 seconds to answer" {
  sell()
  with Ledger = SlowLedger { waits: Map.of_pairs([("ann", 30.1s)]) } {
    expect run_on("2028-02-01").map(failure => failure.problem) == [:timed_out]
  }

  with Ledger = SlowLedger { waits: Map.of_pairs([("ann", 29.9s)]) } { expect run_due().is_empty() }
}

test "a refund that the ledger didn't make is reported, and stays owed" {
  sell()
  run_months("2028-02", "2028-02")
  purchase = Activity { kind: :purchase, at: moment("2028-01-31") }
  Fees.report("ann", purchase.kind, purchase.at)

  answer: Outcome = each(
    :charged(2.50),
    :waived(purchase),
    :canceled(purchase),
    :expired,
    :low_balance(1.00),
    :refunded(2.49, purchase),
    :refunded(4.00, purchase),
  )
  Ledger.post.answer_next(:posted(answer))
  [failure] = run_due() else panic("one try fails")
  expect failure.problem == :bad_answer and Ledger.balances["ann"] == 22.50
  expect Fees.explain("ann", month("2028-02"), Clock.now()).status
    == :refund_owed(purchase, failure)

  expect run_due().is_empty() and Ledger.balances["ann"] == 25.00
}

test "an answer to a request that was never made changes nothing" {
  var schedule = Schedule.new()
  schedule.issue("ann", standard, Clock.now())
  made = schedule.next_request("ann", moment("2028-02-01")) else panic("a fee is due")
  before = schedule.save()

  stray = each(
    Request { ..made, month: month("2028-01") },
    Request { ..made, month: month("2028-03") },
    Request { ..made, fee: 4.00 },
  )
  expect not schedule.settle(stray, :charged(stray.fee))
  expect schedule.settle(Request { ..made, card_id: "bo" }, :expired) fails :unknown_card
  expect schedule.save() == before
}

test "a canceled run stops, and leaves the rest due" {
  sell()
  sell("bo")
  Ledger.post.answer_next(:canceled)
  expect run_on("2028-02-01").map(failure => failure.problem) == [:canceled]
  expect Fees.due_cards(Clock.now()) == ["ann", "bo"]
}

test "a failed try can be printed" {
  (problem, words): (Problem, Str) = each(
    (:timed_out, "the ledger did not answer in time"),
    (:canceled, "the run was canceled"),
    (:bad_answer, "the ledger's answer did not fit the request"),
  )
  failure = FailedTry { card_id: "ann", month: month("2028-02"), at: moment("2028-02-01"), problem }
  expect "{failure}" == "2028-02 fee, tried at 2028-02-01T00:00:00.000Z: {words}"
}
