import sim
import tasks
import ./issuer { movements, run_months, run_on, sell, standard }

with dormancy

test "a dormant card is charged once a month after its year" {
  sell()
  expect run_on("2028-01-31T23:59:59Z").is_empty() and Ledger.post never called

  run_months("2028-02", "2028-03")
  expect run_on("2028-03-31").is_empty()
  expect movements() == ["2028-02 -2.50", "2028-03 -2.50"]
  expect Ledger.balances["ann"] == 20.00
}

test "any activity puts the fees off for another whole year" {
  sell()
  run_months("2028-02", "2028-02")
  Fees.report("ann", each(ActivityKind.all), moment("2028-02-29T23:59:59Z"))
  run_months("2028-03", "2029-03")
  expect movements() == ["2028-02 -2.50", "2029-03 -2.50"]
}

test "fees stop when the balance no longer covers one" {
  sell("ann", 6.00)
  run_months("2028-02", "2028-06")
  expect movements() == ["2028-02 -2.50", "2028-03 -2.50"]
  expect Ledger.balances["ann"] == 1.00
}

test "a new rate applies only to new cards" {
  sell()
  dearer = Terms { monthly_fee: 4.00 }
  sell("bo", 25.00, dearer)
  expect Fees.issue("ann", dearer, Clock.now()) fails :already_issued

  run_months("2028-02", "2028-02")
  expect Ledger.balances["ann"] == 22.50 and Ledger.balances["bo"] == 21.00
}

test "a sale can be repeated, but not backdated" {
  sell()
  Fees.report("ann", :purchase, moment("2027-06-01"))
  expect Fees.issue("ann", standard, Clock.now()) succeeds
  expect Fees.issue("ann", standard, moment("2020-01-01")) fails :already_issued

  run_months("2028-02", "2028-02")
  expect movements().is_empty()
}

test "an unknown card or an impossible time is refused" {
  sell()
  impossible =
    each(moment("0000-01-01") - 1us, moment("2000-01-01") - 1us, moment("9999-12-31") + 24h)
  expect Fees.issue("bo", standard, impossible) fails :time_out_of_range
  expect Fees.report("ann", :reload, impossible) fails :time_out_of_range
  expect Fees.report("bo", :reload, Clock.now()) fails :unknown_card
  expect run_card("bo") fails :unknown_card
  expect Fees.explain("bo", month("2028-02"), Clock.now()) fails :unknown_card
  expect Fees.next_charge("bo", Clock.now()) fails :unknown_card
}

test "a sale or a report with an empty date is refused" {
  sell()
  saved = Fees.save()
  empty = moment(each("0001-01-01", "1970-01-01", "1999-12-31T23:59:59Z"))
  expect Fees.issue("bo", standard, empty) fails :time_out_of_range
  expect Fees.report("ann", :purchase, empty) fails :time_out_of_range
  expect Fees.save() == saved

  expect Fees.issue("bo", standard, moment("2000-01-01")) succeeds
  expect Fees.report("ann", :purchase, moment("2207-01-01")) succeeds
}

test "the first and last moments in range are accepted" {
  edge = each(moment("2000-01-01"), moment("9999-12-31") + 24h - 1us)
  expect Fees.issue("ann", standard, edge) succeeds
  expect Fees.report("ann", :reload, edge) succeeds
}

test "the fake ledger refuses a card that has no balance" {
  Fees.issue("ann", standard, Clock.now())
  expect run_on("2028-02-01").map(failure => failure.problem)
    == [:ledger_failed("the ledger has no such card")]
}

test "a fee that fails is retried, and charged once" {
  sell()
  Ledger.fail_next(each(Fault.all))
  expect run_on("2028-02-01") == [
    FailedTry {
      card_id: "ann",
      month: month("2028-02"),
      at: moment("2028-02-01"),
      problem: :ledger_failed("the connection was lost"),
    },
  ]

  expect run_on("2028-02-02").is_empty()
  Ledger.deliver_held()
  expect movements() == ["2028-02 -2.50"]
}

test "a fee isn't charged if the card is used before the retry" {
  sell()
  Ledger.fail_next(each(:refused, :held_up))
  expect run_on("2028-02-01").size == 1

  Fees.report("ann", :balance_check, moment("2028-02-02"))
  expect run_on("2028-02-03").is_empty()
  Ledger.deliver_held()
  expect movements().is_empty()
}

test "a late report has every fee that it should have stopped refunded" {
  sell()
  run_months("2028-02", "2028-04")
  Fees.report("ann", :purchase, moment("2027-03-31"))
  Ledger.fail_next(each(Fault.all))
  expect run_due().size == 1 and run_due().is_empty()

  Ledger.deliver_held()
  expect movements()[3..] == ["2028-02 2.50", "2028-03 2.50"]
  expect Ledger.balances["ann"] == 22.50
}

test "months that were missed aren't charged later" {
  sell()
  Ledger.is_down = true
  expect run_on("2028-02-01").size == 1

  Ledger.is_down = false
  Fees.confirm_time(moment("2028-06-10"))
  expect run_on("2028-06-10").is_empty()
  expect movements() == ["2028-06 -2.50"]
}

test "a clock that goes back charges nothing again" {
  sell()
  run_months("2028-02", "2028-03")
  run_months("2028-02", "2028-03")
  expect movements() == ["2028-02 -2.50", "2028-03 -2.50"]
}

test "one card's failure doesn't hold up the others" {
  sell()
  sell("bo")
  (answer, problem): (Ledger.post, Problem) = each(
    (:timed_out, :timed_out),
    (:malformed, :bad_answer),
    (:posted(:charged(4.00)), :bad_answer),
    (:posted(:refunded(4.00, Activity { kind: :reload, at: Clock.now() })), :bad_answer),
    (:posted(:low_balance(2.50)), :bad_answer),
  )
  Ledger.post.answer_next(answer)
  expect run_on("2028-02-01").map(failure => (failure.card_id, failure.problem))
    == [("ann", problem)]
  expect Ledger.balances["bo"] == 22.50 and Fees.due_cards(Clock.now()) == ["ann"]
  expect Fees.explain("ann", month("2028-02"), Clock.now()).status
      is :unconfirmed(:charge, some(last))
    and last.problem == problem
}

type SlowLedger { delay: Duration }

SlowLedger is Ledger {
  fn post(self, request: Request) -> Ledger.post {
    Sim.delay(@delay.ms())
    :posted(request.apply(25.00, none).outcome)
  }
}

test "the ledger has 30 seconds to answer" {
  sell()
  with Ledger = SlowLedger { delay: 30.1s } {
    expect run_on("2028-02-01").map(failure => failure.problem) == [:timed_out]
  }

  with Ledger = SlowLedger { delay: 29.9s } { expect run_due().is_empty() }
}

test "a refund that the ledger didn't make is reported, and stays owed" {
  sell()
  run_months("2028-02", "2028-02")
  purchase = Activity { kind: :purchase, at: moment("2028-01-31") }
  Fees.report("ann", purchase.kind, purchase.at)

  answer: Outcome = each(
    :charged(2.50),
    :waived(purchase),
    :canceled(purchase),
    :expired,
    :low_balance(1.00),
    :refunded(2.49, purchase),
    :refunded(4.00, purchase),
  )
  Ledger.post.answer_next(:posted(answer))
  [failure] = run_due() else panic("one try fails")
  expect failure.problem == :bad_answer and Ledger.balances["ann"] == 22.50
  expect Fees.explain("ann", month("2028-02"), Clock.now()).status
    == :refund_owed(purchase, failure)

  expect run_due().is_empty() and Ledger.balances["ann"] == 25.00
}

test "an answer to a request that was never made changes nothing" {
  var schedule = Schedule.new()
  schedule.issue("ann", standard, Clock.now())
  made = schedule.next_request("ann", moment("2028-02-01")) else panic("a fee is due")
  before = schedule.save()

  stray = each(
    Request { ..made, month: month("2028-01") },
    Request { ..made, month: month("2028-03") },
    Request { ..made, fee: 4.00 },
  )
  expect not schedule.settle(stray, :charged(stray.fee))
  expect schedule.settle(Request { ..made, card_id: "bo" }, :expired) fails :unknown_card
  expect schedule.save() == before
}

test "a canceled run stops, and leaves the rest due" {
  sell()
  sell("bo")
  Ledger.post.answer_next(:canceled)
  expect run_on("2028-02-01").map(failure => failure.problem) == [:canceled]
  expect Fees.due_cards(Clock.now()) == ["ann", "bo"]
}

test "overlapping runs, reports and lost messages leave each card with the right balance" {
  for card_id in ["idle", "late"] { sell(card_id) }
  sell("short", 2.49)
  sell("exact", 2.50)
  Clock.set("2028-02-01")

  simulate(
    () => sim.always(
      () => Ledger.balances.all((_, balance) => balance >= 0),
      () => {
        _ = tasks.all(
          () => run_due(),
          () => tasks.map(Fees.due_cards(Clock.now()), card_id => run_card(card_id)),
          () => {
            _ = tasks.sleep(1ms * Sim.below(3))
            Fees.report("late", :purchase, moment("2028-01-31T23:59:59Z"))
          },
        )
      },
    )
  )

  expect run_due().is_empty() and Fees.due_cards(Clock.now()).is_empty()
  expect Ledger.balances
    == Map.of_pairs([("idle", 22.50), ("late", 25.00), ("short", 2.49), ("exact", 0.00)])
  expect Ledger.movements.count(moved => moved.card_id == "idle") == 1
  for (card_id, fee_month), outcome in Ledger.outcomes {
    expect Fees.explain(card_id, fee_month, Clock.now()).status == :settled(outcome)
  }
}

test "a closing in the middle of overlapping runs leaves the fee unpaid, and ends the requests" {
  sell()
  Clock.set("2028-02-01")

  simulate(() => {
    _ = tasks.all(
      () => run_due(),
      () => run_card("ann"),
      () => {
        _ = tasks.sleep(1ms * Sim.below(3))
        Fees.close("ann", moment("2028-02-01"))
        run_due()
      },
    )
  })

  run_months("2028-02", "2028-03")
  expect Ledger.balances["ann"] == 25.00 and Fees.due_cards(moment("2030-01-01")).is_empty()
  expect Fees.explain("ann", month("2028-02"), Clock.now()).status
    == :settled(Ledger.outcomes[("ann", month("2028-02"))])
}

test "a withdrawal in the middle of overlapping runs leaves the fee as it was first sent" {
  sell()
  mistake = Activity { kind: :purchase, at: moment("2028-01-31") }
  report("ann", mistake)
  Clock.set("2028-02-01")

  simulate(() => {
    _ = tasks.all(
      () => run_due(),
      () => {
        _ = tasks.sleep(1ms * Sim.below(3))
        report("ann", mistake)
        run_card("ann")
      },
      () => {
        _ = tasks.sleep(1ms * Sim.below(3))
        Fees.withdraw("ann", mistake.kind, mistake.at, mistake.at)
      },
    )
  })

  expect run_due().is_empty() and Fees.next_charge("ann", Clock.now()) == month("2028-03")
  actions = Ledger.post.calls.map(call => call.args.request.action)
  expect actions.all(action => action == actions[0])
  expect Ledger.balances["ann"] == if actions[0] is :charge { 22.50 } else { 25.00 }
}

test "a replacement in the middle of overlapping runs charges and refunds the fee once" {
  sell()
  Clock.set("2028-02-01")
  was_used = each(false, true)

  simulate(() => {
    _ = tasks.all(
      () => run_due(),
      () => run_card("ann"),
      () => {
        _ = tasks.sleep(1ms * Sim.below(3))
        Fees.replace("ann", "ann 2")
        if was_used { Fees.report("ann", :purchase, moment("2028-01-31")) }
        run_card("ann 2")
      },
      () => {
        _ = tasks.sleep(1ms * Sim.below(3))
        Ledger.replace("ann", "ann 2")
      },
    )
  })

  left: Money = if was_used { 25.00 } else { 22.50 }
  expect run_due().is_empty() and Ledger.balances.values() == [0.00, left]
  expect Ledger.movements.count(moved => moved.amount < 0) <= 1
}

// Writes each request at once, and takes its time over the reply. As soon as it has charged a fee,
// the purchase that should have stopped it is reported.
type LaggingReplies { purchase: Activity }

LaggingReplies is Ledger {
  fn post(self, request: Request) -> Ledger.post {
    answer = Ledger.post(request)
    if request.action is :charge { report(request.card_id, @purchase) }
    _ = tasks.sleep(1ms * Sim.below(4))
    answer
  }
}

fn report(card_id: Str, activity: Activity) {
  Fees.report(card_id, activity.kind, activity.at) catch _ { panic("the card was issued") }
}

test "a charge and its refund may be answered in either order" {
  sell()
  Clock.set("2028-02-01")
  purchase = Activity { kind: :purchase, at: moment("2028-01-31") }

  with Ledger = LaggingReplies { purchase } {
    expect simulate(only: [], () => tasks.map_index(3, _ => run_due())) == [[], [], []]
  }

  expect movements() == ["2028-02 -2.50", "2028-02 2.50"]
  expect Fees.explain("ann", month("2028-02"), Clock.now()).status
    == :settled(:refunded(2.50, purchase))
}

test "activity pushes the next charge back" {
  sell()
  expect Fees.next_charge("ann", Clock.now()) == month("2028-02")
  Fees.report("ann", :reload, moment("2027-06-30"))
  expect Fees.next_charge("ann", Clock.now()) == month("2028-07")

  Clock.set("2028-09-15")
  expect Fees.next_charge("ann", Clock.now()) == month("2028-09")
  expect run_due().is_empty() and Fees.next_charge("ann", Clock.now()) == month("2028-10")

  Fees.report("ann", :reload, moment("9999-01-01"))
  expect Fees.next_charge("ann", Clock.now()) is none
}

test "activity pushes the next charge back by the card's own period" {
  (period, first, later): (DormantMonths, Str, Str) =
    each((1, "2027-03", "2027-08"), (24, "2029-02", "2029-07"))
  sell("ann", 25.00, Terms { monthly_fee: 2.50, dormant_months: period })
  expect Fees.next_charge("ann", Clock.now()) == month(first)
  Fees.report("ann", :reload, moment("2027-06-30"))
  expect Fees.next_charge("ann", Clock.now()) == month(later)

  run_months("2027-07", later)
  expect movements() == ["{later} -2.50"]
}

test "refusals and failed tries can be printed" {
  expect "{Refusal.unknown_card}" == "no card has been issued with that id"
  expect "{Refusal.already_issued}" == "that card was issued with other terms, or at another time"
  expect "{Refusal.time_out_of_range}" == "the time is outside the years 2000 to 9999"
  expect "{Refusal.before_sale}" == "the time is before the card's sale"
  expect "{Refusal.card_closed}" == "that card has been closed"
  expect "{Refusal.already_replaced}" == "that number has already been replaced by another"
  expect "{Refusal.number_in_use}" == "a card has, or once had, that number"
  expect "{Refusal.unknown_report}" == "that card has no report of that kind at exactly that time"

  (problem, words): (Problem, Str) = each(
    (:timed_out, "the ledger did not answer in time"),
    (:canceled, "the run was canceled"),
    (:bad_answer, "the ledger's answer did not fit the request"),
  )
  failure = FailedTry { card_id: "ann", month: month("2028-02"), at: moment("2028-02-01"), problem }
  expect "{failure}" == "2028-02 fee, tried at 2028-02-01T00:00:00.000Z: {words}"
}
