// Runs that overlap each other, and calls that are made in the middle of them.

import sim
import tasks
import ./dormancy { Activity, Fees, Ledger, Money, Request, moment, month, run_card, run_due }
import ./issuer { movements, report, run_months, sell, withdraw_as_of }

with dormancy

test "overlapping runs, reports and lost messages leave each card with the right balance" {
  for card_id in ["idle", "late"] { sell(card_id) }
  sell("short", 2.49)
  sell("exact", 2.50)
  Clock.set("2028-02-01")

  simulate(
    () => sim.always(
      () => Ledger.balances.all((_, balance) => balance >= 0),
      () => {
        _ = tasks.all(
          () => run_due(),
          () => tasks.map(Fees.due_cards(Clock.now()), card_id => run_card(card_id)),
          () => {
            _ = tasks.sleep(1ms * Sim.below(3))
            Fees.report("late", :purchase, moment("2028-01-31T23:59:59Z"))
          },
        )
      },
    )
  )

  expect run_due().is_empty() and Fees.due_cards(Clock.now()).is_empty()
  expect Ledger.balances
    == Map.of_pairs([("idle", 22.50), ("late", 25.00), ("short", 2.49), ("exact", 0.00)])
  expect Ledger.movements.count(moved => moved.card_id == "idle") == 1
  for (card_id, fee_month), outcome in Ledger.outcomes {
    expect Fees.explain(card_id, fee_month, Clock.now()).status == :settled(outcome)
  }
}

test "overlapping runs charge neither a month that was missed nor one in which the card was used" {
  sell()
  report("2028-03-01")
  Clock.set("2028-03-02")

  simulate(() => _ = tasks.all(() => run_due(), () => run_card("ann")))
  expect run_due().is_empty() and movements().is_empty()
  expect Ledger.outcomes.values() is [:expired, :canceled(_)]
}

test "a closing in the middle of overlapping runs leaves the fee unpaid, and ends the requests" {
  sell()
  Clock.set("2028-02-01")

  simulate(() => {
    _ = tasks.all(
      () => run_due(),
      () => run_card("ann"),
      () => {
        _ = tasks.sleep(1ms * Sim.below(3))
        Fees.close("ann", moment("2028-02-01"))
        run_due()
      },
    )
  })

  run_months("2028-02", "2028-03")
  expect Ledger.balances["ann"] == 25.00 and Fees.due_cards(moment("2030-01-01")).is_empty()
  expect Fees.explain("ann", month("2028-02"), Clock.now()).status
    == :settled(Ledger.outcomes[("ann", month("2028-02"))])
}

test "a withdrawal in the middle of overlapping runs leaves the fee as it was first sent" {
  sell()
  mistake = "2028-01-31"
  report(mistake)
  Clock.set("2028-02-01")

  simulate(() => {
    _ = tasks.all(
      () => run_due(),
      () => {
        _ = tasks.sleep(1ms * Sim.below(3))
        report(mistake)
        run_card("ann")
      },
      () => {
        _ = tasks.sleep(1ms * Sim.below(3))
        withdraw_as_of(mistake, made_at: mistake)
      },
    )
  })

  expect run_due().is_empty() and Fees.next_charge("ann", Clock.now()) == month("2028-03")
  actions = Ledger.post.calls.map(call => call.args.request.action)
  expect actions.all(action => action == actions[0])
  expect Ledger.balances["ann"] == if actions[0] is :charge { 22.50 } else { 25.00 }
}

test "a replacement in the middle of overlapping runs charges and refunds the fee once" {
  sell()
  Clock.set("2028-02-01")
  was_used = each(false, true)

  simulate(() => {
    _ = tasks.all(
      () => run_due(),
      () => run_card("ann"),
      () => {
        _ = tasks.sleep(1ms * Sim.below(3))
        Fees.replace("ann", "ann 2")
        if was_used { Fees.report("ann", :purchase, moment("2028-01-31")) }
        run_card("ann 2")
      },
      () => {
        _ = tasks.sleep(1ms * Sim.below(3))
        Ledger.replace("ann", "ann 2")
      },
    )
  })

  left: Money = if was_used { 25.00 } else { 22.50 }
  expect run_due().is_empty() and Ledger.balances.values() == [0.00, left]
  expect Ledger.movements.count(moved => moved.amount < 0) <= 1
}

// Writes each request at once, and takes its time over the reply. As soon as it has charged a fee,
// the purchase that should have stopped it is reported.
type LaggingReplies { purchase: Activity }

LaggingReplies is Ledger {
  fn post(self, request: Request) -> Ledger.post {
    answer = Ledger.post(request)
    if request.action is :charge {
      Fees.report(request.card_id, @purchase.kind, @purchase.at) catch _ {
        panic("the card was issued")
      }
    }

    _ = tasks.sleep(1ms * Sim.below(4))
    answer
  }
}

test "a charge and its refund may be answered in either order" {
  sell()
  Clock.set("2028-02-01")
  purchase = Activity { kind: :purchase, at: moment("2028-01-31") }

  with Ledger = LaggingReplies { purchase } {
    expect simulate(only: [], () => tasks.map_index(3, _ => run_due())) == [[], [], []]
  }

  expect movements() == ["2028-02 -2.50", "2028-02 2.50"]
  expect Fees.explain("ann", month("2028-02"), Clock.now()).status
    == :settled(:refunded(2.50, purchase))
}
