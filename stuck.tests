// Runs that are stopped before they've got past the cards that keep failing.

import tasks
import ./dormancy { Fees, Ledger, Schedule, moment, run_card, run_due }
import ./issuer { SlowLedger, reordered }

with dormancy

type Stop = deadline | cancel

fn stop_after<E>(limit: Duration, stop: Stop, run: fn() fails E) fails E {
  match stop {
    :deadline => _ = tasks.within(limit, () => run())
    :cancel => tasks.cancel_when(() => run(), () => _ = tasks.sleep(limit))
  }
}

fn run_for(limit: Duration, stop: Stop) { stop_after(limit, stop, () => _ = run_due()) }

fn run_with_tasks(workers: Int, limit: Duration) {
  due = Fees.due_cards(Clock.now())
  _ = tasks.within(limit, () => tasks.map(due, workers, card_id => run_card(card_id)))
}

fn report_late(card_id: Str) { Fees.report(card_id, :purchase, moment("2028-01-20")) }

test "stuck cards don't keep a later one from its fee" {
  (stuck, runs) = each((8, 3), (20, 5))
  var ledger = SlowLedger { hides_cancel: true }
  for index in 0..stuck { ledger.sell_stuck("stuck {index}") }
  ledger.sell_healthy("ann", 0s)

  Clock.set("2028-02-01")
  with Ledger = ledger {
    for _ in 0..runs {
      _ = tasks.within(4m, () => run_due())
      Clock.advance(5m)
    }
  }

  expect Ledger.balances["ann"] == 22.50
  expect Fees.due_cards(Clock.now()).size == stuck
}

test "stuck cards don't hold up a caller's own tasks either" {
  var ledger = SlowLedger { hides_cancel: true }
  for index in 0..20 { ledger.sell_stuck("stuck {index}") }
  ledger.sell_healthy("ann", 0s)
  for index in 20..40 { ledger.sell_stuck("stuck {index}") }

  Clock.set("2028-02-01")
  workers = each(1, 2)
  with Ledger = ledger {
    for _ in 0..3 { run_with_tasks(workers, 4m) }
  }

  expect Ledger.balances["ann"] == 22.50
}

// Charges all of these cards for February, and leaves a refund owed to the stuck ones and Ann.
// Returns a ledger that takes this long over each card that isn't stuck.
fn owe_refunds(healthy: Int, stuck: Int, wait: Duration) -> SlowLedger {
  var ledger = SlowLedger {}
  for index in 0..healthy { ledger.sell_healthy("healthy {index}", wait) }
  for index in 0..stuck { ledger.sell_stuck("stuck {index}") }
  ledger.sell_healthy("ann", wait)

  Clock.set("2028-02-02")
  expect run_due().is_empty() and Ledger.balances["ann"] == 22.50
  for card_id in ledger.stuck { report_late(card_id) }
  report_late("ann")
  ledger
}

test "a refund gets past stuck cards when several tasks share each run" {
  (stuck, workers, limit, wait) = each((5, 2, 31s, 2s), (33, 2, 245s, 10s), (61, 8, 100s, 15s))
  ledger = owe_refunds(healthy: 0, stuck: stuck, wait: wait)

  var saved = Fees.save()
  is_restored = each(false, true)
  with Ledger = ledger {
    for _ in 0..2 * stuck + 1 {
      Clock.advance(5m)
      if is_restored {
        with Fees = Schedule.restore(saved) {
          run_with_tasks(workers, limit)
          saved = Fees.save()
        }
      } else {
        run_with_tasks(workers, limit)
      }
    }
  }

  expect Ledger.balances["ann"] == 25.00
}

test "a refund gets past a stuck card while other refunds keep coming ahead of it" {
  ledger = owe_refunds(healthy: 100, stuck: 1, wait: 2s)
  stop = each(Stop.all)
  with Ledger = ledger {
    for run in 0..3 {
      Clock.advance(5m)
      report_late("healthy {run}")
      run_for(31s, stop)
    }
  }

  expect Ledger.balances["ann"] == 25.00
}

// How the cards of a run are shared out.
type Sharing =
  | one_run     // It's just `run_due`.
  | whole_runs  // Each task calls `run_due`, a little after the one before.
  | pool        // Each task takes the list's next card.
  | pools       // Two such runs go at once, and say which card was first.
  | parts       // Each task takes one part of the list, and gives up once it's stopped.

type Workers = Int where 1 <= it <= 4

data Runs { sharing: Sharing, workers: Workers, stop: Stop, limit: Duration }

fn Runs.make_one(self) {
  due = Fees.due_cards(Clock.now())
  match @sharing {
    :one_run => run_for(@limit, @stop)
    :whole_runs => _ = tasks.map_index(@workers, index => {
      _ = tasks.sleep(index / 2 * 5s)
      run_for(@limit, @stop)
    })
    :pool => stop_after(@limit, @stop, () => _ = tasks.map(due, @workers, id => run_card(id)))
    :pools => _ = tasks.map_index(2, _ => stop_after(@limit, @stop, () => {
      _ = tasks.map(due, @workers, id => run_card(id, may_be_first: id == due[0]))
    }))
    :parts => stop_after(@limit, @stop, () => {
      size = max(due.size.ceil_div(@workers), 1)
      _ = tasks.map_index(due.size.ceil_div(size), index => {
        for card_id in due[index * size..].first_items(size) {
          if not tasks.is_canceled() { _ = run_card(card_id) }
        }
      })
    })
  }
}

table Wait | time: Duration {
  instant  | 0s
  short    | 10s
  long     | 20s
  endless  | 60s
}

// How long Ann's request takes.
table Need | time: Duration {
  nothing  | 0s
  little   | 2s
  much     | 15s
}

type Waits = List<Wait> where it.size <= 8
type Spare = Int where 0 <= it <= 24
type Few = Int where 0 <= it <= 20
type Tick = Int where -1 <= it <= 1

// Ann is owed a refund, and stuck cards were issued before and after hers. Her request always fits
// in a run, but maybe only if it goes first.
data Jam {
  ahead: Waits,
  behind: Waits,
  need: Need,
  spare: Spare,  // How much longer each run is, in steps of 5 seconds.
  sharing: Sharing,
  workers: Workers,
  stop: Stop,
  hides_cancel: Bool,
  earlier_runs: Few,   // The ledger is down for these.
  was_stuck: Bool,     // Ann's report comes before the earlier runs, and not after them.
  is_busy: Bool,       // A healthy card needs a refund before each run.
  is_reordered: Bool,  // Between runs, the schedule is kept in a database that reorders it.
  tick: Tick,          // The clock may stand still or go back.
}

fn Jam.expect_refund(self) {
  runs = Runs {
    sharing: @sharing,
    workers: @workers,
    stop: @stop,
    limit: @need.time + 1s + @spare * 5s,
  }

  most_runs = 2 * (@ahead.size + @behind.size) + 1

  // These names are in alphabetical order, so that reordering doesn't move Ann to the front.
  var ledger = SlowLedger { hides_cancel: @hides_cancel }
  for run in 0..most_runs { ledger.sell_healthy("active {run}", 10ms) }
  for index, wait in @ahead { ledger.sell_stuck("ahead {index}", wait.time) }
  ledger.sell_healthy("ann", @need.time)
  for index, wait in @behind { ledger.sell_stuck("behind {index}", wait.time) }

  Clock.set("2028-02-15")
  expect run_due().is_empty()
  for card_id in ledger.stuck { report_late(card_id) }
  if @was_stuck { report_late("ann") }

  var saved = Fees.save()
  for run in -@earlier_runs..most_runs {
    Ledger.is_down = run < 0
    if @is_reordered { saved = reordered(saved) }
    with Fees = Schedule.restore(saved), Ledger = copy ledger {
      if run == 0 { report_late("ann") }
      if run >= 0 and @is_busy { report_late("active {run}") }
      runs.make_one()
      saved = Fees.save()
    }

    Clock.advance(@tick * 5m)
  }

  expect Ledger.balances["ann"] == 25.00
}

test "however runs are stopped, a refund waits at most two runs for each stuck card" (jam: Jam) {
  Jam {
    ..jam,
    sharing: :one_run,
    earlier_runs: 0,
    is_busy: false,
    is_reordered: true,
  }.expect_refund()
}

test "however runs are shared and stopped, each stuck card costs a refund two runs at most" (
  jam: Jam,
) {
  jam.expect_refund()
}

test "a card that was stuck itself gets first place again, while other work keeps coming" {
  jam = Jam {
    ahead: [:endless, :short, :instant],
    behind: [:short, :short, :long],
    need: :much,
    spare: 0,
    sharing: each(Sharing.all),
    workers: 4,
    stop: each(Stop.all),
    hides_cancel: false,
    earlier_runs: 3,
    was_stuck: true,
    is_busy: true,
    is_reordered: false,
    tick: 0,
  }

  jam.expect_refund()
}
