// Runs that are stopped before they've got past the cards that keep failing.

import json
import tasks
import ./dormancy { Fees, Ledger, Schedule, moment, run_card, run_due }
import ./issuer { SlowLedger, fail_card, sell }

with dormancy

test "stuck cards don't keep a later one from its fee" {
  (stuck, runs) = each((8, 3), (20, 5))
  var ledger = SlowLedger { hides_cancel: true }
  for index in 0..stuck { ledger.sell_stuck("stuck {index}") }
  ledger.sell_healthy("ann", 0s)

  Clock.set("2028-02-01")
  with Ledger = ledger {
    for _ in 0..runs {
      _ = tasks.within(4m, () => run_due())
      Clock.advance(5m)
    }
  }

  expect Ledger.balances["ann"] == 22.50
  expect Fees.due_cards(Clock.now()).size == stuck
}

table Wait | time: Duration {
  instant  | 0s
  short    | 10s
  long     | 20s
  endless  | 60s
}

type Waits = List<Wait> where it.size <= 8
type Stop = deadline | cancel
type Spare = Int where 0 <= it <= 12
type Tick = Int where -1 <= it <= 1

fn stop_after<E>(limit: Duration, stop: Stop, run: fn() fails E) fails E {
  match stop {
    :deadline => _ = tasks.within(limit, () => run())
    :cancel => tasks.cancel_when(() => run(), () => _ = tasks.sleep(limit))
  }
}

fn run_for(limit: Duration, stop: Stop) { stop_after(limit, stop, () => _ = run_due()) }

// Each run is long enough for Ann's request, if that has the run to itself. The clock may stand
// still or go back, and between runs the schedule is kept in a database that reorders it.
test "however runs are stopped, a refund waits at most two runs for each stuck card" (
  ahead: Waits,
  behind: Waits,
  is_slow: Bool,
  spare: Spare,
  stop: Stop,
  hides_cancel: Bool,
  tick: Tick,
) {
  needed = if is_slow { 15s } else { 0s }
  var ledger = SlowLedger { hides_cancel }
  for index, wait in ahead { ledger.sell_stuck("ahead {index}", wait.time) }
  ledger.sell_healthy("ann", needed)
  for index, wait in behind { ledger.sell_stuck("behind {index}", wait.time) }

  Clock.set("2028-02-15")
  expect run_due().is_empty()
  for card_id, _ in ledger.waits { Fees.report(card_id, :purchase, moment("2028-01-31")) }

  var saved = Fees.save()
  for _ in 0..2 * (ledger.waits.size - 1) + 1 {
    var stored = json.decode<json.Tree>(saved)
    stored.sort()
    with Fees = Schedule.restore(stored.json()), Ledger = copy ledger {
      run_for(needed + 1s + spare * 10s, stop)
      saved = Fees.save()
    }

    Clock.advance(tick * 5m)
  }

  expect Ledger.balances["ann"] == 25.00
}

fn fail_run() {
  Ledger.is_down = true
  expect not run_due().is_empty()
  Ledger.is_down = false
}

test "a card that fails goes last, and each gets a run in first place" {
  for card_id in ["cy", "bo", "ann"] { sell(card_id) }
  Clock.set("2028-02-01")
  fail_run()
  sell("di")
  expect Fees.due_cards(Clock.now()) == ["cy", "di", "bo", "ann"]

  // Di may have first place in the middle of a run, so it takes a second try to move her on.
  fail_card("cy")
  expect Fees.due_cards(Clock.now()) == ["di", "bo", "ann", "cy"]
  fail_card("di")
  expect Fees.due_cards(Clock.now()) == ["di", "bo", "ann", "cy"]
  fail_card("di")
  expect Fees.due_cards(Clock.now()) == ["bo", "ann", "cy", "di"]

  // Cy has had first place, and can't have it again ahead of Bo.
  fail_card("cy")
  expect Fees.due_cards(Clock.now()) == ["bo", "ann", "di", "cy"]
  fail_card("bo")
  expect Fees.due_cards(Clock.now()) == ["bo", "ann", "di", "cy"]

  // Once a card has had an answer, its failures are forgotten.
  fail_run()
  expect run_due().is_empty()
  expect Fees.due_cards(moment("2028-03-01")) == ["cy", "bo", "ann", "di"]
}

test "a card with nothing due doesn't keep first place" {
  for card_id in ["cy", "bo", "ann"] { sell(card_id) }
  Clock.set("2028-02-01")
  expect run_card("cy") is none
  Clock.set("2028-03-01")
  fail_card("cy")

  Clock.set("2028-02-01")
  fail_card("bo")
  expect Fees.due_cards(Clock.now()) == ["bo", "ann"]
}

test "stuck cards don't hold up a caller's own tasks either" {
  var ledger = SlowLedger { hides_cancel: true }
  for index in 0..20 { ledger.sell_stuck("stuck {index}") }
  ledger.sell_healthy("ann", 0s)
  for index in 20..40 { ledger.sell_stuck("stuck {index}") }

  Clock.set("2028-02-01")
  workers = each(1, 2)
  with Ledger = ledger {
    for _ in 0..3 { run_with_tasks(workers, 4m) }
  }

  expect Ledger.balances["ann"] == 22.50
}

fn report_late(card_id: Str) { Fees.report(card_id, :purchase, moment("2028-01-20")) }

// Charges all of these cards for February, and leaves a refund owed to the stuck ones and Ann.
// Returns a ledger that takes this long over each card that isn't stuck.
fn owe_refunds(healthy: Int, stuck: Int, wait: Duration) -> SlowLedger {
  var ledger = SlowLedger {}
  for index in 0..healthy { ledger.sell_healthy("healthy {index}", wait) }
  for index in 0..stuck { ledger.sell_stuck("stuck {index}") }
  ledger.sell_healthy("ann", wait)

  Clock.set("2028-02-02")
  expect run_due().is_empty() and Ledger.balances["ann"] == 22.50
  for card_id in ledger.stuck { report_late(card_id) }
  report_late("ann")
  ledger
}

test "a refund gets past stuck cards when several tasks share each run" {
  (stuck, workers, limit, wait) = each((5, 2, 31s, 2s), (33, 2, 245s, 10s), (61, 8, 100s, 15s))
  ledger = owe_refunds(healthy: 0, stuck: stuck, wait: wait)

  var saved = Fees.save()
  is_restored = each(false, true)
  with Ledger = ledger {
    for _ in 0..2 * stuck + 1 {
      Clock.advance(5m)
      if is_restored {
        with Fees = Schedule.restore(saved) {
          run_with_tasks(workers, limit)
          saved = Fees.save()
        }
      } else {
        run_with_tasks(workers, limit)
      }
    }
  }

  expect Ledger.balances["ann"] == 25.00
}

fn run_with_tasks(workers: Int, limit: Duration) {
  due = Fees.due_cards(Clock.now())
  _ = tasks.within(limit, () => tasks.map(due, workers, card_id => run_card(card_id)))
}

test "a refund gets past a stuck card while other refunds keep coming ahead of it" {
  ledger = owe_refunds(healthy: 100, stuck: 1, wait: 2s)
  stop = each(Stop.all)
  with Ledger = ledger {
    for run in 0..3 {
      Clock.advance(5m)
      report_late("healthy {run}")
      run_for(31s, stop)
    }
  }

  expect Ledger.balances["ann"] == 25.00
}

// How the cards of a run are shared out.
type Sharing =
  | one_run     // It's just `run_due`.
  | whole_runs  // Each task calls `run_due`, a little after the one before.
  | pool        // Each task takes the list's next card.
  | pools       // Two such runs go at once, and say which card was first.
  | parts       // Each task takes one part of the list, and gives up once it's stopped.

type Workers = Int where 1 <= it <= 4
type Few = Int where 0 <= it <= 20

data Runs { sharing: Sharing, workers: Workers, stop: Stop, limit: Duration }

fn Runs.make_one(self) {
  due = Fees.due_cards(Clock.now())
  match @sharing {
    :one_run => run_for(@limit, @stop)
    :whole_runs => _ = tasks.map_index(@workers, index => {
      _ = tasks.sleep(index / 2 * 5s)
      run_for(@limit, @stop)
    })
    :pool => stop_after(@limit, @stop, () => _ = tasks.map(due, @workers, id => run_card(id)))
    :pools => _ = tasks.map_index(2, _ => stop_after(@limit, @stop, () => {
      _ = tasks.map(due, @workers, id => run_card(id, may_be_first: id == due[0]))
    }))
    :parts => stop_after(@limit, @stop, () => {
      size = max(due.size.ceil_div(@workers), 1)
      _ = tasks.map_index(due.size.ceil_div(size), index => {
        for card_id in due[index * size..].first_items(size) {
          if not tasks.is_canceled() { _ = run_card(card_id) }
        }
      })
    })
  }
}

// Ann's report comes after some runs, or else her card is stuck too for those. A healthy card may
// need a refund before each run. Her request always fits in a run, but maybe only if it goes first.
data Jam {
  ahead: Waits,
  behind: Waits,
  is_slow: Bool,
  spare: Spare,
  sharing: Sharing,
  workers: Workers,
  stop: Stop,
  earlier_runs: Few,
  was_stuck: Bool,
  is_busy: Bool,
  tick: Tick,
}

fn Jam.expect_refund(self) {
  needed = if @is_slow { 15s } else { 2s }
  runs = Runs {
    sharing: @sharing,
    workers: @workers,
    stop: @stop,
    limit: needed + 1s + @spare * 5s,
  }

  most_runs = 2 * (@ahead.size + @behind.size) + 1

  var ledger = SlowLedger {}
  for run in 0..most_runs { ledger.sell_healthy("healthy {run}", 10ms) }
  for index, wait in @ahead { ledger.sell_stuck("stuck ahead {index}", wait.time) }
  ledger.sell_healthy("ann", needed)
  for index, wait in @behind { ledger.sell_stuck("stuck behind {index}", wait.time) }

  Clock.set("2028-02-15")
  expect run_due().is_empty()
  for card_id in ledger.stuck { report_late(card_id) }
  if @was_stuck { report_late("ann") }

  var saved = Fees.save()
  for run in -@earlier_runs..most_runs {
    Ledger.is_down = run < 0
    with Fees = Schedule.restore(saved), Ledger = copy ledger {
      if run == 0 { report_late("ann") }
      if run >= 0 and @is_busy { report_late("healthy {run}") }
      runs.make_one()
      saved = Fees.save()
    }

    Clock.advance(@tick * 5m)
  }

  expect Ledger.balances["ann"] == 25.00
}

test "however runs are shared and stopped, each stuck card costs a refund two runs at most" (
  jam: Jam,
) {
  jam.expect_refund()
}

test "a card that was stuck itself gets first place again, while other work keeps coming" {
  jam = Jam {
    ahead: [:endless, :short, :instant],
    behind: [:short, :short, :long],
    is_slow: true,
    spare: 0,
    sharing: each(Sharing.all),
    workers: 4,
    stop: each(Stop.all),
    earlier_runs: 3,
    was_stuck: true,
    is_busy: true,
    tick: 0,
  }

  jam.expect_refund()
}
