// Runs whose clock is wrong, through the package's public names alone.

import ./dormancy { ClockJump, Fees, Ledger, Request, Schedule, moment, month, run_card, run_due }
import ./issuer { movements, run_on, sell }

with dormancy

fn expect_refusal_on(date: Str) {
  Clock.set(date)
  expect run_due() fails ClockJump { .. }
}

test "a run with a clock ten years ahead charges nothing" {
  sell()
  Fees.report("ann", :purchase, moment("2027-05-20"))
  expect run_on("2027-06-01").is_empty()
  saved = Fees.save()

  with Fees = Schedule.restore(saved) {
    Clock.set("2037-06-01")
    jump = ClockJump { last_run: moment("2027-06-01"), now: moment("2037-06-01") }
    expect run_due() fails ClockJump(refusal) and refusal == jump
    expect run_card("ann") fails ClockJump(refusal) and refusal == jump
    expect Ledger.balances["ann"] == 25.00 and Ledger.post never called and Fees.save() == saved

    expect run_on("2027-06-02").is_empty()
    expect Fees.next_charge("ann", Clock.now()) == month("2028-06")
  }
}

test "a run exactly 35 days on goes ahead, and one a second later never does" {
  sell()
  expect run_on("2028-01-27").is_empty()
  for _ in 0..2 { expect_refusal_on("2028-03-02T00:00:01Z") }

  expect run_on("2028-03-02").is_empty()
  expect movements() == ["2028-03 -2.50"] and Ledger.balances["ann"] == 22.50
}

test "after an outage, runs go ahead once the time is confirmed" {
  sell()
  expect run_on("2028-01-31").is_empty()
  expect_refusal_on("2028-05-10")

  Fees.confirm_time(moment("2028-05-10"))
  expect Ledger.post never called and Ledger.balances["ann"] == 25.00

  expect run_on("2028-05-10").is_empty()
  expect movements() == ["2028-05 -2.50"] and Ledger.balances["ann"] == 22.50
}

test "a mistaken confirmation can be undone" {
  sell()
  expect run_on("2027-06-01").is_empty()
  Fees.confirm_time(moment("2037-06-01"))
  Fees.confirm_time(moment("2027-06-01"))

  Clock.set("2027-07-07")
  expect run_due() fails ClockJump(refusal)
    and refusal == ClockJump { last_run: moment("2027-06-01"), now: moment("2027-07-07") }
  expect run_on("2027-07-06").is_empty()
}

// Sets the clock ten years ahead while it answers.
type JumpingLedger {}

JumpingLedger is Ledger {
  fn post(self, request: Request) -> Ledger.post {
    Clock.set("2038-02-01")
    Ledger.post(request)
  }
}

test "a run stops if the clock jumps in the middle of it" {
  sell()
  sell("bo")

  with Ledger = JumpingLedger {} { expect_refusal_on("2028-02-01") }
  expect movements() == ["2028-02 -2.50"] and Ledger.balances["bo"] == 25.00
  expect run_on("2028-02-02").is_empty()
}

test "a run of a card that doesn't exist isn't counted" {
  saved = Fees.save()
  expect run_card("ann") fails :unknown_card
  expect Fees.save() == saved
}

test "a refusal prints both times" {
  expect "{ClockJump { last_run: moment("2027-06-01"), now: moment("2037-06-01") }}"
    == "the clock says 2037-06-01T00:00:00.000Z, which is more than 35 days past the last run at "
      + "2027-06-01T00:00:00.000Z"
}

type Days = Int where -100 <= it <= 4000
type Nudge = Int where -1 <= it <= 1
type Scope = all_cards | one_card | confirmation

// A run's clock, measured from the last moment that should be believed. Small numbers are drawn
// most often, so most runs are near that limit.
data Run { days: Days, micros: Nudge, scope: Scope }
type Runs = List<Run> where it.size <= 20

fn start(scope: Scope) -> ClockJump? {
  match scope {
    :all_cards => _ = run_due() catch jump { return jump }
    :one_card => _ = run_card("ann") catch ClockJump(jump) { return jump }
    :confirmation => Fees.confirm_time(Clock.now())
  }

  none
}

test "a run goes ahead just if it's within 35 days of the latest one that did" (runs: Runs) {
  sell()
  expect run_on("2028-01-20").is_empty()
  var latest = Clock.now(), saved = Fees.save()
  for run in runs {
    limit = latest + 35 * 24h
    Clock.advance(limit - Clock.now() + run.days * 24h + run.micros * 1us)
    requests = Ledger.post.calls.size

    with Fees = Schedule.restore(saved) {
      refusal = start(run.scope)
      if run.scope is :confirmation {
        expect Ledger.post.calls.size == requests
        latest = Clock.now()
      } else if Clock.now() > limit {
        expect refusal == ClockJump { last_run: latest, now: Clock.now() }
        expect Ledger.post.calls.size == requests and Fees.save() == saved
      } else {
        expect refusal is none and Fees.due_cards(Clock.now()).is_empty()
        latest = max(latest, Clock.now())
      }

      saved = Fees.save()
    }
  }
}
