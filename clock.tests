// Runs whose clock is wrong, through the package's public names alone.

import ./dormancy { Fees, Ledger, Schedule, Terms, moment, run_card, run_due }

with dormancy

fn sell() {
  Fees.issue("ann", Terms { monthly_fee: 2.50 }, moment("2027-01-15"))
  Ledger.balances["ann"] = 25.00
}

fn run_on(date: Str) {
  Clock.set(date)
  expect run_due().is_empty()
}

test "a run with a clock ten years ahead charges nothing" {
  sell()
  Fees.report("ann", :purchase, moment("2027-05-20"))
  run_on("2027-06-01")
  run_on("2037-06-01")
  expect Ledger.balances["ann"] == 25.00
}

type Days = Int where -100 <= it <= 4000
type Nudge = Int where -1 <= it <= 1
type Scope = all_cards | one_card

// A run's clock, measured from the last moment that should be believed. Small numbers are drawn
// most often, so most runs are near that limit.
data Run { days: Days, micros: Nudge, scope: Scope }
type Runs = List<Run> where it.size <= 20

test "a run goes ahead just if it's within 35 days of the latest one that did" (runs: Runs) {
  sell()
  run_on("2028-01-20")
  var latest = Clock.now(), saved = Fees.save()
  for run in runs {
    limit = latest + 35 * 24h
    Clock.advance(limit - Clock.now() + run.days * 24h + run.micros * 1us)
    requests = Ledger.post.calls.size

    with Fees = Schedule.restore(saved) {
      match run.scope {
        :all_cards => _ = run_due()
        :one_card => _ = run_card("ann")
      }

      if Clock.now() > limit {
        expect Ledger.post.calls.size == requests and Fees.save() == saved
      } else {
        expect Fees.due_cards(Clock.now()).is_empty()
        latest = max(latest, Clock.now())
      }

      saved = Fees.save()
    }
  }
}
