// The order of due cards. That it gets a run past stuck cards is tested in stuck.tests.

import ./dormancy { Fees, Ledger, moment, run_card, run_due }
import ./issuer { fail_card, sell }

with dormancy

fn fail_run() {
  Ledger.is_down = true
  expect not run_due().is_empty()
  Ledger.is_down = false
}

test "a card that fails goes last, and each gets a run in first place" {
  for card_id in ["cy", "bo", "ann"] { sell(card_id) }
  Clock.set("2028-02-01")
  fail_run()
  sell("di")
  expect Fees.due_cards(Clock.now()) == ["cy", "di", "bo", "ann"]

  // Di may have first place in the middle of a run, so it takes a second try to move her on.
  fail_card("cy")
  expect Fees.due_cards(Clock.now()) == ["di", "bo", "ann", "cy"]
  fail_card("di")
  expect Fees.due_cards(Clock.now()) == ["di", "bo", "ann", "cy"]
  fail_card("di")
  expect Fees.due_cards(Clock.now()) == ["bo", "ann", "cy", "di"]

  // Cy has had first place, and can't have it again ahead of Bo.
  fail_card("cy")
  expect Fees.due_cards(Clock.now()) == ["bo", "ann", "di", "cy"]
  fail_card("bo")
  expect Fees.due_cards(Clock.now()) == ["bo", "ann", "di", "cy"]

  // Once a card has had an answer, its failures are forgotten.
  fail_run()
  expect run_due().is_empty()
  expect Fees.due_cards(moment("2028-03-01")) == ["cy", "bo", "ann", "di"]
}

test "first place passes to a card that hasn't failed, which keeps it when another fails" {
  for card_id in ["ann", "bo", "cy"] { sell(card_id) }
  Clock.set("2028-02-01")
  for _ in 0..2 { fail_card("bo") }
  expect Fees.due_cards(Clock.now()) == ["ann", "cy", "bo"]

  fail_card("cy")
  expect Fees.due_cards(Clock.now()) == ["ann", "bo", "cy"]
}

test "a card with nothing due doesn't keep first place" {
  for card_id in ["cy", "bo", "ann"] { sell(card_id) }
  Clock.set("2028-02-01")
  expect run_card("cy") is none
  Clock.set("2028-03-01")
  fail_card("cy")

  Clock.set("2028-02-01")
  fail_card("bo")
  expect Fees.due_cards(Clock.now()) == ["bo", "ann"]
}
