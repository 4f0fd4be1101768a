// Saving a schedule and restoring it, from a copy that may be old, reformatted or damaged. Copies
// that earlier versions wrote are in older_copies.tests.

import json
import ./dormancy {
  ActivityKind, FailedTry, Fee, Fees, Ledger, Outcome, Schedule, Terms, moment, month, run_due,
}
import ./issuer {
  fail_card, movements, reordered, report, run_months, run_on, sell, standard, withdraw,
}

with dormancy

test "a restored schedule goes on where it left off" {
  sold_at = moment("2027-01-15T09:30:00.123456Z")
  Fees.issue("ann", standard, sold_at)
  Ledger.balances["ann"] = 25.00
  run_months("2028-02", "2028-03")
  Fees.report("ann", :purchase, moment("2028-02-20"))
  Ledger.fail_next(:refused)
  expect run_due().size == 1

  saved = Fees.save()
  with Fees = Schedule.restore(saved) {
    expect Fees.save() == saved and Fees.issue("ann", standard, sold_at) succeeds
    run_months("2028-04", "2029-03")
  }

  expect movements() == ["2028-02 -2.50", "2028-03 -2.50", "2028-03 2.50", "2029-03 -2.50"]
}

test "a restored card keeps its own fee and period" {
  sell("ann", 25.00, Terms { monthly_fee: 4.05, dormant_months: 24 })
  with Fees = Schedule.restore(Fees.save()) { run_months("2027-02", "2029-02") }
  expect movements() == ["2029-02 -4.05"]
}

test "any schedule is restored as it was saved" (cards: Map<Text, Terms>, at: Moment) {
  var schedule = Schedule.new()
  for card_id, printed in cards {
    schedule.issue(card_id, printed, Clock.now())
    schedule.report(card_id, :reload, at) catch :time_out_of_range {}
  }

  expect Schedule.restore(schedule.save()) == schedule
}

test "a schedule from an old copy learns of later fees, and repeats or refunds none" {
  sell()
  saved = Fees.save()
  run_months("2028-02", "2028-04")

  with Fees = Schedule.restore(saved) {
    expect run_due().is_empty()
    expect Fees.explain("ann", month("2028-03"), Clock.now()).status == :settled(:charged(2.50))
  }

  expect movements() == ["2028-02 -2.50", "2028-03 -2.50", "2028-04 -2.50"]
}

test "a copy that's cut off or contradicts itself is refused" {
  sell()
  run_months("2028-02", "2028-02")
  saved = Fees.save()
  damaged: Text = each(
    saved[..saved.size - 1],
    "\{}",
    saved.replace(`"monthly_fee":2.50`, `"monthly_fee":4.00`),
    saved.replace(`"id":"ann"`, `"id":"bo"`),
    saved.replace(`"activities":[],`, ""),
    saved.replace(`"outcomes":`, `"other":`),
  )
  expect Schedule.restore(damaged) fails json.Error { .. }
}

test "a copy that has lost a card's period is refused" {
  sell("ann", 25.00, Terms { monthly_fee: 2.50, dormant_months: 24 })
  saved = Fees.save()
  damaged: Text = each(
    saved.replace(`,"dormant_months":24`, ""),
    saved.replace("dormant_months", "dormant_monthr"),
  )
  expect Schedule.restore(damaged) fails json.Error { .. }
}

test "a copy that has been reformatted is restored" {
  sell("ann", 25.00, Terms { monthly_fee: 2.50, dormant_months: each(12, 24) })
  run_months("2029-02", "2029-02")
  saved = Fees.save()
  reformatted: Text = each("{saved}\n", json.pretty(saved), reordered(saved))
  expect reformatted != saved and Schedule.restore(reformatted).save() == saved
}

test "a reordered copy keeps each card's period, and is refused without one" {
  sell()
  sell("bo", 25.00, Terms { monthly_fee: 2.50, dormant_months: 36 })
  stored = reordered(Fees.save())

  restored = Schedule.restore(stored)
  expect restored.next_charge("ann", Clock.now()) == month("2028-02")
  expect restored.next_charge("bo", Clock.now()) == month("2030-02")
  expect Schedule.restore(stored.replace(`"dormant_months":36,`, "")) fails json.Error { .. }
}

type Period = Int where 1 <= it <= 48
type Progress = unsent | in_flight | failed | charged

data DrawnCard {
  fee: Fee,
  period: Period,
  used: ActivityKind?,
  progress: Progress,
  withdrawn: ActivityKind?,
  is_replaced: Bool,
  is_closed: Bool,
}

fn schedule_of(cards: Map<Text, DrawnCard>) -> Schedule {
  var schedule = Schedule.new()
  for card_id, drawn in cards {
    printed = Terms { monthly_fee: drawn.fee, dormant_months: drawn.period }
    schedule.issue(card_id, printed, Clock.now())
    if drawn.progress is not :unsent {
      at = moment("2032-01-01")
      request = schedule.next_request(card_id, at) else panic("every period has passed")
      if drawn.progress is :charged { expect schedule.settle(request, :charged(drawn.fee)) }
      if drawn.progress is :failed {
        failure = FailedTry { card_id, month: request.month, at, problem: :timed_out }
        schedule.note_failure(failure)
        for _ in 0..2 { schedule.end_turn(failure, may_be_first: true) }
      }
    }

    if drawn.used is some(kind) { schedule.report(card_id, kind, Clock.now()) }
    if drawn.withdrawn is some(kind) {
      schedule.report(card_id, kind, Clock.now())
      schedule.withdraw(card_id, kind, Clock.now(), Clock.now())
    }

    if drawn.is_replaced and not cards.has("{card_id} 2") {
      schedule.replace(card_id, "{card_id} 2")
    }

    if drawn.is_closed { schedule.close(card_id, Clock.now()) }
  }

  schedule
}

test "any schedule is restored from a reformatted copy, unless that lacks a period" (
  cards: Map<Text, DrawnCard>,
) {
  schedule = schedule_of(cards)
  saved = schedule.save()
  for stored in [reordered(saved), json.pretty(saved), json.pretty(reordered(saved)), " {saved}"] {
    expect Schedule.restore(stored) == schedule
  }

  for card_id, _ in cards {
    var tree = json.decode<json.Tree>(saved)
    expect tree.remove_at(["cards", card_id, "terms", "dormant_months"]) is not none
    expect Schedule.restore(tree.json()) fails json.Error { .. }
  }
}

// Each way to leave out or misspell one member, at any depth.
fn damaged_copies(tree: json.Tree) -> List<json.Tree> {
  var copies = List<json.Tree>()
  match tree {
    :list(items) => for index, item in items {
      for damaged in damaged_copies(item) {
        var changed = copy items
        changed[index] = damaged
        copies.push(:list(changed))
      }
    }
    :object(members) => for index, name in members.names {
      var without = copy tree
      _ = without.remove(name)
      copies.push(without)
      copies.push(with_member(without, "{name}x", members.values[index]))
      for damaged in damaged_copies(members.values[index]) {
        copies.push(with_member(tree, name, damaged))
      }
    }
    else => {}
  }

  copies
}

fn with_member(take tree: json.Tree, name: Str, value: json.Tree) -> json.Tree {
  _ = tree.put(name, value)
  tree
}

test "a restore makes up nothing that its copy lacks, and drops nothing that it has" {
  sell("ann", 25.00, Terms { monthly_fee: 2.50, dormant_months: 24 })
  run_months("2029-02", "2029-03")
  Fees.report("ann", :purchase, moment("2029-02-20"))
  run_months("2029-04", "2029-04")
  Ledger.fail_next(:refused)
  expect run_on("2029-05-01").size == 1
  if each(false, true) {
    Fees.report("ann", :reload, moment("2029-02-21"))
    Fees.withdraw("ann", :reload, moment("2029-02-21"), Clock.now())
    Fees.replace("ann", "ann 2")
    Fees.close("ann", Clock.now())
  }

  var refused = 0
  for damaged in damaged_copies(json.decode<json.Tree>(Fees.save())) {
    restored = Schedule.restore(damaged.json()) catch _ {
      refused += 1
      continue
    }

    expect restored.save() == damaged.json()
  }

  expect refused > 0
}

test "a copy whose numbers or closing don't match its cards is refused" {
  sell()
  sell("bo")
  Fees.replace("ann", "cy")
  Fees.close("bo", Clock.now())
  Ledger.replace("ann", "cy")
  run_months("2028-02", "2028-02")
  saved = Fees.save()
  damaged: Text = each(
    saved.replace(`"cy"`, `"bo"`),
    saved.replace(`["cy"]`, `[]`),
    saved.replace(`["cy"]`, `["cy","cy"]`),
    saved.replace(`"first":"ann"`, `"first":"bo"`),
    saved.replace(`"first":"ann"`, `"first":"di"`).replace(`"ann":["cy"]`, `"di":["cy"]`),
    saved.replace(`["closed"]`, `["closed","expired"]`),
    saved.replace(`,"closed_at":"2027-01-15T00:00:00.000Z"`, ""),
  )
  expect Schedule.restore(damaged) fails json.Error { .. }
}

test "a copy whose reports and withdrawals contradict each other is refused" {
  sell()
  for at in ["2027-06-05", "2027-06-20", "2072-06-10"] { Fees.report("ann", :reload, moment(at)) }
  run_months("2028-02", "2028-02")
  Fees.withdraw("ann", :reload, moment("2072-06-10"), Clock.now())
  saved = Fees.save()
  damaged: Text = each(
    saved.replace("2027-06-05", "2027-07-05"),
    saved.replace("2027-06-05", "2027-06-25"),
    saved.replace("2072-06-10", each("2027-06-05", "2027-06-20")),
    saved.replace(`"last_sent":"2028-02","made_at"`, `"last_sent":"2028-03","made_at"`),
  )
  expect Schedule.restore(damaged) fails json.Error { .. }
}

test "a copy that contradicts itself is refused by the names that it was saved with" {
  sell()
  run_months("2028-02", "2028-02")
  for at in ["2028-06-05", "2028-06-20", "2072-06-10"] { report(at) }
  withdraw("2072-06-10")
  Clock.set("2028-03-01")
  fail_card("ann")

  (right, wrong, names): (Str, Str, Str) = each(
    (`"charged":2.50`, `"charged":4.00`, `"terms" and "outcomes"`),
    ("2027-01-15", "9999-01-15", `"terms", "sold_at" and "outcomes"`),
    (`"outcomes":[`, `"outcomes":["closed",`, `"outcomes"`),
    (`{"charged":2.50}`, `"closed"`, `"outcomes" and "closed_at"`),
    ("2028-06-05", "2028-07-05", `"activities" and "crowded"`),
    ("2072-06-10", "2028-06-05", `"activities", "crowded", "withdrawn" and "last_sent"`),
    (`"last_turn":1`, `"last_turn":0`, `"turns" and "last_turn"`),
  )
  expect Schedule.restore(Fees.save().replace(right, wrong)) fails e
    and "{e}".cut_text(": ").1 == "breaks a rule on {names}"
}

test "a ledger can store an outcome as JSON" (outcome: Outcome) {
  expect json.decode<Outcome>(json.encode(outcome)) == outcome
}
