// Every card and its next fee, and the calls that tell it about cards or ask about them.
//
// No method of a Schedule waits, here or in another part, so activity can be reported while a fee
// is on its way to the ledger. A panic in a method that edits it would end the issuer's whole
// process, so each of those claims to have none.

part of dormancy

pub port type Schedule {
  cards: Map<Text, Card>,  // Each is kept under its first number, as it is in the queue.

  // The time that the issuer last confirmed, or the latest at which a run has gone ahead since.
  last_run: Moment?,

  queue: Queue?,      // There is none until a try has failed.
  numbers: Numbers?,  // There is none until a card has been replaced.
}
  claim every id, card in @cards { card.id == id }

  // A number stands for one card, and only a replacement adds one to a card.
  claim if @numbers is some(numbers) {
    every number, place in numbers.places { @cards.has(place.first) and not @cards.has(number) }
  }
  claim every method except [replace] { identical(@numbers, old @numbers) }

  // A card is never dropped, and its sale and terms never change.
  claim every method {
    every id, card in old @cards {
      @cards.get(id) is some(later) and later.terms == card.terms and later.sold_at == card.sold_at
    }
  }

  // Nothing but a withdrawal takes back a report, and nothing undoes a withdrawal.
  claim every method except [withdraw] {
    every id, card in old @cards {
      @cards[id].withdrawals() == card.withdrawals() and every activity: Activity {
        if card.has_report(activity) { @cards[id].has_report(activity) }
      }
    }
  }
  claim every method {
    every id, card in old @cards {
      every activity: Activity {
        if card.has_withdrawn(activity) {
          @cards[id].has_withdrawn(activity) and not @cards[id].has_report(activity)
        }
      }
    }
  }

  // Only the issuer closes a card. It's never reopened, and its closing never gets later.
  claim every method except [close] {
    every id, card in old @cards { @cards[id].closed_at == card.closed_at }
  }
  claim every method {
    every id, card in old @cards {
      if card.closed_at is some(earlier) {
        @cards[id].closed_at is some(later) and later <= earlier
      }
    }
  }

  // A request that has been sent isn't forgotten, and only the issuer sets the last run's time
  // back.
  claim every method {
    every id, card in old @cards {
      if card.last_sent is some(earlier) {
        @cards[id].last_sent is some(later) and month_number(later) >= month_number(earlier)
      }
    }
  }
  claim every method except [confirm_time] {
    if old @last_run is some(earlier) { @last_run is some(later) and later >= earlier }
  }
  claim every method except [confirm_time, admit_run, count_run, next_request] {
    @last_run == old @last_run
  }

Schedule is Json { is_saved = true }

pub fn Schedule.new() -> Schedule {
  Schedule { cards: Map(), last_run: none, queue: none, numbers: none }
}

// Whether any card has, or once had, this number.
fn Schedule.knows(self, number: Str) -> Bool { @cards.has(first_number(@numbers, number)) }

// Adds a card with the terms that were printed on it. Repeating the same call changes nothing.
pub fn Schedule.issue(edit self, card_id: Str, terms: Terms, sold_at: Moment) fails Refusal {
  claim never panics
  claim if succeeds {
    @cards.get(card_id) is some(card) and card.terms == terms and card.sold_at == sold_at
  }

  claim if succeeds { is_in_range(sold_at) }
  claim if is_in_range(sold_at) and not (old self).knows(card_id) { succeeds }
  claim every id, card in old @cards { identical(@cards[id], card) }
  claim if succeeds and not (old @cards).has(card_id) {
    @cards[card_id].latest_per_month.is_empty()
      and @cards[card_id].outcomes.is_empty()
      and @cards[card_id].closed_at is none
  }

  claim if fails { identical(self, old self) }

  if not is_believable(sold_at) { fail :time_out_of_range }
  if first_number(@numbers, card_id) != card_id { fail :number_in_use }
  if @cards.get(card_id) is some(card) {
    if card.terms != terms or card.sold_at != sold_at { fail :already_issued }
    return
  }

  @cards[card_id] = Card.new(card_id, terms, sold_at)
}

// Records a purchase, a reload or a balance check, with the time at which it happened. Reports may
// come late, out of order or more than once. One that has been withdrawn changes nothing.
pub fn Schedule.report(edit self, card_id: Str, kind: ActivityKind, at: Moment) fails Refusal {
  spec id = first_number(old @numbers, card_id)
  spec is_withdrawn =
    (old @cards).get(id) is some(card) and card.has_withdrawn(Activity { kind, at })

  claim never panics
  claim succeeds == (is_in_range(at) and (old @cards).has(id))

  // Just that activity is recorded, and on that card alone.
  claim if succeeds and not is_withdrawn {
    @cards[id].has_report(Activity { kind, at }) and every kept in @cards[id].latest_per_month {
      kept == Activity { kind, at } or (old @cards)[id].latest_per_month.has(kept)
    }
  }

  claim if succeeds { @cards[id].outcomes == (old @cards)[id].outcomes }
  claim if fails or is_withdrawn { identical(self, old self) }
  claim every other: Text {
    other == id or identical(@cards.get(other), (old @cards).get(other))
  }

  if not is_believable(at) { fail :time_out_of_range }
  edit card = @cards.get(first_number(@numbers, card_id)) else fail :unknown_card
  card.report(Activity { kind, at })
}

// Takes back a report that was made by mistake, for good. `made_at` is when that was done, and not
// when the call is repeated. The months that had begun by then, or have been sent to the ledger,
// end as they would have, and the rest are decided without it. A repeat changes nothing, even with
// another time.
pub fn Schedule.withdraw(edit self, card_id: Str, kind: ActivityKind, at: Moment, made_at: Moment)
    fails Refusal {
  spec id = first_number(old @numbers, card_id)
  spec report = Activity { kind, at }
  spec is_repeat = (old @cards).get(id) is some(card) and card.has_withdrawn(report)

  claim never panics
  claim succeeds
    == (is_in_range(made_at)
      and (is_repeat or ((old @cards).get(id) is some(card) and card.has_report(report))))
  claim if fails or is_repeat { identical(self, old self) }

  // Just that report is withdrawn, and from that card alone.
  claim if succeeds {
    @cards[id].has_withdrawn(report) and every other: Activity {
      @cards[id].has_report(other) == (other != report and (old @cards)[id].has_report(other))
    }
  }

  claim every other: Text {
    other == id or identical(@cards.get(other), (old @cards).get(other))
  }

  claim if succeeds and not is_repeat {
    @cards[id].withdrawals()
      == (old @cards)[id].withdrawals()
        + [Withdrawal { activity: report, last_sent: @cards[id].last_sent, made_at }]
  }

  // The fees that had come due, or have been sent or settled, end as they would have, and no other
  // is called sent.
  claim if succeeds {
    @cards[id].outcomes == (old @cards)[id].outcomes
      and @cards[id].owes_refund() == (old @cards)[id].owes_refund()
  }

  claim if succeeds {
    every month: MonthNumber {
      if month <= month_of(made_at)
          or (old @cards)[id].was_sent(month)
          or (old @cards)[id].outcome(month) is not none {
        @cards[id].must_be_free(month) == (old @cards)[id].must_be_free(month)
          and @cards[id].is_dormant(month) == (old @cards)[id].is_dormant(month)
      }
    }
  }

  claim if succeeds {
    every month: MonthNumber {
      if not (old @cards)[id].was_sent(month) and (old @cards)[id].outcome(month) is none {
        month < @cards[id].first_fee_month() or not @cards[id].was_sent(month)
      }
    }
  }

  if not is_believable(made_at) { fail :time_out_of_range }
  activity = Activity { kind, at }
  edit card = @cards.get(first_number(@numbers, card_id)) else fail :unknown_card
  if card.has_withdrawn(activity) { return }
  if not card.has_report(activity) { fail :unknown_report }
  card.withdraw(activity, made_at)
}

// Closes a card for good. No new charge is sent from now on, and a fee that comes due at or after
// this time is refunded if it was taken. A closing may come late or more than once, and the
// earliest time stands.
pub fn Schedule.close(edit self, card_id: Str, at: Moment) fails Refusal {
  spec id = first_number(old @numbers, card_id)

  claim never panics
  claim succeeds == (is_in_range(at) and (old @cards).get(id) is some(card) and card.sold_at <= at)
  claim if succeeds {
    @cards[id].closed_at == min((old @cards)[id].closed_at else at, at)
  }

  // Nothing else changes.
  claim if succeeds {
    @cards[id].latest_per_month == (old @cards)[id].latest_per_month
      and @cards[id].outcomes == (old @cards)[id].outcomes
  }

  claim if fails { identical(self, old self) }
  claim every other: Text {
    other == id or identical(@cards.get(other), (old @cards).get(other))
  }

  if not is_believable(at) { fail :time_out_of_range }
  edit card = @cards.get(first_number(@numbers, card_id)) else fail :unknown_card
  if at < card.sold_at { fail :before_sale }
  card.close(at)
}

// Gives a card a new number. It's still the same card, and its earlier numbers go on working here.
// The ledger has to move the balance. Repeating the same call changes nothing.
pub fn Schedule.replace(edit self, old_id: Str, new_id: Str) fails Refusal {
  spec id = first_number(old @numbers, old_id)
  spec is_repeat = number_after(old @numbers, old_id) == new_id

  claim never panics
  claim succeeds
    == (is_repeat
      or ((old @cards).get(id) is some(card)
        and card.closed_at is none
        and newest_number(old @numbers, id) == old_id
        and not (old self).knows(new_id)))
  claim if fails or is_repeat { identical(self, old self) }

  // The new number stands for the same card, and no card's terms, activity or fees change.
  claim if succeeds {
    first_number(@numbers, new_id) == id and number_after(@numbers, old_id) == new_id
  }

  claim if succeeds and not is_repeat { newest_number(@numbers, id) == new_id }
  claim identical(self, Schedule { ..old self, numbers: @numbers })

  // No other number changes its card, no replacement is forgotten, and other cards keep theirs.
  claim every other: Text {
    other == new_id or first_number(@numbers, other) == first_number(old @numbers, other)
  }

  claim every other: Text {
    other == old_id or number_after(@numbers, other) == number_after(old @numbers, other)
  }

  claim every other: Text {
    other == id or later_numbers(@numbers, other) == later_numbers(old @numbers, other)
  }

  if number_after(@numbers, old_id) == new_id { return }
  first: Text = first_number(@numbers, old_id)
  card = @cards.get(first) else fail :unknown_card
  if card.closed_at is not none { fail :card_closed }
  if newest_number(@numbers, first) != old_id { fail :already_replaced }
  if @knows(new_id) { fail :number_in_use }

  if @numbers is none { @numbers = Numbers.new() }
  if edit @numbers is some(numbers) { numbers.add(first, new_id) }
}

// Says why a card's fee for a month was or wasn't charged. Asking doesn't count as activity.
pub fn Schedule.explain(self, card_id: Str, month: YearMonth, now: Moment) -> Explanation
    fails Refusal {
  spec id = first_number(@numbers, card_id)

  claim succeeds == @cards.has(id)
  claim if succeeds { result == explanation.explain(@cards[id], month, now) }

  card = @cards.get(first_number(@numbers, card_id)) else fail :unknown_card
  explanation.explain(card, month, now)
}

// The month of the card's next charge, if it stays unused and its balance covers the fee. Returns
// none if the card is closed, or if that would be after the year 9999.
pub fn Schedule.next_charge(self, card_id: Str, now: Moment) -> YearMonth? fails Refusal {
  spec id = first_number(@numbers, card_id)

  claim succeeds == @cards.has(id)
  claim if succeeds {
    match result {
      some(next) =>
        @cards[id].closed_at is none and month_number(next) == @cards[id].next_chargeable_month(now)
      none =>
        @cards[id].closed_at is not none or @cards[id].next_chargeable_month(now) >= month_count
    }
  }

  card = @cards.get(first_number(@numbers, card_id)) else fail :unknown_card
  if card.closed_at is not none { return none }
  year_month(try MonthNumber.of(card.next_chargeable_month(now)))
}
