// The schedule's side of a run: which cards are due, what to send for each, and what came of it.
// `run_due` and `run_card` make these calls. An issuer can only call `due_cards`.

part of dormancy

// The newest numbers of the cards that have a fee or a refund to settle, in the order to take them.
// Cards that keep failing go after the others, except that one card at a time may hold first place,
// even if it's failing, so that it gets a whole run. This looks at every card.
pub fn Schedule.due_cards(self, now: Moment) -> List<Text> {
  claim every id, card in @cards {
    result.has(newest_number(@numbers, id)) == (card.next_request(now) is not none)
  }

  // Each card is listed once at most, and by no other number.
  claim every number in result {
    @knows(number)
      and number == newest_number(@numbers, first_number(@numbers, number))
      and result.count(other => other == number) == 1
  }

  var due = List<Text>()
  for id, card in @cards {
    if card.next_request(now) is not none { due.push(newest_number(@numbers, id)) }
  }

  if @queue is some(queue) {
    due.sort_by_int(id => queue.rank(first_number(@numbers, id)))
  }

  due
}

// Returns the card's next request, which counts as sent from then on. Each one has its own reading
// of the clock, so a jump in the middle of a run is refused too.
internal fn Schedule.next_request(edit self, card_id: Str, now: Moment) -> Request?
    fails Refusal | ClockJump {
  spec id = first_number(old @numbers, card_id)

  claim never panics
  claim succeeds == ((old @cards).has(id) and not (old self).has_jumped(now))
  claim if succeeds {
    match (old @cards)[id].next_request(now) {
      some(request) => result == Request { ..request, card_id: newest_number(@numbers, id) }
      none => result is none
    }
  }

  claim if fails {
    identical(self, old self)
  } else {
    @last_run == max(old @last_run else now, now)
  }

  claim if succeeds and result is some(request) { @cards[id].was_sent(month_number(request.month)) }

  claim if succeeds {
    @cards[id].latest_per_month == (old @cards)[id].latest_per_month
      and @cards[id].outcomes == (old @cards)[id].outcomes
  }

  claim every other: Text {
    other == id or identical(@cards.get(other), (old @cards).get(other))
  }

  if not @knows(card_id) { fail Refusal.unknown_card }
  @count_run(now)
  first = first_number(@numbers, card_id)
  var request = try @cards[first].start_request(now)
  newest = newest_number(@numbers, first)
  if newest != first { request.card_id = newest }  // The card only knows its first number.
  request
}

// Records the ledger's answer to a request from `next_request`. Returns false, and changes nothing,
// if a ledger that follows `Request.apply` couldn't have given it.
internal fn Schedule.settle(edit self, request: Request, answer: Outcome) -> Bool fails Refusal {
  spec id = first_number(old @numbers, request.card_id)
  spec number = month_number(request.month)

  claim never panics
  claim succeeds == (old @cards).has(id)
  claim if succeeds { result == (old @cards)[id].accepts(request, answer) }

  // The month then holds the answer, or the refund that has overtaken it.
  claim if succeeds and result {
    @cards[id].outcome(number) is some(recorded)
      and answer.can_become(recorded)
      and (recorded == answer or recorded == (old @cards)[id].outcome(number))
  }

  // Nothing else changes, but for the card's failed try and its place.
  claim if fails or not result { identical(self, old self) }
  claim every other: Text {
    other == id or identical(@cards.get(other), (old @cards).get(other))
  }

  claim if succeeds {
    @cards[id].latest_per_month == (old @cards)[id].latest_per_month
  }

  claim if succeeds {
    every other: MonthNumber {
      other == number or @cards[id].outcome(other) == (old @cards)[id].outcome(other)
    }
  }

  edit card = @cards.get(first_number(@numbers, request.card_id)) else fail :unknown_card
  if not card.accepts(request, answer) { return false }
  card.settle(month_number(request.month), answer)
  if edit @queue is some(queue) { queue.forget(card.id) }
  true
}

internal fn Schedule.note_failure(edit self, failure: FailedTry) fails Refusal {
  claim never panics
  claim succeeds == (old self).knows(failure.card_id)
  claim every id, card in old @cards {
    @cards[id].latest_per_month == card.latest_per_month and @cards[id].outcomes == card.outcomes
  }

  edit card = @cards.get(first_number(@numbers, failure.card_id)) else fail :unknown_card
  card.note_failure(failure)
}

// Lets the other due cards go ahead of one whose try has failed.
internal fn Schedule.end_turn(edit self, failure: FailedTry, may_be_first: Bool) {
  claim never panics
  claim identical(self, Schedule { ..old self, queue: @queue })

  var queue = @queue.take() else Queue.new()
  queue.note_failure(
    first_number(@numbers, failure.card_id),
    was_canceled: failure.problem is :canceled,
    may_be_first: may_be_first,
    is_due: id => @cards.get(id)?.next_request(failure.at) is not none,
    list_due: () => @cards.filter_map((_, card) => card.next_request(failure.at)?.card_id),
  )
  @queue = queue
}
