// Every card and its next fee. No method waits, so activity can be reported while a fee is on its
// way to the ledger.

part of dormancy

pub port type Schedule { cards: Map<Text, Card> }
  claim every id, card in @cards { card.id == id }

  // A card is never dropped, its sale and terms never change, and its activity isn't forgotten.
  claim every method {
    every id, card in old @cards {
      @cards.get(id) is some(later) and later.terms == card.terms and later.sold_at == card.sold_at
    }
  }
  claim every method {
    every id, card in old @cards {
      every month: Int {
        if card.was_used_in(month) { @cards[id].was_used_in(month) }
      }
    }
  }

Schedule is Json { is_saved = true }

pub type Refusal = unknown_card | already_issued | time_out_of_range

Refusal is Shown {
  fn text(self) -> Text {
    match self {
      :unknown_card => "no card has been issued with that id"
      :already_issued => "that card was issued with other terms, or at another time"
      :time_out_of_range => "the time is outside the years 0 to 9999"
    }
  }
}

pub fn Schedule.new() -> Schedule { Schedule { cards: Map() } }

// Reads what `save` wrote. Repeat any sales and reports since then before the next run, which finds
// out from the ledger about the fees since then.
pub fn Schedule.restore(saved: Str) -> Schedule fails json.Error { json.decode<Schedule>(saved) }

// The whole schedule, as JSON.
pub fn Schedule.save(self) -> Text { json.encode(self) }

// Adds a card with the terms that were printed on it. Repeating the same call changes nothing.
pub fn Schedule.issue(edit self, card_id: Str, terms: Terms, sold_at: Moment) fails Refusal {
  claim if succeeds {
    @cards.get(card_id) is some(card) and card.terms == terms and card.sold_at == sold_at
  }

  claim if is_on_calendar(sold_at) and not (old @cards).has(card_id) { succeeds }
  claim every id, card in old @cards { identical(@cards[id], card) }

  if not is_on_calendar(sold_at) { fail :time_out_of_range }
  if @cards.get(card_id) is some(card) {
    if card.terms != terms or card.sold_at != sold_at { fail :already_issued }
    return
  }

  @cards[card_id] = Card.new(card_id, terms, sold_at)
}

// Records a purchase, a reload or a balance check, with the time at which it happened. Reports may
// come late, out of order or more than once.
pub fn Schedule.report(edit self, card_id: Str, kind: ActivityKind, at: Moment) fails Refusal {
  claim succeeds == (is_on_calendar(at) and (old @cards).has(card_id))
  claim if succeeds { @cards[card_id].was_used_in(month_of(at)) }

  if not is_on_calendar(at) { fail :time_out_of_range }
  edit card = @cards.get(card_id) else fail :unknown_card
  card.report(Activity { kind, at })
}

// Says why a card's fee for a month was or wasn't charged. Asking doesn't count as activity.
pub fn Schedule.explain(self, card_id: Str, month: YearMonth, now: Moment) -> Explanation
    fails Refusal {
  card = @cards.get(card_id) else fail :unknown_card
  explanation.explain(card, month, now)
}

// The month of the card's next charge, if it stays unused and its balance covers the fee. Returns
// none if that would be after the year 9999.
pub fn Schedule.next_charge(self, card_id: Str, now: Moment) -> YearMonth? fails Refusal {
  card = @cards.get(card_id) else fail :unknown_card
  year_month(try MonthNumber.of(card.next_chargeable_month(now)))
}

// The ids of the cards that have a fee or a refund to settle. This looks at every card.
pub fn Schedule.due_cards(self, now: Moment) -> List<Text> {
  claim every id, card in @cards { result.has(id) == (card.next_request(now) is not none) }

  var due = List<Text>()
  for id, card in @cards {
    if card.next_request(now) is not none { due.push(id) }
  }

  due
}

internal fn Schedule.next_request(self, card_id: Str, now: Moment) -> Request? fails Refusal {
  claim succeeds == @cards.has(card_id)
  claim if succeeds { result == @cards[card_id].next_request(now) }

  card = @cards.get(card_id) else fail :unknown_card
  card.next_request(now)
}

// Records the ledger's answer to a request from `next_request`. Returns false, and changes nothing,
// if a ledger that follows `Request.apply` couldn't have given it.
internal fn Schedule.settle(edit self, request: Request, answer: Outcome) -> Bool {
  edit card = @cards.get(request.card_id) else panic("a card is never dropped")
  month = month_number(request.month)
  if not request.allows(answer) or not card.agrees_with(month, answer) { return false }
  card.settle(month, answer)
  true
}

internal fn Schedule.note_failure(edit self, failure: FailedTry) {
  edit card = @cards.get(failure.card_id) else panic("a card is never dropped")
  card.note_failure(failure)
}
