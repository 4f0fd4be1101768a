// Every card and its next fee. No method waits, so activity can be reported while a fee is on its
// way to the ledger. A panic in a method that edits it would end the issuer's whole process, so
// each of those claims to have none.

part of dormancy

pub port type Schedule {
  cards: Map<Text, Card>,  // Each is kept under its first number, as it is in the queue.

  // The time that the issuer last confirmed, or the latest at which a run has gone ahead since.
  last_run: Moment?,

  queue: Queue?,      // There is none until a try has failed.
  numbers: Numbers?,  // There is none until a card has been replaced.
}
  claim every id, card in @cards { card.id == id }

  // A number stands for one card, and only a replacement adds one to a card.
  claim if @numbers is some(numbers) {
    every number, place in numbers.places { @cards.has(place.first) and not @cards.has(number) }
  }
  claim every method except [replace] { identical(@numbers, old @numbers) }

  // A card is never dropped, and its sale and terms never change.
  claim every method {
    every id, card in old @cards {
      @cards.get(id) is some(later) and later.terms == card.terms and later.sold_at == card.sold_at
    }
  }

  // Nothing but a withdrawal takes back a report, and nothing undoes a withdrawal.
  claim every method except [withdraw] {
    every id, card in old @cards {
      @cards[id].withdrawals() == card.withdrawals() and every activity: Activity {
        if card.has_report(activity) { @cards[id].has_report(activity) }
      }
    }
  }
  claim every method {
    every id, card in old @cards {
      every activity: Activity {
        if card.has_withdrawn(activity) {
          @cards[id].has_withdrawn(activity) and not @cards[id].has_report(activity)
        }
      }
    }
  }

  // Only the issuer closes a card. It's never reopened, and its closing never gets later.
  claim every method except [close] {
    every id, card in old @cards { @cards[id].closed_at == card.closed_at }
  }
  claim every method {
    every id, card in old @cards {
      if card.closed_at is some(earlier) {
        @cards[id].closed_at is some(later) and later <= earlier
      }
    }
  }

  // A request that has been sent isn't forgotten, and only the issuer sets the last run's time
  // back.
  claim every method {
    every id, card in old @cards {
      if card.last_sent is some(earlier) {
        @cards[id].last_sent is some(later) and month_number(later) >= month_number(earlier)
      }
    }
  }
  claim every method except [confirm_time] {
    if old @last_run is some(earlier) { @last_run is some(later) and later >= earlier }
  }
  claim every method except [confirm_time, admit_run, count_run, next_request] {
    @last_run == old @last_run
  }

Schedule is Json { is_saved = true }

pub type Refusal =
  | unknown_card
  | already_issued
  | time_out_of_range
  | before_sale
  | card_closed
  | already_replaced
  | number_in_use
  | unknown_report

Refusal is Shown {
  fn text(self) -> Text {
    match self {
      :unknown_card => "no card has been issued with that id"
      :already_issued => "that card was issued with other terms, or at another time"
      :time_out_of_range => "the time is outside the years 2000 to 9999"
      :before_sale => "the time is before the card's sale"
      :card_closed => "that card has been closed"
      :already_replaced => "that number has already been replaced by another"
      :number_in_use => "a card has, or once had, that number"
      :unknown_report => "that card has no report of that kind at exactly that time"
    }
  }
}

const longest_gap = 35 * 24h

// Why a run was refused. Either the clock is wrong, or there was an outage, which the issuer can
// vouch for with `confirm_time`.
pub data ClockJump { last_run: Moment, now: Moment }

ClockJump is Shown {
  fn text(self) -> Text {
    "the clock says {@now}, which is more than 35 days past the last run at {@last_run}"
  }
}

pub fn Schedule.new() -> Schedule {
  Schedule { cards: Map(), last_run: none, queue: none, numbers: none }
}

// The number that a card was sold under, given any that it has had. Any other stands for itself.
fn Schedule.first_number(self, number: Str) -> Str {
  if @numbers is some(numbers) and numbers.places.get(number) is some(place) {
    place.first
  } else {
    number
  }
}

// The numbers that a card has been given since its sale, in turn.
fn Schedule.later_numbers(self, first: Str) -> [Text] {
  if @numbers is some(numbers) and numbers.later.get(first) is some(later) { later } else { [] }
}

fn Schedule.newest_number(self, first: Str) -> Str {
  claim if @cards.has(first) { @first_number(result) == first }

  @later_numbers(first).last() else first
}

fn Schedule.number_after(self, number: Str) -> Str? { @numbers?.after(number) }

// Whether any card has, or once had, this number.
fn Schedule.knows(self, number: Str) -> Bool { @cards.has(@first_number(number)) }

// Reads what `save` wrote. Repeat any sales, reports, withdrawals, closings and replacements since
// then, in order, before the next run, which finds out from the ledger about the fees since then.
pub fn Schedule.restore(saved: Str) -> Schedule fails json.Error {
  // However a schedule is spelled, it's restored exactly, unless the copy lacks a period.
  claim every schedule: Schedule {
    if json.spells(saved, schedule) and (saved == schedule.save() or has_every_period(saved)) {
      succeeds
    }
  }

  claim every schedule: Schedule {
    if json.spells(saved, schedule) and succeeds { identical(result, schedule) }
  }

  claim if succeeds { saved == result.save() or has_every_period(saved) }

  restored = json.decode_saved<Schedule>(saved)
  prove every schedule: Schedule {
    if json.is_copy(restored, schedule) { identical(restored, schedule) }
  } by {
    a_copy_is_identical(restored, schedule)
  }

  // A missing period has just been read as the usual one. A copy that isn't what `save` would write
  // may only have been reformatted, so it's refused if it lacks one.
  if restored.save() != saved { _ = json.decode<SavedPeriods>(saved) }
  restored
}

proof fn a_copy_is_identical(got: Schedule, saved: Schedule) {
  claim if json.is_copy(got, saved) { identical(got, saved) }

  maps_go_by_entries()
  if json.is_copy(got, saved) {
    spec ours = got.cards.entry_list()
    spec theirs = saved.cards.entry_list()
    prove ours.size == theirs.size
    prove every i in 0..ours.size { identical(ours[i], theirs[i]) } by {
      a_card_is_identical(ours[i].value, theirs[i].value)
    }

    prove identical(ours, theirs)
    prove identical(got.cards, saved.cards)
    prove identical(got.queue, saved.queue)
    prove identical(got.numbers, saved.numbers)
  }
}

proof fn a_card_is_identical(got: Card, saved: Card) {
  claim if json.is_copy(got, saved) { identical(got, saved) }

  maps_go_by_entries()
}

spec fn has_every_period(saved: Str) -> Bool {
  any periods: SavedPeriods { json.means(json.unmarked(saved), periods) }
}

// The part of a saved schedule that has a default in Terms, but that a copy mustn't leave out.
data SavedPeriods is Json { cards: Map<Text, SavedCard> }
data SavedCard { terms: SavedTerms }
data SavedTerms { dormant_months: DormantMonths }

// The whole schedule, as JSON.
pub fn Schedule.save(self) -> Text {
  claim json.spells(result, self)

  json.encode(self)
}

// Systems send 1970-01-01 or 0001-01-01 for a missing date, which would make a new card dormant.
const earliest_date = time.Date { year: 2000, month: 1, day: 1 }

fn is_believable(at: Moment) -> Bool { at >= earliest_date.start_of_day() and is_on_calendar(at) }

spec fn is_in_range(at: Moment) -> Bool { is_on_calendar(at) and time.date(at).year >= 2000 }

// Adds a card with the terms that were printed on it. Repeating the same call changes nothing.
pub fn Schedule.issue(edit self, card_id: Str, terms: Terms, sold_at: Moment) fails Refusal {
  claim never panics
  claim if succeeds {
    @cards.get(card_id) is some(card) and card.terms == terms and card.sold_at == sold_at
  }

  claim if succeeds { is_in_range(sold_at) }
  claim if is_in_range(sold_at) and not (old self).knows(card_id) { succeeds }
  claim every id, card in old @cards { identical(@cards[id], card) }
  claim if succeeds and not (old @cards).has(card_id) {
    @cards[card_id].latest_per_month.is_empty()
      and @cards[card_id].outcomes.is_empty()
      and @cards[card_id].closed_at is none
  }

  claim if fails { identical(self, old self) }

  if not is_believable(sold_at) { fail :time_out_of_range }
  if @first_number(card_id) != card_id { fail :number_in_use }
  if @cards.get(card_id) is some(card) {
    if card.terms != terms or card.sold_at != sold_at { fail :already_issued }
    return
  }

  @cards[card_id] = Card.new(card_id, terms, sold_at)
}

// Records a purchase, a reload or a balance check, with the time at which it happened. Reports may
// come late, out of order or more than once. One that has been withdrawn changes nothing.
pub fn Schedule.report(edit self, card_id: Str, kind: ActivityKind, at: Moment) fails Refusal {
  spec id = (old self).first_number(card_id)
  spec is_withdrawn =
    (old @cards).get(id) is some(card) and card.has_withdrawn(Activity { kind, at })

  claim never panics
  claim succeeds == (is_in_range(at) and (old @cards).has(id))

  // Just that activity is recorded, and on that card alone.
  claim if succeeds and not is_withdrawn {
    @cards[id].has_report(Activity { kind, at }) and every kept in @cards[id].latest_per_month {
      kept == Activity { kind, at } or (old @cards)[id].latest_per_month.has(kept)
    }
  }

  claim if succeeds { @cards[id].outcomes == (old @cards)[id].outcomes }
  claim if fails or is_withdrawn { identical(self, old self) }
  claim every other: Text {
    other == id or identical(@cards.get(other), (old @cards).get(other))
  }

  if not is_believable(at) { fail :time_out_of_range }
  edit card = @cards.get(@first_number(card_id)) else fail :unknown_card
  card.report(Activity { kind, at })
}

// Takes back a report that was made by mistake, for good. `made_at` is when that was done, and not
// when the call is repeated. The months that had begun by then, or have been sent to the ledger,
// end as they would have, and the rest are decided without it. A repeat changes nothing, even with
// another time.
pub fn Schedule.withdraw(edit self, card_id: Str, kind: ActivityKind, at: Moment, made_at: Moment)
    fails Refusal {
  spec id = (old self).first_number(card_id)
  spec report = Activity { kind, at }
  spec is_repeat = (old @cards).get(id) is some(card) and card.has_withdrawn(report)

  claim never panics
  claim succeeds
    == (is_in_range(made_at)
      and (is_repeat or ((old @cards).get(id) is some(card) and card.has_report(report))))
  claim if fails or is_repeat { identical(self, old self) }

  // Just that report is withdrawn, and from that card alone.
  claim if succeeds {
    @cards[id].has_withdrawn(report) and every other: Activity {
      @cards[id].has_report(other) == (other != report and (old @cards)[id].has_report(other))
    }
  }

  claim every other: Text {
    other == id or identical(@cards.get(other), (old @cards).get(other))
  }

  claim if succeeds and not is_repeat {
    @cards[id].withdrawals()
      == (old @cards)[id].withdrawals()
        + [Withdrawal { activity: report, last_sent: @cards[id].last_sent, made_at }]
  }

  // The fees that had come due, or have been sent or settled, end as they would have, and no other
  // is called sent.
  claim if succeeds {
    @cards[id].outcomes == (old @cards)[id].outcomes
      and @cards[id].owes_refund() == (old @cards)[id].owes_refund()
  }

  claim if succeeds {
    every month: MonthNumber {
      if month <= month_of(made_at)
          or (old @cards)[id].was_sent(month)
          or (old @cards)[id].outcome(month) is not none {
        @cards[id].must_be_free(month) == (old @cards)[id].must_be_free(month)
          and @cards[id].is_dormant(month) == (old @cards)[id].is_dormant(month)
      }
    }
  }

  claim if succeeds {
    every month: MonthNumber {
      if not (old @cards)[id].was_sent(month) and (old @cards)[id].outcome(month) is none {
        month < @cards[id].first_fee_month() or not @cards[id].was_sent(month)
      }
    }
  }

  if not is_believable(made_at) { fail :time_out_of_range }
  activity = Activity { kind, at }
  edit card = @cards.get(@first_number(card_id)) else fail :unknown_card
  if card.has_withdrawn(activity) { return }
  if not card.has_report(activity) { fail :unknown_report }
  card.withdraw(activity, made_at)
}

// Closes a card for good. No new charge is sent from now on, and a fee that comes due at or after
// this time is refunded if it was taken. A closing may come late or more than once, and the
// earliest time stands.
pub fn Schedule.close(edit self, card_id: Str, at: Moment) fails Refusal {
  spec id = (old self).first_number(card_id)

  claim never panics
  claim succeeds == (is_in_range(at) and (old @cards).get(id) is some(card) and card.sold_at <= at)
  claim if succeeds {
    @cards[id].closed_at == min((old @cards)[id].closed_at else at, at)
  }

  // Nothing else changes.
  claim if succeeds {
    @cards[id].latest_per_month == (old @cards)[id].latest_per_month
      and @cards[id].outcomes == (old @cards)[id].outcomes
  }

  claim if fails { identical(self, old self) }
  claim every other: Text {
    other == id or identical(@cards.get(other), (old @cards).get(other))
  }

  if not is_believable(at) { fail :time_out_of_range }
  edit card = @cards.get(@first_number(card_id)) else fail :unknown_card
  if at < card.sold_at { fail :before_sale }
  card.close(at)
}

// Gives a card a new number. It's still the same card, and its earlier numbers go on working here.
// The ledger has to move the balance. Repeating the same call changes nothing.
pub fn Schedule.replace(edit self, old_id: Str, new_id: Str) fails Refusal {
  spec id = (old self).first_number(old_id)
  spec is_repeat = (old self).number_after(old_id) == new_id

  claim never panics
  claim succeeds
    == (is_repeat
      or ((old @cards).get(id) is some(card)
        and card.closed_at is none
        and (old self).newest_number(id) == old_id
        and not (old self).knows(new_id)))
  claim if fails or is_repeat { identical(self, old self) }

  // The new number stands for the same card, and no card's terms, activity or fees change.
  claim if succeeds {
    @first_number(new_id) == id and @number_after(old_id) == new_id
  }

  claim if succeeds and not is_repeat { @newest_number(id) == new_id }
  claim identical(self, Schedule { ..old self, numbers: @numbers })

  // No other number changes its card, no replacement is forgotten, and other cards keep theirs.
  claim every other: Text {
    other == new_id or @first_number(other) == (old self).first_number(other)
  }

  claim every other: Text {
    other == old_id or @number_after(other) == (old self).number_after(other)
  }

  claim every other: Text {
    other == id or @later_numbers(other) == (old self).later_numbers(other)
  }

  if @number_after(old_id) == new_id { return }
  first: Text = @first_number(old_id)
  card = @cards.get(first) else fail :unknown_card
  if card.closed_at is not none { fail :card_closed }
  if @newest_number(first) != old_id { fail :already_replaced }
  if @knows(new_id) { fail :number_in_use }

  if @numbers is none { @numbers = Numbers.new() }
  if edit @numbers is some(numbers) { numbers.add(first, new_id) }
}

// Vouches for the present time, so that runs go ahead again after an outage of more than 35 days.
// It becomes the last run's time even if that was later, so a mistake can be undone. It sends
// nothing.
pub fn Schedule.confirm_time(edit self, now: Moment) {
  claim never panics
  claim identical(self, Schedule { ..old self, last_run: now })

  @last_run = now
}

// Counts a run at this time, or refuses it.
internal fn Schedule.admit_run(edit self, now: Moment) fails ClockJump {
  claim never panics
  claim fails == (old self).has_jumped(now)
  claim if fails {
    identical(self, old self)
  } else {
    @last_run == max(old @last_run else now, now)
  }

  claim identical(self, Schedule { ..old self, last_run: @last_run })

  @count_run(now)
}

fn Schedule.count_run(edit self, now: Moment) fails ClockJump {
  if @last_run is some(last_run) and now - last_run > longest_gap {
    fail ClockJump { last_run, now }
  }

  @last_run = max(@last_run else now, now)
}

spec fn Schedule.has_jumped(self, now: Moment) -> Bool {
  @last_run is some(last_run) and now - last_run > 35 * 24h
}

// Says why a card's fee for a month was or wasn't charged. Asking doesn't count as activity.
pub fn Schedule.explain(self, card_id: Str, month: YearMonth, now: Moment) -> Explanation
    fails Refusal {
  spec id = @first_number(card_id)

  claim succeeds == @cards.has(id)
  claim if succeeds { result == explanation.explain(@cards[id], month, now) }

  card = @cards.get(@first_number(card_id)) else fail :unknown_card
  explanation.explain(card, month, now)
}

// The month of the card's next charge, if it stays unused and its balance covers the fee. Returns
// none if the card is closed, or if that would be after the year 9999.
pub fn Schedule.next_charge(self, card_id: Str, now: Moment) -> YearMonth? fails Refusal {
  spec id = @first_number(card_id)

  claim succeeds == @cards.has(id)
  claim if succeeds {
    match result {
      some(next) =>
        @cards[id].closed_at is none and month_number(next) == @cards[id].next_chargeable_month(now)
      none =>
        @cards[id].closed_at is not none or @cards[id].next_chargeable_month(now) >= month_count
    }
  }

  card = @cards.get(@first_number(card_id)) else fail :unknown_card
  if card.closed_at is not none { return none }
  year_month(try MonthNumber.of(card.next_chargeable_month(now)))
}

// The newest numbers of the cards that have a fee or a refund to settle, in the order to take them.
// Cards that keep failing go after the others, except that one card at a time may hold first place,
// even if it's failing, so that it gets a whole run. This looks at every card.
pub fn Schedule.due_cards(self, now: Moment) -> List<Text> {
  claim every id, card in @cards {
    result.has(@newest_number(id)) == (card.next_request(now) is not none)
  }

  // Each card is listed once at most, and by no other number.
  claim every number in result {
    @knows(number)
      and number == @newest_number(@first_number(number))
      and result.count(other => other == number) == 1
  }

  var due = List<Text>()
  for id, card in @cards {
    if card.next_request(now) is not none { due.push(@newest_number(id)) }
  }

  if @queue is some(queue) { due.sort_by_int(id => queue.rank(@first_number(id))) }
  due
}

// Lets the other due cards go ahead of one whose try has failed.
internal fn Schedule.end_turn(edit self, failure: FailedTry, may_be_first: Bool) {
  claim never panics
  claim identical(self, Schedule { ..old self, queue: @queue })

  var queue = @queue.take() else Queue.new()
  queue.note_failure(
    @first_number(failure.card_id),
    was_canceled: failure.problem is :canceled,
    may_be_first: may_be_first,
    is_due: id => @cards.get(id)?.next_request(failure.at) is not none,
    list_due: () => @cards.filter_map((_, card) => card.next_request(failure.at)?.card_id),
  )
  @queue = queue
}

// Returns the card's next request, which counts as sent from then on. Each one has its own reading
// of the clock, so a jump in the middle of a run is refused too.
internal fn Schedule.next_request(edit self, card_id: Str, now: Moment) -> Request?
    fails Refusal | ClockJump {
  spec id = (old self).first_number(card_id)

  claim never panics
  claim succeeds == ((old @cards).has(id) and not (old self).has_jumped(now))
  claim if succeeds {
    match (old @cards)[id].next_request(now) {
      some(request) => result == Request { ..request, card_id: @newest_number(id) }
      none => result is none
    }
  }

  claim if fails {
    identical(self, old self)
  } else {
    @last_run == max(old @last_run else now, now)
  }

  claim if succeeds and result is some(request) { @cards[id].was_sent(month_number(request.month)) }

  claim if succeeds {
    @cards[id].latest_per_month == (old @cards)[id].latest_per_month
      and @cards[id].outcomes == (old @cards)[id].outcomes
  }

  claim every other: Text {
    other == id or identical(@cards.get(other), (old @cards).get(other))
  }

  if not @knows(card_id) { fail Refusal.unknown_card }
  @count_run(now)
  var request = try @cards[@first_number(card_id)].start_request(now)
  if @later_numbers(request.card_id).last() is some(newest) { request.card_id = newest }
  request
}

// Records the ledger's answer to a request from `next_request`. Returns false, and changes nothing,
// if a ledger that follows `Request.apply` couldn't have given it.
internal fn Schedule.settle(edit self, request: Request, answer: Outcome) -> Bool fails Refusal {
  spec id = (old self).first_number(request.card_id)
  spec number = month_number(request.month)

  claim never panics
  claim succeeds == (old @cards).has(id)
  claim if succeeds { result == (old @cards)[id].accepts(request, answer) }

  // The month then holds the answer, or the refund that has overtaken it.
  claim if succeeds and result {
    @cards[id].outcome(number) is some(recorded)
      and answer.can_become(recorded)
      and (recorded == answer or recorded == (old @cards)[id].outcome(number))
  }

  // Nothing else changes, but for the card's failed try and its place.
  claim if fails or not result { identical(self, old self) }
  claim every other: Text {
    other == id or identical(@cards.get(other), (old @cards).get(other))
  }

  claim if succeeds {
    @cards[id].latest_per_month == (old @cards)[id].latest_per_month
  }

  claim if succeeds {
    every other: MonthNumber {
      other == number or @cards[id].outcome(other) == (old @cards)[id].outcome(other)
    }
  }

  edit card = @cards.get(@first_number(request.card_id)) else fail :unknown_card
  if not card.accepts(request, answer) { return false }
  card.settle(month_number(request.month), answer)
  if edit @queue is some(queue) { queue.forget(card.id) }
  true
}

internal fn Schedule.note_failure(edit self, failure: FailedTry) fails Refusal {
  claim never panics
  claim succeeds == (old self).knows(failure.card_id)
  claim every id, card in old @cards {
    @cards[id].latest_per_month == card.latest_per_month and @cards[id].outcomes == card.outcomes
  }

  edit card = @cards.get(@first_number(failure.card_id)) else fail :unknown_card
  card.note_failure(failure)
}
