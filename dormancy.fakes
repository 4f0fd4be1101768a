// A ledger and a clock for an issuer's tests. A test that says `with dormancy` gets both, and an
// empty schedule.

import time { YearMonth }

// What goes wrong with one request to the fake ledger.
pub type Fault =
  | refused     // It fails, and nothing is written.
  | lost_reply  // It takes effect, but the caller gets an error.
  | held_up     // The caller gets an error, and it takes effect at `deliver_held`.

// Money that the fake ledger has moved. A charge is negative, and a refund is positive.
pub data Movement { card_id: Text, month: YearMonth, amount: Money }

pub shared type FakeLedger {
  pub balances: Map<Text, Money> = Map(),
  pub is_down: Bool = false,
  pub readonly outcomes: Map<(Text, YearMonth), Outcome> = Map(),
  pub readonly movements: List<Movement> = [],
  replaced_by: Map<Text, Text> = Map(),
  faults: Deque<Fault> = Deque(),
  held: List<Request> = [],
}

pub fn FakeLedger.new() -> FakeLedger { FakeLedger {} }

// Makes the next request go wrong. Call it again for the one after that.
pub fn FakeLedger.fail_next(edit self, fault: Fault) { @faults.push_back(fault) }

pub fn FakeLedger.deliver_held(edit self) {
  for request in replace(edit @held, []) { _ = @commit(request) }
}

// Moves a card's balance and outcomes to a new number, where requests for the old one go from then
// on. Repeating it changes nothing. It doesn't tell `Fees`, so a test can do that before or after.
pub fn FakeLedger.replace(edit self, old_id: Str, new_id: Str) {
  if @replaced_by.get(old_id) == new_id { return }
  if not @balances.has(old_id) or @replaced_by.has(old_id) or @balances.has(new_id) {
    panic("only a card's newest number can be replaced, and only by one that has no balance yet")
  }

  @replaced_by[old_id] = new_id
  @balances[new_id] = replace(edit @balances[old_id], 0)
  for (card_id, fee_month), outcome in replace(edit @outcomes, Map()) {
    @outcomes[(if card_id == old_id { new_id } else { card_id }, fee_month)] = outcome
  }
}

fn FakeLedger.commit(edit self, request: Request) -> Outcome {
  var card_id = request.card_id
  while @replaced_by.get(card_id) is some(newer) { card_id = newer }

  key = (card_id, request.month)
  Posting { outcome, balance_change } = request.apply(@balances[card_id], @outcomes.get(key))
  @outcomes[key] = outcome
  if balance_change != 0 {
    @balances[card_id] += balance_change
    @movements.push(Movement { card_id, month: request.month, amount: balance_change })
  }

  outcome
}

pub FakeLedger is Ledger {
  fn post(edit self, request: Request) -> Ledger.post {
    if @is_down { return :failed("the ledger is down") }
    if not @balances.has(request.card_id) { return :failed("the ledger has no such card") }

    fault = @faults.pop_front() else return :posted(@commit(request))
    match fault {
      :refused => {}
      :lost_reply => _ = @commit(request)
      :held_up => @held.push(request)
    }

    :failed("the connection was lost")
  }
}

// A clock whose date moves only when it's set. Timeouts and sleeps still work as usual.
pub shared type ManualClock { moment: Moment }

pub fn ManualClock.new(start: Str) -> ManualClock { ManualClock { moment: moment(start) } }

// Moves forward or back to a date or a time, written as for `moment`.
pub fn ManualClock.set(edit self, text: Str) { @moment = moment(text) }

pub fn ManualClock.advance(edit self, by: Duration) { @moment += by }

pub ManualClock is Clock {
  forward monotonic, monotonic_micros

  fn now(self) -> Moment { @moment }
}

// Reads a time such as "2027-01-15T10:00:00Z", or a date, which stands for its midnight in UTC.
pub fn moment(text: Str) -> Moment {
  if time.Date.parse(text) is some(date) { return date.start_of_day() }
  time.parse(text) else panic("{text} isn't a date or a time")
}

// Reads a month such as "2028-02".
pub fn month(text: Str) -> YearMonth { YearMonth.parse(text) else panic("{text} isn't a month") }

with Clock = replaceable(ManualClock.new("2027-01-15")),
  Ledger = replaceable(FakeLedger.new()),
  Fees = replaceable(Schedule.new())
