// What an issuer does, for all of the tests to share. Unless a test says otherwise, the card is
// Ann's, whose id is "ann".

import json
import tasks
import time
import ./dormancy {
  FailedTry, Fees, Ledger, Money, Request, Schedule, Terms, moment, month, run_card, run_due,
}

with dormancy

pub const standard = Terms { monthly_fee: 2.50 }

pub const unless = "unless that report is withdrawn"

// Sells a card on 2027-01-15, where the clock starts. On the standard terms, its first fee is for
// 2028-02.
pub fn sell(card_id: Str = "ann", balance: Money = 25.00, printed: Terms = standard) {
  Fees.issue(card_id, printed, moment("2027-01-15"))
  Ledger.balances[card_id] = balance
}

// These three report a purchase of Ann's, or withdraw it.
pub fn report(at: Str) { Fees.report("ann", :purchase, moment(at)) }

pub fn withdraw(at: Str) { Fees.withdraw("ann", :purchase, moment(at), Clock.now()) }

pub fn withdraw_as_of(at: Str, made_at: Str) {
  Fees.withdraw("ann", :purchase, moment(at), moment(made_at))
}

// Runs the fees once, at this date or time. Returns the tries that failed.
pub fn run_on(date: Str) -> List<FailedTry> {
  Clock.set(date)
  run_due()
}

// Runs the fees at the start of each month in a range, with no failures.
pub fn run_months(first: Str, last: Str) {
  for each_month in month(first).through(month(last)) {
    expect run_on("{each_month.first_day()}").is_empty()
  }
}

// Runs the fees at 00:05 each day, up to and including this one. Returns how many tries failed.
pub fn run_daily_until(date: Str) -> Int {
  var failures = 0
  loop {
    var next = time.date(Clock.now()).start_of_day() + 5m
    if next <= Clock.now() { next += 24h }
    if next > moment(date) + 5m { return failures }
    Clock.advance(next - Clock.now())
    failures += run_due().size
  }
}

// Runs the fees each day until then, with no failures.
pub fn balance_on(date: Str, card_id: Str = "ann") -> Money {
  expect run_daily_until(date) == 0
  Ledger.balances[card_id]
}

// Runs one card by itself, and has its request fail.
pub fn fail_card(card_id: Str) {
  Ledger.fail_next(:refused)
  expect run_card(card_id) is not none
}

// Each charge and refund so far, such as "2028-02 -2.50".
pub fn movements() -> List<Text> {
  Ledger.movements.map(moved => "{moved.month} {moved.amount}")
}

// What support is told now.
pub fn why(fee_month: Str, card_id: Str = "ann") -> Text {
  "{Fees.explain(card_id, month(fee_month), Clock.now())}"
}

pub fn next_charge(card_id: Str = "ann") -> Text {
  if Fees.next_charge(card_id, Clock.now()) is some(next) { "{next}" } else { "none" }
}

// Puts each object's members in alphabetical order, as a database might.
pub fn reordered(saved: Str) -> Text {
  var tree = json.decode<json.Tree>(saved)
  tree.sort()
  tree.json()
}

// Support's clock may still say January, but February's fee has gone to the ledger.
pub fn expect_february_sent(schedule: Schedule) {
  slow = moment("2028-01-31T23:59:59Z")
  expect schedule.explain("ann", month("2028-02"), slow).status is :unconfirmed(:charge, _)
  expect schedule.explain("ann", month("2028-03"), slow).status == :not_due(:charge)
}

// Takes its time over each card. Then it fails if the card is stuck, and otherwise passes the
// request on to the fake ledger.
pub data SlowLedger {
  waits: Map<Text, Duration> = Map(),
  stuck: Set<Text> = Set(),
  hides_cancel: Bool = false,  // A request that's canceled is reported as an ordinary failure.
}

pub fn SlowLedger.sell_healthy(edit self, card_id: Str, wait: Duration) {
  sell(card_id)
  @waits[card_id] = wait
}

// The usual wait is longer than any request is given.
pub fn SlowLedger.sell_stuck(edit self, card_id: Str, wait: Duration = 1h) {
  @sell_healthy(card_id, wait)
  @stuck.add(card_id)
}

pub SlowLedger is Ledger {
  fn post(self, request: Request) -> Ledger.post {
    _ = tasks.sleep(@waits[request.card_id])
    if tasks.is_canceled() {
      return if @hides_cancel { :failed("stopped") } else { :canceled }
    }

    if @stuck.has(request.card_id) { :failed("stuck") } else { Ledger.post(request) }
  }
}
