// Plays generated histories of one card against the package, through its public names alone.

import time { Date, YearMonth }
import ./dormancy {
  Activity, ActivityKind, ClockJump, Explanation, Fault, Fee, Fees, Ledger, Money, Schedule, Terms,
  run_due,
}

with dormancy

// A card starts with 6.00, which these fees use up in different ways.
table Rate | fee: Fee {
  usual    | 2.50
  penny    | 0.01
  half     | 3.00
  steep    | 6.01
}

type Days = Int where 0 <= it <= 100
type Period = Int where 1 <= it <= 36
type DaysAgo = Int where -70 <= it <= 200

type Event =
  | nothing
  | use(ActivityKind)
  | late_check(Days)
  | mistake(DaysAgo, Bool)  // This is true if it's withdrawn before the fees are run.
  | withdraw(Size)          // Reports are counted back from the latest.
  | resend(Size)
  | close(DaysAgo)
  | replace(Bool)  // This is false if only the ledger hears of it for now.
  | save
  | restore(Size?)  // This report is withdrawn before the restored copy has run.
  | deliver_held

// Time passes, something happens, and then the fees are run, perhaps with a fault.
data Step { wait: Days, event: Event, fault: Fault? }
type Steps = List<Step> where it.size <= 30

// The rules as NOTES.md words them, by dates, with no schedule and no ledger. It's never told of a
// replacement or a restore, which mustn't change what the holder pays.
type Model {
  fee: Fee,
  period: Period,
  sold_on: Date,
  balance: Money,
  reports: List<Activity> = [],
  withdrawn: Map<Activity, YearMonth> = Map(),  // Each has the month in which that was done.
  tried: Set<YearMonth> = Set(),
  charged: List<YearMonth> = [],
  closings: List<Closing> = [],
}

data Closing { at: Moment, reported_at: Moment }

fn Model.was_closed_before(self, month: YearMonth) -> Bool {
  @closings.any(closing => closing.at <= month.first_day().start_of_day())
}

// Whether a month begins after both a closing's time and its report.
fn Model.is_past_closing(self, month: YearMonth) -> Bool {
  @closings.any(closing => max(closing.at, closing.reported_at) < month.first_day().start_of_day())
}

// The truth about a card's closing, as of now.
fn Model.closing(self) -> Text {
  at = @closings.map(closing => closing.at).min() else panic("it has a closing")
  "the card {if Clock.now() < at { "is to close" } else { "was closed" }} on {time.date(at)}"
}

fn Model.period_start(self, month: YearMonth) -> Date {
  month.first_day().plus_months(-@period) else panic("these dates are recent")
}

fn Model.used_on(self, month: YearMonth) -> List<Date> {
  @reports
    .filter(report => month <= (@withdrawn.get(report) else month))
    .map(report => time.date(report.at))
}

fn Model.was_used_before(self, month: YearMonth) -> Bool {
  @used_on(month).any(date => @period_start(month) <= date < month.first_day())
}

fn Model.is_dormant(self, month: YearMonth) -> Bool {
  (@used_on(month) + [@sold_on]).all(date => date < @period_start(month))
}

fn Model.next_charge(self, after: YearMonth) -> YearMonth? {
  if not @closings.is_empty() { return none }
  var month = after
  loop {
    month = month.plus_months(1) else panic("these dates are recent")
    if @is_dormant(month) { return month }
  }
}

fn Model.run(edit self, month: YearMonth) {
  kept =
    @charged.filter(earlier => not @was_used_before(earlier) and not @was_closed_before(earlier))
  @balance += @fee * (@charged.size - kept.size)
  @charged = kept

  if @closings.is_empty() and @tried.add(month) and @is_dormant(month) and @balance >= @fee {
    @balance -= @fee
    @charged.push(month)
  }
}

type Call =
  | report(Text, ActivityKind, Moment)
  | withdraw(Text, Activity, Moment)
  | close(Text, Moment)
  | replace(Text, Text)

fn Call.make(self) {
  match self {
    :report(number, kind, at) => Fees.report(number, kind, at)
    :withdraw(number, report, at) => Fees.withdraw(number, report.kind, report.at, at)
    :close(number, at) => Fees.close(number, at)
    :replace(old_id, new_id) => Fees.replace(old_id, new_id)
  }
}

// The issuer's system, which keeps its calls so that it can repeat them after a restore.
type Issuer {
  model: Model,
  schedule: Text,
  backup: Text,
  last_run: Moment? = none,
  backup_last_run: Moment? = none,
  ruled_out: Set<YearMonth> = Set(),  // The fees that support has said won't be paid.
  calls: List<Call> = [],
  numbers: List<Text> = ["ann"],
  known: Size = 1,  // How many of those the schedule has been told of.
  may_close: Bool,  // Most long histories would otherwise end early.
}

// Sells the card, and waits until its first fee is near.
fn Issuer.new(fee: Fee, period: Period) -> Issuer {
  Clock.set("2027-01-31T23:59:59Z")
  Fees.issue("ann", Terms { monthly_fee: fee, dormant_months: period }, Clock.now())
  Ledger.balances["ann"] = 6.00
  model = Model { fee, period, sold_on: time.date(Clock.now()), balance: 6.00 }

  Clock.advance(period * 30 * 24h)
  Issuer { model, schedule: Fees.save(), backup: Fees.save(), may_close: each(false, true) }
}

fn Issuer.call(edit self, call: Call) {
  call.make()
  @calls.push(call)
}

// Goes round the numbers that the schedule knows.
fn Issuer.any_number(self) -> Text { @numbers[@calls.size % @known] }

fn Issuer.newest(self) -> Text { @numbers[@numbers.size - 1] }

fn Issuer.replace(edit self) {
  new_id = "ann {@numbers.size}"
  if @model.closings.is_empty() {
    Ledger.replace(@newest(), new_id)
    @numbers.push(new_id)
  } else {
    expect Fees.replace(@newest(), new_id) fails :card_closed
  }
}

fn Issuer.report_replacements(edit self) {
  while @known < @numbers.size {
    @call(:replace(@numbers[@known - 1], @numbers[@known]))
    @known += 1
  }
}

fn Issuer.report(edit self, kind: ActivityKind, at: Moment) {
  @call(:report(@any_number(), kind, at))
  @model.reports.push_unique(Activity { kind, at })
}

fn Issuer.earlier_report(self, back: Size) -> Activity? {
  if @model.reports.is_empty() { return none }
  @model.reports.reversed()[back % @model.reports.size]
}

fn Issuer.withdraw(edit self, report: Activity) {
  @call(:withdraw(@any_number(), report, Clock.now()))
  if not @model.withdrawn.has(report) { @model.withdrawn[report] = this_month() }
}

fn Issuer.close(edit self, date: Date) {
  if date <= @model.sold_on {
    expect Fees.close("ann", date.start_of_day()) fails :before_sale
    return
  }

  @report_replacements()
  @call(:close(@any_number(), date.start_of_day()))
  @model.closings.push(Closing { at: date.start_of_day(), reported_at: Clock.now() })
}

fn Issuer.use(edit self, kind: ActivityKind) {
  change: Money = match kind {
    :purchase => -min(Ledger.balances[@newest()], 1.00)
    :reload => 5.00
    :balance_check => 0
  }

  Ledger.balances[@newest()] += change
  @model.balance += change
  @report(kind, Clock.now())
}

// Takes a step, with the schedule that the last one left or else with the backup.
fn Issuer.take_step(edit self, step: Step) {
  Clock.advance(step.wait * 24h)
  with Fees = Schedule.restore(if step.event is :restore(_) { @backup } else { @schedule }) {
    match step.event {
      :nothing => {}
      :use(kind) => @use(kind)
      :late_check(days) => @report(:balance_check, Clock.now() - days * 24h)
      :mistake(days, is_withdrawn) => {
        report = Activity { kind: :purchase, at: Clock.now() - days * 24h }
        @report(report.kind, report.at)
        if is_withdrawn { @withdraw(report) }
      }
      :withdraw(back) => if @earlier_report(back) is some(report) { @withdraw(report) }
      :resend(back) => if @earlier_report(back) is some(report) { @report(report.kind, report.at) }
      :close(days) => if @may_close { @close(time.date(Clock.now() - days * 24h)) }
      :replace(is_reported) => {
        @replace()
        if is_reported { @report_replacements() }
      }
      :save => {
        @backup = Fees.save()
        @backup_last_run = @last_run
      }
      :restore(back) => {
        @last_run = @backup_last_run
        for call in @calls { call.make() }
        if back is some(count) and @earlier_report(count) is some(report) { @withdraw(report) }
      }
      :deliver_held => Ledger.deliver_held()
    }

    if @last_run is some(last) and Clock.now() - last > 35 * 24h {
      expect run_due() fails ClockJump { .. }
      Fees.confirm_time(Clock.now())
    }

    requests = Ledger.post.calls.size
    if step.fault is some(fault) and not Fees.due_cards(Clock.now()).is_empty() {
      Ledger.fail_next(fault)
      expect run_due().size == 1
    } else {
      expect run_due().is_empty()
    }

    for call in Ledger.post.calls[requests..] {
      expect call.args.request.card_id == @numbers[@known - 1]
      expect call.args.request.action is not :charge or @model.closings.is_empty()
    }

    expect Ledger.balances.all((number, balance) => number == @newest() or balance == 0)

    @last_run = Clock.now()
    @schedule = Fees.save()
  }
}

fn Issuer.explain(self, month: YearMonth) -> Explanation {
  Schedule.restore(@schedule).explain(@any_number(), month, Clock.now())
}

fn this_month() -> YearMonth { time.date(Clock.now()).year_month() }

fn cost(month: YearMonth) -> Money {
  -Ledger.movements.filter(moved => moved.month == month).sum(moved => moved.amount)
}

test "with a working ledger, the fees are exactly the model's" (
  rate: Rate,
  period: Period,
  steps: Steps,
) {
  var issuer = Issuer.new(rate.fee, period)
  for step in steps {
    issuer.take_step(Step { ..step, fault: none })
    issuer.model.run(this_month())

    expect Ledger.balances[issuer.newest()] == issuer.model.balance
    for month in issuer.model.charged { expect cost(month) == rate.fee }
    expect Schedule.restore(issuer.schedule).next_charge(issuer.any_number(), Clock.now())
      == issuer.model.next_charge(this_month())
  }
}

test "whatever fails, the holder isn't harmed and support is told the truth" (
  rate: Rate,
  period: Period,
  steps: Steps,
) {
  var issuer = Issuer.new(rate.fee, period)
  for step in steps {
    issuer.take_step(step)
    expect Ledger.balances[issuer.newest()] >= 0
  }

  issuer.take_step(Step { wait: 0, event: :nothing, fault: none })
  Ledger.deliver_held()

  for month in issuer.model.sold_on.year_month().through(this_month()) {
    charges = Ledger.movements.filter(moved => moved.month == month and moved.amount < 0)
    expect charges.size <= 1 and charges.all(charge => charge.amount == -rate.fee)
    if issuer.model.was_used_before(month) or issuer.model.was_closed_before(month) {
      expect cost(month) == 0
    }

    told = issuer.explain(month)
    if issuer.model.sold_on >= issuer.model.period_start(month) {
      expect charges.is_empty() and told.status == :too_early
    } else if told.status is :closed {
      expect charges.is_empty()
      expect "{told}" == "There is no fee for {month}, because {issuer.model.closing()}."
    } else {
      expect told.status is :settled(outcome) and outcome.cost() == cost(month)

      verdict = if charges.is_empty() {
        "was not charged,"
      } else if cost(month) == 0 {
        "was charged and then refunded,"
      } else {
        "was charged. The {period}-month"
      }

      expect "{told}".starts_with("The {rate.fee} fee for {month} {verdict}")
    }
  }
}

test "whatever fails, the months after a closing get one request between them" (
  rate: Rate,
  period: Period,
  steps: Steps,
) {
  var issuer = Issuer.new(rate.fee, period)
  for step in steps { issuer.take_step(step) }
  for _ in 0..3 {
    issuer.take_step(Step { wait: 100, event: :nothing, fault: none })
  }

  sent = Ledger.post.calls
    .map(call => call.args.request.month)
    .filter(month => issuer.model.is_past_closing(month))
  repeats =
    steps.count(step => step.fault is not none) + steps.count(step => step.event is :restore(_))
  expect Set.of(sent).size <= 1 and sent.size <= 1 + repeats
  if not issuer.model.closings.is_empty() {
    expect Schedule.restore(issuer.schedule).due_cards(Clock.now() + 3650 * 24h).is_empty()
  }
}

const to_be_charged = "It is to be charged"
const unless_withdrawn = "unless that report is withdrawn"

// Whether a holder who hears this should be ready to pay the fee.
fn warns_of_a_charge(told: Str) -> Bool {
  [to_be_charged, unless_withdrawn, "was charged. The", "Unless a charge was already sent"].any(
    words => told.contains(words)
  )
}

test "whenever a holder asks, they're warned of each fee that they end up paying" (
  rate: Rate,
  period: Period,
  steps: Steps,
) {
  var issuer = Issuer.new(rate.fee, period)
  for step in steps {
    issuer.take_step(step)

    next_month = this_month().plus_months(1) else panic("these dates are recent")
    schedule = Schedule.restore(issuer.schedule)
    for month in issuer.model.sold_on.year_month().through(next_month) {
      told = schedule.explain("ann", month, Clock.now())
      if not warns_of_a_charge("{told}") { issuer.ruled_out.add(month) }
      if "{told}".contains("close") { expect "{told}".contains(issuer.model.closing()) }
    }
  }

  // Requests that were held up get there first, which is the worst order for the holder.
  issuer.take_step(Step { wait: 0, event: :deliver_held, fault: none })
  for month in issuer.ruled_out { expect cost(month) == 0 }
}

// The worst case is that every report was withdrawn long ago, and that the schedule only hears now.
test "support warns of a withdrawal wherever one could bring a fee back" (
  rate: Rate,
  period: Period,
  steps: Steps,
  wait: Days,
) {
  var issuer = Issuer.new(rate.fee, period)
  for step in steps { issuer.take_step(step) }
  Clock.advance(wait * 24h)

  var worst = Schedule.restore(issuer.schedule)
  for report in issuer.model.reports {
    worst.withdraw("ann", report.kind, report.at, issuer.model.sold_on.start_of_day())
  }

  last_month = this_month().plus_months(3) else panic("these dates are recent")
  for month in issuer.model.sold_on.year_month().through(last_month) {
    told = "{issuer.explain(month)}"
    later = "{worst.explain("ann", month, Clock.now())}"
    comes_back = later.contains(to_be_charged) and not told.contains(to_be_charged)

    // A month that has begun may have been charged already, and then only a waiver gets that back.
    loses_refund = month <= this_month()
      and ["to be waived", "being refunded"].any(
        words => told.contains(words) and not later.contains(words)
      )
    expect told.contains(unless_withdrawn) == (comes_back or loses_refund)
  }
}
