// Keeps a card's reports and withdrawals, and says which of them count for a month's fee.

part of card

// A report that was made by mistake. It still counts for the months that had begun when it was
// withdrawn, since a restored copy can't tell which of those were sent, and for any other that was
// known to have been sent.
pub data Withdrawal { activity: Activity, last_sent: YearMonth?, made_at: Moment? }

// The first month whose fee is decided without the report. The three methods below go by this, and
// all other code goes by them.
fn Withdrawal.first_month_without(self) -> Int {
  first_unsent = if @last_sent is some(last) { month_number(last) + 1 } else { 0 }
  max(first_unsent, @first_month_not_begun())
}

pub fn Withdrawal.counts_for(self, fee_month: Int) -> Bool { fee_month < @first_month_without() }

// Whether the report is dated in a span, and still counts for a month's fee.
fn Withdrawal.counts_in(self, span: Span, fee_month: Int) -> Bool {
  @counts_for(fee_month) and span.has(@activity.at)
}

// The months whose fees the report still waives.
fn Withdrawal.waived_months(self, terms: Terms) -> Span {
  all = waived_months(@activity, terms)
  Span { ..all, until: min(all.until, @first_month_without()) }
}

// The months whose fees have this activity in their dormant period.
fn waived_months(activity: Activity, terms: Terms) -> Span {
  from = month_of(activity.at) + 1
  Span { from, until: from + terms.dormant_months }
}

// Reports may come late, out of order or more than once. One that has been withdrawn stays so.
pub fn Card.report(edit self, activity: Activity) {
  spec is_withdrawn = (old self).has_withdrawn(activity)

  // Just that report is added.
  claim if is_withdrawn { identical(self, old self) }
  claim every other: Activity {
    @has_report(other) == ((other == activity and not is_withdrawn) or (old self).has_report(other))
  }

  // No other report becomes a month's latest, and no month gains a second one.
  claim every kept in @latest_per_month { kept == activity or (old @latest_per_month).has(kept) }
  claim if (old @latest_per_month).any(kept => month_of(kept.at) == month_of(activity.at)) {
    @latest_per_month.size == old @latest_per_month.size
  }

  claim identical(self, Card {
    ..old self,
    latest_per_month: @latest_per_month,
    all_in_busy_months: @all_in_busy_months,
  })

  if @has_withdrawn(activity) { return }

  month = month_of(activity.at)
  index = @latest_per_month.find_where(kept => month_of(kept.at) == month)
    else return @latest_per_month.push(activity)

  latest = @latest_per_month[index]
  if activity == latest { return }
  if activity.at > latest.at { @latest_per_month[index] = activity }

  if @all_in_busy_months is none { @all_in_busy_months = Set() }
  if edit @all_in_busy_months is some(reports) {
    reports.add(latest)
    reports.add(activity)
  }
}

// Whether this has been reported, and not withdrawn.
pub fn Card.has_report(self, activity: Activity) -> Bool {
  @latest_per_month.has(activity)
    or (@all_in_busy_months is some(reports) and reports.has(activity))
}

// Takes back a report, for the months that begin after `made_at` and haven't been sent.
pub fn Card.withdraw(edit self, activity: Activity, made_at: Moment) {
  proved require @has_report(activity)

  // Just that report goes, and it joins the earlier withdrawals.
  claim every other: Activity {
    @has_report(other) == (other != activity and (old self).has_report(other))
  }

  claim @withdrawals()
    == (old self).withdrawals() + [Withdrawal { activity, last_sent: @last_sent, made_at }]
  claim @outcomes == old @outcomes and @failed_try == old @failed_try

  // It goes on counting for the months that had begun, or have been sent or settled, so they end as
  // they would have.
  claim every month: MonthNumber {
    @was_sent(month)
      == ((old self).was_sent(month) or (not @outcomes.is_empty() and month < @scheduled_month()))
  }

  claim every month: MonthNumber {
    if @was_sent(month) or month <= month_of(made_at) {
      @must_be_free(month) == (old self).must_be_free(month)
        and @is_dormant(month) == (old self).is_dormant(month)
    }
  }

  claim @owes_refund() == (old self).owes_refund()

  @last_sent = @sent_or_settled_through()
  if @withdrawn is none { @withdrawn = [] }
  if edit @withdrawn is some(all) {
    all.push(Withdrawal { activity, last_sent: @last_sent, made_at })
  }

  @latest_per_month.retain(kept => kept != activity)
  if edit @all_in_busy_months is some(reports) {
    reports.retain(other => other != activity)
    month = month_of(activity.at)
    rest = reports.keys().filter(other => month_of(other.at) == month)
    if rest.max_by(other => other.at) is some(latest) { @latest_per_month.push_unique(latest) }
  }
}

pub fn Card.withdrawals(self) -> [Withdrawal] {
  if @withdrawn is some(all) { all } else { [] }
}

pub fn Card.has_withdrawn(self, activity: Activity) -> Bool {
  @withdrawals().any(withdrawal => withdrawal.activity == activity)
}

// The time before a month's fee comes due, in which any activity waives it.
pub fn Card.dormant_period(self, fee_month: MonthNumber) -> Span {
  Span { from: fee_month - @terms.dormant_months, until: fee_month }
}

// The latest activity in the dormant period before a month's fee comes due. If there is one, the
// fee must charge nothing.
pub fn Card.activity_in_period(self, month: MonthNumber) -> Activity? {
  claim (result is not none) == @was_used_in_period(month)
  claim if result is some(latest) {
    @is_latest(latest, month, from: month - @terms.dormant_months, until: month)
  }

  @latest_activity(@dormant_period(month), fee_month: month)
}

// The latest activity in a span, of those that count for a month's fee.
pub fn Card.latest_activity(self, span: Span, fee_month: Int) -> Activity? {
  claim (result is not none) == @was_used_between(fee_month, span.from, span.until)
  claim if result is some(latest) { @is_latest(latest, fee_month, span.from, span.until) }

  var latest =
    @latest_per_month.filter(activity => span.has(activity.at)).max_by(activity => activity.at)
  for withdrawal in @withdrawals() {
    activity = withdrawal.activity
    if withdrawal.counts_in(span, fee_month) {
      if latest is not some(other) or other.at < activity.at { latest = activity }
    }
  }

  latest
}

// Whether a span has a report that's already withdrawn, and that counts for a month's fee. No
// withdrawal can change that.
pub fn Card.has_lasting_report(self, span: Span, fee_month: Int) -> Bool {
  @withdrawals().any(withdrawal => withdrawal.counts_in(span, fee_month))
}

// Gives `find` the months that each report waives, in turn, and returns the first that it finds.
fn Card.find_in_waived_months(self, find: fn(Span) -> Int?) -> Int? {
  for activity in @latest_per_month {
    if find(waived_months(activity, @terms)) is some(month) { return month }
  }

  for withdrawal in @withdrawals() {
    if find(withdrawal.waived_months(@terms)) is some(month) { return month }
  }

  none
}

// The month from which no report stands in the way of a fee.
fn Card.dormant_from(self) -> Int {
  claim every fee_month: Int {
    if fee_month >= 0 { @is_dormant(fee_month) == (fee_month >= result) }
  }

  var month = 0
  for activity in @latest_per_month { month = max(month, waived_months(activity, @terms).until) }
  for withdrawal in @withdrawals() { month = max(month, withdrawal.waived_months(@terms).until) }
  month
}

// Whether any report that counts for a month's fee is from the start of one month until the start
// of another. This and the spec functions below spell out their spans, so that a slip in Span or
// `dormant_period` can't change them too.
pub spec fn Card.was_used_between(self, month: Int, from: Int, until: Int) -> Bool {
  @latest_per_month.any(activity => from <= month_of(activity.at) < until)
    or @withdrawals().any(
      withdrawal => withdrawal.counts_for(month)
        and from <= month_of(withdrawal.activity.at) < until
    )
}

pub spec fn Card.was_used_in_period(self, month: Int) -> Bool {
  @was_used_between(month, from: month - @terms.dormant_months, until: month)
}

// Whether a month begins a whole period after every report that counts for its fee.
pub spec fn Card.is_dormant(self, month: Int) -> Bool {
  not @was_used_between(month, from: month - @terms.dormant_months, until: month_count)
}

pub spec fn Card.is_latest(self, latest: Activity, month: Int, from: Int, until: Int) -> Bool {
  (@latest_per_month.has(latest)
      or @withdrawals().any(other => other.activity == latest and other.counts_for(month)))
    and from <= month_of(latest.at) < until
    and @latest_per_month.all(
      other => other.at <= latest.at or not (from <= month_of(other.at) < until)
    )
    and @withdrawals().all(
      other => other.activity.at <= latest.at
        or not (other.counts_for(month) and from <= month_of(other.activity.at) < until)
    )
}
