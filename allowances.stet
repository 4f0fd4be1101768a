// All that a card has to allow for if it was restored from an older version's copy. Such a card is
// saved again just as it was read, so what it lacks is worked out here each time that it's needed.
//
// One lack can't be made up for. A copy from before `all_in_busy_months` only has each month's
// latest report, and the issuer has to repeat the others.

part of card

// The latest month that's known to have been sent. A copy from before `last_sent` only knows of a
// request that failed.
fn Card.sent_through(self) -> YearMonth? { @last_sent else @failed_try?.month }

// In such a copy, months may also have been settled with no note that they were sent. Only a
// withdrawal has to count those, since all else looks at a month's outcome first.
fn Card.sent_or_settled_through(self) -> YearMonth? {
  if @outcomes.is_empty() or @was_sent(@scheduled_month() - 1) { return @sent_through() }
  year_month(@scheduled_month() - 1)
}

// The first month that hadn't begun when the report was withdrawn. A withdrawal from before
// `made_at` has no time, so no month is known to have begun.
fn Withdrawal.first_month_not_begun(self) -> Int {
  if @made_at is some(at) { month_of(at) + 1 } else { 0 }
}
