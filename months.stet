// Calendar months in UTC, numbered from January of the year 0 so that they can be added and
// compared.

import time { YearMonth }

pub const month_count = 120_000  // The calendar has the years 0 to 9999.

pub type MonthNumber = Int where 0 <= it < month_count

pub fn month_number(month: YearMonth) -> MonthNumber { month.year * 12 + month.month - 1 }

pub fn month_of(moment: Moment) -> MonthNumber { month_number(time.date(moment).year_month()) }

pub fn year_month(number: MonthNumber) -> YearMonth {
  claim month_number(result) == number

  YearMonth { year: number / 12, month: number % 12 + 1 }
}

// A Moment can lie outside the calendar, and `month_of` would then give the wrong month.
pub fn is_on_calendar(moment: Moment) -> Bool { time.min_millis <= moment.ms() <= time.max_millis }

// A month that may be as much as the longest dormant period off either end of the calendar.
pub type Bound = Int where -month_count <= it <= 2 * month_count

// The time from the start of one month until the start of another.
pub data Span { from: Bound, until: Bound }

pub fn Span.before(month: Bound) -> Span { Span { from: 0, until: month } }

pub fn Span.since(month: Bound) -> Span { Span { from: month, until: month_count } }

pub fn Span.has(self, moment: Moment) -> Bool { @from <= month_of(moment) < @until }
