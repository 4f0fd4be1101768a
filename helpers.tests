import time { YearMonth }

// Reads a time such as "2027-01-15T10:00:00Z", or a date, which stands for its midnight in UTC.
pub fn at(text: Str) -> Moment {
  if time.Date.parse(text) is some(date) { return date.start_of_day() }
  time.parse(text) else panic("{text} isn't a date or a time")
}

pub fn month(text: Str) -> YearMonth { YearMonth.parse(text) else panic("{text} isn't a month") }
