// Why one of the issuer's calls is refused, and which times are believed.

part of dormancy

pub type Refusal =
  | unknown_card
  | already_issued
  | time_out_of_range
  | before_sale
  | card_closed
  | already_replaced
  | number_in_use
  | unknown_report

Refusal is Shown {
  fn text(self) -> Text {
    match self {
      :unknown_card => "no card has been issued with that id"
      :already_issued => "that card was issued with other terms, or at another time"
      :time_out_of_range => "the time is outside the years 2000 to 9999"
      :before_sale => "the time is before the card's sale"
      :card_closed => "that card has been closed"
      :already_replaced => "that number has already been replaced by another"
      :number_in_use => "a card has, or once had, that number"
      :unknown_report => "that card has no report of that kind at exactly that time"
    }
  }
}

// Systems send 1970-01-01 or 0001-01-01 for a missing date, which would make a new card dormant.
const earliest_date = time.Date { year: 2000, month: 1, day: 1 }

fn is_believable(at: Moment) -> Bool { at >= earliest_date.start_of_day() and is_on_calendar(at) }

spec fn is_in_range(at: Moment) -> Bool { is_on_calendar(at) and time.date(at).year >= 2000 }
