import ./helpers { at, month }
import ./months { month_number }
import ./terms { ActivityKind }

fn sold_on(date: Str) -> Card { Card.new(Terms { monthly_fee: 2.50 }, at(date)) }

fn number(text: Str) -> Int { month_number(month(text)) }

fn purchase(date: Str) -> Activity { Activity { kind: :purchase, at: at(date) } }

test "the first fee is for the first month that begins after the dormant year" {
  expect sold_on("2027-01-01").first_fee_month() == number("2028-02")
  expect sold_on("2027-01-31T23:59:59Z").first_fee_month() == number("2028-02")
  expect sold_on("2027-12-25").first_fee_month() == number("2029-01")
  expect sold_on("2028-02-29").first_fee_month() == number("2029-03")
}

test "a card keeps to the period that it disclosed" {
  card = Card.new(Terms { monthly_fee: 2.50, dormant_months: 24 }, at("2027-01-15"))
  expect card.first_fee_month() == number("2029-02")
}

test "each kind of activity covers the next twelve fees" {
  var card = sold_on("2027-01-15")
  activity = Activity { kind: each(ActivityKind.all), at: at("2028-03-31T23:59:59Z") }
  card.report(activity)

  expect card.activity_in_period(number("2028-03")) is none
  expect card.activity_in_period(number("2028-04")) == activity
  expect card.activity_in_period(number("2029-03")) == activity
  expect card.activity_in_period(number("2029-04")) is none
}

test "reports may be repeated or out of order" {
  var card = sold_on("2027-01-15")
  for date in ["2027-06-20", "2027-03-01", "2027-06-05", "2027-06-20"] {
    card.report(purchase(date))
  }

  expect card.activities.size == 2
  expect card.activity_in_period(number("2028-02")) == purchase("2027-06-20")
}
