import ./dormancy { moment, month }
import ./terms { ActivityKind }

fn sold_on(date: Str) -> Card { Card.new("ann", Terms { monthly_fee: 2.50 }, moment(date)) }

fn number(text: Str) -> MonthNumber { month_number(month(text)) }

fn purchase(date: Str) -> Activity { Activity { kind: :purchase, at: moment(date) } }

test "the first fee is for the first month that begins after the dormant year" {
  expect sold_on("2027-01-01").first_fee_month() == number("2028-02")
  expect sold_on("2027-01-31T23:59:59Z").first_fee_month() == number("2028-02")
  expect sold_on("2027-12-25").first_fee_month() == number("2029-01")
  expect sold_on("2028-02-29").first_fee_month() == number("2029-03")
}

test "a card keeps to the period that it disclosed" {
  card = Card.new("ann", Terms { monthly_fee: 2.50, dormant_months: 24 }, moment("2027-01-15"))
  expect card.first_fee_month() == number("2029-02")
}

test "each kind of activity covers the next twelve fees" {
  var card = sold_on("2027-01-15")
  activity = Activity { kind: each(ActivityKind.all), at: moment("2028-03-31T23:59:59Z") }
  card.report(activity)

  expect card.activity_in_period(number("2028-03")) is none
  expect card.activity_in_period(number("2028-04")) == activity
  expect card.activity_in_period(number("2029-03")) == activity
  expect card.activity_in_period(number("2029-04")) is none
}

test "reports may be repeated or out of order" {
  var card = sold_on("2027-01-15")
  for date in ["2027-06-20", "2027-03-01", "2027-06-05", "2027-06-20"] {
    card.report(purchase(date))
  }

  expect card.latest_per_month.size == 2
  expect card.activity_in_period(number("2028-02")) == purchase("2027-06-20")
}

test "a month keeps its latest activity, whichever is reported last" {
  var card = sold_on("2027-01-15")
  dates = each(["2027-06-20", "2027-06-05"], ["2027-06-05", "2027-06-20"])
  for date in dates { card.report(purchase(date)) }
  expect card.latest_per_month == [purchase("2027-06-20")]
}

test "a card knows each report by its kind and time, even if it isn't its month's latest" {
  var card = sold_on("2027-01-15")
  reload = Activity { kind: :reload, at: moment("2027-06-20") }
  reports = [purchase("2027-06-05"), purchase("2027-06-20"), reload, purchase("2027-07-01")]
  for activity in each(reports.list(), reports.reversed()) { card.report(activity) }

  expect reports.all(activity => card.has_report(activity))
  expect not card.has_report(Activity { ..reload, kind: :balance_check })
  expect not card.has_report(purchase("2027-06-05T00:00:00.000001Z"))

  saved = json.encode(card)
  for activity in reports { card.report(activity) }
  expect json.encode(card) == saved and json.decode<Card>(saved) == card
}

fn Card.next_step(self, now: Str) -> (Text, Action)? {
  request = try @next_request(moment(now))
  ("{request.month}", request.action)
}

test "a fee comes due as its month begins, and then the next is scheduled" {
  var card = sold_on("2027-01-15")
  expect card.next_step("2028-01-31T23:59:59Z") is none
  expect card.next_request(moment("2028-02-01"))
    == Request { card_id: "ann", month: month("2028-02"), fee: 2.50, action: :charge }

  card.settle(number("2028-02"), :charged(2.50))
  expect card.next_step("2028-02-29") is none
  expect card.next_step("2028-03-01") == ("2028-03", :charge)
}

test "a fee that comes due after activity is waived" {
  var card = sold_on("2027-01-15")
  card.report(purchase("2027-02-01"))
  expect card.next_step("2028-02-01") == ("2028-02", :waive(purchase("2027-02-01")))
}

test "activity from the moment that a fee comes due cancels it" {
  var card = sold_on("2027-01-15")
  activity = purchase(each("2028-02-01", "2028-02-03", "9999-12-31"))
  card.report(activity)
  expect card.next_step("2028-02-04") == ("2028-02", :cancel(activity))
}

test "a fee expires when its month ends" {
  expect sold_on("2027-01-15").next_step("2028-03-01") == ("2028-02", :expire)
}

test "a late report has a charge refunded, before anything else" {
  var card = sold_on("2027-01-15")
  card.settle(number("2028-02"), :charged(2.50))
  card.settle(number("2028-03"), :charged(2.50))

  late = purchase("2028-02-29T23:59:59Z")
  card.report(late)
  expect card.next_step("2028-04-01") == ("2028-03", :waive(late))

  card.settle(number("2028-03"), :refunded(2.50, late))
  expect card.next_step("2028-04-01") == ("2028-04", :waive(late))
}

test "a slow answer doesn't undo a refund" {
  var card = sold_on("2027-01-15")
  refund = Outcome.refunded(2.50, purchase("2028-01-31"))
  card.settle(number("2028-02"), refund)
  card.settle(number("2028-02"), :charged(2.50))
  expect card.outcomes == [refund]
}

test "a second answer for a month has to be the same, or a charge and its refund" {
  used = purchase("2028-01-31")
  answers: List<Outcome> = [
    :charged(2.50),
    :refunded(2.50, used),
    :low_balance(1.00),
    :waived(used),
    :canceled(used),
    :expired,
  ]
  first = each(0..answers.size)
  second = each(0..answers.size)

  var card = sold_on("2027-01-15")
  card.settle(number("2028-02"), answers[first])
  expect card.agrees_with(number("2028-02"), answers[second])
    == (first == second or (first <= 1 and second <= 1))
}

fn failed_try(fee_month: Str, at: Str) -> FailedTry {
  FailedTry { card_id: "ann", month: month(fee_month), at: moment(at), problem: :timed_out }
}

test "a failed try is kept until its month is settled" {
  var card = sold_on("2027-01-15")
  card.note_failure(failed_try("2028-02", "2028-02-01"))
  card.note_failure(failed_try("2028-02", "2028-02-02"))
  expect card.failed_try == failed_try("2028-02", "2028-02-02")

  card.settle(number("2028-02"), :charged(2.50))
  expect card.failed_try is none
}

test "a failure is dropped if another run has settled its month" {
  var card = sold_on("2027-01-15")
  card.settle(number("2028-02"), :charged(2.50))
  card.note_failure(failed_try("2028-02", each("2028-02-01", "2028-03-01")))
  expect card.failed_try is none
}

test "a period that runs past the end of the calendar never has a fee" {
  expect sold_on("9999-01-01").next_step("9999-12-31") is none
}
