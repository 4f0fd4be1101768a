// Sales and reports that are refused, and the wording of each refusal. Those of closings,
// replacements and withdrawals are with their other tests.

import ./dormancy { Fees, Refusal, moment, month, run_card }
import ./issuer { sell, standard }

with dormancy

test "an unknown card or an impossible time is refused" {
  sell()
  impossible =
    each(moment("0000-01-01") - 1us, moment("2000-01-01") - 1us, moment("9999-12-31") + 24h)
  expect Fees.issue("bo", standard, impossible) fails :time_out_of_range
  expect Fees.report("ann", :reload, impossible) fails :time_out_of_range
  expect Fees.report("bo", :reload, Clock.now()) fails :unknown_card
  expect run_card("bo") fails :unknown_card
  expect Fees.explain("bo", month("2028-02"), Clock.now()) fails :unknown_card
  expect Fees.next_charge("bo", Clock.now()) fails :unknown_card
}

test "a sale or a report with an empty date is refused" {
  sell()
  saved = Fees.save()
  empty = moment(each("0001-01-01", "1970-01-01", "1999-12-31T23:59:59Z"))
  expect Fees.issue("bo", standard, empty) fails :time_out_of_range
  expect Fees.report("ann", :purchase, empty) fails :time_out_of_range
  expect Fees.save() == saved

  expect Fees.issue("bo", standard, moment("2000-01-01")) succeeds
  expect Fees.report("ann", :purchase, moment("2207-01-01")) succeeds
}

test "the first and last moments in range are accepted" {
  edge = each(moment("2000-01-01"), moment("9999-12-31") + 24h - 1us)
  expect Fees.issue("ann", standard, edge) succeeds
  expect Fees.report("ann", :reload, edge) succeeds
}

test "refusals can be printed" {
  expect "{Refusal.unknown_card}" == "no card has been issued with that id"
  expect "{Refusal.already_issued}" == "that card was issued with other terms, or at another time"
  expect "{Refusal.time_out_of_range}" == "the time is outside the years 2000 to 9999"
  expect "{Refusal.before_sale}" == "the time is before the card's sale"
  expect "{Refusal.card_closed}" == "that card has been closed"
  expect "{Refusal.already_replaced}" == "that number has already been replaced by another"
  expect "{Refusal.number_in_use}" == "a card has, or once had, that number"
  expect "{Refusal.unknown_report}" == "that card has no report of that kind at exactly that time"
}
