import ./dormancy { moment, month }
import ./terms { Terms }

// The laws would hold of a month in which nothing could ever happen.
test "a played month can be charged, and then refunded" {
  card = Card.new("ann", Terms { monthly_fee: 2.50 }, moment("2027-01-15"))
  now = moment("2028-02-01")
  charge: List<Event> = [:send(now), :deliver(0, 25.00), :deliver(0, 22.50), :reply(1)]
  charged = play(card, month("2028-02"), charge, now)
  expect charged.taken == 2.50 and charged.card.outcomes == [:charged(2.50)]

  late = Activity { kind: :purchase, at: moment("2028-01-31") }
  refund: List<Event> = [:report(late), :send(now), :deliver(1, 22.50), :reply(2), :reply(0)]
  refunded = play(card, month("2028-02"), charge + refund, now)
  expect refunded.taken == 0 and refunded.card.outcomes == [:refunded(2.50, late)]
}

test "a played card can be charged, restored, closed and refunded" {
  card = Card.new("ann", Terms { monthly_fee: 2.50 }, moment("2027-01-15"))
  now = moment("2028-03-01")
  february: List<Step> = [:save, :send(moment("2028-02-01")), :deliver(0, 25.00), :reply(0)]
  closing: List<Step> = [:restore(0), :close(moment("2028-01-01"))]
  refund: List<Step> = [:send(now), :deliver(1, 22.50), :reply(1)]
  played = play_with_restores(card, february + closing + refund, now)
  expect played.held.values() == [:refunded_on_closing(2.50)]

  ended = close_out(played.card, now, 25.00)
  expect ended.outcomes == [:refunded_on_closing(2.50), :closed]
}

test "a played month is still refunded after its report is withdrawn" {
  card = Card.new("ann", Terms { monthly_fee: 2.50 }, moment("2027-01-15"))
  now = moment("2028-02-01")
  late = Activity { kind: :purchase, at: moment("2028-01-31") }
  mistake: List<Event> = [:report(late), :withdraw(late, late.at)]
  run: List<Event> = [:send(now), :deliver(0, 25.00), :reply(0)]
  refund: List<Event> = [:send(now), :deliver(1, 22.50), :reply(1)]

  refunded = play(card, month("2028-02"), run + mistake + refund, now)
  expect refunded.was_promised and refunded.card.outcomes == [:refunded(2.50, late)]

  charged = play(card, month("2028-02"), mistake + run + refund, now)
  expect not charged.was_promised and charged.taken == 2.50
  expect take_back(card, late, late.at, month_of(now)).next_request(now) == card.next_request(now)
}
