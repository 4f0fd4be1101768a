// The order in which due cards are taken, so that those that keep failing can't hold up the rest.
//
// A card whose try fails is sent to the back. That isn't enough, since a run may be stopped at any
// time, and a try that's cut short looks just like a stuck one. Only the first card on the list is
// sure of a whole run. So first place, the lead, is passed around too. The leader keeps it until it
// has had an answer, has nothing due, or has failed in a run that it led.

import json { Json }

// Each card that's sent to the back takes the next turn, counting from 1. Turns are counted, and
// not timed, so that a clock that stands still or goes back can't upset the order.
type Turn = Int where it >= 0

// The turn of something that has never happened. It comes before every real one.
const no_turn: Turn = 0

pub type Queue {
  // Each card that has failed since its last answer, with the turn at which it was last sent to the
  // back. A card whose tries have all been canceled has `no_turn`.
  failing: Map<Text, Turn>,
  last_turn: Turn,

  leader: Text?,

  // The turn at which each failing card last gave up the lead, if it has had it.
  former_leaders: Map<Text, Turn>?,

  // The failing card that has waited longest for the lead. No former leader gets it before this.
  successor: Text?,
}
  claim every _, turn in @failing { turn <= @last_turn }, `breaks a rule on "turns" and "last_turn"`

// Saved copies, and the message that refuses one, keep the names that the fields first had.
pub Queue is Json {
  failing as "turns"
  leader as "goes_first"
  former_leaders as "went_first"
  successor as "next_up"
}

pub fn Queue.new() -> Queue {
  Queue { failing: Map(), last_turn: no_turn, leader: none, former_leaders: none, successor: none }
}

// Where a due card stands, from the front of the list to the back.
type Standing =
  | leader
  | not_sent_back  // It isn't failing, or its tries have only been canceled.
  | successor
  | sent_back(Turn)  // The earliest turn goes first.

fn Queue.standing(self, card_id: Str) -> Standing {
  if @leader == card_id { return :leader }
  turn = @last_sent_back(card_id)
  if turn == no_turn { return :not_sent_back }
  if @successor == card_id { :successor } else { :sent_back(turn) }
}

// A card's standing as a number to sort by. Real turns start at 1, so the three standings that go
// ahead of them take the three numbers below that.
pub fn Queue.rank(self, card_id: Str) -> Int {
  match @standing(card_id) {
    :leader => -2
    :not_sent_back => -1
    :successor => 0
    :sent_back(turn) => turn
  }
}

fn Queue.last_sent_back(self, card_id: Str) -> Turn { @failing.get(card_id) else no_turn }

fn Queue.last_led(self, card_id: Str) -> Turn? { try (try @former_leaders).get(card_id) }

// Lets other cards go ahead of one whose try has failed. `may_be_first` is false if the caller
// knows that the card didn't head its run's list. `list_due` looks at every card, but it's only
// called when the lead is passed on, which is once in a run.
pub fn Queue.note_failure(
  edit self,
  card_id: Str,
  was_canceled: Bool,
  may_be_first: Bool,
  is_due: fn(Str) -> Bool,
  list_due: fn() -> List<Text>,
) {
  // A card with nothing due is never tried, so it would never make way for another.
  for id in [@leader, @successor].filter_map(id => id) {
    if not is_due(id) { @forget(id) }
  }

  if may_be_first and @is_retrying_leader(card_id) {
    @retire_leader(card_id)
    @choose_leaders(list_due())
  } else {
    if was_canceled { @note_cancel(card_id) } else { @send_back(card_id) }
    @offer_lead(card_id)
  }
}

// A card may get the lead in the middle of a run, and a run tries each card once. So only once the
// leader has failed is its next try sure to be from a later list, which it heads.
fn Queue.is_retrying_leader(self, card_id: Str) -> Bool {
  @leader == card_id and @failing.has(card_id)
}

fn Queue.send_back(edit self, card_id: Str) {
  @last_turn = @last_turn.saturating_add(1)  // Only an edited copy could be near the limit.
  @failing[card_id] = @last_turn
}

// The request may never have reached the ledger, so the card isn't sent to the back.
fn Queue.note_cancel(edit self, card_id: Str) {
  if not @failing.has(card_id) { @failing[card_id] = no_turn }
}

// The leader has had a whole run, so it goes to the back even if its try was canceled.
fn Queue.retire_leader(edit self, card_id: Str) {
  @send_back(card_id)
  if @former_leaders is none { @former_leaders = Map() }
  if edit @former_leaders is some(turns) { turns[card_id] = @last_turn }
}

// Gives the lead to a due card that isn't failing, since it may never be tried otherwise. If
// there's none, the lead is left free for `offer_lead`.
fn Queue.choose_leaders(edit self, due: [Text]) {
  @leader = due.first_where(id => not @failing.has(id))
  @successor = due
    .filter(id => @failing.has(id))
    .min_by(id => (@last_led(id) else no_turn, @last_sent_back(id)))
}

// If the lead is free, a card that has just failed takes it, unless that would be its second time
// ahead of the successor.
fn Queue.offer_lead(edit self, card_id: Str) {
  if @leader is not none { return }
  if @successor == card_id { @successor = none }
  if @successor is none or @last_led(card_id) is none { @leader = card_id }
}

// Forgets the failures of a card that has had an answer, or has nothing due.
pub fn Queue.forget(edit self, card_id: Str) {
  _ = @failing.swap_remove(card_id)
  if edit @former_leaders is some(turns) { _ = turns.swap_remove(card_id) }
  if @leader == card_id { @leader = none }
  if @successor == card_id { @successor = none }
}
