// The order in which due cards are taken, so that those that keep failing can't hold up the rest.
//
// A run may be stopped at any time, and a try that's cut short looks just like a stuck one. Only
// the first card on the list is sure of a whole run. So besides sending failed cards to the back,
// this passes first place around. Nothing takes it from a card but an answer, or a run there.

import json { Json }

type Turn = Int where it >= 0

pub type Queue {
  // When each card that's failing last had its turn, or 0 if its tries have all been canceled.
  // These are counted, and not timed, so that a clock that stands still or goes back can't upset
  // the order.
  failing: Map<Text, Turn>,
  last_turn: Turn,

  leader: Text?,

  // When each card that's failing last had a run in first place.
  former_leaders: Map<Text, Turn>?,

  // The failing card that has waited longest for first place. No other gets it again before this.
  successor: Text?,
}
  claim every _, turn in @failing { turn <= @last_turn }, `breaks a rule on "turns" and "last_turn"`

// Saved copies, and the message that refuses one, keep the names that the fields first had.
pub Queue is Json {
  failing as "turns"
  leader as "goes_first"
  former_leaders as "went_first"
  successor as "next_up"
}

pub fn Queue.new() -> Queue {
  Queue { failing: Map(), last_turn: 0, leader: none, former_leaders: none, successor: none }
}

// A card with a lower place is taken sooner.
pub fn Queue.place(self, card_id: Str) -> Int {
  turn = @failing.get(card_id) else 0
  if @leader == card_id { return -2 }
  if turn == 0 { return -1 }
  if @successor == card_id { 0 } else { turn }
}

// The cards that have first place, or are next for it.
pub fn Queue.leaders(self) -> List<Text> { [@leader, @successor].filter_map(id => id) }

fn Queue.last_went_first(self, card_id: Str) -> Turn? { try (try @former_leaders).get(card_id) }

// Notes a try that failed. Returns true if that was the card's run in first place, which is then
// to be passed on.
pub fn Queue.end_turn(edit self, card_id: Str, was_canceled: Bool, may_be_first: Bool) -> Bool {
  // A run tries each card once. So if this one has failed since it got first place, its present
  // try is from a later list, which it heads.
  has_gone_first = @leader == card_id and @failing.has(card_id) and may_be_first

  if was_canceled and not has_gone_first {
    // The request may never have reached the ledger, so the card isn't sent to the back.
    if not @failing.has(card_id) { @failing[card_id] = 0 }
  } else {
    @last_turn = @last_turn.saturating_add(1)  // Only an edited copy could be near the limit.
    @failing[card_id] = @last_turn
  }

  if has_gone_first {
    if @former_leaders is none { @former_leaders = Map() }
    if edit @former_leaders is some(turns) { turns[card_id] = @last_turn }
  } else if @leader is none {
    if @successor == card_id { @successor = none }
    if @successor is none or @last_went_first(card_id) is none { @leader = card_id }
  }

  has_gone_first
}

// Gives first place to a due card that isn't failing, since it may never be tried otherwise. If
// there's none, first place is left free for the next card that fails and may have it.
pub fn Queue.pass_on(edit self, due: [Text]) {
  @leader = due.first_where(id => not @failing.has(id))
  @successor = due
    .filter(id => @failing.has(id))
    .min_by(id => (@last_went_first(id) else 0, @failing.get(id) else 0))
}

// Forgets the failures of a card that has had an answer, or has nothing due.
pub fn Queue.forget(edit self, card_id: Str) {
  _ = @failing.swap_remove(card_id)
  if edit @former_leaders is some(turns) { _ = turns.swap_remove(card_id) }
  if @leader == card_id { @leader = none }
  if @successor == card_id { @successor = none }
}
