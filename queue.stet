// The order in which due cards are taken, so that those that keep failing can't hold up the rest.

import json { Json }

type Turn = Int where it >= 0

pub type Queue {
  // When each card that's failing last had its turn. These are counted, and not timed, so that a
  // clock that stands still or goes back can't upset the order.
  turns: Map<Text, Turn>,
  last_turn: Turn,

  // A run may have been stopped during its last try, which looks just like a timeout. So the latest
  // card to fail gets one more try, with a whole run ahead of it.
  goes_first: Text?,
}
  claim every _, turn in @turns { turn <= @last_turn }

pub Queue is Json

pub fn Queue.new() -> Queue { Queue { turns: Map(), last_turn: 0, goes_first: none } }

// A card with a lower place is taken sooner.
pub fn Queue.place(self, card_id: Str) -> Int {
  if @goes_first == card_id { -1 } else { @turns.get(card_id) else 0 }
}

// Puts a card whose try has failed behind all the others, once it has had its one more try.
pub fn Queue.end_turn(edit self, card_id: Str) {
  @last_turn = @last_turn.saturating_add(1)  // Only an edited copy could be near the limit.
  @turns[card_id] = @last_turn
  @goes_first = if @goes_first == card_id { none } else { card_id }
}

// Forgets the failures of a card that has had an answer.
pub fn Queue.forget(edit self, card_id: Str) {
  _ = @turns.swap_remove(card_id)
  if @goes_first == card_id { @goes_first = none }
}
