// The numbers that replaced cards have had. The schedule keeps each card under its first number,
// the one that it was sold with, so a replacement doesn't touch the card itself.

import json { Json }

// Where a replacement's number is in `later`.
pub data Place { first: Text, index: Size }

pub type Numbers {
  // By each replaced card's first number, its later ones in turn.
  pub readonly later: Map<Text, List<Text>>,
  pub readonly places: Map<Text, Place>,
}
  claim every number, place in @places {
    @later.get(place.first) is some(numbers) and numbers.get(place.index) == number
  }
  claim every first, numbers in @later {
    every index, number in numbers { @places.get(number) == Place { first, index } }
  }

pub Numbers is Json

pub fn Numbers.new() -> Numbers { Numbers { later: Map(), places: Map() } }

pub fn Numbers.add(edit self, first: Str, number: Str) {
  require not @places.has(number)

  edit numbers = @later.get_or_insert(first, [])
  place = Place { first, index: numbers.size }
  numbers.push(number)
  @places[number] = place
}

// The number that a card was sold under, given any that it has had. Any other stands for itself.
// Like the lookups below, it takes none for a schedule that has never replaced a card.
pub fn first_number(numbers: Numbers?, number: Str) -> Str {
  if numbers is some(known) and known.places.get(number) is some(place) {
    place.first
  } else {
    number
  }
}

// The numbers that a card has been given since its sale, in turn.
pub fn later_numbers(numbers: Numbers?, first: Str) -> [Text] {
  if numbers is some(known) and known.later.get(first) is some(later) { later } else { [] }
}

pub fn newest_number(numbers: Numbers?, first: Str) -> Str {
  claim if first_number(numbers, first) == first { first_number(numbers, result) == first }

  later_numbers(numbers, first).last() else first
}

// The number that replaced this one.
pub fn number_after(numbers: Numbers?, number: Str) -> Str? {
  known = try numbers
  place = known.places.get(number) else return try later_numbers(numbers, number).first()
  try known.later[place.first].get(place.index + 1)
}
