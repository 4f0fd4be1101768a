// The numbers that replaced cards have had. The schedule keeps each card under its first number,
// the one that it was sold with, so a replacement doesn't touch the card itself.

import json { Json }

// Where a replacement's number is in `later`.
pub data Place { first: Text, index: Size }

pub type Numbers {
  // By each replaced card's first number, its later ones in turn.
  pub readonly later: Map<Text, List<Text>>,
  pub readonly places: Map<Text, Place>,
}
  claim every number, place in @places {
    @later.get(place.first) is some(numbers) and numbers.get(place.index) == number
  }
  claim every first, numbers in @later {
    every index, number in numbers { @places.get(number) == Place { first, index } }
  }

pub Numbers is Json

pub fn Numbers.new() -> Numbers { Numbers { later: Map(), places: Map() } }

// The number that replaced this one.
pub fn Numbers.after(self, number: Str) -> Str? {
  place = @places.get(number) else return try (try @later.get(number)).first()
  try @later[place.first].get(place.index + 1)
}

pub fn Numbers.add(edit self, first: Str, number: Str) {
  require not @places.has(number)

  edit numbers = @later.get_or_insert(first, [])
  place = Place { first, index: numbers.size }
  numbers.push(number)
  @places[number] = place
}
