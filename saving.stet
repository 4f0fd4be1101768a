// Saving a schedule as JSON and restoring it, with the proof that nothing is lost or made up.

part of dormancy

// The whole schedule, as JSON.
pub fn Schedule.save(self) -> Text {
  claim json.spells(result, self)

  json.encode(self)
}

// Reads what `save` wrote. Repeat any sales, reports, withdrawals, closings and replacements since
// then, in order, before the next run, which finds out from the ledger about the fees since then.
pub fn Schedule.restore(saved: Str) -> Schedule fails json.Error {
  // However a schedule is spelled, it's restored exactly, unless the copy lacks a period.
  claim every schedule: Schedule {
    if json.spells(saved, schedule) and (saved == schedule.save() or has_every_period(saved)) {
      succeeds
    }
  }

  claim every schedule: Schedule {
    if json.spells(saved, schedule) and succeeds { identical(result, schedule) }
  }

  claim if succeeds { saved == result.save() or has_every_period(saved) }

  restored = json.decode_saved<Schedule>(saved)
  prove every schedule: Schedule {
    if json.is_copy(restored, schedule) { identical(restored, schedule) }
  } by {
    a_copy_is_identical(restored, schedule)
  }

  // A missing period has just been read as the usual one. A copy that isn't what `save` would write
  // may only have been reformatted, so it's refused if it lacks one.
  if restored.save() != saved { _ = json.decode<SavedPeriods>(saved) }
  restored
}

// The part of a saved schedule that has a default in Terms, but that a copy mustn't leave out.
data SavedPeriods is Json { cards: Map<Text, SavedCard> }
data SavedCard { terms: SavedTerms }
data SavedTerms { dormant_months: DormantMonths }

spec fn has_every_period(saved: Str) -> Bool {
  any periods: SavedPeriods { json.means(json.unmarked(saved), periods) }
}

proof fn a_copy_is_identical(got: Schedule, saved: Schedule) {
  claim if json.is_copy(got, saved) { identical(got, saved) }

  maps_go_by_entries()
  if json.is_copy(got, saved) {
    spec ours = got.cards.entry_list()
    spec theirs = saved.cards.entry_list()
    prove ours.size == theirs.size
    prove every i in 0..ours.size { identical(ours[i], theirs[i]) } by {
      a_card_is_identical(ours[i].value, theirs[i].value)
    }

    prove identical(ours, theirs)
    prove identical(got.cards, saved.cards)
    prove identical(got.queue, saved.queue)
    prove identical(got.numbers, saved.numbers)
  }
}

proof fn a_card_is_identical(got: Card, saved: Card) {
  claim if json.is_copy(got, saved) { identical(got, saved) }

  maps_go_by_entries()
}
