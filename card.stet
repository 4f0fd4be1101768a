// One card's history, and the rules that decide its fees.
//
// A month's fee comes due as that month begins. So a card that's sold or used at any time in
// January, with a period of 12 months, owes nothing until February 1 of the next year.

import ./months { month_of }
import ./terms { Activity, Terms }

pub type Card {
  pub readonly terms: Terms,
  pub readonly sold_at: Moment,

  // The latest activity of each month that had any. No rule needs the others, and leaving them out
  // keeps a busy card small.
  pub readonly activities: List<Activity> = [],
}

pub fn Card.new(terms: Terms, sold_at: Moment) -> Card { Card { terms, sold_at } }

// Reports may come late, out of order or more than once.
pub fn Card.report(edit self, activity: Activity) {
  claim @was_used_in(month_of(activity.at))
  claim every month: Int {
    if (old self).was_used_in(month) { @was_used_in(month) }
  }

  claim every kept in @activities { kept == activity or (old @activities).has(kept) }
  claim identical(self, Card { ..old self, activities: @activities })

  month = month_of(activity.at)
  match @activities.find_where(kept => month_of(kept.at) == month) {
    some(index) => if activity.at > @activities[index].at { @activities[index] = activity }
    none => @activities.push(activity)
  }
}

pub spec fn Card.was_used_in(self, month: Int) -> Bool {
  @activities.any(activity => month_of(activity.at) == month)
}

// The first month that begins after the card's sale and a whole dormant period.
pub fn Card.first_fee_month(self) -> Int { month_of(@sold_at) + @terms.dormant_months + 1 }

// The latest activity in the dormant period before a month's fee comes due. If there is one, the
// fee must charge nothing.
pub fn Card.activity_in_period(self, month: Int) -> Activity? {
  @activities
    .filter(
      activity => month_of(activity.at) < month <= month_of(activity.at) + @terms.dormant_months
    )
    .max_by(activity => activity.at)
}
