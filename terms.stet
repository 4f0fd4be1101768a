// What the issuer tells the package: a card's terms, and how the card is used.

import json { Json }
import time
import ./months { month_count }

pub type Money = Decimal(2)
pub type Fee = Money where it > 0
pub type DormantMonths = Int where 1 <= it < month_count

// What was disclosed when a card was sold.
pub data Terms { monthly_fee: Fee, dormant_months: DormantMonths = 12 }

pub table ActivityKind | description: Str {
  purchase             | "purchase"
  reload               | "reload"
  balance_check        | "balance check"
}

pub data Activity { kind: ActivityKind, at: Moment }
pub Activity is Json

Activity is Shown {
  fn text(self) -> Text { "a {@kind.description} on {time.date(@at)}" }
}
