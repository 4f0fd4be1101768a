// A small issuer that uses the package. It sold four cards 400 days ago, and runs today's fees
// against a ledger that it keeps in memory.

import dormancy { Fees, Ledger, Money, Outcome, Request, Schedule, Terms }
import time { YearMonth }

type Books { balances: Map<Text, Money>, outcomes: Map<(Text, YearMonth), Outcome> = Map() }

// With a database, this method would be one transaction that locks the card's row.
Books is Ledger {
  fn post(edit self, request: Request) -> Ledger.post {
    edit balance = @balances.get(request.card_id) else return :failed("no such card")
    key = (request.card_id, request.month)
    posting = request.apply(balance, @outcomes.get(key))
    balance += posting.balance_change
    @outcomes[key] = posting.outcome
    :posted(posting.outcome)
  }
}

fn main() {
  now = Clock.now()
  this_month = time.date(now).year_month()
  cards = ["forgotten", "checked", "nearly spent", "reported late"]
  var books = Books { balances: Map.of(cards, id => (Text(id), Money(25.00))) }
  books.balances["nearly spent"] = 1.20

  with Fees = Schedule.new(), Ledger = edit books {
    for id in cards { Fees.issue(id, Terms { monthly_fee: 2.50 }, now - 400 * 24h) }
    Fees.report("checked", :balance_check, now - 90 * 24h)
    run_fees()

    // This report arrives after the fee was charged, so the next run refunds it.
    Fees.report("reported late", :reload, now - 45 * 24h)
    run_fees()

    for id in cards { Console.print("{id}: {Fees.explain(id, this_month, now)}") }
  }

  for id, balance in books.balances { Console.print("{id} has {balance}") }
}

fn run_fees() {
  for failure in dormancy.run_due() { Log.line("to be retried: {failure}") }
}
