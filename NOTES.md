# Notes

## Open questions about the spec
1. **Should a confirmation be able to move the last run back?** It counts as a run, and the schedule keeps the latest, so it can't. If a first run or a confirmation says 2037 by mistake, no run is refused until 35 days past that. The way back is a copy from before the mistake.
2. **What should become of a card that was saved with an empty sale date?** It's restored, and is charged as if it had been sold then, which may break rule 2. Its date can't be corrected, but a report of activity on the real date of sale stops the early fees, and refunds those of the period after it.

## Rules that must always hold
1. If I made a purchase, a reload or a balance check in the dormant period before a fee came due, that fee costs me nothing.
2. No fee is taken until the whole disclosed period has passed since my card was sold.
3. A fee never takes more than is on my card, so my balance never goes negative.
4. I'm charged at most once for any month, however often the fee is retried.
5. A charge is exactly the amount that was printed when my card was sold, and never a later rate.
6. Support never tells me that a fee wasn't taken when it was, or that it won't be when it still can.
7. A run whose clock is more than 35 days past the last run or confirmation moves no money.
8. Other people's stuck cards can't hold up my refund for good.
9. Support never tells me that a fee isn't due once it has been sent for collection.

## Other rules
- If the balance is less than the fee, that month charges nothing. A card can keep a small balance for good.
- The first fee can be up to a month later than the end of the dormant period, and is never earlier.
- A month that was missed isn't charged later. If the ledger or the scheduler is down until it has ended, the issuer loses that fee.
- If activity is reported after a fee that it should have stopped, the fee is refunded.
- If a card is used after a fee came due, the next run cancels the fee. But a charge that was sent before the report, and that reaches the ledger first, stands, even if it's taken out of a reload.
- Amounts have two decimal places and no currency. A fee is more than zero, and a dormant period is at least one whole month.
- Issuing a card again with the same terms and time changes nothing. With different ones, it's refused.
- A report for a card that hasn't been issued is refused, and so is a sale or a report that's dated outside the years 2000 to 9999 in UTC. A saved copy that holds an earlier date still restores.
- Activity that's dated in the future is accepted, so that a till with a fast clock can't lose it. Nothing is charged until a whole period after that date, however far off it is.
- A card can't be closed. One that the ledger has dropped, or whose charge it has lost, fails on every run that tries it.
- From a card's first fee month on, the ledger gets a request for every month, even one that charges nothing.
- A month that the balance didn't cover isn't tried again, and the next month is tried as usual.
- A card's refunds and older months are settled before its current fee, so a failure there holds that fee up. Other cards go on, unless the run is stopped.
- A run first tries the latest card to fail once more, in case the last run was stopped during its try. Then come the cards that aren't failing, and then the rest, starting with the one that has waited longest.
- A charge stands if it was the right one when it came due, even if a delay meant that the ledger took it after the month had ended.
- The ledger has 30 seconds to answer a request.
- The package needs no grant but the clock. So a request that's interrupted by the caller's own cancel or deadline can be reported as the ledger's timeout. It's retried all the same.
- A saved copy has no checksum, so a period that's changed from 24 to 14 is believed.
- A run of a card that hasn't been issued doesn't count as a run.
