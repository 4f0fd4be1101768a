# Notes

## Open questions about the spec
1. **What if the balance is less than the fee?** Taking what's left would break "every charge equals the amount disclosed", so that month charges nothing. A card can keep a small balance for good.
2. **On which day is a fee due?** The spec doesn't say. Here it's 00:00 UTC on the 1st of each calendar month that begins after the dormant period has ended. The first fee can be up to a month later than the anniversary, and is never earlier.
3. **Is a month that was missed charged later?** No. If the ledger or the scheduler is down until a month has ended, the issuer loses that fee, so that fees never pile up on a holder.
4. **What if activity is reported after the fee that it should have stopped?** The fee is refunded, so the month comes to nothing.
5. **What if the card is used after a fee came due, but before the ledger took it?** The next run cancels the fee, since the card is no longer dormant. If a charge that was sent before the report reaches the ledger first, it stands, because the card was dormant when the fee came due. So a slow report of a reload on the 5th lets a retry on the 10th take the fee out of that reload. Such a charge could be refunded instead.
7. **Should a wrong date be refused, or be correctable?** Any date on the calendar is believed for good. A sale dated in the year 1 is charged at once, and a purchase dated 2207 ends the card's fees.
8. **Can a card be closed?** Not now. One that the ledger has dropped, or whose charge it has lost and so can't refund, fails on every run.
10. **Should a saved copy have a checksum?** It has none, so a period that's changed from 24 to 14 is believed. Adding one would change the format.
11. **May the package ask its users for `may use tasks`?** Without that grant, a request that's interrupted by the caller's own cancel or deadline can be reported as the ledger's timeout. It's retried all the same.

## Rules that must always hold
1. If I made a purchase, a reload or a balance check in the dormant period before a fee came due, that fee costs me nothing.
2. No fee is taken until the whole disclosed period has passed since my card was sold.
3. A fee never takes more than is on my card, so my balance never goes negative.
4. I'm charged at most once for any month, however often the fee is retried.
5. A charge is exactly the amount that was printed when my card was sold, and never a later rate.
6. Support never tells me that a fee wasn't taken when it was, or that it won't be when it still can.
7. A run whose clock is more than 35 days past the last run or confirmation moves no money.
8. Other people's stuck cards can't hold up my refund for good.
9. Support never tells me that a fee isn't due once it has been sent for collection.

## Other rules
- Amounts have two decimal places and no currency. A fee is more than zero, and a dormant period is at least one whole month.
- Issuing a card again with the same terms and time changes nothing. With different ones, it's refused.
- A report for a card that hasn't been issued is refused, and so is a sale or a report that's dated outside the years 2000 to 9999 in UTC. A saved copy that holds an earlier date still restores.
- Activity that's dated in the future is accepted, so that a till with a fast clock can't lose it. Nothing is charged until a whole period after that date.
- From a card's first fee month on, the ledger gets a request for every month, even one that charges nothing.
- A month that the balance didn't cover isn't tried again, and the next month is tried as usual.
- A card's refunds and older months are settled before its current fee, so a failure there holds that fee up. Other cards go on, unless the run is stopped.
- A run first tries the latest card to fail once more, in case the last run was stopped during its try. Then come the cards that aren't failing, and then the rest, starting with the one that has waited longest.
- A charge stands if it was the right one when it came due, even if a delay meant that the ledger took it after the month had ended.
- The ledger has 30 seconds to answer a request.
