# Notes

## Rules that must always hold
1. If I made a purchase, a reload or a balance check in the dormant period before a fee came due, that fee costs me nothing. A report doesn't count if it was withdrawn before the fee came due, and before it was sent.
2. No fee is taken until the whole disclosed period has passed since my card was sold.
3. A fee never takes more than is on my card, so my balance never goes negative.
4. I'm charged at most once for any month, however often the fee is retried.
5. A charge is exactly the amount that was printed when my card was sold, and never a later rate.
6. Support never tells me that a fee wasn't taken when it was, or that it won't be when it still can.
7. A run whose clock is more than 35 days past the last run or confirmation moves no money.
8. Other people's stuck cards can't hold up my refund for good.
9. Support never tells me that a fee isn't due once it has been sent for collection.
10. A fee that comes due once my card is closed costs me nothing.
11. Replacing my card never changes what I pay, and no month is charged twice across its numbers.
12. A refund reaches the number that holds my balance.
13. A withdrawal never charges me for a month that was already waived, canceled or refunded.
14. A withdrawn report doesn't come back when a till sends it again.
15. Once the calls are repeated, a restore never costs me a refund or a waiver for a month that had begun when its report was withdrawn.

## Other rules
- If the balance is less than the fee, that month charges nothing. A card can keep a small balance for good.
- The first fee can be up to a month later than the end of the dormant period, and is never earlier.
- A month that was missed isn't charged later. If the ledger or the scheduler is down until it has ended, the issuer loses that fee.
- If activity is reported after a fee that it should have stopped, the fee is refunded.
- If a card is used after a fee came due, the next run cancels the fee. But a charge that was sent before the report, and that reaches the ledger first, stands, even if it's taken out of a reload.
- Amounts have two decimal places and no currency. A fee is more than zero, and a dormant period is at least one whole month.
- Issuing a card again with the same terms and time changes nothing. With different ones, it's refused.
- A report for a card that hasn't been issued is refused, and so is a sale or a report that's dated outside the years 2000 to 9999 in UTC. A saved copy that holds an earlier date still restores, and such a card is charged by that date until it's closed.
- Activity that's dated in the future is accepted, so that a till with a fast clock can't lose it. Nothing is charged until a whole period after that date, however far off it is, unless it's withdrawn.
- A withdrawn report goes on counting for each month that had begun when the withdrawal was made, sent or not, and for any whose request the schedule knew to have been sent when it was told. It counts for no other. So those months keep their waivers, cancellations and refunds, and support may still name the report for them.
- Support says that a waiver or a cancellation holds "unless that report is withdrawn" until the fee has been sent, even once its month has begun, since a withdrawal may arrive late. It leaves that out if a closing, or a report that's already withdrawn and still counts, makes the fee safe.
- A report is known by its card, its kind and its exact time, so one withdrawal covers every time that it was sent. The month's other reports still count.
- A withdrawal is for good. Repeating it, even with another time, or repeating the report, is accepted and changes nothing. So a withdrawal that's dated too late lets off the months until then, and can't be corrected.
- A withdrawal is refused if it's made at a time outside the years 2000 to 9999, even as a repeat. It's also refused for an unknown card, or for a report that the card never had, so it can't be made ahead of the report. A closed card accepts it, and stays closed.
- The ledger keeps closed cards for good. A card that it has dropped, or whose charge it has lost, fails on every run that tries it.
- From a card's first fee month until it's closed, the ledger gets a request for every month, even one that charges nothing.
- A closing is for good. If a card is closed twice, the earlier time stands, and that's the date that support gives. Until that time, support says that the card "is to close".
- A closing is refused for an unknown card, a time outside the years 2000 to 9999, or a time before the sale.
- A card counts as closed once its closing is reported, even if that's dated in the future. No new charge is sent, and it can't be replaced. A fee that came due before the closing's time, and was already sent, stands if it reaches the ledger first.
- A closed card still takes reports, and a late one earns its refund. A reload doesn't reopen it.
- Refunds and retries aside, a closed card gets one request at most for all the months that begin after both the closing's time and its report.
- If both a closing and activity rule out a fee, support names the closing if that came by the time the fee was due.
- A replacement isn't activity. Every number that a card has had works in every call but a new sale, and gives the same answers. Requests, failed tries and the list of due cards have the newest one.
- Repeating a replacement changes nothing, even after a later one or a closing. Otherwise it's refused if the card is unknown or closed, if the old number was already replaced, or if the new one is or was any card's. A sale under a replacement's number is refused.
- A card that was reissued as a new sale stays a separate card, for the issuer to put right by hand.
- What support reads out shows no number, and an explanation has none of the ledger's own words. It only says that the ledger reported an error. The failed tries that a run returns, and a saved copy, have the reason whole.
- A confirmation sets the last run's time, even to an earlier one. A run never moves it back.
- A month that the balance didn't cover isn't tried again, and the next month is tried as usual.
- A card's refunds and older months are settled before its current fee, so a failure there holds that fee up. Other cards go on, unless the run is stopped.
- Cards that aren't failing go before those that are, which start with the one whose last try was longest ago. A canceled try doesn't send a card to the back.
- One card may have first place, ahead of them all, so that it gets a whole run. It keeps that until it's answered, or has failed in two runs. After those failures it passes to a due card that isn't failing, and the failing card that has waited longest for it heads the other failing ones. When first place is free, a card takes it by failing, but doesn't get it a second time ahead of that one.
- A charge stands if it was the right one when it came due, even if a delay meant that the ledger took it after the month had ended.
- The ledger has 30 seconds to answer a request.
- The package needs no grant but the clock. So a request that's interrupted by the caller's own cancel or deadline can be reported as the ledger's timeout. It's retried all the same.
- A saved copy has no checksum, so a period that's changed from 24 to 14 is believed.
- A run of a card that hasn't been issued doesn't count as a run.
