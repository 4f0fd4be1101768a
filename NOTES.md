# Notes

## Rules that must always hold
1. A fee costs me nothing if I made a purchase, a reload or a balance check in the dormant period before it came due, or if my card was closed by then. A report doesn't count if it was withdrawn before the fee came due, and before it was sent.
2. No fee is taken until the whole disclosed period has passed since my card was sold.
3. A fee never takes more than is on my card, so my balance never goes negative.
4. I'm charged at most once for any month, however often the fee is retried, and across all of my card's numbers.
5. A charge is exactly the amount that was printed when my card was sold, and never a later rate.
6. Support never tells me that a fee wasn't taken when it was, that it won't be when it still can, or that it isn't due once it has been sent for collection.
7. A run whose clock is more than 35 days past the last run or confirmation moves no money.
8. Other people's stuck cards can't hold up my refund for good.
9. Replacing my card never changes what I pay, and a refund reaches the number that holds my balance.
10. A withdrawal never charges me for a month that was already waived, canceled or refunded. Once the calls are repeated, nor does a restore cost me a refund or a waiver for a month that had begun when its report was withdrawn. And a withdrawn report doesn't come back when a till sends it again.

## Other rules
- **Terms.** Amounts have two decimal places and no currency. A fee is more than zero, and a dormant period is at least one whole month.
- **Refusals.** A sale, a report, a withdrawal or a closing is refused if it's dated outside the years 2000 to 9999 in UTC, even as a repeat. Only a sale is accepted for a card that hasn't been issued, and a run of such a card doesn't count as a run.
- **Sales.** Issuing a card again with the same terms and time changes nothing. With different ones, or under a replacement's number, it's refused.
- **Future activity.** It's accepted, so that a till with a fast clock can't lose it. Nothing is charged until a whole period after that date, however far off it is, unless it's withdrawn.
- **Low balances.** A month that the balance didn't cover charges nothing and isn't tried again, and the next is tried as usual. A card can keep a small balance for good.
- **Requests.** From a card's first fee month until it's closed, the ledger gets a request for every month, even one that charges nothing. A card's refunds and older months are settled before its current fee, so a failure there holds up that fee, but no other card's. A charge stands if it was the right one when it came due, even if the ledger took it after the month had ended.
- **Withdrawals.** A report is known by its card, its kind and its exact time, so one withdrawal covers every time that it was sent, and the month's other reports still count. A withdrawal is refused for a report that the card never had, so it can't be made ahead of the report. Repeating it is accepted, and changes nothing.
- **Closings.** A closing is refused for a time before the sale, and if there are several, the earliest stands. The card counts as closed once that's reported, even if it's dated in the future, though a fee that came due before that time, and was already sent, stands if it reaches the ledger first. A closed card still takes reports and withdrawals, and stays closed.
- **Replacements.** A replacement isn't activity. Repeating one changes nothing, even after a later one or a closing. Otherwise it's refused if the card is closed, if the old number was already replaced, or if the new one is or was any card's. Failed tries have the newest number.
- **What support says.** A waiver or a cancellation holds "unless that report is withdrawn" until the fee has been sent, even once its month has begun, since a withdrawal may arrive late. That's left out if a closing, or a withdrawn report that still counts, makes the fee safe. Support may name such a report, and for a settled month it names the one that the ledger stored. It names a closing in place of activity if the closing came by the time the fee was due, and until that time says that the card "is to close". Of a ledger's failure it only says that the ledger reported an error.
- **The order of due cards.** Cards that aren't failing go before those that are, which start with the one whose last try was longest ago. A canceled try doesn't send a card to the back. One card may have first place, ahead of them all, until it's answered or has failed in two runs. After those failures it passes to a due card that isn't failing, and the failing card that has waited longest for it heads the other failing ones. When first place is free, a card takes it by failing, but doesn't get it a second time ahead of that one.
