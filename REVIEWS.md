# Reviews

## 2027-01-07, of f350b05
Unless a case says otherwise, Ann's card was sold on 2027-01-15 with a 2.50 fee, 12 months and a balance of 25.00, and the fees run every day at 00:05.

### What I tried
All of it went through the public calls, mostly from another project that added the package.
- README.md's program and test, and the demo. The internal calls can't be reached from outside.
- Drawn histories of 120 steps, with reports that tie or lie 1 ms either side of a month's start, many withdrawals and ledger faults. Unsent fees matched a schedule that never had the withdrawn reports, the right months were waived or refunded, and support agreed with the ledger.
- A copy cut off at each character, doubled, with a byte-order mark, and with quotes and a line break in a number. Also a copy that the previous version wrote.
- A million cards, each replaced, failed twice, charged, refunded by 64 tasks, saved and restored. No stage took over 4 s, and the money added up. Withdrawing is slow only in bulk from one card: all of 10,000 reports took 0.9 s, and all of 40,000 took 15 s.

### Bug: a new withdrawal, made just after a restore, loses a refund or a waiver
This is near open question 2 in NOTES.md, but that and README.md only warn of a withdrawal that's *repeated* on an older copy, and say to save after it. Here it's made once and saved at once. It only has to come before the restored card's first successful run.

**A refund.** Save on 2028-02-25. March is charged, which leaves 20.00. On 2028-03-10, restore that copy, with no calls to repeat. Report a purchase dated 2028-02-20, withdraw it, save, and go on running.
- *Right:* 22.50, with March refunded. March had been sent and charged, and README.md says that such a month "ends as it would have", so it "gets its refund". The same steps give 22.50 without the restore, and 22.50 without the withdrawal.
- *Seen:* 20.00 on 2028-03-20, with no refund, and support is told that March "was charged".

**A waiver.** Report a purchase dated 2027-09-20, and save on 2028-01-31. February's waiver is sent on 2028-02-01 and fails (`Ledger.fail_next(:refused)`). Restore the copy, withdraw the purchase, save, and go on running.
- *Right:* 25.00, since a month that has been sent "keeps its waiver", even with no answer. Again that's the result without the restore, or without the withdrawal.
- *Seen:* February is charged, and she has 22.50. With `:held_up`, and the waiver delivered after the next run, she's back at 25.00, but on 2028-02-20 support is still told that February "was charged".

### Known gaps that can hurt a holder, for the owner to decide
README.md or NOTES.md names each of these. I saw them all, and the worst come first.
1. **Withdrawing from the previous version's copy charges a card that's in use** (open question 1). That version is told of purchases on 2027-09-05 and 2027-09-20, and saves. The second is withdrawn. Ann pays eight fees in the year after her real purchase, and has 5.00 on 2028-09-30. Nothing warns of it. Reporting the first again refunds all eight.
2. **A real report is silently dropped if it matches a withdrawn one.** A wrong-card purchase dated 2027-09-20 is withdrawn, and Ann's own purchase is reported with the same time. It's accepted and ignored, and February 2028 is charged. The ticket asks for this, but it's likely if a till sends only dates. A mistaken withdrawal can't be undone either, except by a report with another time or kind.
3. **A schedule that has never run believes any clock,** and README.md allows a restart from an empty one. With a purchase on 2027-05-20, a first run at 2037-06-01 takes 2.50. Confirming the right time doesn't refund it, and the next charge is for 2037-07.
4. **A repeated withdrawal loses a refund that support has promised** (open question 2). March 2028 is charged, a purchase dated 2028-02-20 is reported and withdrawn, and support says that March "is being refunded". The refund is held up, a copy from 2028-02-25 is restored, and both calls are repeated. The refund isn't sent again. When the held one arrives, support goes on saying "was charged".
5. **A clock that's under 35 days ahead takes a fee early.** A run at 2028-02-01, when it's really 2027-12-29, takes 2.50 before the year is up. It's only refunded if she uses the card before February.
6. **A delayed charge can come out of a reload.** She has 1.00, February's charge is held up, and she reloads 10.00, which is reported. The charge then arrives, and she's left with 8.50.
7. **A damaged copy can be believed.** With `last_sent` cut out of a withdrawal, a copy restores, and the refund that it owed isn't made.

## 2027-01-07, of ca1329e
The code is as it was at the review above, whose findings aren't repeated here. Ann's card is the same too.

### What I tried
All of it went through the public calls, from another project that added the package.
- Runs that are stopped among stuck cards, by a deadline or a cancel, with `run_due` and with 1 to 8 tasks of the caller's own. With no new work between runs, `run_due` and a single task always reached Ann, for 1 to 39 stuck cards and runs of 31 s to 241 s.
- Reports timed to the microsecond, which can still be withdrawn after a restore.
- Support's calls and `confirm_time` with times far outside the calendar, and the months 0000-01 and 9999-12. Nothing panicked, and the copy restored.
- Copies with the fee spelled in other ways. 2.5 and 25e-1 load, 2.505 is refused, and no refusal showed a card's number.

In the first two bugs, some other cards like Ann's were issued before hers. All were charged for February on 2028-02-02, and then a purchase dated 2028-01-20 is reported for her and for each stuck card. From then on the ledger never answers for a stuck card, and a run starts every 5 minutes.

### Bug 1: with the caller's own tasks, stuck cards hold up a refund for good
There are five stuck cards, and the ledger takes 2 s to answer for Ann. Each run is this, with two tasks:
```stet
due = Fees.due_cards(Clock.now())
_ = tasks.within(31s, () => tasks.map(due, 2, card_id => run_card(card_id)))
```
- *Right:* 25.00 within a few runs. Rule 8 in NOTES.md says that stuck cards can't hold up a refund for good, and README.md only asks that such tasks "run for over 30 seconds". With `run_due`, or with one task, she's refunded on the sixth run.
- *Seen:* 22.50 after 8,640 runs, on 2028-03-03. Support says that the fee "is being refunded", and that "the ledger did not answer in time". A built program on the real clock hadn't refunded her after 14 runs either, and its list of due cards just alternated between two orders.

Longer runs and more tasks don't cure it, though it depends on the number of stuck cards. She had no refund after 300 runs in each of these:

| Stuck cards | Tasks | Run | Ann's request |
|-|-|-|-|
| 5 | 2 | 40 s | 15 s |
| 33 | 2 | 245 s | 10 s |
| 69 | 4 | 245 s | 10 s |
| 61 | 8 | 100 s | 15 s |

### Bug 2: if `run_due` is stopped by a cancel, one stuck card holds up a refund while other work keeps coming
A hundred healthy cards were issued first, then one stuck card, and then Ann's. Before each run, one more of the healthy cards gets the same late report. The ledger takes 2 s for all but the stuck card, and answers `:canceled` when it's canceled. Each run is `tasks.cancel_when(() => run_due(), () => _ = tasks.sleep(31s))`.
- *Right:* 25.00 by the third run. README.md says that "with `run_due`, each stuck card delays another by two runs at most". Without the stuck card she's refunded on the first run, and with a deadline in place of the cancel, on the third.
- *Seen:* 22.50 after all 100 runs. Support says that the fee "is being refunded", and shows no failed try. It's the same with 1 s requests and runs of 60 s, with 35 new refunds before each, or runs of 4 minutes, with 215.

### Bug 3: a withdrawal misses a month that a stopped run never sent
This is minor, and costs the issuer one fee. One stuck card was issued before Ann's, and she has a mistaken purchase dated 2027-09-20. On 2028-02-01, `tasks.within(30s, () => run_due())` ends, and the ledger's `post` has only been called for the stuck card. Withdraw the purchase, and run again with a working ledger.
- *Right:* 22.50. The ticket says that fees that "haven't yet been sent to the ledger" are decided as if the report had never been made. With two stuck cards ahead of her, that's what happens.
- *Seen:* 25.00, and support is told that February "was not charged, because of a purchase on 2027-09-20".

### More known gaps that can hurt a holder, for the owner to decide
README.md or NOTES.md names each of these. I saw them all, and the worst come first.
1. **Support can read out a card's number, even someone else's.** For card 6006491234567890, the ledger's reasons "card 6006 4912 3456 7890 is locked" and "deadlock with 6006490000001111" both appear whole in the explanation. The second number is another card's in the same schedule.
2. **A sale with a mistyped year is charged at once, and can't be corrected.** A card that's sold on 2027-01-15 is issued as 2017-01-15, and the next run takes 2.50. Issuing it again with the right date is refused, and a sale can't be withdrawn as a report can.
3. **A slow till can decide whether a delayed fee is taken.** The ledger is down from 2028-02-01 to 2028-02-20, and Ann makes a purchase on 2028-02-10. If that's reported at once, February costs nothing. If it's reported on 2028-02-21, she pays 2.50, and support's explanation doesn't mention the purchase.
