# Reviews

## 2027-01-07, of f350b05
Unless a case says otherwise, Ann's card was sold on 2027-01-15 with a 2.50 fee, 12 months and a balance of 25.00, and the fees run every day at 00:05.

### What I tried
All of it went through the public calls, mostly from another project that added the package.
- README.md's program and test, and the demo. The internal calls can't be reached from outside.
- Drawn histories of 120 steps, with reports that tie or lie 1 ms either side of a month's start, many withdrawals and ledger faults. Unsent fees matched a schedule that never had the withdrawn reports, the right months were waived or refunded, and support agreed with the ledger.
- A copy cut off at each character, doubled, with a byte-order mark, and with quotes and a line break in a number. Also a copy that the previous version wrote.
- A million cards, each replaced, failed twice, charged, refunded by 64 tasks, saved and restored. No stage took over 4 s, and the money added up. Withdrawing is slow only in bulk from one card: all of 10,000 reports took 0.9 s, and all of 40,000 took 15 s.

### Bug: a new withdrawal, made just after a restore, loses a refund or a waiver
This is near open question 2 in NOTES.md, but that and README.md only warn of a withdrawal that's *repeated* on an older copy, and say to save after it. Here it's made once and saved at once. It only has to come before the restored card's first successful run.

**A refund.** Save on 2028-02-25. March is charged, which leaves 20.00. On 2028-03-10, restore that copy, with no calls to repeat. Report a purchase dated 2028-02-20, withdraw it, save, and go on running.
- *Right:* 22.50, with March refunded. March had been sent and charged, and README.md says that such a month "ends as it would have", so it "gets its refund". The same steps give 22.50 without the restore, and 22.50 without the withdrawal.
- *Seen:* 20.00 on 2028-03-20, with no refund, and support is told that March "was charged".

**A waiver.** Report a purchase dated 2027-09-20, and save on 2028-01-31. February's waiver is sent on 2028-02-01 and fails (`Ledger.fail_next(:refused)`). Restore the copy, withdraw the purchase, save, and go on running.
- *Right:* 25.00, since a month that has been sent "keeps its waiver", even with no answer. Again that's the result without the restore, or without the withdrawal.
- *Seen:* February is charged, and she has 22.50. With `:held_up`, and the waiver delivered after the next run, she's back at 25.00, but on 2028-02-20 support is still told that February "was charged".

### Known gaps that can hurt a holder, for the owner to decide
README.md or NOTES.md names each of these. I saw them all, and the worst come first.
1. **Withdrawing from the previous version's copy charges a card that's in use** (open question 1). That version is told of purchases on 2027-09-05 and 2027-09-20, and saves. The second is withdrawn. Ann pays eight fees in the year after her real purchase, and has 5.00 on 2028-09-30. Nothing warns of it. Reporting the first again refunds all eight.
2. **A real report is silently dropped if it matches a withdrawn one.** A wrong-card purchase dated 2027-09-20 is withdrawn, and Ann's own purchase is reported with the same time. It's accepted and ignored, and February 2028 is charged. The ticket asks for this, but it's likely if a till sends only dates. A mistaken withdrawal can't be undone either, except by a report with another time or kind.
3. **A schedule that has never run believes any clock,** and README.md allows a restart from an empty one. With a purchase on 2027-05-20, a first run at 2037-06-01 takes 2.50. Confirming the right time doesn't refund it, and the next charge is for 2037-07.
4. **A repeated withdrawal loses a refund that support has promised** (open question 2). March 2028 is charged, a purchase dated 2028-02-20 is reported and withdrawn, and support says that March "is being refunded". The refund is held up, a copy from 2028-02-25 is restored, and both calls are repeated. The refund isn't sent again. When the held one arrives, support goes on saying "was charged".
5. **A clock that's under 35 days ahead takes a fee early.** A run at 2028-02-01, when it's really 2027-12-29, takes 2.50 before the year is up. It's only refunded if she uses the card before February.
6. **A delayed charge can come out of a reload.** She has 1.00, February's charge is held up, and she reloads 10.00, which is reported. The charge then arrives, and she's left with 8.50.
7. **A damaged copy can be believed.** With `last_sent` cut out of a withdrawal, a copy restores, and the refund that it owed isn't made.
