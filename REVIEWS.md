# Reviews

## 2027-01-08, at 92571ed

Two bugs, both in what a run does after something has gone wrong. Neither charges a client wrongly.

### What was tried
All of it was the built program, against test/services.py with faults added.

- 16,000 random months of edits and changes of terms, each run plainly, with `--hold-credits` and with `--true-up`. The minutes added up and the limits held. Dry runs matched real ones, and repeats issued nothing. Held credits and offered true-ups matched what was then issued, and signing off ended as if nothing was held.
- 150 races of those three kinds of run, with kills, lost replies and late calls. One more run always reached the totals of an undisturbed one.
- Odd ids, names, cursors, dates, numbers, nulls and options, an address with a path, redirects, 403, 429, 500 and 503, and a full disk under the summary.
- 20,000 contracts, 5,000 rates on one contract, and 200,000 entries that were all renamed or disputed. The slowest run took 17 s, to issue 20,000 invoices.

### Bugs

**1. A run whose own draft is issued without one of its charges exits 0, and says that nothing needs attention.**

- *Input.* acme charges 100.00 an hour, with no limits. e1 (1:00) and e2 (2:00) are approved and unbilled. Run with no options. After the run creates its draft, and before it reads it back, the desk removes e2's line and issues the draft as INV-1, for 100.00.
- *Right answer.* Exit 1, and tell the desk. README.md says that 0 means "Everything that could be billed was". NOTES.md names this very slip as records that disagree, which get `not billed: the records of entry e2 disagree` and exit code 1. The run says just that if the line removed is the credit for a corrected name.
- *What it did.* It marked both entries billed, and exited 0 with nothing on standard error. The summary had 2:00 waiting, `Unbillable work: none` and `Needs attention: none`. So 200.00 went unbilled with no warning. Only the next run said that the records disagree, and it stopped acme.

**2. Claims that an earlier run left, and that can't be closed, don't make a run give up. Each retry ties up three more contracts.**

- *Input.* Twelve contracts have one unbilled entry each. The invoice service answers reads, but answers 503 to every POST. Run four times, as README.md says to after exit code 1.
- *Right answer.* NOTES.md says that once three contracts in a row have "ended with a claim that couldn't be closed, the rest are left for the next run". The first run leaves three claims open. Each later run fails to close those three, so it should stop there and open no more.
- *What it did.* The runs left 3, 6, 9 and 12 claims open, and took 13, 21, 27 and 34 s. The fourth failed to close nine claims in a row, and then opened three more. Of each of the nine it also said `it was edited just now, or another run is billing it`, though neither was so. Once the service was back, one run put everything right.

### For the owner to decide
README.md or NOTES.md allows each of these, but each could hurt a user. All were seen in the program, and exit 0 unless it says otherwise. The rate is 100.00 an hour.

1. **Signing off issues credits that nobody saw.** `--hold-credits` showed one credit of 200.00. Another entry was then deleted, and the plain run credited 10,200.00. The desk can't sign off just the credits that it was shown.
2. **A refund made by hand is made again.** 1,000.00 was billed and then refunded by hand. When the entry was rejected, the run refunded 1,000.00 more. Likewise, after a rate was corrected to 80.00 and 200.00 refunded by hand, the summary offered a true-up of -200.00, and that was issued. A true-up also billed back a goodwill credit of 100.00 on a contract at its cap.
3. **Correcting a name can change the price.** 10:00 was billed, and the rate for its date was later changed to 120.00. Changing Ann to Anne then charged the client 200.00 more, with no true-up asked for.
4. **README.md's repair bills older work twice.** An entry was marked billed on an invoice from before this program, which had a total but no lines. That stopped its contract (exit 1). Clearing the mark, as README.md says to, billed it again.
5. **The cap can be passed during a run.** With a cap of 100.00, an invoice of 50.00 made by hand during the run left net charges of 150.00. A cap lowered to 50.00 after the claim was passed too. Neither run's summary said so.
6. **A credit goes to the contract's new client.** Acme was billed 100.00, the client was changed to Newco, and a rejection credited Newco.
7. **A contract can stay over its limits when an approved edit would end that.** 10:00 was billed, and the cap was lowered to 900.00. The entry was cut to 1:00 and its date corrected. The client gets no refund until the cap is raised, and the summary doesn't say that one is owed.
8. **A small held credit can hold up a large charge.** With 400.00 left under the cap, a held credit of 1.67 kept all of a new 10:00 entry off the invoice. This is the second open question in NOTES.md.
9. **One bad record stops every client (exit 3).** That was so for a deleted entry with -5 minutes, for `"prepaid_minutes": null`, and for a hand-made invoice with a line for travel that named no entry. Such an invoice is issued, so it may not be possible to correct it.
10. **A wrong invoice service isn't noticed before the first mark.** A first invoice was issued but couldn't be marked. A run against an empty invoice service then released its entry, and invoiced it again there.

The overflow that README.md names is real too, but took over 9,000 invoices of the largest total.

## 2027-01-08, a second review, at 5512f54

Three more bugs. None charges a client wrongly. The code hasn't changed since the review above, so its two are still open.

### What was tried
All of it was the built program, against two servers with different tokens, made from test/services.py.

- About 60,000 random months on four contracts, with entries that moved or were archived, contracts that stopped being listed, and invoices made by hand. In 11,000 of them a run was killed, and the desk removed a line from its draft and issued it. The stopped contracts, the exit code and Approved time to date matched a separate calculation, and all waiting work in the period had a reason. Held credits matched a plain run's credits, reprints matched summaries, and README.md's repairs always got a contract going again.
- Each of a bill's five calls failing by itself for every contract, with 401, 408, 502, 503, 504 or a dropped connection. One more run always reached the right total.
- What a run prints when another overtakes it, Ctrl-C and SIGTERM, and a draft that the desk issues with another client, contract, rate, length or total.
- Replies that were chunked, cut short, empty, HTTP/1.0 or exactly 512 MiB, odd unknown fields, and a local date that wasn't UTC's.
- A million entries on one invoice (16 s), 200,000 that all moved among 2,000 contracts (9 s), and 6,000 reprints or 2,000 `--true-up` options in one command.

### Bugs
The rate is 100.00 an hour, with no limits.

**1. One contract's claim that can't be closed stops all of another contract's billing, if an entry moved between them.**

- *Input.* e1 (1:00) was billed to acme, and is then moved to bolt. The time service answers 500 to marking acme's claim billed, and every other call works. Run once, which issues acme's credit. Add e2 (10:00) on bolt, and run twice more.
- *Right answer.* NOTES.md says "One contract's failure doesn't stop the others". e1 may have to wait for acme's claim, but bolt should be invoiced 1,000.00 for e2. It is, if e1 was shortened and not moved.
- *What it did.* bolt got no invoice in either run. Each exited 1 and said twice of bolt `it was edited just now, or another run is billing it`, though neither was so. `--dry-run` planned 1,100.00 for bolt, and exited 0. bolt was billed only once acme's claim could be closed.

**2. A run that another overtakes reports a held credit that was never owed, and exits 0.**

- *Input.* e1 (10:00) was billed to acme. Start `--hold-credits`. After it has read the entries, and before it reads the invoices, e1 grows to 12:00 and a second run bills the extra 2:00.
- *Right answer.* `Needs attention: none`, or exit 1 so that the desk runs it again. Nothing was ever cut or rejected, and TICKET.md has that row only for a credit that a plain run would have issued. README.md says that either of two runs "may have to be repeated", but nothing tells the desk that this one has to be.
- *What it did.* It said `a credit of 200.00 for entry e1 is held`, showed 10:00 billed beside net charges of 1,200.00, and exited 0 with nothing on standard error. So the desk is asked to sign off a refund of a correct charge. The next plain run issued nothing.
- A plain run that's overtaken at the same point also exits 0 with a false row. If the other run trued acme up to a new rate of 80.00, it says `a true-up would total 200.00`. If the other billed a new entry, it says `entry e2 was invoiced, but the time service doesn't list it`.

**3. A run never gives up on a time service that's too busy to open claims.**

- *Input.* Eight contracts have one unbilled entry each. Every `PUT /claims/REFERENCE` gets 503. Other calls are answered as API.md says, so releasing a claim that never arrived gets 404. No claim is left over, unlike in the first review's bug 2.
- *Right answer.* NOTES.md says that "once three in a row have found the time service down or busy", the rest are left for the next run. So five should be `not tried`.
- *What it did.* It tried all eight, and exited 1. It did the same for 502, 504 and a dropped connection. When that call got no answer at all, five contracts took 15 minutes, at three minutes each. At that pace 200 would take ten hours, where giving up takes nine minutes.

### For the owner to decide
These are besides the ten above. README.md or NOTES.md allows each. All were seen in the program, and exit 0 unless it says otherwise.

1. **Correcting a name can refund the whole entry, with no warning.** 10:00 dated 2027-01-04 was billed, and Ann was changed to Anne. A run with `--through 2026-12-31` issued -1,000.00 and no new line. The time showed as waiting, but neither Unbillable work nor Needs attention had a row.
2. **A mistyped year isn't noticed.** An approved entry dated 2062 waits with no row to name it. Giving an invoiced entry that date refunded it in full, just as quietly. `--through 2072-12-31` is accepted, and billed work that's dated in the future.
3. **A held credit drops out of sight if its entry is submitted again.** 1,000.00 was billed, the entry was rejected, and its credit was held. It then went back to `submitted`. The run that signed credits off issued nothing, and all four sections said `none`. The client stays charged for work that isn't approved, and the desk isn't told.
4. **The program can't undo a limit that was typed too high.** With a cap of 5,000.00 for 500.00, a client was billed 1,000.00. Once the cap was corrected the excess was reported, but `--true-up` was refused (exit 1). It was the same for 100 prepaid hours in place of 10, with 12 used: the other two can't be billed, and all new billable work waits.
5. **Undoing an edit doesn't always undo its charge.** Of 10:00, half was billed and half written off, and then the cap was raised. The entry was mistyped as 12:00, which charged 200.00. Putting it back to 10:00 credited 0.00.
6. **Ctrl-C loses the list of what was issued and written off.** A run was stopped after its first invoice, which wrote off 9:00. It printed nothing, and the next summary had that only in its totals. `--reprint` needs the invoice's number, which neither run gave.
7. **Archiving old entries buries Needs attention.** With 200,000 invoiced entries no longer listed, it had 200,000 rows for them. Held credits are listed in that same table.
