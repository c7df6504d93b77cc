# Reviews

## 2027-01-08, at 92571ed

Two bugs, both in what a run does after something has gone wrong. Neither charges a client wrongly.

### What was tried
All of it was the built program, against test/services.py with faults added.

- 16,000 random months of edits and changes of terms, each run plainly, with `--hold-credits` and with `--true-up`. The minutes added up and the limits held. Dry runs matched real ones, and repeats issued nothing. Held credits and offered true-ups matched what was then issued, and signing off ended as if nothing was held.
- 150 races of those three kinds of run, with kills, lost replies and late calls. One more run always reached the totals of an undisturbed one.
- Odd ids, names, cursors, dates, numbers, nulls and options, an address with a path, redirects, 403, 429, 500 and 503, and a full disk under the summary.
- 20,000 contracts, 5,000 rates on one contract, and 200,000 entries that were all renamed or disputed. The slowest run took 17 s, to issue 20,000 invoices.

### Bugs

**1. A run whose own draft is issued without one of its charges exits 0, and says that nothing needs attention.**

- *Input.* acme charges 100.00 an hour, with no limits. e1 (1:00) and e2 (2:00) are approved and unbilled. Run with no options. After the run creates its draft, and before it reads it back, the desk removes e2's line and issues the draft as INV-1, for 100.00.
- *Right answer.* Exit 1, and tell the desk. README.md says that 0 means "Everything that could be billed was". NOTES.md names this very slip as records that disagree, which get `not billed: the records of entry e2 disagree` and exit code 1. The run says just that if the line removed is the credit for a corrected name.
- *What it did.* It marked both entries billed, and exited 0 with nothing on standard error. The summary had 2:00 waiting, `Unbillable work: none` and `Needs attention: none`. So 200.00 went unbilled with no warning. Only the next run said that the records disagree, and it stopped acme.

**2. Claims that an earlier run left, and that can't be closed, don't make a run give up. Each retry ties up three more contracts.**

- *Input.* Twelve contracts have one unbilled entry each. The invoice service answers reads, but answers 503 to every POST. Run four times, as README.md says to after exit code 1.
- *Right answer.* NOTES.md says that once three contracts in a row have "ended with a claim that couldn't be closed, the rest are left for the next run". The first run leaves three claims open. Each later run fails to close those three, so it should stop there and open no more.
- *What it did.* The runs left 3, 6, 9 and 12 claims open, and took 13, 21, 27 and 34 s. The fourth failed to close nine claims in a row, and then opened three more. Of each of the nine it also said `it was edited just now, or another run is billing it`, though neither was so. Once the service was back, one run put everything right.

### For the owner to decide
README.md or NOTES.md allows each of these, but each could hurt a user. All were seen in the program, and exit 0 unless it says otherwise. The rate is 100.00 an hour.

1. **Signing off issues credits that nobody saw.** `--hold-credits` showed one credit of 200.00. Another entry was then deleted, and the plain run credited 10,200.00. The desk can't sign off just the credits that it was shown.
2. **A refund made by hand is made again.** 1,000.00 was billed and then refunded by hand. When the entry was rejected, the run refunded 1,000.00 more. Likewise, after a rate was corrected to 80.00 and 200.00 refunded by hand, the summary offered a true-up of -200.00, and that was issued. A true-up also billed back a goodwill credit of 100.00 on a contract at its cap.
3. **Correcting a name can change the price.** 10:00 was billed, and the rate for its date was later changed to 120.00. Changing Ann to Anne then charged the client 200.00 more, with no true-up asked for.
4. **README.md's repair bills older work twice.** An entry was marked billed on an invoice from before this program, which had a total but no lines. That stopped its contract (exit 1). Clearing the mark, as README.md says to, billed it again.
5. **The cap can be passed during a run.** With a cap of 100.00, an invoice of 50.00 made by hand during the run left net charges of 150.00. A cap lowered to 50.00 after the claim was passed too. Neither run's summary said so.
6. **A credit goes to the contract's new client.** Acme was billed 100.00, the client was changed to Newco, and a rejection credited Newco.
7. **A contract can stay over its limits when an approved edit would end that.** 10:00 was billed, and the cap was lowered to 900.00. The entry was cut to 1:00 and its date corrected. The client gets no refund until the cap is raised, and the summary doesn't say that one is owed.
8. **A small held credit can hold up a large charge.** With 400.00 left under the cap, a held credit of 1.67 kept all of a new 10:00 entry off the invoice. This is the second open question in NOTES.md.
9. **One bad record stops every client (exit 3).** That was so for a deleted entry with -5 minutes, for `"prepaid_minutes": null`, and for a hand-made invoice with a line for travel that named no entry. Such an invoice is issued, so it may not be possible to correct it.
10. **A wrong invoice service isn't noticed before the first mark.** A first invoice was issued but couldn't be marked. A run against an empty invoice service then released its entry, and invoiced it again there.

The overflow that README.md names is real too, but took over 9,000 invoices of the largest total.
