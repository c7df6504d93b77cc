# Notes

## Rules that must always hold
1. Every approved minute is billed, prepaid, written off or waiting, and only one of these.
2. A client's net charges never pass the contract's cap. README.md gives the limits of that.
3. An issued invoice is never edited or issued again.
4. A client isn't charged for time while prepaid hours are left, and never gets more prepaid hours than were bought.
5. A credit gives back just what was charged for those minutes, and never more.
6. Only a draft that says what we worked out is issued.
7. An entry is marked billed only if its invoice was issued, and released only if that invoice never can be, whatever crashes or runs at the same time.
8. While a contract is over its limits, nothing is charged to it, none of its billable time is written off, and correcting a name moves no money.
9. A contract whose records disagree gets no new invoice, and one that shares no entry with it is billed as usual.
10. A reprint changes nothing on either service.
11. Nothing is trued up unasked.
12. A true-up never changes how many minutes are invoiced for an entry, and leaves its contract within its cap and prepaid hours.
13. After a true-up, none of the time that it covers is charged for or written off while prepaid hours are left, or written off while another minute of it fits under the cap.
14. Repeating a true-up with nothing else changed issues nothing, and neither a crash nor two runs at once issues one twice.
15. A run with `--hold-credits` issues no credit.
16. No credit is lost by being held. If it's still owed, the next plain run issues it, once.
17. An issued line that names no entry never stops a run, and its invoice always counts toward the cap.
18. Where only a name, role or date was corrected, the period never lets the credit go out without the new line.
19. A run never exits 0 after marking an entry billed on an invoice that has no line for it.

## Other rules

### Prices and invoices
- A cap is for one contract, over its whole life, before tax. A client with two contracts has two caps, and gets two invoices. Prepaid hours were paid for elsewhere, so they don't count toward it. The total of an invoice that was made by hand does, if it was issued before the run read the invoices.
- An entry's price is rounded once, half a cent up. Only whole minutes are billed, so charges may stop just short of the cap.
- Work that isn't billable shows on the invoice at no charge, and work at a rate of zero is billed at zero. Neither uses prepaid hours.
- Credits come first on an invoice, and the prepaid hours and room that they free are used on that same invoice. They don't go to time that was already invoiced, unless the contract is trued up, so a contract can end with hours unused.
- Entries from the same day go in the order of their ids, as text.
- A contract gets one invoice in a run, a second if an entry moved to it from another contract, and one more if it's trued up. Each is issued even if its total is zero or negative, since it's the record of prepaid time, write-offs and credits.
- A bill whose total is beyond API.md's limit isn't sent, and the run exits with 1. An earlier `--through` may make it fit.

### Edits
- An edit doesn't count before it's approved. What was invoiced stands until then, or until the entry is rejected or deleted.
- An entry that gets shorter loses written-off minutes first, then billed ones, then prepaid ones. If it's cut to nothing and credited, any minutes that it gets later are new work.
- An entry whose date, person, role, contract or `billable` changes is credited in full, and then billed as new work. If it moved, the new contract is charged only after the old one's credit has been issued, and after its own other work in that run, which gets the prepaid hours and the room first.
- An invoiced entry is *withdrawn* if it was rejected, deleted, only shortened, moved to another contract or made not billable. Its credit goes out whatever the period and the limits. Any other edit that's credited is a *correction*. That includes clearing the entry's contract, and changing the name on work that was written off as not billable.
- A correction gets neither its credit nor its new line while its contract is over its limits, or while the entry's date, as it now stands, is after the period. What was invoiced stands, and frees no room or prepaid hours. All of the entry's approved minutes count as waiting, and no credit is listed as owed or held for it. The first plain run that finds neither obstacle issues both lines.
- A correction that also cuts the entry to 0:00 doesn't wait for its date, since no new line will follow.
- A credit goes to the client that the contract has now.
- If a contract that owes a credit is no longer listed, the credit isn't issued, and an entry that moved from it waits, until it's listed again. The desk is told, and the exit code is 0.
- An invoiced entry that the time service stops listing isn't credited, since it may only have been archived. The desk is told.

### Work that waits
- Whether a contract is over its limits is judged after the run's credits for withdrawn entries. One that's exactly at a limit isn't over it. The desk is told of the excess, which isn't refunded. On such a contract, an entry's extra minutes wait like any other billable work, or are written off if they aren't billable.
- Unbillable work lists a write-off when its invoice is issued. It lists waiting work in every run, with the first of these reasons that applies. None of that changes the exit code.
  1. `it has no contract`, or `there's no such contract`.
  2. `its old contract hasn't credited it yet`.
  3. `no clear rate for this role and date`, if there's none, or two different ones begin on the same day.
  4. `the contract is over its limits`.
  5. `a credit is held`.
  6. `edited, and dated after the period`.

### Records that are wrong
- A record that's malformed or out of range, or a mark that names no issued invoice, stops a run even before it closes a claim that was left open. A wrong invoice service is noticed only once some entry is marked billed.
- Of a draft or a void invoice in the list, only the reference and the status are read.
- A line names no entry if its `entry` is left out or null, or it isn't a JSON object. Any other `entry`, even an empty one, has its line checked in full.
- While an entry's records disagree, it isn't counted as waiting, or as owed a credit. The contracts that it stops get no row under Approved time to date, and an entry that moved from one of them waits.
- Needs attention and standard error name each such contract and entry, and the exit code is 1, in a dry run too. If both the mark and the lines are wrong, standard error names the lines.
- If the desk edits and issues a draft while its run is at work, that run lists the invoice as it was issued.
  - If the records then disagree, the same run reports it, and sends nothing more to the contracts that are stopped.
  - If they still agree, it exits with 0. That's so if the desk shortens a line, or removes an edited entry's new line and leaves its credit. The minutes count as waiting, and the next run bills them.

### Failures and open claims
- A call may take a minute, and is tried up to three times. A request to issue isn't repeated if it may have been carried out.
- One contract's failure doesn't stop the others, but once three in a row have found the time service down or busy, or ended with a claim that couldn't be closed, the rest are left for the next run. It's down or busy if the last try to open the claim got 429, 502, 503, 504, a refused or dropped connection, or no answer, however it answers other calls. A 409 isn't that.
- Claims that an earlier run left don't count toward those three, or three such contracts would stop everyone's billing, run after run. So during an outage each run may leave three more claims open.
- The entries in a claim that a run can't close wait, even if they've moved to another contract. They take none of its room or prepaid hours, and its other work is billed as usual. They count as waiting, and get no row for that under Unbillable work. If the claim's own contract has more to bill, standard error adds `its next invoice waits until its open claim is closed`.
- `GET /claims` needn't list a claim's entries. A run takes those of an earlier run's claim from its invoice or draft.
- An invoice that an earlier run issued and left unmarked is in the summary of each run that finds its claim open. So the desk may see it twice, and even a run that holds credits may list a credit.
- A dry run takes no notice of claims. It counts such an invoice in the totals but doesn't list it, and it doesn't see a mark that closing the claim would make.

### Reprints
- `--reprint` calls only the invoice service, so it works even if a mark names no issued invoice. If two issued invoices have one number, it prints both.

### True-ups
- Each named contract gets its true-up once and in the order asked, if that has any line. It's sent like any other bill, and fails with the same messages.
- Each step goes through all of the entries that the true-up covers, oldest first, before the next begins:
  1. An entry whose clear rate differs from its invoiced rate is credited in full, takes the new rate, and goes on with all of its minutes written off. One with no clear rate keeps its own.
  2. The prepaid hours that are left replace each entry's billed minutes, which are refunded, and then its written-off ones. Work at a rate of zero uses none.
  3. Each entry's written-off minutes are billed at its rate, as many whole minutes as fit under the cap.
- An entry whose rate changed gets its credit and one new line, and any other gets one line for the difference, if there is one. Step 1's credits come first, then the other lines, each group oldest first.
- A named contract's true-up is refused with the first of these that applies, even if it would have had no line:
  1. `its records disagree`.
  2. `its usual billing was left unfinished`, if one of its bills wasn't issued as planned and marked, a claim on it couldn't be closed, or the records couldn't be read again for a round that might have billed it. An entry that moved to it, and still waits for its old contract's credit or claim, isn't that. It later gets what prepaid hours and room are left.
  3. `the contract is over its limits`. Only issued invoices count here, and not a credit for an edit that was made during the run.
- If the records can't be read again after a named contract was invoiced, no true-up is sent. That, or a named contract that's no longer listed by then, is reported as a refusal too.
- Needs attention gives the total for each contract that wasn't named but would have got a true-up, even if that's zero, negative or too large for one invoice. That doesn't change the exit code.

### Held credits
- A *credit* is any line that takes back invoiced minutes. `--hold-credits` plans each bill as a plain run would, leaves those lines off, and remembers nothing. A contract that's left with no lines gets no invoice.
- No line is priced differently for it. Each of the others is issued as it stands, oldest first, or else waits whole:
  - An entry whose credit is held gets no other line, on any contract.
  - Billable work waits if the issued invoices are over the contract's limits, since a held credit doesn't count toward them.
  - A line waits if, after the lines that were kept before it, it would pass the cap or the prepaid hours, charge for or write off billable time while prepaid hours are left, or write it off while a minute's rate is left under the cap. Later work that does fit is still billed.
- A held credit is listed under the contract that owes it, in place of `entry e1 is still owed a credit`, even if the rest of that bill then fails. That doesn't change the exit code.
- A credit that a plain run wouldn't have issued either is reported as in a plain run. That's so if its contract isn't listed or is stopped, it's for a correction that has to wait, or the plain bill is too large for an invoice.
