# Notes

## Open questions about the spec
- **Does the credit wait for an edit that's dated after the period, and that also clears the entry's contract or cuts it to 0:00?** With no contract it waits, since that's neither a move nor any other edit whose credit goes out. At 0:00 it goes out, since no new line will ever follow, and no row would show the desk that it was waiting.
- **Should a run exit 1 if the desk edits and issues its draft, but the records still agree?** It exits 0. That's so if the desk shortens a line, or removes an edited entry's new line and leaves its credit. The minutes count as waiting, and the next run bills them.
- **Could `GET /claims` list each claim's entries?** API.md doesn't ask for that, so a run takes those of an earlier run's claim from its invoice or draft. README.md's Limits says what that misses.
- **Do claims that an earlier run left, and that can't be closed, count toward the three in a row that end a run?** No. If they did, three such contracts would stop everyone's billing, run after run. So during an outage each run may leave three more claims open.

## Rules that must always hold
1. Every approved minute is billed, prepaid, written off or waiting, and only one of these.
2. A client's net charges never pass the contract's cap. README.md gives the limits of that.
3. An issued invoice is never edited or issued again.
4. A client isn't charged for time while prepaid hours are left, and never gets more prepaid hours than were bought.
5. A credit gives back just what was charged for those minutes, and never more.
6. Only a draft that says what we worked out is issued.
7. An entry is marked billed only if its invoice was issued, and released only if that invoice never can be, whatever crashes or runs at the same time.
8. While a contract is over its limits, nothing is charged to it, none of its billable time is written off, and correcting a name moves no money.
9. A contract whose records disagree gets no new invoice, and one that shares no entry with it is billed as usual.
10. A reprint changes nothing on either service.
11. Nothing is trued up unasked.
12. A true-up never changes how many minutes are invoiced for an entry, and leaves its contract within its cap and prepaid hours.
13. After a true-up, none of the time that it covers is charged for or written off while prepaid hours are left, or written off while another minute of it fits under the cap.
14. Repeating a true-up with nothing else changed issues nothing, and neither a crash nor two runs at once issues one twice.
15. A run with `--hold-credits` issues no credit.
16. No credit is lost by being held. If it's still owed, the next plain run issues it, once.
17. An issued line that names no entry never stops a run, and its invoice always counts toward the cap.
18. Where only a name, role or date was corrected, the period never lets the credit go out without the new line.
19. A run never exits 0 after marking an entry billed on an invoice that has no line for it.

## Other rules
- API.md defines the two services. Real ones need an adapter that keeps the promises listed there.
- A cap is for one contract, over its whole life, before tax. A client with two contracts has two caps, and gets two invoices. Prepaid hours were paid for elsewhere, so they don't count toward it.
- Work over the cap is written off, and stays so if the cap is raised or a later credit makes room. It's only priced again by a true-up, or if the entry's date, person, role, contract or `billable` is changed.
- The total of an invoice that was made by hand counts toward the cap, if it was issued before the run read the invoices. Entries that are marked billed from before this program was in use need their lines on the invoice service.
- On an issued invoice, a line whose `entry` is left out or null isn't time, and is ignored whatever else it holds. So is one that isn't a JSON object. Any other `entry`, even an empty one, has its line checked in full. One of this program's drafts that gains any line is discarded.
- An edit doesn't count before it's approved. What was invoiced stands until then, or until the entry is rejected or deleted.
- Prepaid hours that a credit frees go only to later work, and not to time that was already charged for, unless the contract is trued up. So a contract can end with hours unused.
- A credit goes to the client that the contract has now.
- If a contract that owes a credit is no longer listed, the credit isn't issued, and an entry that moved from it waits, until it's listed again. The desk is told, and the exit code is 0.
- An entry that moved is billed after its new contract's other work in that run, which gets the prepaid hours and the room under the cap first.
- A contract gets one invoice in a run, a second if an entry moved to it from another contract, and one more if it's trued up. Each is issued even if its total is zero or negative, since it's the record of prepaid time, write-offs and credits.
- A bill whose total is beyond API.md's limit isn't sent, and the run exits with 1.
- Credits come first, unless they're held, and the prepaid hours and room that they free are used on the same invoice. Entries from the same day go in the order of their ids, as text.
- An entry's price is rounded once, half a cent up. Only whole minutes are billed, so charges may stop just short of the cap.
- An entry that gets longer has an extra line, at the rate that it's invoiced at. One that gets shorter loses written-off minutes first, then billed ones, then prepaid ones. If it's cut to nothing and credited, any minutes that it gets later are new work.
- An entry whose date, person, role, contract or `billable` changes is credited in full, and then billed as new work. If it moved, the new contract is charged only after the old one's credit has been issued.
- A change to a contract's rates or prepaid hours doesn't alter what has been invoiced, until the contract is trued up.
- A contract is *over its limits* if its net charges are above its cap, or it has used more prepaid time than it has, after the run's credits for entries that were rejected, deleted, only shortened, moved to another contract or made not billable. One that's exactly at a limit isn't. The desk is told of the excess, which isn't refunded.
- On such a contract those credits are still issued, and work that isn't billable is still written off. All other work waits, extra minutes included. Any other edit gets neither its credit nor its new line: all of the entry's approved minutes count as waiting, and it isn't listed as owed a credit. The summary lists both as `waiting: the contract is over its limits`, unless they have another reason. That doesn't change the exit code.
- Clearing an invoiced entry's contract doesn't move it to another. It's any other edit, so its credit waits while the contract is over its limits.
- So is an edit, such as a name, to work that was already written off as not billable: the old write-off stands, and the entry is listed as waiting. Extra minutes alone are still written off.
- In the usual billing, `--through` holds back charges. Credits for entries that were rejected, deleted, only shortened, moved to another contract or made not billable go out whatever the date.
- Any other approved edit that would be credited in full and billed anew gets neither line while the entry's date, as it now stands, is after the period. What was invoiced stands, and frees no room or prepaid hours. All of the entry's approved minutes count as waiting, and are listed as `waiting: edited, and dated after the period`, unless they have another reason, such as the contract's limits. No credit is listed as owed or held for it, and the exit code doesn't change. The first plain run that reaches its date issues both lines, by the usual rules.
- Work that isn't billable is written off, and shows on the invoice at no charge. Work at a rate of zero is billed at zero. Neither uses prepaid hours.
- Work waits if it has no contract, no rate, or two different rates that begin on the same day. The summary lists it in every run, and lists a write-off when its invoice is issued. Neither changes the exit code.
- An invoice that an earlier run issued and left unmarked is in the summary of each run that finds its claim open, so the desk may see it twice. A dry run counts it in the totals, but doesn't list it.
- `--reprint` calls only the invoice service, so it works even if a mark names no issued invoice. It exits with 3 if the invoices can't be read. If two issued invoices have one number, it prints both.
- An invoiced entry that the time service stops listing isn't credited, since it may only have been archived. The desk is told.
- A wrong invoice service is noticed only once some entry is marked billed.
- An entry's *records disagree* if it's marked billed on an issued invoice that has no line for it, or its issued lines don't add up. The desk can cause either by removing a line from one of this program's drafts and issuing it. That stops the contracts that the entry names, has issued lines on, or is marked billed on. They get no new invoice and no row under Approved time to date, and an entry that moved from one waits.
- For each such contract and entry, Needs attention and standard error say `not billed: the records of entry e2 disagree`, and the exit code is 1, in a dry run too. Standard error adds how, and if both are wrong it names the lines. The entry isn't counted as waiting, or as owed a credit. A dry run closes no claim, so it doesn't see a mark that closing one would make.
- If the desk makes records disagree by editing and issuing a draft while its run is at work, that same run reports it, lists the invoice as it was issued, and sends nothing more to the contracts that are stopped.
- A record that's malformed or out of range, or a mark that names no issued invoice, stops the whole run before it changes anything, even a claim that was left open. Of a draft or a void invoice in the list, only the reference and the status are read.
- One contract's failure doesn't stop the others, but once three in a row have found the time service down or busy, or ended with a claim that couldn't be closed, the rest are left for the next run. It's down or busy if the last try to open the claim got 429, 502, 503, 504, a refused or dropped connection, or no answer, however it answers other calls. A 409 isn't that.
- The entries in a claim that a run can't close wait, even if they've moved to another contract. They take none of its room or prepaid hours, and its other work is billed as usual. They count as waiting, and get no row for that under Unbillable work. A dry run takes no notice of claims.
- If that claim's own contract has more to bill, standard error adds `its next invoice waits until its open claim is closed`.
- A call may take a minute, and is tried up to three times. A request to issue isn't repeated if it may have been carried out.

### True-ups
- After all of the usual billing, each contract that `--true-up` names gets its true-up, once and in the order asked, if that has any line. It's sent like any other bill, and fails with the same messages.
- It covers the contract's approved, billable entries that are in the period and invoiced in full as they now stand. Each step goes through them all, oldest first, before the next begins:
  1. An entry whose clear rate differs from its invoiced rate is credited in full, takes the new rate, and goes on with all of its minutes written off. One with no clear rate keeps its own.
  2. The prepaid hours that are left replace each entry's billed minutes, which are refunded, and then its written-off ones. Work at a rate of zero uses none.
  3. Each entry's written-off minutes are billed at its rate, as many whole minutes as fit under the cap.
- An entry whose rate changed gets its credit and one new line, and any other gets one line for the difference, if there is one. Step 1's credits come first, then the other lines, each group oldest first.
- A contract gets no true-up if `its records disagree`, `its usual billing was left unfinished`, or `the contract is over its limits`. If it was named, standard error says `not trued up: ` and the first of those that applies, and the exit code is 1, even if the true-up would have had no line.
- For that, only issued invoices count toward the limits, and not a credit for an edit that was made during the run.
- The usual billing is unfinished if one of the contract's bills wasn't issued as planned and marked, a claim on it couldn't be closed, or the records couldn't be read again for a round that might have billed it.
- It isn't unfinished just because an entry that moved to the contract is still waiting for its old contract's credit, or for that contract's claim to be closed. That entry later gets what prepaid hours and room are left.
- A run that has invoiced a named contract reads the records again before the true-ups. If that fails, none is sent. That, or a named contract that's no longer listed by then, also says `not trued up: ` and exits with 1.
- For each contract that wasn't named but would have got a true-up, Needs attention says `a true-up would total 500.00`, even if that's zero or negative. That doesn't change the exit code.
- It says so even of a true-up that's too large for one invoice, though asking for that fails as any such bill does. An earlier `--through` may make it fit.

### Held credits
- A *credit* is any line that takes back invoiced minutes, even one for 0.00. `--hold-credits` plans each bill as a plain run would, and leaves those lines off. A contract that's left with no lines gets no invoice. Nothing is remembered, so the desk signs credits off by running without it.
- No line is priced differently for it. Each of the others is issued as it stands, oldest first, or else waits whole:
  - An entry whose credit is held gets no other line, on any contract. So an edited entry's new line waits for its credit.
  - Work that needs the room under the cap or the prepaid hours that a held credit would free waits for it, and isn't priced on what's left.
  - Billable work waits if the issued invoices are over the contract's limits, since a held credit doesn't count toward them.
  - A line waits if, after the lines that were kept before it, it would pass the cap or the prepaid hours, charge for or write off billable time while prepaid hours are left, or write it off while a minute's rate is left under the cap. Later work that does fit is still billed.
- The summary lists such work as `waiting: a credit is held`, unless it has another reason.
- For each credit that's left off, Needs attention says `a credit of 200.00 for entry e1 is held`, under the contract that owes it, in place of `entry e1 is still owed a credit`. It does so even if the rest of that bill then fails. Neither that nor the work that waits changes the exit code.
- A credit that a plain run wouldn't have issued either is reported as in a plain run. That's so if its contract isn't listed or is stopped, the edit is waiting for the contract's limits or for its date, or the plain bill is too large for an invoice.
- Such a run offers no true-up. It still closes the claims that others left, so its summary may list a credit that an earlier run issued.
