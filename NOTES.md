# Notes

## Open questions about the spec
SPEC.md is a brief, so each of these is a decision that the owner may want to change.

- **What are the two services' APIs?** None is given, so API.md defines them. Real services need an adapter that keeps the promises listed there.
- **Is work over the cap written off, or does it wait for a higher cap?** It's written off, and stays so if the cap is raised or a later credit makes room. Only an edit to the entry has it looked at again.
- **What if a cap is lowered below what has been charged?** Nothing more is charged and the desk is told, but nothing is refunded, since a mistyped cap would then give money away for good. The same goes for prepaid hours that are lowered below what has been used.
- **Is the cap for a client or for a contract?** For a contract, over its whole life, before tax. A client with two contracts has two caps, and gets two invoices. Prepaid hours were paid for elsewhere, so they don't count toward it.
- **Does an edit count before it's approved?** No. What was invoiced stands until the edit is approved, or the entry is rejected or deleted.

## Rules that must always hold
1. Every approved minute is billed, prepaid, written off or waiting, and only one of these.
2. A client's net charges never pass the contract's cap.
3. An issued invoice is never edited or issued again.
4. A client isn't charged for time while prepaid hours are left, and never gets more prepaid hours than were bought.
5. A credit gives back just what was charged for those minutes, and never more.
6. Only a draft that says what we worked out is issued.
7. An entry is marked billed only if its invoice was issued, and released only if that invoice never can be, whatever crashes or runs at the same time.
