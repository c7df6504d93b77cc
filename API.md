# What the two services have to offer

Both speak JSON, and take `Authorization: Bearer TOKEN`. Money is in cents, of one currency and before tax. Unknown fields are ignored. A read has to show every write that was acknowledged before it.

A list comes in pages, as `{"items": [...], "next": "CURSOR"}`. The next page is at `?after=CURSOR`, and the last has no `next`. A response may be up to 512 MiB.

## The time service

`GET /contracts` lists the contracts. `prepaid_minutes` and `cap_cents` are totals for a contract's life, and may be left out. `hourly_cents` is from 0 to 100,000,000.

```json
{"id": "acme", "revision": 4, "client": "Acme Ltd", "prepaid_minutes": 600, "cap_cents": 500000,
 "rates": [{"role": "developer", "from": "2027-01-01", "hourly_cents": 12000}]}
```

`GET /entries` lists every entry, billed or not. A deleted one stays in the list. `status` is `submitted`, `approved`, `rejected` or `deleted`, and `minutes` is from 0 to 100,000. `invoice` is the reference that it was last marked billed with. That, `contract` and `billable` may be left out.

```json
{"id": "e1", "revision": 2, "contract": "acme", "status": "approved", "minutes": 90, "invoice": "REFERENCE",
 "work": {"date": "2027-01-04", "person": "Ann", "role": "developer", "billable": true}}
```

A *claim* reserves a contract and some entries for one invoice, and has that invoice's reference. It doesn't stop anyone from editing them.

| Call | What it does |
|-|-|
| `GET /claims` | Lists the open claims, as `{"reference": "REFERENCE", "contract": "acme"}`. |
| `PUT /claims/REFERENCE` | Opens a claim, given `{"contract": "acme", "contract_revision": 4, "entries": [{"id": "e1", "revision": 2}]}`. It's 409 if a revision isn't the current one, or another open claim has the contract or one of the entries. If the reference was used before, it succeeds and does nothing. |
| `POST /claims/REFERENCE/billed` | Closes the claim, sets each entry's `invoice` to the reference, and raises the revisions of the contract and the entries. If it's closed already, it succeeds and does nothing. |
| `POST /claims/REFERENCE/release` | Closes the claim, and changes nothing else. If it's closed already, it succeeds and does nothing. It's 404 if there never was one. |

Any edit to a contract or an entry raises its revision too.

## The invoice service

`GET /invoices` lists the invoices that belong to a contract, including any that people made by hand. `status` is `draft`, `issued` or `void`, and an issued one has a `number`. `lines` are kept as they were sent, and `total_cents` is their sum plus anything else on the invoice. A credit has negative minutes and cents, and a total can be zero or negative. It's at most 10^15 cents either way. A line whose `entry` is left out or null isn't time, and may hold anything.

```json
{"reference": "REFERENCE", "version": 2, "status": "issued", "number": "INV-1",
 "contract": "acme", "client": "Acme Ltd", "total_cents": 6000,
 "lines": [{"entry": "e1", "hourly_cents": 12000, "cents": 6000,
            "prepaid_minutes": 60, "billed_minutes": 30, "written_off_minutes": 0,
            "work": {"date": "2027-01-04", "person": "Ann", "role": "developer", "billable": true}}]}
```

Any change to an invoice raises its version. An issued invoice stays in the list, and stays issued.

| Call | What it does |
|-|-|
| `POST /invoices` | Creates a draft, given its `reference`, `contract`, `client` and `lines`. It's 409 if the reference was ever used or discarded. |
| `GET /invoices/REFERENCE` | Returns the invoice, or 404. |
| `POST /invoices/REFERENCE/issue` | Issues the draft and returns it, given `{"version": 1}`. It's 409 unless it's a draft, at that version. |
| `POST /invoices/REFERENCE/discard` | Sees to it that nothing is ever issued with this reference. A draft becomes void, and one that hasn't arrived yet will be refused. It's 409, and changes nothing, if the invoice was issued. |
