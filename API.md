# What the two services have to offer

Both speak JSON, and take `Authorization: Bearer TOKEN`. Money is in cents, of one currency and before tax. Unknown fields are ignored. A read has to show every write that was acknowledged before it.

A list comes in pages, as `{"items": [...], "next": "CURSOR"}`. The next page is at `?after=CURSOR`, and the last has no `next`.

## The time service

`GET /contracts` lists the contracts. `prepaid_minutes` and `cap_cents` are totals for a contract's life, and may be left out. `hourly_cents` is from 0 to 100,000,000.

```json
{"id": "acme", "revision": 4, "client": "Acme Ltd", "prepaid_minutes": 600, "cap_cents": 500000,
 "rates": [{"role": "developer", "from": "2027-01-01", "hourly_cents": 12000}]}
```

`GET /entries` lists every entry, billed or not. A deleted one stays in the list. `status` is `submitted`, `approved`, `rejected` or `deleted`, and `minutes` is from 0 to 100,000. `invoice` is the reference that it was last marked billed with. That, `contract` and `billable` may be left out.

```json
{"id": "e1", "revision": 2, "contract": "acme", "status": "approved", "minutes": 90, "invoice": "REFERENCE",
 "work": {"date": "2027-01-04", "person": "Ann", "role": "developer", "billable": true}}
```

## The invoice service

`GET /invoices` lists the invoices that belong to a contract, including any that people made by hand. `status` is `draft`, `issued` or `void`, and an issued one has a `number`. `lines` are kept as they were sent, and `total_cents` is their sum plus anything else on the invoice. A credit has negative minutes and cents, and a total can be zero or negative.

```json
{"reference": "REFERENCE", "version": 2, "status": "issued", "number": "INV-1",
 "contract": "acme", "client": "Acme Ltd", "total_cents": 6000,
 "lines": [{"entry": "e1", "hourly_cents": 12000, "cents": 6000,
            "prepaid_minutes": 60, "billed_minutes": 30, "written_off_minutes": 0,
            "work": {"date": "2027-01-04", "person": "Ann", "role": "developer", "billable": true}}]}
```
