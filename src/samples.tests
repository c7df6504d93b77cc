// Values that the tests of several modules share.
import time
import ./contracts { Contract, Rate }
import ./entries { Entry, EntryId, Work }
import ./invoices { Invoice, Line }
import ./money { Minutes }

pub fn day(text: Str) -> time.Date { time.Date.parse(text) else panic("that's a date") }

// A developer costs 1.00 a minute in January, and 2.00 from February. A lead costs 100.00 an hour.
pub fn acme() -> Contract {
  Contract {
    id: "acme",
    revision: 1,
    client: "Acme Ltd",
    rates: [
      Rate { role: "developer", from: day("2027-02-01"), hourly_cents: 120_00 },
      Rate { role: "lead", from: day("2027-01-01"), hourly_cents: 100_00 },
      Rate { role: "developer", from: day("2027-01-01"), hourly_cents: 60_00 },
    ],
  }
}

pub fn work(date: Str = "2027-01-10", role: Str = "developer") -> Work {
  Work { date: day(date), person: "Ann", role }
}

pub fn entry(
  id: EntryId,
  minutes: Minutes,
  date: Str = "2027-01-10",
  role: Str = "developer",
) -> Entry {
  Entry { id, revision: 1, contract: "acme", status: :approved, work: work(date, role), minutes }
}

// A line for a developer in January. Negative minutes make it a credit.
pub fn line(id: EntryId, prepaid: Int = 0, billed: Int = 0, written_off: Int = 0) -> Line {
  Line {
    entry: id,
    work: work(),
    hourly_cents: 60_00,
    prepaid_minutes: prepaid,
    billed_minutes: billed,
    written_off_minutes: written_off,
    cents: billed * 1_00,
  }
}

pub fn issued(lines: [Line], contract: Str = "acme") -> Invoice {
  Invoice {
    reference: "ref",
    version: 2,
    status: :issued,
    contract,
    client: "Acme Ltd",
    lines,
    total_cents: lines.sum(each_line => each_line.cents),
  }
}
