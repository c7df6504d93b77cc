// Values that the tests of several modules share.
import time
import ./contracts { Contract, Rate }

pub fn day(text: Str) -> time.Date { time.Date.parse(text) else panic("that's a date") }

// A developer costs 1.00 a minute in January, and 2.00 from February. A lead costs 100.00 an hour.
pub fn acme() -> Contract {
  Contract {
    id: "acme",
    revision: 1,
    client: "Acme Ltd",
    rates: [
      Rate { role: "developer", from: day("2027-02-01"), hourly_cents: 120_00 },
      Rate { role: "lead", from: day("2027-01-01"), hourly_cents: 100_00 },
      Rate { role: "developer", from: day("2027-01-01"), hourly_cents: 60_00 },
    ],
  }
}
