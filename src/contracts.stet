// The terms that a client's work is billed on.
import json { Json }
import time
import ./money { HourlyCents }

pub type ContractId = Text where not it.is_empty()
pub type Limit = Int where 0 <= it <= 1_000_000_000_000_000

// A role's rate from a date on, until a later one takes its place.
pub data Rate is Json { role: Text, from: time.Date, hourly_cents: HourlyCents }

// `prepaid_minutes` and `cap_cents` are for the contract's whole life, and not what's left.
pub data Contract {
  id: ContractId,
  revision: Int,
  client: Text,
  rates: List<Rate>,
  prepaid_minutes: Limit = 0,
  cap_cents: Limit? = none,
}

pub Contract is Json

fn Rate.has_begun(self, role: Str, date: time.Date) -> Bool { @role == role and @from <= date }

// Returns none if the role has no rate yet, or if its latest rates begin on one day and disagree.
pub fn Contract.rate_for(self, role: Str, date: time.Date) -> HourlyCents? {
  claim if result is some(cents) {
    any rate in @rates {
      sets_price(@rates, rate, role, date) and rate.hourly_cents == cents
    }
  }

  claim if result is none {
    every rate in @rates { not sets_price(@rates, rate, role, date) }
  }

  begun = @rates.filter(rate => rate.has_begun(role, date))
  latest = try begun.max_by(rate => rate.from)
  if begun.any(rate => rate.from == latest.from and rate.hourly_cents != latest.hourly_cents) {
    return none
  }

  latest.hourly_cents
}

spec fn sets_price(rates: [Rate], rate: Rate, role: Str, date: time.Date) -> Bool {
  rate.role == role and rate.from <= date and every other in rates {
    if other.role == role and rate.from <= other.from <= date {
      other.from == rate.from and other.hourly_cents == rate.hourly_cents
    }
  }
}
