// How one entry's minutes are divided among prepaid hours, charges and write-offs.
import ./money { HourlyCents, Minutes, price }

pub data Split { prepaid: Minutes = 0, billed: Minutes = 0, written_off: Minutes = 0 }

pub fn Split.minutes(self) -> Int { @prepaid + @billed + @written_off }

// What a contract has left. `cents` is none if it has no cap.
pub data Allowance { prepaid_minutes: Int, cents: Int? }
  where prepaid_minutes >= 0 and (cents is none or cents is some(left) and left >= 0)

// Adds minutes until there are `total`. Prepaid hours go first, then whole minutes are billed while
// they fit under the cap, and the rest are written off. Free work uses no prepaid hours.
pub fn Split.grown_to(self, total: Minutes, rate: HourlyCents, left: Allowance) -> Split {
  require total >= @minutes()
  claim result.minutes() == total
  claim result.prepaid >= @prepaid
    and result.billed >= @billed
    and result.written_off >= @written_off
  claim result.prepaid - @prepaid <= left.prepaid_minutes
  claim if left.cents is some(cents) { price(result.billed, rate) - price(@billed, rate) <= cents }

  // Nobody pays for a minute while prepaid ones are left.
  claim if rate > 0 and result.prepaid - @prepaid < total - @minutes() {
    result.prepaid - @prepaid == left.prepaid_minutes
  }

  // Nothing is given away unless one more minute would pass the cap.
  claim if result.written_off > @written_off {
    left.cents is some(cents) and price(result.billed + 1, rate) - price(@billed, rate) > cents
  }

  added = total - @minutes()
  prepaid = if rate == 0 { 0 } else { min(added, left.prepaid_minutes) }
  billed = affordable(@billed, @billed + added - prepaid, rate, left.cents)
  Split { prepaid: @prepaid + prepaid, billed, written_off: total - @prepaid - prepaid - billed }
}

// Up to `minutes_left` more prepaid minutes take the place of billed ones, and then of written-off
// ones.
pub fn Split.with_prepaid(self, minutes_left: Int) -> Split {
  require minutes_left >= 0
  claim result.minutes() == @minutes()
  claim result.prepaid == min(@prepaid + minutes_left, @minutes())
  claim result.billed <= @billed and (result.billed == 0 or result.written_off == @written_off)

  refunded = min(@billed, minutes_left)
  recovered = min(@written_off, minutes_left - refunded)
  Split {
    prepaid: @prepaid + refunded + recovered,
    billed: @billed - refunded,
    written_off: @written_off - recovered,
  }
}

// Bills as many of the written-off minutes as `cents_left` pays for, or all of them if it's none.
pub fn Split.with_room(self, rate: HourlyCents, cents_left: Int?) -> Split {
  require cents_left is none or cents_left is some(cents) and cents >= 0
  claim result.minutes() == @minutes() and result.prepaid == @prepaid and result.billed >= @billed
  claim if cents_left is some(cents) { price(result.billed, rate) - price(@billed, rate) <= cents }
  claim if result.written_off > 0 {
    cents_left is some(cents) and price(result.billed + 1, rate) - price(@billed, rate) > cents
  }

  billed = affordable(@billed, @billed + @written_off, rate, cents_left)
  Split { prepaid: @prepaid, billed, written_off: @billed + @written_off - billed }
}

// The most minutes, up to `wanted`, that cost at most `cents_left` more than `billed` minutes do.
fn affordable(billed: Minutes, wanted: Minutes, rate: HourlyCents, cents_left: Int?) -> Int {
  cents = cents_left else return wanted
  if price(wanted, rate) - price(billed, rate) <= cents { return wanted }

  // Up to 29 sixtieths of a cent are rounded away.
  ((price(billed, rate) + cents) * 60 + 29) / rate
}

// Takes minutes away until there are at most `total`, in the opposite order. So a client gets no
// money back for time that they weren't charged for.
pub fn Split.trimmed_to(self, total: Minutes) -> Split {
  claim result.minutes() == min(total, @minutes())
  claim result.prepaid <= @prepaid
    and result.billed <= @billed
    and result.written_off <= @written_off
  claim if result.billed < @billed { result.written_off == 0 }
  claim if result.prepaid < @prepaid { result.billed == 0 }

  prepaid = min(@prepaid, total)
  billed = min(@billed, total - prepaid)
  Split { prepaid, billed, written_off: min(@written_off, total - prepaid - billed) }
}
