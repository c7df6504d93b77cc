// What time costs. All money is in whole cents, of one currency.

// These two ranges are far above any real timesheet. They keep the sums exact.
pub type Minutes = Int where 0 <= it <= 100_000
pub type HourlyCents = Int where 0 <= it <= 100_000_000

// Rounds to the nearest cent, and half a cent up.
pub fn price(minutes: Minutes, rate: HourlyCents) -> Int {
  claim -30 < result * 60 - minutes * rate <= 30

  (minutes * rate + 30) / 60
}

test price {
  60, 150_00 => 150_00
  1, 100_00  => 1_67
  2, 100_00  => 3_33
  1, 30      => 1
  1, 29      => 0
  0, 150_00  => 0
}
