// What the claims about true-ups mean. None of this runs, and it has to stay apart from the code
// that it checks.
part of true_ups

// The entry is the contract's, approved, billable, in the period and invoiced in full as it stands.
spec fn is_covered(item: Item, contract: Contract, through: time.Date) -> Bool {
  item.entry.contract == contract.id
    and item.entry.status is :approved
    and item.entry.work.billable
    and item.entry.work.date <= through
    and item.position is some(position)
    and position.contract == contract.id
    and position.work == item.entry.work
    and position.split.minutes() == item.entry.minutes
}

spec fn current_rate(item: Item, contract: Contract) -> HourlyCents? {
  contract.rate_for(item.entry.work.role, item.entry.work.date) else item.position?.rate
}

pub spec fn fits(net: Int, cap_cents: Limit?) -> Bool {
  cap = cap_cents else return true
  net <= cap
}

// What one more billed minute adds to an entry's price.
spec fn next_minute(billed: Int, rate: Int) -> Int {
  ((billed + 1) * rate + 30) / 60 - (billed * rate + 30) / 60
}

// After these lines, which leave the contract having used `net` and `prepaid`, none of the entry's
// time is charged for or written off while prepaid hours are left, or written off while another
// minute of it fits.
spec fn is_settled(item: Item, lines: [Line], contract: Contract, net: Int, prepaid: Int) -> Bool {
  rate = current_rate(item, contract) else return false
  billed = item.invoiced().billed + billed_for(lines, item.entry.id)
  written_off = item.invoiced().written_off + written_off_for(lines, item.entry.id)
  (prepaid == contract.prepaid_minutes or written_off == 0 and (billed == 0 or rate == 0))
    and (written_off == 0 or not fits(net + next_minute(billed, rate), contract.cap_cents))
}

spec fn are_settled(items: [Item], contract: Contract, used: Usage, through: time.Date) -> Bool {
  every item in items {
    if is_covered(item, contract, through) {
      item.position?.rate == current_rate(item, contract)
        and is_settled(item, [], contract, used.net_cents, used.prepaid_minutes)
    }
  }
}

spec fn is_priced_whole(item: Item, lines: [Line], contract: Contract) -> Bool {
  was = item.position else return false
  rate = current_rate(item, contract) else return false
  billed = was.split.billed + billed_for(lines, item.entry.id)
  price(was.split.billed, was.rate) + cents_for(lines, item.entry.id) == (billed * rate + 30) / 60
}

spec fn cents_for(lines: [Line], id: Str) -> Int {
  lines.sum(line => if line.entry == id { line.cents } else { 0 })
}

spec fn billed_for(lines: [Line], id: Str) -> Int {
  lines.sum(line => if line.entry == id { line.billed_minutes } else { 0 })
}

spec fn written_off_for(lines: [Line], id: Str) -> Int {
  lines.sum(line => if line.entry == id { line.written_off_minutes } else { 0 })
}

// ## The steps on the way there

spec fn is_repricing_of(one: Repricing, item: Item, contract: Contract) -> Bool {
  one.entry == item.entry.id
    and one.was == item.position
    and one.rate == current_rate(item, contract)
    and one.split.minutes() == one.was.split.minutes()
}

spec fn are_repricings_of(
  covered: [Repricing],
  items: [Item],
  contract: Contract,
  through: time.Date,
) -> Bool {
  every one in covered {
    any item in items {
      is_covered(item, contract, through) and is_repricing_of(one, item, contract)
    }
  }
    and every item in items {
      if is_covered(item, contract, through) {
        any one in covered { is_repricing_of(one, item, contract) }
      }
    }
    and (covered.all_distinct(one => one.entry) or not items.all_distinct(item => item.entry.id))
}

spec fn only_moves_minutes(from: [Repricing], to: [Repricing]) -> Bool {
  from.size == to.size and every i in 0..to.size {
    to[i].entry == from[i].entry
      and to[i].was == from[i].was
      and to[i].rate == from[i].rate
      and to[i].split.minutes() == from[i].split.minutes()
  }
}

spec fn is_unchanged(one: Repricing) -> Bool {
  one.rate == one.was.rate and one.split == one.was.split
}

// It has no use for more prepaid hours.
spec fn is_all_prepaid(one: Repricing) -> Bool {
  one.rate == 0 or one.split.billed + one.split.written_off == 0
}

spec fn has_no_room(one: Repricing, net: Int, cap_cents: Limit?) -> Bool {
  one.split.written_off == 0 or not fits(net + next_minute(one.split.billed, one.rate), cap_cents)
}

spec fn fills_cap(covered: [Repricing], net: Int, cap_cents: Limit?) -> Bool {
  fits(net, cap_cents) and every one in covered { has_no_room(one, net, cap_cents) }
}

spec fn prepaid_in(covered: [Repricing]) -> Int { covered.sum(one => one.added_prepaid()) }
spec fn cents_in(covered: [Repricing]) -> Int { covered.sum(one => one.added_cents()) }

// Between them, the two groups of lines make just these changes.
spec fn add_up_to(credits: [Line], others: [Line], covered: [Repricing]) -> Bool {
  credits.sum(line => line.cents) + others.sum(line => line.cents)
      == covered.sum(one => one.added_cents())
    and credits.sum(line => line.prepaid_minutes) + others.sum(line => line.prepaid_minutes)
      == covered.sum(one => one.added_prepaid())
    and every id: Text {
      minutes_for(credits, id) + minutes_for(others, id) == 0
        and cents_for(credits, id) + cents_for(others, id) == added_charges(covered, id)
        and billed_for(credits, id) + billed_for(others, id) == added_billed(covered, id)
        and written_off_for(credits, id) + written_off_for(others, id)
          == added_written_off(covered, id)
    }
}

spec fn added_charges(covered: [Repricing], id: Str) -> Int {
  covered.sum(one => if one.entry == id { one.added_cents() } else { 0 })
}

spec fn added_billed(covered: [Repricing], id: Str) -> Int {
  covered.sum(one => if one.entry == id { one.split.billed - one.was.split.billed } else { 0 })
}

spec fn added_written_off(covered: [Repricing], id: Str) -> Int {
  covered.sum(one => if one.entry == id {
    one.split.written_off - one.was.split.written_off
  } else {
    0
  })
}

// If no entry comes twice, a total for one id has just one term.
proof fn only_repricing(covered: [Repricing], at: Int) {
  require covered.all_distinct(one => one.entry) and 0 <= at < covered.size

  spec only = covered[at]
  claim added_charges(covered, only.entry) == only.added_cents()
  claim added_billed(covered, only.entry) == only.split.billed - only.was.split.billed
  claim added_written_off(covered, only.entry)
    == only.split.written_off - only.was.split.written_off
}
