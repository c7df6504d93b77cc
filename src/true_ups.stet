// Prices a contract's invoiced work again, on the terms that it has now.
part true_ups_rules

import time
import ./contracts { Contract, Limit }
import ./entries { EntryId }
import ./invoices { Line, minutes_for }
import ./items { Item, line_between }
import ./ledger { Position, Usage }
import ./money { HourlyCents, price }
import ./splits { Split }

// An entry that was invoiced as `was`, and the rate and split that the steps so far have given it.
data Repricing { entry: EntryId, was: Position, rate: HourlyCents, split: Split }

// `used` is what the contract's issued invoices have used. Each step goes in the order of `items`.
pub fn true_up_lines(
  contract: Contract,
  used: Usage,
  items: [Item],
  through: time.Date,
) -> List<Line> {
  proved require used.is_within(contract)

  spec net = used.net_cents + result.sum(line => line.cents)
  spec prepaid = used.prepaid_minutes + result.sum(line => line.prepaid_minutes)

  claim every id: Text { minutes_for(result, id) == 0 }
  claim prepaid <= contract.prepaid_minutes and fits(net, contract.cap_cents)
  claim every line in result {
    any item in items {
      item.entry.id == line.entry and is_covered(item, contract, through)
    }
  }

  // However its lines go, the client ends up paying an entry's billed minutes at its current rate.
  claim if items.all_distinct(item => item.entry.id) {
    every item in items {
      if is_covered(item, contract, through) { is_priced_whole(item, result, contract) }
    }
  }

  // It leaves nothing for another true-up to do, and has no line if there was nothing.
  claim if items.all_distinct(item => item.entry.id) {
    every item in items {
      if is_covered(item, contract, through) { is_settled(item, result, contract, net, prepaid) }
    }
  }

  claim if are_settled(items, contract, used, through) { result.is_empty() }

  covered = reprice(contract, used, items, through)
  lines = lines_for(covered)
  prove every at, one in covered {
    if covered.all_distinct(other => other.entry) {
      one.was.split.billed + billed_for(lines, one.entry) == one.split.billed
        and one.was.split.written_off + written_off_for(lines, one.entry) == one.split.written_off
        and cents_for(lines, one.entry) == one.added_cents()
    }
  } by {
    only_repricing(covered, at)
  }

  lines
}

fn reprice(contract: Contract, used: Usage, items: [Item], through: time.Date) -> List<Repricing> {
  proved require used.is_within(contract)

  spec net_after = used.net_cents + result.sum(one => one.added_cents())
  spec prepaid_after = used.prepaid_minutes + result.sum(one => one.added_prepaid())

  claim are_repricings_of(result, items, contract, through)
  claim prepaid_after <= contract.prepaid_minutes and fits(net_after, contract.cap_cents)
  claim prepaid_after == contract.prepaid_minutes or every one in result { is_all_prepaid(one) }
  claim every one in result { has_no_room(one, net_after, contract.cap_cents) }
  claim if are_settled(items, contract, used, through) {
    every one in result { is_unchanged(one) }
  }

  var covered = at_current_rates(items, contract, through)
  prove if are_settled(items, contract, used, through) {
    every one in covered {
      is_unchanged(one)
        and (used.prepaid_minutes == contract.prepaid_minutes or is_all_prepaid(one))
        and has_no_room(one, used.net_cents, contract.cap_cents)
    }
  }

  prove if are_settled(items, contract, used, through) {
    cents_in(covered) == 0 and prepaid_in(covered) == 0
  }

  prepaid = used.prepaid_minutes + covered.sum(one => one.added_prepaid())
  use_prepaid(edit covered, contract.prepaid_minutes - prepaid)

  net = used.net_cents + covered.sum(one => one.added_cents())
  use_room(edit covered, net, contract.cap_cents)
  covered
}

fn Repricing.added_prepaid(self) -> Int { @split.prepaid - @was.split.prepaid }

fn Repricing.added_cents(self) -> Int {
  price(@split.billed, @rate) - price(@was.split.billed, @was.rate)
}

fn at_current_rates(items: [Item], contract: Contract, through: time.Date) -> List<Repricing> {
  claim are_repricings_of(result, items, contract, through)
  claim cents_in(result) <= 0 and prepaid_in(result) <= 0
  claim every one in result { one.rate != one.was.rate or is_unchanged(one) }

  var covered = List<Repricing>()
  for at, item in items {
    invariant are_repricings_of(covered, items[..at], contract, through)

    if at_current_rate(item, contract, through) is some(one) { covered.push(one) }
  }

  covered
}

// Returns none for an entry that the true-up doesn't cover.
fn at_current_rate(item: Item, contract: Contract, through: time.Date) -> Repricing? {
  claim (result is not none) == is_covered(item, contract, through)
  claim if result is some(one) { is_repricing_of(one, item, contract) }

  entry = item.entry
  was = try item.position
  if entry.status is not :approved or not entry.work.billable or entry.work.date > through {
    return none
  }

  if entry.contract != contract.id or was.contract != contract.id { return none }
  if entry.work != was.work or entry.minutes != was.split.minutes() { return none }

  rate = contract.rate_for(entry.work.role, entry.work.date) else was.rate
  split = if rate == was.rate { was.split } else { Split { written_off: entry.minutes } }
  Repricing { entry: entry.id, was, rate, split }
}

fn use_prepaid(edit covered: List<Repricing>, minutes: Int) {
  proved require minutes >= 0
  claim only_moves_minutes(old covered, covered)
  claim cents_in(covered) <= cents_in(old covered)
  claim prepaid_in(covered) - prepaid_in(old covered) <= minutes
  claim prepaid_in(covered) - prepaid_in(old covered) == minutes
    or every one in covered { is_all_prepaid(one) }
  claim if minutes == 0 or every one in old covered { is_all_prepaid(one) } {
    covered == old covered
  }

  var left = minutes
  for at, edit one in covered {
    invariant left >= 0 and prepaid_in(covered) + left == prepaid_in(old covered) + minutes
    invariant cents_in(covered) <= cents_in(old covered)
    invariant left == 0 or every i in 0..at { is_all_prepaid(covered[i]) }
    invariant if minutes == 0 or every other in old covered { is_all_prepaid(other) } {
      covered == old covered
    }

    if one.rate == 0 { continue }
    split = one.split.with_prepaid(left)
    left -= split.prepaid - one.split.prepaid
    one.split = split
  }
}

// `net_before` is the contract's net charges after the earlier steps.
fn use_room(edit covered: List<Repricing>, net_before: Int, cap_cents: Limit?) {
  proved require fits(net_before, cap_cents)
  claim only_moves_minutes(old covered, covered)
  claim every i in 0..covered.size { covered[i].split.prepaid == (old covered)[i].split.prepaid }
  claim prepaid_in(covered) == prepaid_in(old covered)
  claim fills_cap(covered, net_before + cents_in(covered) - cents_in(old covered), cap_cents)
  claim if every one in old covered { has_no_room(one, net_before, cap_cents) } {
    covered == old covered
  }

  var net = net_before
  for at, edit one in covered {
    invariant net - net_before == cents_in(covered) - cents_in(old covered)

    // The net charges only rise, so a minute that didn't fit in its turn never will.
    invariant fits(net, cap_cents) and every i in 0..at { has_no_room(covered[i], net, cap_cents) }

    split = one.split.with_room(one.rate, cap_cents.map(cap => cap - net))
    net += price(split.billed, one.rate) - price(one.split.billed, one.rate)
    one.split = split
  }
}

fn lines_for(covered: [Repricing]) -> List<Line> {
  proved require every one in covered { one.split.minutes() == one.was.split.minutes() }
  claim add_up_to(result, [], covered)
  claim every line in result {
    any one in covered { one.entry == line.entry and not is_unchanged(one) }
  }

  var credits = List<Line>(), others = List<Line>()
  for at, one in covered {
    invariant add_up_to(credits, others, covered[..at])

    Repricing { entry, was, rate, split } = one
    if rate != was.rate {
      credits.push(line_between(entry, was.work, was.rate, was.split, Split {}))
      others.push(line_between(entry, was.work, rate, Split {}, split))
    } else if split != was.split {
      others.push(line_between(entry, was.work, rate, was.split, split))
    }
  }

  credits + others
}
