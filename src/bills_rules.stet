// What the claims about bills mean. None of this runs, and it has to stay apart from the code that
// it checks.
part of bills

// ## Each entry's lines

// A charge that's due is on the contract's bill, unless it waits for the contract's limits.
pub spec fn gets_charge(item: Item, contract: Contract, through: time.Date, is_over: Bool) -> Bool {
  is_due(item, contract, through) and not item.waits_for_limits(is_over)
}

// A credit that's owed is on the contract's bill, unless it waits for the contract's limits.
spec fn gets_credit(item: Item, contract: Contract, through: time.Date, is_over: Bool) -> Bool {
  is_owed_credit(item, contract, through) and not item.waits_for_limits(is_over)
}

// The lines have the credit and the charge that the entry gets, and nothing else for it.
pub spec fn settles(
  lines: [Line],
  item: Item,
  contract: Contract,
  through: time.Date,
  is_over: Bool,
) -> Bool {
  id = item.entry.id
  is_charged = gets_charge(item, contract, through, is_over)
  is_credited = gets_credit(item, contract, through, is_over)
  added = if is_charged { item.waiting() } else { 0 }
  removed = if is_credited { item.invoiced().minutes() - item.kept().minutes() } else { 0 }
  minutes_for(lines, id) == added - removed
    and line_count(lines, id) == Int(is_charged) + Int(is_credited)
    and every line in lines {
      if line.entry == id { is_line_for(line, item, contract, through) }
    }
}

// Each line is an entry's credit or its charge, so it has that one's rate and price.
spec fn are_lines_for(
  lines: [Line],
  items: [Item],
  contract: Contract,
  through: time.Date,
) -> Bool {
  every line in lines {
    any item in items { is_line_for(line, item, contract, through) }
  }
}

spec fn line_count(lines: [Line], id: Str) -> Int { lines.count(line => line.entry == id) }

spec fn credit_count(
  items: [Item],
  id: Str,
  contract: Contract,
  through: time.Date,
  is_over: Bool,
) -> Int {
  items.count(item => item.entry.id == id and gets_credit(item, contract, through, is_over))
}

spec fn charge_count(
  items: [Item],
  id: Str,
  contract: Contract,
  through: time.Date,
  is_over: Bool,
) -> Int {
  items.count(item => item.entry.id == id and gets_charge(item, contract, through, is_over))
}

spec fn due_for(
  items: [Item],
  id: Str,
  contract: Contract,
  through: time.Date,
  is_over: Bool,
) -> Int {
  items.sum(item => if item.entry.id == id and gets_charge(item, contract, through, is_over) {
    item.waiting()
  } else {
    0
  })
}

spec fn taken_back(
  items: [Item],
  id: Str,
  contract: Contract,
  through: time.Date,
  is_over: Bool,
) -> Int {
  items.sum(item => if item.entry.id == id and gets_credit(item, contract, through, is_over) {
    item.invoiced().minutes() - item.kept().minutes()
  } else {
    0
  })
}

// If no entry comes twice, a total for one id has just one term.
proof fn only_item(items: [Item], at: Int, contract: Contract, through: time.Date, is_over: Bool) {
  require items.all_distinct(item => item.entry.id) and 0 <= at < items.size

  spec item = items[at]
  spec id = item.entry.id
  claim due_for(items, id, contract, through, is_over)
    == due_for([item], id, contract, through, is_over)
  claim taken_back(items, id, contract, through, is_over)
    == taken_back([item], id, contract, through, is_over)
  claim charge_count(items, id, contract, through, is_over)
    == Int(gets_charge(item, contract, through, is_over))
  claim credit_count(items, id, contract, through, is_over)
    == Int(gets_credit(item, contract, through, is_over))
}

// The entry is as it was invoiced, apart perhaps from its person, role or date.
spec fn is_only_corrected(item: Item) -> Bool {
  item.position is some(position)
    and item.entry.status is :approved
    and item.entry.contract == position.contract
    and item.entry.minutes == position.split.minutes()
    and item.entry.work.billable == position.work.billable
}

spec fn has_price(work: Work, contract: Contract) -> Bool {
  not work.billable or contract.rate_for(work.role, work.date) is not none
}

// ## The cap and the prepaid hours

// Lines that charge for anything leave the net charges within the cap, and likewise for prepaid
// hours.
pub spec fn respects_limits(contract: Contract, used: Usage, lines: [Line]) -> Bool {
  net = used.net_cents + lines.sum(line => line.cents)
  prepaid = used.prepaid_minutes + lines.sum(line => line.prepaid_minutes)
  (if contract.cap_cents is some(cap) and lines.any(line => line.cents > 0) {
    net <= cap
  } else {
    true
  }) and (prepaid <= contract.prepaid_minutes or lines.all(line => line.prepaid_minutes <= 0))
}

// The client pays for nothing while prepaid hours are left.
spec fn uses_prepaid_first(contract: Contract, used: Usage, lines: [Line]) -> Bool {
  lines.all(line => line.cents <= 0)
    or used.prepaid_minutes + lines.sum(line => line.prepaid_minutes) >= contract.prepaid_minutes
}

// Billable time is given away only if the lines leave no prepaid hours, and too little under the
// cap for a minute of that time.
spec fn writes_off_last(contract: Contract, used: Usage, lines: [Line]) -> Bool {
  net = used.net_cents + lines.sum(line => line.cents)
  prepaid = used.prepaid_minutes + lines.sum(line => line.prepaid_minutes)
  every line in lines {
    if line.work.billable and line.written_off_minutes > 0 {
      prepaid >= contract.prepaid_minutes
        and contract.cap_cents is some(cap)
        and max(cap - net, 0) * 60 < line.hourly_cents
    }
  }
}

// ## A contract that's over its limits

// The contract has used more than it has, even once its withdrawn work has been credited.
pub spec fn is_over_limits(contract: Contract, used: Usage, items: [Item]) -> Bool {
  net = used.net_cents + items.sum(item => withdrawal(item, contract).net_cents)
  prepaid = used.prepaid_minutes + items.sum(item => withdrawal(item, contract).prepaid_minutes)
  contract.cap_cents is some(cap) and net > cap or prepaid > contract.prepaid_minutes
}

pub spec fn withdrawal(item: Item, contract: Contract) -> Usage {
  if item.home() == contract.id and is_withdrawn(item) and item.credit() is some(line) {
    Usage { net_cents: line.cents, prepaid_minutes: line.prepaid_minutes }
  } else {
    Usage {}
  }
}

spec fn are_withdrawals(lines: [Line], items: [Item], contract: Contract) -> Bool {
  lines.sum(line => line.cents) == items.sum(item => withdrawal(item, contract).net_cents)
    and lines.sum(line => line.prepaid_minutes)
      == items.sum(item => withdrawal(item, contract).prepaid_minutes)
}

// Nothing is charged, no billable time is given away, and only withdrawn work is refunded.
spec fn only_withdraws(lines: [Line], items: [Item]) -> Bool {
  every line in lines {
    line.cents <= 0
      and line.billed_minutes <= 0
      and line.prepaid_minutes <= 0
      and (line.written_off_minutes <= 0 or not line.work.billable)
      and (line.cents == 0 and line.prepaid_minutes == 0
        or any item in items { item.entry.id == line.entry and is_withdrawn(item) })
  }
}

// ## Held credits

// No minute and no cent is taken back.
pub spec fn only_adds(lines: [Line]) -> Bool {
  every line in lines {
    line.prepaid_minutes >= 0
      and line.billed_minutes >= 0
      and line.written_off_minutes >= 0
      and line.cents >= 0
  }
}

spec fn is_credited(lines: [Line], id: Str) -> Bool {
  any line in lines { line.entry == id and line.is_credit() }
}

spec fn is_free_of_limits(line: Line) -> Bool {
  not line.work.billable and line.cents == 0 and line.prepaid_minutes == 0
}

// With no credit counted, all that the lines add is within the limits and no billable time is
// written off. Either they bill no time, or no prepaid hours were left.
spec fn has_room_for_all(contract: Contract, used: Usage, lines: [Line]) -> Bool {
  net = used.net_cents + lines.sum(line => max(line.cents, 0))
  prepaid = used.prepaid_minutes + lines.sum(line => max(line.prepaid_minutes, 0))
  fits(net, contract.cap_cents) and prepaid <= contract.prepaid_minutes and every line in lines {
    is_free_of_limits(line)
      or line.written_off_minutes <= 0
        and (line.billed_minutes <= 0 and line.cents <= 0
          or used.prepaid_minutes == contract.prepaid_minutes)
  }
}
