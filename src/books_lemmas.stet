// Steps in the proof of `Books.bills`.
part of books

// The group has each entry whose home this is, once, beside its position.
spec fn is_group(group: [Item], home: ContractId, entries: [Entry], invoiced: Ledger) -> Bool {
  group.all_distinct(item => item.entry.id)
    and every item in group {
      entries.has(item.entry) and item == item_for(item.entry, invoiced)
    }
    and every entry in entries {
      if item_for(entry, invoiced).home() == home { group.has(item_for(entry, invoiced)) }
    }
}

spec fn has_all_withdrawals(group: [Item], all: [Item], contract: Contract) -> Bool {
  group.sum(item => withdrawal(item, contract).net_cents)
      == all.sum(item => withdrawal(item, contract).net_cents)
    and group.sum(item => withdrawal(item, contract).prepaid_minutes)
      == all.sum(item => withdrawal(item, contract).prepaid_minutes)
}

// A contract's own group is enough to tell whether it's over its limits, since sorting changes
// neither sum.
proof fn withdrawals_are_at_home(group: [Item], sorted: [Item], all: [Item], contract: Contract) {
  require is_permutation(sorted, all)
  require group == sorted.filter(item => item.home() == contract.id)
  claim has_all_withdrawals(group, all, contract)

  // The cents add up the same in either order.
  permutation_sum(sorted, all, item => withdrawal(item, contract).net_cents)

  // The prepaid minutes go the same way as the cents.
  permutation_sum(sorted, all, item => withdrawal(item, contract).prepaid_minutes)
}

// An entry that's outside a contract's group needs no line from it.
proof fn group_is_enough(
  lines: [Line],
  contract: Contract,
  group: [Item],
  entries: [Entry],
  invoiced: Ledger,
  through: time.Date,
) {
  require entries.all_distinct(entry => entry.id)
    and is_group(group, contract.id, entries, invoiced)
  require has_all_withdrawals(group, entries.map(entry => item_for(entry, invoiced)), contract)
  require every item in group {
    settles(
      lines,
      item,
      contract,
      through,
      is_over_limits(contract, invoiced.usage(contract.id), group),
    )
  }

  require every line in lines {
    any item in group { line.entry == item.entry.id }
  }

  claim settles_all(lines, contract, entries, invoiced, through)

  // Such an entry has no line. Without this step, the proof needs a long search.
  prove every entry in entries {
    group.has(item_for(entry, invoiced))
      or lines.count(line => line.entry == entry.id) == 0 and minutes_for(lines, entry.id) == 0
  }
}

// Only the bill for an entry's home changes its minutes.
proof fn changes_fairly(planned: [Bill], item: Item, through: time.Date) {
  require planned.all_distinct(bill => bill.contract.id)
  require every bill in planned {
    any is_over: Bool { settles(bill.lines, item, bill.contract, through, is_over) }
  }

  spec change = planned_minutes(planned, item.entry.id)
  claim is_fair_change(item.entry, item.invoiced().minutes(), change)
  claim change == 0 or any bill in planned { item.home() == bill.contract.id }

  if planned.size > 0 { changes_fairly(planned[..planned.size - 1], item, through) }
}

// An entry that the bills weren't planned from has no line on them.
proof fn changes_nothing(
  planned: [Bill],
  id: Str,
  entries: [Entry],
  invoiced: Ledger,
  through: time.Date,
) {
  require every bill in planned {
    settles_all(bill.lines, bill.contract, entries, invoiced, through)
  }

  require every entry in entries { entry.id != id }
  claim planned_minutes(planned, id) == 0
}
