// Steps in the proof of `Books.bills`.
part of books

// The group has each entry whose home this is, once, beside its position.
spec fn is_group(group: [Item], home: ContractId, entries: [Entry], invoiced: Ledger) -> Bool {
  group.all_distinct(item => item.entry.id)
    and every item in group {
      entries.has(item.entry) and item == item_for(item.entry, invoiced)
    }
    and every entry in entries {
      if item_for(entry, invoiced).home() == home { group.has(item_for(entry, invoiced)) }
    }
}

// An entry that's outside a contract's group needs no line from it.
proof fn group_is_enough(
  lines: [Line],
  contract: Contract,
  group: [Item],
  entries: [Entry],
  invoiced: Ledger,
  through: time.Date,
) {
  require entries.all_distinct(entry => entry.id)
    and is_group(group, contract.id, entries, invoiced)
  require every item in group { settles(lines, item, contract, through) }
  require every line in lines {
    any item in group { line.entry == item.entry.id }
  }

  claim settles_all(lines, contract, entries, invoiced, through)
}

// Only the bill for an entry's home changes its minutes.
proof fn changes_fairly(planned: [Bill], item: Item, through: time.Date) {
  require planned.all_distinct(bill => bill.contract.id)
  require every bill in planned { settles(bill.lines, item, bill.contract, through) }

  spec change = planned_minutes(planned, item.entry.id)
  claim is_fair_change(item.entry, item.invoiced().minutes(), change)
  claim change == 0 or any bill in planned { item.home() == bill.contract.id }

  if planned.size > 0 { changes_fairly(planned[..planned.size - 1], item, through) }
}
