// What the ledger's claims about positions mean. None of this runs, and it has to stay apart from
// the code that it checks.
part of ledger

type Column = prepaid | billed | written_off | cents

// An entry's position is the sum of its issued lines on one account, and its lines on every other
// account cancel out. It has no position if they all do, or if it's unbalanced.
spec fn are_sums_of(
  positions: Map<EntryId, Position>,
  unbalanced: Set<EntryId>,
  invoices: [Invoice],
) -> Bool {
  every account: Account, column: Column {
    unbalanced.has(account.entry)
      or standing(positions.get(account.entry), account, column)
        == issued_sum(invoices, account, column)
  }
    and every id, position in positions { position.split.minutes() > 0 and not unbalanced.has(id) }
    and every id: Text {
      unbalanced.has(id) or standing_minutes(positions.get(id)) == invoiced_minutes(invoices, id)
    }
}

spec fn standing_minutes(position: Position?) -> Int {
  if position is some(invoiced) { invoiced.split.minutes() } else { 0 }
}

// An entry's minutes on all of the issued invoices, of every contract, less those credited.
pub spec fn invoiced_minutes(invoices: [Invoice], id: Str) -> Int {
  invoices.sum(invoice => if invoice.status is :issued {
    minutes_for(invoice.lines, id)
  } else {
    0
  })
}

// Each of the entry's accounts has some minutes and their price, and no two of them are open.
pub spec fn is_balanced(invoices: [Invoice], id: Str) -> Bool {
  every account: Account {
    if account.entry == id { is_sound(invoices, account) }
  }
    and every a: Account, b: Account {
      if a.entry == id and b.entry == id and is_open(invoices, a) and is_open(invoices, b) {
        a == b
      }
    }
}

spec fn is_sound(invoices: [Invoice], account: Account) -> Bool {
  billed = issued_sum(invoices, account, :billed)
  0 <= issued_sum(invoices, account, :prepaid) <= 100_000
    and 0 <= issued_sum(invoices, account, :written_off) <= 100_000
    and 0 <= billed <= 100_000
    and issued_sum(invoices, account, :cents) == price(billed, account.rate)
}

spec fn is_open(invoices: [Invoice], account: Account) -> Bool {
  any column: Column { issued_sum(invoices, account, column) != 0 }
}

spec fn issued_sum(invoices: [Invoice], account: Account, column: Column) -> Int {
  invoices.sum(invoice => if invoice.status is :issued {
    line_sum(invoice.lines, invoice.contract, account, column)
  } else {
    0
  })
}

spec fn line_sum(lines: [Line], contract: Str, account: Account, column: Column) -> Int {
  lines.sum(
    line => if line.entry == account.entry
        and contract == account.contract
        and line.work == account.work
        and line.hourly_cents == account.rate {
      match column {
        :prepaid => line.prepaid_minutes
        :billed => line.billed_minutes
        :written_off => line.written_off_minutes
        :cents => line.cents
      }
    } else {
      0
    }
  )
}

spec fn standing(position: Position?, account: Account, column: Column) -> Int {
  invoiced = position else return 0
  if invoiced.contract != account.contract
      or invoiced.work != account.work
      or invoiced.rate != account.rate {
    return 0
  }

  match column {
    :prepaid => invoiced.split.prepaid
    :billed => invoiced.split.billed
    :written_off => invoiced.split.written_off
    :cents => price(invoiced.split.billed, invoiced.rate)
  }
}

// ## The balances on the way there

spec fn are_balances_of(balances: Map<Account, Balance>, invoices: [Invoice]) -> Bool {
  every account: Account, column: Column {
    balance_in(balances, account, column) == issued_sum(invoices, account, column)
  }
    and every id: Text {
      minutes_in(balances.entry_list(), id) == invoiced_minutes(invoices, id)
    }
}

spec fn has_posted(
  from: Map<Account, Balance>,
  to: Map<Account, Balance>,
  contract: Str,
  lines: [Line],
) -> Bool {
  every account: Account, column: Column {
    balance_in(to, account, column)
      == balance_in(from, account, column) + line_sum(lines, contract, account, column)
  }
    and every id: Text {
      minutes_in(to.entry_list(), id) == minutes_in(from.entry_list(), id) + minutes_for(lines, id)
    }
}

spec fn balance_in(balances: Map<Account, Balance>, account: Account, column: Column) -> Int {
  balance = balances.get(account) else return 0
  match column {
    :prepaid => balance.prepaid
    :billed => balance.billed
    :written_off => balance.written_off
    :cents => balance.cents
  }
}

spec fn minutes_in(balances: [MapEntry<Account, Balance>], id: Str) -> Int {
  balances.sum(pair => if pair.key.entry == id {
    pair.value.prepaid + pair.value.billed + pair.value.written_off
  } else {
    0
  })
}

// If the invoices add up, an open account is sound, and no other has given its entry a position.
proof fn passes_if_balanced(
  invoices: [Invoice],
  balances: Map<Account, Balance>,
  earlier: Position?,
  account: Account,
) {
  require are_balances_of(balances, invoices)
  require balances.has(account) and balances[account] != Balance {}
  require if earlier is some(invoiced) {
    first = account_of(account.entry, invoiced)
    invoiced.split.minutes() > 0
      and first != account
      and standing(invoiced, first, :prepaid) == issued_sum(invoices, first, :prepaid)
      and standing(invoiced, first, :billed) == issued_sum(invoices, first, :billed)
      and standing(invoiced, first, :written_off) == issued_sum(invoices, first, :written_off)
  }

  claim if is_balanced(invoices, account.entry) {
    balances[account].split(account.rate) is not none and earlier is none
  }
}

spec fn account_of(entry: EntryId, position: Position) -> Account {
  Account { entry, contract: position.contract, work: position.work, rate: position.rate }
}
