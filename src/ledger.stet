// What has been billed so far. The issued invoices are the only record of that, so every run adds
// them up afresh, and there's no second copy for a crash to leave behind.
part ledger_sums

import ./contracts { Contract, ContractId }
import ./entries { EntryId, Work }
import ./invoices { Invoice, Line, minutes_for }
import ./money { HourlyCents, Minutes, price }
import ./splits { Split }

// Where an entry's minutes stand, after all of its charges and credits.
pub data Position { contract: ContractId, work: Work, rate: HourlyCents, split: Split }

// How much of its cap and its prepaid hours a contract has used.
pub data Usage { net_cents: Int = 0, prepaid_minutes: Int = 0 }

pub fn Usage.after(self, line: Line) -> Usage {
  Usage {
    net_cents: @net_cents + line.cents,
    prepaid_minutes: @prepaid_minutes + line.prepaid_minutes,
  }
}

pub fn Usage.is_within(self, contract: Contract) -> Bool {
  if contract.cap_cents is some(cap) and @net_cents > cap { return false }
  @prepaid_minutes <= contract.prepaid_minutes
}

// `unbalanced` has the entries whose lines don't add up. They have no position.
pub type Ledger {
  pub readonly positions: Map<EntryId, Position>,
  pub readonly unbalanced: Set<EntryId>,
  usages: Map<ContractId, Usage>,
}

// The invoices may come in any order. Drafts and void ones are left out.
pub fn Ledger.of(invoices: [Invoice]) -> Ledger {
  claim every contract: ContractId {
    result.usage(contract).net_cents == net_charges(invoices, contract)
      and result.usage(contract).prepaid_minutes == prepaid_used(invoices, contract)
  }

  // No entry's lines are forgotten or counted twice.
  claim are_sums_of(result.positions, result.unbalanced, invoices)

  // An entry is set aside just if its own lines don't add up.
  claim every id: EntryId { result.unbalanced.has(id) != is_balanced(invoices, id) }

  (positions, unbalanced) = positions_of(invoices)
  Ledger { positions, unbalanced, usages: usages_of(invoices) }
}

pub spec fn net_charges(invoices: [Invoice], contract: Str) -> Int {
  invoices.sum(invoice => if invoice.status is :issued and invoice.contract == contract {
    invoice.total_cents
  } else {
    0
  })
}

pub spec fn prepaid_used(invoices: [Invoice], contract: Str) -> Int {
  invoices.sum(invoice => if invoice.status is :issued and invoice.contract == contract {
    invoice.lines.sum(line => line.prepaid_minutes)
  } else {
    0
  })
}

pub fn Ledger.position(self, entry: Str) -> read Position? { @positions.get(entry) }
pub fn Ledger.usage(self, contract: Str) -> Usage { @usages.get(contract) else Usage {} }

fn usages_of(invoices: [Invoice]) -> Map<ContractId, Usage> {
  claim every contract: ContractId { adds_up(result, invoices, contract) }

  var usages = Map<ContractId, Usage>()
  for at, invoice in invoices {
    invariant every contract: ContractId { adds_up(usages, invoices[..at], contract) }

    if invoice.status is not :issued { continue }
    edit usage = usages.get_or_insert(invoice.contract, Usage {})
    usage.net_cents += invoice.total_cents
    usage.prepaid_minutes += invoice.lines.sum(line => line.prepaid_minutes)
  }

  usages
}

spec fn adds_up(usages: Map<ContractId, Usage>, invoices: [Invoice], contract: Str) -> Bool {
  usage = usages.get(contract) else Usage {}
  usage.net_cents == net_charges(invoices, contract)
    and usage.prepaid_minutes == prepaid_used(invoices, contract)
}

// A credit repeats these from the line that it takes back, so the two cancel out.
data Account { entry: EntryId, contract: ContractId, work: Work, rate: HourlyCents }
data Balance { prepaid: Int = 0, billed: Int = 0, written_off: Int = 0, cents: Int = 0 }

fn Balance.add(edit self, line: Line) {
  @prepaid += line.prepaid_minutes
  @billed += line.billed_minutes
  @written_off += line.written_off_minutes
  @cents += line.cents
}

// Returns none if more was credited than charged, or the money isn't the minutes' price.
fn Balance.split(self, rate: HourlyCents) -> Split? {
  split = Split {
    prepaid: try Minutes.of(@prepaid),
    billed: try Minutes.of(@billed),
    written_off: try Minutes.of(@written_off),
  }

  if @cents == price(split.billed, rate) { split } else { none }
}

fn balances_of(invoices: [Invoice]) -> Map<Account, Balance> {
  claim are_balances_of(result, invoices)

  var balances = Map<Account, Balance>()
  for invoice in invoices {
    if invoice.status is :issued { post(edit balances, invoice) }
  }

  balances
}

fn post(edit balances: Map<Account, Balance>, invoice: Invoice) {
  claim has_posted(old balances, balances, invoice.contract, invoice.lines)

  for at, line in invoice.lines {
    invariant has_posted(old balances, balances, invoice.contract, invoice.lines[..at])

    account = Account {
      entry: line.entry,
      contract: invoice.contract,
      work: line.work,
      rate: line.hourly_cents,
    }

    balances.get_or_insert(account, Balance {}).add(line)
  }
}

// Also returns the entries whose lines don't add up.
fn positions_of(invoices: [Invoice]) -> (Map<EntryId, Position>, Set<EntryId>) {
  claim are_sums_of(result.0, result.1, invoices)
  claim every id in result.1 { not is_balanced(invoices, id) }

  balances = balances_of(invoices)
  var positions = Map<EntryId, Position>(), unbalanced = Set<EntryId>()
  for account, balance in balances {
    invariant every other: Account, column: Column {
      unbalanced.has(other.entry)
        or standing(positions.get(other.entry), other, column)
          == if _rest.has(other) { 0 } else { balance_in(balances, other, column) }
    }

    invariant every id, position in positions {
      position.split.minutes() > 0 and not unbalanced.has(id)
    }

    invariant every id: Text {
      unbalanced.has(id)
        or standing_minutes(positions.get(id)) + minutes_in(_rest.entry_list(), id)
          == invoiced_minutes(invoices, id)
    }

    invariant every id in unbalanced { not is_balanced(invoices, id) }

    if balance == Balance {} or unbalanced.has(account.entry) { continue }
    proof passes_if_balanced(invoices, balances, positions.get(account.entry), account)
    if balance.split(account.rate) is some(split) and not positions.has(account.entry) {
      positions[account.entry] = Position {
        contract: account.contract,
        work: account.work,
        rate: account.rate,
        split,
      }
    } else {
      _ = positions.swap_remove(account.entry)
      unbalanced.add(account.entry)
    }
  }

  (positions, unbalanced)
}
