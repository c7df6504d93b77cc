// What has been billed so far. The issued invoices are the only record of that, so every run adds
// them up afresh, and there's no second copy for a crash to leave behind.
part ledger_sums

import ./contracts { ContractId }
import ./entries { Entry, EntryId, Work }
import ./invoices { Invoice, Line, minutes_for }
import ./money { HourlyCents, Minutes, price }
import ./splits { Split }

// Where an entry's minutes stand, after all of its charges and credits.
pub data Position { contract: ContractId, work: Work, rate: HourlyCents, split: Split }

// How much of its cap and its prepaid hours a contract has used.
pub data Usage { net_cents: Int = 0, prepaid_minutes: Int = 0 }

pub type Ledger { pub readonly positions: Map<EntryId, Position>, usages: Map<ContractId, Usage> }

// Records that this program can't have made. Billing on top of them could charge a client twice.
pub type Discrepancy = unbalanced(entry: Text) | not_invoiced(entry: Text, invoice: Text)

Discrepancy is Shown {
  fn text(self) -> LogLine {
    match self {
      :unbalanced(entry) => "the invoices' lines for entry {entry} don't add up"
      :not_invoiced(entry, invoice) =>
        "entry {entry} is marked billed on {invoice}, but no such issued invoice has a line for it"
    }
  }
}

// The invoices may come in any order. Drafts and void ones are left out.
pub fn Ledger.of(invoices: [Invoice]) -> Ledger {
  claim if succeeds {
    every contract: ContractId {
      result.usage(contract).net_cents == net_charges(invoices, contract)
        and result.usage(contract).prepaid_minutes == prepaid_used(invoices, contract)
    }
  }

  // No entry's lines are forgotten or counted twice.
  claim if succeeds { are_sums_of(result.positions, invoices) }

  // Invoices that add up are never refused.
  claim if is_balanced(invoices) { succeeds }

  Ledger { positions: positions_of(invoices), usages: usages_of(invoices) }
}

pub spec fn net_charges(invoices: [Invoice], contract: Str) -> Int {
  invoices.sum(invoice => if invoice.status is :issued and invoice.contract == contract {
    invoice.total_cents
  } else {
    0
  })
}

pub spec fn prepaid_used(invoices: [Invoice], contract: Str) -> Int {
  invoices.sum(invoice => if invoice.status is :issued and invoice.contract == contract {
    invoice.lines.sum(line => line.prepaid_minutes)
  } else {
    0
  })
}

pub fn Ledger.position(self, entry: Str) -> read Position? { @positions.get(entry) }
pub fn Ledger.usage(self, contract: Str) -> Usage { @usages.get(contract) else Usage {} }

fn usages_of(invoices: [Invoice]) -> Map<ContractId, Usage> {
  claim every contract: ContractId { adds_up(result, invoices, contract) }

  var usages = Map<ContractId, Usage>()
  for at, invoice in invoices {
    invariant every contract: ContractId { adds_up(usages, invoices[..at], contract) }

    if invoice.status is not :issued { continue }
    edit usage = usages.get_or_insert(invoice.contract, Usage {})
    usage.net_cents += invoice.total_cents
    usage.prepaid_minutes += invoice.lines.sum(line => line.prepaid_minutes)
  }

  usages
}

spec fn adds_up(usages: Map<ContractId, Usage>, invoices: [Invoice], contract: Str) -> Bool {
  usage = usages.get(contract) else Usage {}
  usage.net_cents == net_charges(invoices, contract)
    and usage.prepaid_minutes == prepaid_used(invoices, contract)
}

// A credit repeats these from the line that it takes back, so the two cancel out.
data Account { entry: EntryId, contract: ContractId, work: Work, rate: HourlyCents }
data Balance { prepaid: Int = 0, billed: Int = 0, written_off: Int = 0, cents: Int = 0 }

fn Balance.add(edit self, line: Line) {
  @prepaid += line.prepaid_minutes
  @billed += line.billed_minutes
  @written_off += line.written_off_minutes
  @cents += line.cents
}

// Returns none if more was credited than charged, or the money isn't the minutes' price.
fn Balance.split(self, rate: HourlyCents) -> Split? {
  split = Split {
    prepaid: try Minutes.of(@prepaid),
    billed: try Minutes.of(@billed),
    written_off: try Minutes.of(@written_off),
  }

  if @cents == price(split.billed, rate) { split } else { none }
}

fn balances_of(invoices: [Invoice]) -> Map<Account, Balance> {
  claim are_balances_of(result, invoices)

  var balances = Map<Account, Balance>()
  for invoice in invoices {
    if invoice.status is :issued { post(edit balances, invoice) }
  }

  balances
}

fn post(edit balances: Map<Account, Balance>, invoice: Invoice) {
  claim has_posted(old balances, balances, invoice.contract, invoice.lines)

  for at, line in invoice.lines {
    invariant has_posted(old balances, balances, invoice.contract, invoice.lines[..at])

    account = Account {
      entry: line.entry,
      contract: invoice.contract,
      work: line.work,
      rate: line.hourly_cents,
    }

    balances.get_or_insert(account, Balance {}).add(line)
  }
}

fn positions_of(invoices: [Invoice]) -> Map<EntryId, Position> {
  claim if succeeds { are_sums_of(result, invoices) }
  claim if is_balanced(invoices) { succeeds }

  balances = balances_of(invoices)
  var positions = Map<EntryId, Position>()
  for account, balance in balances {
    invariant every other: Account, column: Column {
      standing(positions.get(other.entry), other, column)
        == if _rest.has(other) { 0 } else { balance_in(balances, other, column) }
    }

    invariant every _, position in positions { position.split.minutes() > 0 }
    invariant every id: Text {
      held_minutes(positions.get(id)) + minutes_in(_rest.entry_list(), id)
        == invoiced_minutes(invoices, id)
    }

    if balance == Balance {} { continue }
    proof passes_if_balanced(invoices, balances, positions.get(account.entry), account)
    split = balance.split(account.rate) else fail Discrepancy.unbalanced(account.entry)
    if positions.has(account.entry) { fail Discrepancy.unbalanced(account.entry) }
    positions[account.entry] = Position {
      contract: account.contract,
      work: account.work,
      rate: account.rate,
      split,
    }
  }

  positions
}

// Fails if the time service remembers an invoice that the invoice service doesn't, as it would if
// the address were wrong or an old backup had been restored.
pub fn check_marks(entries: [Entry], invoices: [Invoice]) {
  claim succeeds == every entry in entries {
    if entry.invoice is some(reference) { is_on_invoice(invoices, entry.id, reference) }
  }

  var invoiced = Set<(Text, Text)>()
  for at, invoice in invoices {
    invariant every id: Text, reference: Text {
      invoiced.has((id, reference)) == is_on_invoice(invoices[..at], id, reference)
    }

    if invoice.status is not :issued { continue }
    for done, line in invoice.lines {
      invariant every id: Text, reference: Text {
        invoiced.has((id, reference))
          == (is_on_invoice(invoices[..at], id, reference)
            or reference == invoice.reference and has_line(invoice.lines[..done], id))
      }

      invoiced.add((line.entry, invoice.reference))
    }
  }

  for entry in entries {
    if entry.invoice is some(reference) and not invoiced.has((entry.id, reference)) {
      fail Discrepancy.not_invoiced(entry.id, reference)
    }
  }
}

spec fn is_on_invoice(invoices: [Invoice], entry: Str, reference: Str) -> Bool {
  any invoice in invoices {
    invoice.status is :issued and invoice.reference == reference and has_line(invoice.lines, entry)
  }
}

spec fn has_line(lines: [Line], entry: Str) -> Bool {
  any line in lines { line.entry == entry }
}
