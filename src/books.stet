// All that a run has read from the two services.
part books_lemmas

import time
import ./bills { Bill, is_over_limits, settles, withdrawal }
import ./contracts { Contract, ContractId }
import ./disputes { Disputes, is_stopped }
import ./entries { Entry, EntryId }
import ./invoice_service { InvoiceService }
import ./invoices { Invoice, Line, minutes_for }
import ./items { Item, item_for, items_of }
import ./ledger { Ledger, invoiced_minutes }
import ./time_service { TimeService }
import ./true_ups { fits }

pub data Services { timesheets: TimeService, invoicing: InvoiceService }
pub data Unreadable { reason: LogLine }

pub type Books {
  pub readonly contracts: List<Contract>,
  pub readonly entries: List<Entry>,
  pub invoices: List<Invoice>,
}
  claim are_listed_once(@contracts, @entries)

// A contract that came twice would get two bills, each with all of the room under its cap.
spec fn are_listed_once(contracts: [Contract], entries: [Entry]) -> Bool {
  contracts.all_distinct(contract => contract.id) and entries.all_distinct(entry => entry.id)
}

pub fn Books.new(
  take contracts: List<Contract>,
  take entries: List<Entry>,
  take invoices: List<Invoice>,
) -> Books {
  proved require are_listed_once(contracts, entries)

  Books { contracts, entries, invoices }
}

// The invoices have to be read last. Then any that's missing from them was issued after the
// contracts and entries were read, and shows as a change to their revisions.
pub fn Books.read(services: Services) -> Books {
  claim before TimeService.contracts(_) { InvoiceService.invoices never called }
  claim before TimeService.entries(_) { InvoiceService.invoices never called }

  // Nothing that was read is left out.
  claim if succeeds {
    any TimeService.contracts(_) returned listed { result.contracts == listed }
      and any TimeService.entries(_) returned listed { result.entries == listed }
      and any InvoiceService.invoices(_) returned listed { result.invoices == listed }
  }

  claim if succeeds { result.invoices.all_distinct(invoice => invoice.reference) }
  claim if succeeds {
    disputes.check_marks(entries: result.entries, invoices: result.invoices) returned _
  }

  contracts = services.timesheets.contracts() catch e {
    fail Unreadable { reason: "can't read the contracts: {e}" }
  }

  entries = services.timesheets.entries() catch e {
    fail Unreadable { reason: "can't read the entries: {e}" }
  }

  invoices = read_invoices(services.invoicing)
  disputes.check_marks(entries, invoices)
  Books { contracts, entries, invoices }
}

pub fn read_invoices(invoicing: InvoiceService) -> List<Invoice> {
  invoicing.invoices() catch e { fail Unreadable { reason: "can't read the invoices: {e}" } }
}

// Shows that these entries have been marked billed since they were read. Their revisions stay
// stale.
pub fn Books.add_marks(edit self, ids: Set<EntryId>, reference: Str) {
  for edit entry in @entries {
    if ids.has(entry.id) { entry.invoice = reference }
  }
}

pub fn Books.disputes(self) -> Disputes { Disputes.of(@entries, @invoices, Ledger.of(@invoices)) }

// A bill for each contract that has something to charge, credit or write off, and isn't stopped.
// The `claimed` entries wait, since the time service would refuse any bill that had one.
pub fn Books.bills(self, through: time.Date, claimed: Set<EntryId> = Set()) -> List<Bill> {
  // Each bill's limits are measured from all that has been issued for its contract.
  claim every bill in result {
    @contracts.has(bill.contract)
      and bill.used.net_cents == ledger.net_charges(@invoices, bill.contract.id)
      and bill.used.prepaid_minutes == ledger.prepaid_used(@invoices, bill.contract.id)
  }

  claim result.all_distinct(bill => bill.contract.id)

  // Nothing is billed on top of records that disagree.
  claim every bill in result { not is_stopped(bill.contract.id, @entries, @invoices) }

  // On any other contract, every credit that's owed and every charge that's due is on the bill,
  // unless it waits for the contract's limits or its entry is claimed.
  claim if Ledger.of(@invoices) returns past {
    are_bills_for(
      result,
      @contracts,
      @entries.filter(entry => not claimed.has(entry.id)),
      self,
      past,
      through,
    )
  }

  // No minute is invoiced twice, or credited twice, across all of the invoices and all of the
  // bills.
  claim every entry in @entries {
    is_fair_change(entry, invoiced_minutes(@invoices, entry.id), planned_minutes(result, entry.id))
  }

  invoiced = Ledger.of(@invoices)
  stopped = Disputes.of(@entries, @invoices, invoiced).stopped
  unclaimed = @entries.filter(entry => not claimed.has(entry.id))
  by_home = items_by_home(unclaimed, invoiced)

  var planned = List<Bill>()
  for at, contract in @contracts {
    invariant planned.all_distinct(bill => bill.contract.id)
    invariant every bill in planned { @contracts[..at].has(bill.contract) }
    invariant every bill in planned { not stopped.has(bill.contract.id) }
    invariant are_bills_for(planned, @contracts[..at], unclaimed, self, invoiced, through)

    if stopped.has(contract.id) { continue }
    own_items = by_home.get(contract.id) else continue
    bill = Bill.plan(contract, invoiced.usage(contract.id), own_items, through)
    proof group_is_enough(bill.lines, contract, own_items, unclaimed, invoiced, through)
    if not bill.lines.is_empty() { planned.push(bill) }
  }

  prove every entry in @entries {
    is_fair_change(entry, invoiced_minutes(@invoices, entry.id), planned_minutes(planned, entry.id))
  } by {
    if claimed.has(entry.id) {
      changes_nothing(planned, entry.id, unclaimed, invoiced, through)
    } else {
      prove unclaimed.has(entry)
      changes_fairly(planned, item_for(entry, invoiced), through)
    }
  }

  planned
}

pub table Refusal | reason: LogLine {
  disputed        | "its records disagree"
  unfinished      | "its usual billing was left unfinished"
  over_limits     | "the contract is over its limits"
}

pub type TrueUp = due(Bill) | not_needed | refused(Refusal)

// What each listed contract would get if it were trued up now. `unfinished` has those whose usual
// billing was left so.
pub fn Books.true_ups(self, through: time.Date, unfinished: Set<Text>) -> Map<Text, TrueUp> {
  claim every contract in @contracts { result.has(contract.id) }
  claim every id, true_up in result {
    any contract in @contracts {
      contract.id == id and is_true_up_for(true_up, contract, self, unfinished)
    }
  }

  invoiced = Ledger.of(@invoices)
  stopped = Disputes.of(@entries, @invoices, invoiced).stopped
  by_home = items_by_home(@entries, invoiced)

  var planned = Map<Text, TrueUp>()
  for at, contract in @contracts {
    invariant every done in @contracts[..at] { planned.has(done.id) }
    invariant every id, true_up in planned {
      any done in @contracts {
        done.id == id and is_true_up_for(true_up, done, self, unfinished)
      }
    }

    used = invoiced.usage(contract.id)
    planned[contract.id] = if stopped.has(contract.id) {
      :refused(:disputed)
    } else if unfinished.has(contract.id) {
      :refused(:unfinished)
    } else if not used.is_within(contract) {
      // A credit that's still owed doesn't count, since a true-up wouldn't issue it.
      :refused(:over_limits)
    } else {
      bill = Bill.true_up(contract, used, by_home.get(contract.id) else [], through)
      if bill.lines.is_empty() { :not_needed } else { :due(bill) }
    }
  }

  planned
}

// It's refused just for one of the three reasons. One that's due changes no entry's minutes, and
// leaves the contract within its limits, counting all that has been issued for it.
spec fn is_true_up_for(
  true_up: TrueUp,
  contract: Contract,
  books: Books,
  unfinished: Set<Text>,
) -> Bool {
  is_barred = is_stopped(contract.id, books.entries, books.invoices)
    or unfinished.has(contract.id)
    or not ends_within_limits(contract, books.invoices, [])
  match true_up {
    :refused(_) => is_barred
    :not_needed => not is_barred
    :due(bill) => not is_barred
      and bill.contract == contract
      and bill.lines.size > 0
      and ends_within_limits(contract, books.invoices, bill.lines)
      and every id: Text { minutes_for(bill.lines, id) == 0 }
  }
}

spec fn ends_within_limits(contract: Contract, invoices: [Invoice], lines: [Line]) -> Bool {
  net = ledger.net_charges(invoices, contract.id) + lines.sum(line => line.cents)
  prepaid = ledger.prepaid_used(invoices, contract.id) + lines.sum(line => line.prepaid_minutes)
  fits(net, contract.cap_cents) and prepaid <= contract.prepaid_minutes
}

fn items_by_home(entries: [Entry], invoiced: Ledger) -> Map<ContractId?, List<Item>> {
  proved require entries.all_distinct(entry => entry.id)
  claim every home: ContractId { is_group(result.get(home) else [], home, entries, invoiced) }
  claim every contract: Contract {
    has_all_withdrawals(
      result.get(contract.id) else [],
      entries.map(entry => item_for(entry, invoiced)),
      contract,
    )
  }

  all = items_of(entries, invoiced)
  prove all.all_distinct(item => item.entry.id)
  groups = all.group_by(item => item.home())
  prove every contract: Contract {
    has_all_withdrawals(
      groups.get(contract.id) else [],
      entries.map(entry => item_for(entry, invoiced)),
      contract,
    )
  } by {
    withdrawals_are_at_home(
      groups.get(contract.id) else [],
      all,
      entries.map(entry => item_for(entry, invoiced)),
      contract,
    )
  }

  groups
}

spec fn are_bills_for(
  planned: [Bill],
  contracts: [Contract],
  entries: [Entry],
  books: Books,
  invoiced: Ledger,
  through: time.Date,
) -> Bool {
  every bill in planned {
    bill.lines.size > 0 and settles_all(bill.lines, bill.contract, entries, invoiced, through)
  }
    and every contract in contracts {
      planned.any(bill => bill.contract == contract)
        or is_stopped(contract.id, books.entries, books.invoices)
        or settles_all([], contract, entries, invoiced, through)
    }
}

spec fn settles_all(
  lines: [Line],
  contract: Contract,
  entries: [Entry],
  invoiced: Ledger,
  through: time.Date,
) -> Bool {
  all = entries.map(entry => item_for(entry, invoiced))
  is_over = is_over_limits(contract, invoiced.usage(contract.id), all)
  every entry in entries {
    settles(lines, item_for(entry, invoiced), contract, through, is_over)
  }
    and every line in lines {
      any entry in entries { entry.id == line.entry }
    }
}

spec fn planned_minutes(planned: [Bill], id: Str) -> Int {
  planned.sum(bill => minutes_for(bill.lines, id))
}

// Minutes are added only to make up an approved entry's length, and no more are taken back than
// were invoiced.
spec fn is_fair_change(entry: Entry, invoiced: Int, change: Int) -> Bool {
  if change > 0 {
    entry.status is :approved and invoiced + change == entry.minutes
  } else {
    change == 0 or invoiced + change >= 0
  }
}

// The contracts that entries on these invoices have moved to.
pub fn Books.contracts_receiving(self, issued: [Invoice]) -> Set<Text> {
  current = Map.of(@entries, entry => (entry.id, entry.contract))
  var receivers = Set<Text>()
  for invoice in issued {
    for line in invoice.lines {
      if current.get(line.entry) is some(some(contract)) and contract != invoice.contract {
        receivers.add(contract)
      }
    }
  }

  receivers
}
