// Entries whose records disagree. Billing on top of those could charge a client twice, so each one
// stops the contracts that share it.
import ./contracts { ContractId }
import ./entries { Entry, EntryId }
import ./invoices { Invoice, Line }
import ./ledger { Ledger, is_balanced }

// `invoice` is the name of the one that the entry is marked billed on.
pub type Disagreement = unbalanced | no_line(invoice: Text)

Disagreement is Shown {
  fn text(self) -> LogLine {
    match self {
      :unbalanced => "its issued lines don't add up"
      :no_line(invoice) => "it's marked billed on {invoice}, which has no line for it"
    }
  }
}

// `stopped` has each contract that may not be billed, and the entries that stop it.
pub type Disputes {
  pub readonly entries: Map<EntryId, Disagreement>,
  pub readonly stopped: Map<ContractId, Set<EntryId>>,
}

// `invoiced` is the ledger of these invoices.
pub fn Disputes.of(entries: [Entry], invoices: [Invoice], invoiced: Ledger) -> Disputes {
  proved require every id: EntryId { invoiced.unbalanced.has(id) != is_balanced(invoices, id) }
  claim every contract: ContractId {
    result.stopped.has(contract) == is_stopped(contract, entries, invoices)
  }

  var disputed = marks_without_lines(entries, invoices)
  for id in invoiced.unbalanced { disputed[id] = :unbalanced }
  prove every id: EntryId { disputed.has(id) == disagrees(id, entries, invoices) }

  sharers = sharers_of(disputed, entries, invoices)
  var stopped = Map<ContractId, Set<EntryId>>()
  for at, (contract, id) in sharers {
    invariant every other: ContractId {
      stopped.has(other) == sharers[..at].any(pair => pair.0 == other)
    }

    stopped.get_or_insert(contract, Set()).add(id)
  }

  Disputes { entries: disputed, stopped }
}

pub spec fn is_stopped(contract: ContractId, entries: [Entry], invoices: [Invoice]) -> Bool {
  any id: EntryId {
    disagrees(id, entries, invoices) and shares(contract, id, entries, invoices)
  }
}

spec fn disagrees(id: EntryId, entries: [Entry], invoices: [Invoice]) -> Bool {
  not is_balanced(invoices, id)
    or any entry in entries { entry.id == id and lacks_line(entry, invoices) }
}

// The entry names the contract, has issued lines on it, or is marked billed on it.
spec fn shares(contract: ContractId, id: EntryId, entries: [Entry], invoices: [Invoice]) -> Bool {
  entries.any(entry => entry.id == id and entry.contract == contract) or any invoice in invoices {
    invoice.status is :issued and invoice.contract == contract and is_tied_to(invoice, id, entries)
  }
}

spec fn is_tied_to(invoice: Invoice, id: EntryId, entries: [Entry]) -> Bool {
  has_line(invoice.lines, id)
    or entries.any(entry => entry.id == id and entry.invoice == invoice.reference)
}

spec fn lacks_line(entry: Entry, invoices: [Invoice]) -> Bool {
  entry.invoice is some(reference)
    and is_issued(invoices, reference)
    and not is_on_invoice(invoices, entry.id, reference)
}

fn marks_without_lines(entries: [Entry], invoices: [Invoice]) -> Map<EntryId, Disagreement> {
  claim every id: EntryId {
    result.has(id) == any entry in entries { entry.id == id and lacks_line(entry, invoices) }
  }

  names = issued_names(invoices)
  invoiced = issued_lines(invoices)
  var disputed = Map<EntryId, Disagreement>()
  for at, entry in entries {
    invariant every id: EntryId {
      disputed.has(id) == any done in entries[..at] { done.id == id and lacks_line(done, invoices) }
    }

    reference = entry.invoice else continue
    if not invoiced.has((entry.id, reference)) and names.get(reference) is some(name) {
      disputed[entry.id] = :no_line(name)
    }
  }

  disputed
}

// Each issued invoice's name, by its reference.
fn issued_names(invoices: [Invoice]) -> Map<Text, Text> {
  claim every reference: Text { result.has(reference) == is_issued(invoices, reference) }

  var names = Map<Text, Text>()
  for invoice in invoices {
    if invoice.status is :issued { names[invoice.reference] = invoice.name() }
  }

  names
}

// Each issued line, as its entry and its invoice's reference.
fn issued_lines(invoices: [Invoice]) -> Set<(Text, Text)> {
  claim every id: Text, reference: Text {
    result.has((id, reference)) == is_on_invoice(invoices, id, reference)
  }

  var invoiced = Set<(Text, Text)>()
  for at, invoice in invoices {
    invariant every id: Text, reference: Text {
      invoiced.has((id, reference)) == is_on_invoice(invoices[..at], id, reference)
    }

    if invoice.status is not :issued { continue }
    for done, line in invoice.lines {
      invariant every id: Text, reference: Text {
        invoiced.has((id, reference))
          == (is_on_invoice(invoices[..at], id, reference)
            or reference == invoice.reference and has_line(invoice.lines[..done], id))
      }

      invoiced.add((line.entry, invoice.reference))
    }
  }

  invoiced
}

// Pairs each of these entries with each contract that shares it. A pair may come more than once.
fn sharers_of(
  disputed: Map<EntryId, Disagreement>,
  entries: [Entry],
  invoices: [Invoice],
) -> List<(ContractId, EntryId)> {
  claim every contract: ContractId, id: EntryId {
    result.has((contract, id)) == (disputed.has(id) and shares(contract, id, entries, invoices))
  }

  listed = entries.filter(entry => disputed.has(entry.id))
  var sharers = List<(ContractId, EntryId)>()
  for at, entry in listed {
    invariant every contract: ContractId, id: EntryId {
      sharers.has((contract, id)) == shares(contract, id, listed[..at], [])
    }

    if entry.contract is some(named) { sharers.push((named, entry.id)) }
  }

  by_mark = listed.group_by(entry => entry.invoice)
  for at, invoice in invoices {
    invariant every contract: ContractId, id: EntryId {
      sharers.has((contract, id))
        == (disputed.has(id) and shares(contract, id, entries, invoices[..at]))
    }

    if invoice.status is not :issued { continue }
    marked = (by_mark.get(invoice.reference) else []).map(entry => entry.id)
    prove every id: EntryId {
      marked.has(id) == listed.any(entry => entry.id == id and entry.invoice == invoice.reference)
    }

    on_lines = invoice.lines.filter(line => disputed.has(line.entry)).map(line => line.entry)
    prove every id: EntryId {
      on_lines.has(id) == (disputed.has(id) and has_line(invoice.lines, id))
    }

    ids = marked + on_lines
    prove every id: EntryId {
      ids.has(id) == (disputed.has(id) and is_tied_to(invoice, id, entries))
    }

    sharers += ids.map(id => (invoice.contract, id))
  }

  sharers
}

// The time service remembers an invoice that the invoice service doesn't, as it would if the
// address were wrong or an old backup had been restored. Then no contract's records can be trusted.
pub data StrayMark { entry: Text, invoice: Text }

StrayMark is Shown {
  fn text(self) -> LogLine {
    "entry {@entry} is marked billed on {@invoice}, but no such issued invoice has a line for it"
  }
}

pub fn check_marks(entries: [Entry], invoices: [Invoice]) {
  claim succeeds == every entry in entries {
    if entry.invoice is some(reference) { is_issued(invoices, reference) }
  }

  names = issued_names(invoices)
  for entry in entries {
    if entry.invoice is some(reference) and not names.has(reference) {
      fail StrayMark { entry: entry.id, invoice: reference }
    }
  }
}

spec fn is_issued(invoices: [Invoice], reference: Str) -> Bool {
  any invoice in invoices { invoice.status is :issued and invoice.reference == reference }
}

spec fn is_on_invoice(invoices: [Invoice], entry: Str, reference: Str) -> Bool {
  any invoice in invoices {
    invoice.status is :issued and invoice.reference == reference and has_line(invoice.lines, entry)
  }
}

spec fn has_line(lines: [Line], entry: Str) -> Bool {
  any line in lines { line.entry == entry }
}
