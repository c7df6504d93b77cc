// What the billing desk is told after a run.
import time
import unicode { Align }
import ./bills { stays_over_limits }
import ./books { Books }
import ./contracts { Contract }
import ./disputes { Disputes }
import ./entries { Work }
import ./invoices { Invoice }
import ./items { Item, is_due, items_of }
import ./ledger { Ledger }
import ./splits { Split }

// `books` has to include the invoices in `issued`. `true_ups` has the total of each one that a
// contract would have got if it had been named. `held_entries` has the entries whose lines weren't
// issued because the run held credits.
pub fn summary(
  books: Books,
  through: time.Date,
  issued: [Invoice],
  true_ups: Map<Text, Int>,
  held_entries: Set<Text> = Set(),
) -> Text {
  invoiced = Ledger.of(books.invoices)
  disputed = Disputes.of(books.entries, books.invoices, invoiced)

  // There's no telling where an entry's minutes stand while its records disagree.
  var items = items_of(books.entries, invoiced)
  items.retain(item => not disputed.entries.has(item.entry.id))

  contracts = Map.of(books.contracts, contract => (Text(contract.id), contract))
  over = contracts_over_limits(items, books.contracts, invoiced, through, held_entries)
  [
    invoices_section(issued),
    time_section(items, contracts, invoiced, disputed),
    unbillable_section(
      write_off_rows(issued) + waiting_rows(items, contracts, through, over, held_entries)
    ),
    attention_section(
      items, books.contracts, invoiced, through, over, disputed, true_ups, held_entries,
    ),
  ].join("\n")
}

// Just the rows that these invoices and their write-offs get in a summary.
pub fn invoices_summary(issued: [Invoice]) -> Text {
  [invoices_section(issued), unbillable_section(write_off_rows(issued))].join("\n")
}

fn contracts_over_limits(
  items: [Item],
  contracts: [Contract],
  invoiced: Ledger,
  through: time.Date,
  held_entries: Set<Text>,
) -> Set<Text> {
  // A credit that's held doesn't bring its contract within its limits.
  owed = items
    .filter(item => item.credit() is not none and not held_entries.has(item.entry.id))
    .group_by(item => item.home())
  var over = Set<Text>()
  for contract in contracts {
    used = invoiced.usage(contract.id)
    if stays_over_limits(contract, used, owed.get(contract.id) else [], through) {
      over.add(contract.id)
    }
  }

  over
}

fn invoices_section(issued: [Invoice]) -> Text {
  section(
    "Invoices",
    ["Invoice", "Contract", "Client", ">Billed", ">Prepaid", ">Written off", ">Total"],
    issued.map(invoice_row),
  )
}

fn invoice_row(invoice: Invoice) -> List<Text> {
  [
    invoice.name(),
    invoice.contract,
    invoice.client,
    hours(invoice.lines.sum(line => line.billed_minutes)),
    hours(invoice.lines.sum(line => line.prepaid_minutes)),
    hours(invoice.lines.sum(line => line.written_off_minutes)),
    amount(invoice.total_cents),
  ]
}

// ## Where the approved minutes are

data Tally { billed: Int = 0, prepaid: Int = 0, written_off: Int = 0, waiting: Int = 0 }

fn Tally.of(items: [Item]) -> Tally {
  claim result.billed + result.prepaid + result.written_off + result.waiting
    == items.sum(item => if item.entry.status is :approved { item.entry.minutes } else { 0 })
  claim result.billed == items.sum(item => approved_split(item).billed)
    and result.prepaid == items.sum(item => approved_split(item).prepaid)
    and result.written_off == items.sum(item => approved_split(item).written_off)

  var tally = Tally {}
  for item in items {
    if item.entry.status is not :approved { continue }
    kept = item.kept()
    tally.billed += kept.billed
    tally.prepaid += kept.prepaid
    tally.written_off += kept.written_off
    tally.waiting += item.waiting()
  }

  tally
}

spec fn approved_split(item: Item) -> Split {
  if item.entry.status is :approved { item.kept() } else { Split {} }
}

fn time_section(
  items: [Item],
  contracts: Map<Text, Contract>,
  invoiced: Ledger,
  disputed: Disputes,
) -> Text {
  var rows = List<List<Text>>()
  for id, own_items in items.group_by(item => item.entry.contract) {
    if id is some(named) and disputed.stopped.has(named) { continue }
    tally = Tally.of(own_items)
    if tally == Tally {} { continue }
    var row: List<Text> = [id else "(none)"]
    row += [tally.billed, tally.prepaid, tally.written_off, tally.waiting].map(hours)
    if id is some(named) and contracts.get(named) is some(contract) {
      row.push(amount(invoiced.usage(named).net_cents))
      if contract.cap_cents is some(cap) { row.push(amount(cap)) }
    }

    rows.push(row)
  }

  rows.sort()
  section(
    "Approved time to date",
    ["Contract", ">Billed", ">Prepaid", ">Written off", ">Waiting", ">Net charges", ">Cap"],
    rows,
  )
}

// ## Unbillable work

fn unbillable_section(take rows: List<List<Text>>) -> Text {
  rows.sort()
  section(
    "Unbillable work",
    ["Contract", "Date", "Entry", "Person", "Role", ">Time", "Reason"],
    rows,
  )
}

fn write_off_rows(issued: [Invoice]) -> List<List<Text>> {
  var rows = List<List<Text>>()
  for invoice in issued {
    for line in invoice.lines {
      if line.written_off_minutes <= 0 { continue }
      reason = if line.work.billable {
        "written off: over the cap"
      } else {
        "written off: not billable"
      }

      rows.push(work_row(invoice.contract, line.entry, line.work, line.written_off_minutes, reason))
    }
  }

  rows
}

// What will go on waiting until someone does something.
fn waiting_rows(
  items: [Item],
  contracts: Map<Text, Contract>,
  through: time.Date,
  over: Set<Text>,
  held_entries: Set<Text>,
) -> List<List<Text>> {
  proved require are_by_id(contracts)

  var rows = List<List<Text>>()
  for item in items {
    entry = item.entry
    if item.waiting() > 0
        and why_stuck(item, contracts, through, over, held_entries) is some(reason) {
      rows.push(
        work_row(
          entry.contract else "(none)",
          entry.id,
          entry.work,
          item.waiting(),
          "waiting: {reason}",
        )
      )
    }
  }

  rows
}

// Returns none for work that the desk needn't know about.
fn why_stuck(
  item: Item,
  contracts: Map<Text, Contract>,
  through: time.Date,
  over: Set<Text>,
  held_entries: Set<Text>,
) -> Text? {
  proved require are_by_id(contracts)

  // Waiting work isn't listed just if a run through its date would bill it, and this run didn't
  // hold it with a credit or postpone its edit.
  claim if item.waiting() > 0 {
    (result is none)
      == (item.entry.contract is some(named)
        and contracts.get(named) is some(own)
        and is_due(item, own, item.entry.work.date)
        and not item.waits_for_limits(over.has(named))
        and not held_entries.has(item.entry.id)
        and not item.is_postponed(through))
  }

  id = item.entry.contract else return "it has no contract"
  contract = contracts.get(id) else return "there's no such contract"
  match item.outlook(contract) {
    :blocked(:no_rate) => "no clear rate for this role and date"
    :blocked(:on_other_contract) => "its old contract hasn't credited it yet"
    :due(_) if item.waits_for_limits(over.has(id)) => "the contract is over its limits"
    :due(_) if held_entries.has(item.entry.id) => "a credit is held"
    :due(_) if item.is_postponed(through) => "edited, and dated after the period"
    :due(_) => none
  }
}

spec fn are_by_id(contracts: Map<Text, Contract>) -> Bool {
  every id, contract in contracts { contract.id == id }
}

fn work_row(contract: Str, entry: Str, work: Work, minutes: Int, reason: Str) -> List<Text> {
  [contract, "{work.date}", entry, work.person, work.role, hours(minutes), reason]
}

// ## What a person should look into

fn attention_section(
  items: [Item],
  contracts: [Contract],
  invoiced: Ledger,
  through: time.Date,
  over: Set<Text>,
  disputed: Disputes,
  true_ups: Map<Text, Int>,
  held_entries: Set<Text>,
) -> Text {
  var rows = List<List<Text>>()
  for contract, ids in disputed.stopped {
    for id in ids {
      rows.push([contract, "not billed: the records of entry {id} disagree"])
    }
  }

  for contract in contracts {
    used = invoiced.usage(contract.id)
    if contract.cap_cents is some(cap) and used.net_cents > cap {
      rows.push([contract.id, "net charges are {amount(used.net_cents - cap)} above the cap"])
    }

    if used.prepaid_minutes > contract.prepaid_minutes {
      excess = used.prepaid_minutes - contract.prepaid_minutes
      rows.push([contract.id, "{hours(excess)} more prepaid time was used than the contract has"])
    }
  }

  for item in items {
    position = item.position else continue
    credit = item.credit() else continue
    id = item.entry.id
    if held_entries.has(id) {
      rows.push([position.contract, "a credit of {amount(-credit.cents)} for entry {id} is held"])
    } else if not item.waits_for_limits(over.has(position.contract))
        and not item.is_postponed(through) {
      rows.push([position.contract, "entry {id} is still owed a credit"])
    }
  }

  listed = Set.of(items.map(item => item.entry.id))
  for id, position in invoiced.positions {
    if not listed.has(id) and not disputed.entries.has(id) {
      rows.push([
        position.contract,
        "entry {id} was invoiced, but the time service doesn't list it",
      ])
    }
  }

  for contract, cents in true_ups {
    rows.push([contract, "a true-up would total {amount(cents)}"])
  }

  rows.sort()
  section("Needs attention", ["Contract", "Problem"], rows)
}

// ## Layout

// A heading that begins with > is for a column that's aligned to the right.
fn section(title: Str, headings: [Str], rows: [List<Text>]) -> Text {
  if rows.is_empty() { return "{title}: none\n" }
  alignments =
    headings.map(heading => if heading.starts_with(">") { Align.right } else { Align.left })
  top: List<Text> = headings.map(heading => Text(heading.trim_prefix(">")))
  "{title}\n{unicode.format_table([top] + rows, alignments)}"
}

fn hours(minutes: Int) -> Text {
  sign = if minutes < 0 { "-" } else { "" }
  "{sign}{minutes.abs() / 60}:{(minutes.abs() % 60).zero_pad(2)}"
}

type Amount = Decimal(2)

fn amount(cents: Int) -> Text { Amount.units(cents).text().with_commas() }
