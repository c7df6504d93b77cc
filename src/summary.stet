// What the billing desk is told after a run.
import unicode { Align }
import ./bills { gets_charge, stays_over_limits }
import ./contracts { Contract }
import ./disputes { Disputes }
import ./entries { Work }
import ./invoices { Invoice }
import ./items { Item, is_due, items_of }
import ./ledger { Ledger }
import ./reports { Report }
import ./splits { Split }

pub fn summary(report: Report) -> Text {
  findings = Findings.of(report)
  [
    invoices_section(report.issued),
    findings.time_section(),
    unbillable_section(write_off_rows(report.issued) + findings.waiting_rows()),
    findings.attention_section(),
  ].join("\n")
}

// Just the rows that these invoices and their write-offs get in a summary.
pub fn invoices_summary(issued: [Invoice]) -> Text {
  [invoices_section(issued), unbillable_section(write_off_rows(issued))].join("\n")
}

// What the sections need to know about a report's books, worked out once. `items` leaves out the
// entries whose records disagree, since there's no telling where their minutes stand.
type Findings {
  report: read Report,
  contracts: Map<Text, Contract>,
  items: List<Item>,
  invoiced: Ledger,
  disputed: Disputes,
  over_limits: Set<Text>,
}
  claim every id, contract in @contracts { contract.id == id }

fn Findings.of(report: Report) -> Findings {
  books = report.books
  invoiced = Ledger.of(books.invoices)
  disputed = Disputes.of(books.entries, books.invoices, invoiced)
  var items = items_of(books.entries, invoiced)
  items.retain(item => not disputed.entries.has(item.entry.id))

  contracts = Map.of(books.contracts, contract => (Text(contract.id), contract))
  over_limits = contracts_over_limits(report, contracts, items, invoiced)
  Findings { report, contracts, items, invoiced, disputed, over_limits }
}

fn contracts_over_limits(
  report: Report,
  contracts: Map<Text, Contract>,
  items: [Item],
  invoiced: Ledger,
) -> Set<Text> {
  // A credit that's held doesn't bring its contract within its limits.
  owed = items
    .filter(item => item.credit() is not none and not report.held_entries.has(item.entry.id))
    .group_by(item => item.home())
  var over = Set<Text>()
  for id, contract in contracts {
    used = invoiced.usage(id)
    if stays_over_limits(contract, used, owed.get(contract.id) else [], report.through) {
      over.add(id)
    }
  }

  over
}

fn invoices_section(issued: [Invoice]) -> Text {
  section(
    "Invoices",
    ["Invoice", "Contract", "Client", ">Billed", ">Prepaid", ">Written off", ">Total"],
    issued.map(invoice_row),
  )
}

fn invoice_row(invoice: Invoice) -> Row {
  [
    invoice.name(),
    invoice.contract,
    invoice.client,
    hours(invoice.lines.sum(line => line.billed_minutes)),
    hours(invoice.lines.sum(line => line.prepaid_minutes)),
    hours(invoice.lines.sum(line => line.written_off_minutes)),
    amount(invoice.total_cents),
  ]
}

// ## Where the approved minutes are

data Tally { billed: Int = 0, prepaid: Int = 0, written_off: Int = 0, waiting: Int = 0 }

fn Tally.of(items: [Item]) -> Tally {
  claim result.billed + result.prepaid + result.written_off + result.waiting
    == items.sum(item => if item.entry.status is :approved { item.entry.minutes } else { 0 })
  claim result.billed == items.sum(item => approved_split(item).billed)
    and result.prepaid == items.sum(item => approved_split(item).prepaid)
    and result.written_off == items.sum(item => approved_split(item).written_off)

  var tally = Tally {}
  for item in items {
    if item.entry.status is not :approved { continue }
    kept = item.kept()
    tally.billed += kept.billed
    tally.prepaid += kept.prepaid
    tally.written_off += kept.written_off
    tally.waiting += item.waiting()
  }

  tally
}

spec fn approved_split(item: Item) -> Split {
  if item.entry.status is :approved { item.kept() } else { Split {} }
}

fn Findings.time_section(self) -> Text {
  var rows = List<Row>()
  for id, own_items in @items.group_by(item => item.entry.contract) {
    if id is some(named) and @disputed.stopped.has(named) { continue }
    tally = Tally.of(own_items)
    if tally == Tally {} { continue }
    var row: Row = [id else "(none)"]
    row += [tally.billed, tally.prepaid, tally.written_off, tally.waiting].map(hours)
    if id is some(named) and @contracts.get(named) is some(contract) {
      row.push(amount(@invoiced.usage(named).net_cents))
      if contract.cap_cents is some(cap) { row.push(amount(cap)) }
    }

    rows.push(row)
  }

  rows.sort()
  section(
    "Approved time to date",
    ["Contract", ">Billed", ">Prepaid", ">Written off", ">Waiting", ">Net charges", ">Cap"],
    rows,
  )
}

// ## Unbillable work

fn unbillable_section(take rows: List<Row>) -> Text {
  rows.sort()
  section(
    "Unbillable work",
    ["Contract", "Date", "Entry", "Person", "Role", ">Time", "Reason"],
    rows,
  )
}

fn write_off_rows(issued: [Invoice]) -> List<Row> {
  var rows = List<Row>()
  for invoice in issued {
    for line in invoice.lines {
      if line.written_off_minutes <= 0 { continue }
      reason = if line.work.billable {
        "written off: over the cap"
      } else {
        "written off: not billable"
      }

      rows.push(work_row(invoice.contract, line.entry, line.work, line.written_off_minutes, reason))
    }
  }

  rows
}

// What will go on waiting until someone does something.
fn Findings.waiting_rows(self) -> List<Row> {
  var rows = List<Row>()
  for item in @items {
    entry = item.entry
    if item.waiting() > 0 and @why_stuck(item) is some(reason) {
      contract = entry.contract else "(none)"
      rows.push(work_row(contract, entry.id, entry.work, item.waiting(), "waiting: {reason}"))
    }
  }

  rows
}

// Returns none for work that the desk needn't know about.
fn Findings.why_stuck(self, item: Item) -> Text? {
  // Waiting work isn't listed just if a run through its date would bill it, and this run didn't
  // hold it with a credit or postpone its edit.
  claim if item.waiting() > 0 {
    (result is none)
      == (item.entry.contract is some(named)
        and @contracts.get(named) is some(own)
        and gets_charge(item, own, item.entry.work.date, @over_limits.has(named))
        and not @report.held_entries.has(item.entry.id)
        and not item.is_postponed(@report.through))
  }

  id = item.entry.contract else return "it has no contract"
  contract = @contracts.get(id) else return "there's no such contract"
  match item.outlook(contract) {
    :blocked(:no_rate) => "no clear rate for this role and date"
    :blocked(:on_other_contract) => "its old contract hasn't credited it yet"
    :due(_) if item.waits_for_limits(@over_limits.has(id)) => "the contract is over its limits"
    :due(_) if @report.held_entries.has(item.entry.id) => "a credit is held"
    :due(_) if item.is_postponed(@report.through) => "edited, and dated after the period"
    :due(_) => none
  }
}

fn work_row(contract: Str, entry: Str, work: Work, minutes: Int, reason: Str) -> Row {
  [contract, "{work.date}", entry, work.person, work.role, hours(minutes), reason]
}

// ## What a person should look into

fn Findings.attention_section(self) -> Text {
  var rows = @dispute_rows() + @excess_rows() + @credit_rows() + @unlisted_rows() + @true_up_rows()
  rows.sort()
  section("Needs attention", ["Contract", "Problem"], rows)
}

fn Findings.dispute_rows(self) -> List<Row> {
  var rows = List<Row>()
  for contract, ids in @disputed.stopped {
    for id in ids {
      rows.push([contract, "not billed: the records of entry {id} disagree"])
    }
  }

  rows
}

fn Findings.excess_rows(self) -> List<Row> {
  var rows = List<Row>()
  for id, contract in @contracts {
    used = @invoiced.usage(id)
    if contract.cap_cents is some(cap) and used.net_cents > cap {
      rows.push([id, "net charges are {amount(used.net_cents - cap)} above the cap"])
    }

    if used.prepaid_minutes > contract.prepaid_minutes {
      excess = used.prepaid_minutes - contract.prepaid_minutes
      rows.push([id, "{hours(excess)} more prepaid time was used than the contract has"])
    }
  }

  rows
}

// The credits that weren't issued, apart from those that wait along with an edit's new line.
fn Findings.credit_rows(self) -> List<Row> {
  var rows = List<Row>()
  for item in @items {
    contract = item.position?.contract else continue
    credit = item.credit() else continue
    id = item.entry.id
    if @report.held_entries.has(id) {
      rows.push([contract, "a credit of {amount(-credit.cents)} for entry {id} is held"])
    } else if not item.waits_for_limits(@over_limits.has(contract))
        and not item.is_postponed(@report.through) {
      rows.push([contract, "entry {id} is still owed a credit"])
    }
  }

  rows
}

fn Findings.unlisted_rows(self) -> List<Row> {
  listed = Set.of(@items.map(item => item.entry.id))
  var rows = List<Row>()
  for id, position in @invoiced.positions {
    if listed.has(id) or @disputed.entries.has(id) { continue }
    rows.push([position.contract, "entry {id} was invoiced, but the time service doesn't list it"])
  }

  rows
}

fn Findings.true_up_rows(self) -> List<Row> {
  var rows = List<Row>()
  for contract, cents in @report.unasked_true_ups {
    rows.push([contract, "a true-up would total {amount(cents)}"])
  }

  rows
}

// ## Layout

type Row = List<Text>

// A heading that begins with > is for a column that's aligned to the right.
fn section(title: Str, headings: [Str], rows: [Row]) -> Text {
  if rows.is_empty() { return "{title}: none\n" }
  alignments =
    headings.map(heading => if heading.starts_with(">") { Align.right } else { Align.left })
  top: Row = headings.map(heading => Text(heading.trim_prefix(">")))
  "{title}\n{unicode.format_table([top] + rows, alignments)}"
}

fn hours(minutes: Int) -> Text {
  sign = if minutes < 0 { "-" } else { "" }
  "{sign}{minutes.abs() / 60}:{(minutes.abs() % 60).zero_pad(2)}"
}

type Amount = Decimal(2)

fn amount(cents: Int) -> Text { Amount.units(cents).text().with_commas() }
