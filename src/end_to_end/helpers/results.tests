// Reads what a run left on the services, and what it printed.
import server/scenarios { CommandResult, Peers, run_command }
import /src/fake_services { FakeServices }

with scenarios, Peers = FakeServices.new()

// ## The services

pub fn issued_totals() -> List<Int> { Peers.issued().map(invoice => invoice.total_cents) }

// Each line of the latest invoice, as its entry and its prepaid, billed and written-off minutes.
pub fn last_lines() -> List<Text> {
  invoice = Peers.issued().last() else panic("something was issued")
  invoice.lines.map(
    one => "{one.entry} {one.prepaid_minutes} {one.billed_minutes} {one.written_off_minutes}"
  )
}

pub fn last_amounts() -> List<Int> {
  invoice = Peers.issued().last() else panic("something was issued")
  invoice.lines.map(one => one.cents)
}

pub fn expect_nothing_left_open() {
  expect Peers.open_claims.is_empty()
  expect Peers.invoices.all((_, invoice) => invoice.status is not :draft)
}

// ## The summary

fn unpadded(row: Str) -> Text { row.words().list().join(" ") }

// Whether the output has this row, apart from its padding.
pub fn has_row(output: Str, wanted: Str) -> Bool {
  output.lines().any(row => unpadded(row) == wanted)
}

// The rows for invoices and write-offs, without the padding that other rows can change.
pub fn invoice_rows(output: Str) -> List<Text> {
  output.lines()
    .filter(row => row.starts_with("INV-") or row.contains("written off: "))
    .map(unpadded)
}

// All of a summary but its first section.
pub fn below_invoices(output: Str) -> Str? { output.cut_text("Approved").1 }

// Each waiting entry's id and its reason.
pub fn waiting_in(output: Str) -> List<Text> {
  output.lines().filter_map(row => {
    reason = try row.cut_text("waiting: ").1
    id = row.words().get(2) else panic("that's the third column")
    "{id} {reason}"
  })
}

// The rows under Needs attention, of a run that has to go well.
pub fn attention_in(run: CommandResult) -> List<Text> {
  expect run.exit_code == 0 and run.stderr == ""
  rows = run.stdout.cut_text("Contract  Problem\n").1 else return []
  rows.lines().map(unpadded)
}

pub fn attention_after(options: Str) -> List<Text> { attention_in(run_command(options)) }
