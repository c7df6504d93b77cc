// One run of the command, over all of the contracts.
import time
import uuid
import ./api
import ./billing { Outcome }
import ./bills { Bill }
import ./books { Books, Services, Unreadable }
import ./disputes { Disputes, StrayMark }
import ./invoices { Invoice }
import ./ledger { Ledger }
import ./time_service { OpenClaim }

// One contract's trouble doesn't hold up the others. But after this many in a row can't reach the
// time service or are left with open claims, going on would only wait out the same timeouts for
// each of the rest.
const outage_after = 3

// `books` includes the invoices in `issued`. `is_finished` is false if something was logged that
// needs another run.
pub type Report {
  pub books: Books,
  pub issued: List<Invoice> = [],
  pub is_finished: Bool = true,
  stuck_in_a_row: Int = 0,
  logged_disputes: Set<(Text, Text)> = Set(),  // by contract and entry
}

// What `bill_all` would do if nothing failed.
pub fn preview(services: Services, through: time.Date) -> Report {
  claim api.write never called

  var report = Report { books: Books.read(services) }
  report.rehearse_all(report.books.bills(through))
  report.log_disputes()

  receivers = report.books.contracts_receiving(report.issued)
  report.rehearse_all(report.books.bills(through).filter(bill => receivers.has(bill.contract.id)))
  report
}

fn Report.rehearse_all(edit self, planned: [Bill]) {
  for bill in planned { @record(bill.contract.id, billing.rehearse(bill)) }
}

pub fn bill_all(services: Services, through: time.Date) -> Report {
  // Nothing is changed on the word of services whose records haven't been checked.
  claim before api.write(_, _, _, _, _) { Books.read returned _ and Books.bills returned _ }

  // A run that changes anything has a report for the desk.
  claim if fails { api.write never called }

  leftovers = services.timesheets.open_claims() catch e {
    fail Unreadable { reason: "can't read the claims: {e}" }
  }

  var report = Report { books: Books.read(services) }
  var planned = report.books.bills(through)
  if not leftovers.is_empty() {
    report.settle_leftovers(services, leftovers)
    planned = report.plan_again(services, through)
  }

  report.send_all(services, planned)
  report.log_disputes()

  // An entry that moved can be charged to its new contract now that the old one has credited it.
  receivers = report.books.contracts_receiving(report.issued)
  if not receivers.is_empty() {
    planned = report.plan_again(services, through)
    report.send_all(services, planned.filter(bill => receivers.has(bill.contract.id)))
    report.log_disputes()
  }

  report
}

// Marking entries changes their revisions, so everything has to be read again before they're next
// claimed. If that fails, there are no bills, and the report keeps the books that it had.
fn Report.plan_again(edit self, services: Services, through: time.Date) -> List<Bill> {
  {
    books = Books.read(services)
    planned = books.bills(through)
    @books = books
    planned
  } catch failure {
    match failure {
      Unreadable(e) => Log.line("timebill: {e.reason}")
      StrayMark(e) => Log.line("timebill: {e}")
    }

    @is_finished = false
    []
  }
}

// Says which contracts the books stop. Each reason is given once, however often they're read.
// This comes after a round's bills, since the desk may edit and issue one of their drafts.
fn Report.log_disputes(edit self) {
  found = Disputes.of(@books.entries, @books.invoices, Ledger.of(@books.invoices))
  for contract, ids in found.stopped {
    for id in ids {
      if not @logged_disputes.add((contract, id)) { continue }
      @give_up(contract, "not billed: the records of entry {id} disagree: {found.entries[id]}")
    }
  }
}

fn Report.send_all(edit self, services: Services, planned: [Bill]) {
  for bill in planned {
    if @stuck_in_a_row == outage_after {
      @give_up(bill.contract.id, "not tried, since a service seems to be down")
      continue
    }

    outcome = billing.send(services, bill, "{uuid.v4(Random.bytes(16))}")
    @stuck_in_a_row = if outcome is :unavailable(_) | :unmarked(_, _) | :unsettled(_) {
      @stuck_in_a_row + 1
    } else {
      0
    }

    @record(bill.contract.id, outcome)
  }
}

// An open claim is from a run that was cut short, or one that's still at work. There's no need to
// tell which: the other run can't issue an invoice that this one has discarded.
fn Report.settle_leftovers(edit self, services: Services, leftovers: [OpenClaim]) {
  for leftover in leftovers {
    contract = leftover.contract
    outcome = billing.settle(services, leftover.reference, "an earlier run left a claim open")

    // The desk may never have been told of it. If marking only seemed to fail, the claim is closed,
    // and no later run will come across it.
    if outcome is :billed(invoice) | :unmarked(invoice, _) {
      // The books have it already, unless it was issued after they were read.
      @books.invoices.retain(listed => listed.reference != invoice.reference)
      @add_issued(invoice)
    }

    match outcome {
      :billed(invoice) => log(
        contract,
        "an earlier run issued {invoice.name()}, and its entries are now marked billed",
      )
      :not_billed(why) => log(contract, "{why}, and its entries are now released")
      :unavailable(why) | :unmarked(_, why) | :unsettled(why) => @give_up(contract, why)
    }
  }
}

fn Report.record(edit self, contract: Str, outcome: Outcome) {
  if outcome is :billed(invoice) | :unmarked(invoice, _) { @add_issued(invoice) }
  if outcome is :not_billed(why) | :unavailable(why) | :unmarked(_, why) | :unsettled(why) {
    @give_up(contract, why)
  }
}

fn Report.add_issued(edit self, invoice: Invoice) {
  @issued.push(invoice)
  @books.invoices.push(invoice)
}

fn Report.give_up(edit self, contract: Str, why: LogLine) {
  log(contract, why)
  @is_finished = false
}

fn log(contract: Str, message: LogLine) { Log.line("timebill: contract {contract}: {message}") }
