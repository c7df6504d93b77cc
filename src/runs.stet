// One run of the command, over all of the contracts.
import time
import uuid
import ./billing { Outcome }
import ./books { Books, Services, Unreadable }
import ./invoices { Invoice }

// `books` includes the invoices in `issued`. `is_finished` is false if something was logged that
// needs another run.
pub data Report {
  books: Books = Books { contracts: [], entries: [], invoices: [] },
  issued: List<Invoice> = [],
  is_finished: Bool = true,
}

// Fails only before it has issued anything.
pub fn bill_all(services: Services, through: time.Date) -> Report {
  var report = Report {}
  report.settle_leftovers(services)
  report.books = Books.read(services)
  for bill in report.books.bills(through) {
    report.record(bill.contract.id, billing.send(services, bill, "{uuid.v4(Random.bytes(16))}"))
  }

  report
}

// An open claim is from a run that was cut short, or one that's still at work. There's no need to
// tell which: the other run can't issue an invoice that this one has discarded.
fn Report.settle_leftovers(edit self, services: Services) {
  leftovers = services.timesheets.open_claims() catch e {
    fail Unreadable { reason: "can't read the claims: {e}" }
  }

  for leftover in leftovers {
    contract = leftover.contract
    match billing.settle(services, leftover.reference, "an earlier run left a claim open") {
      :billed(invoice) => {
        log(
          contract,
          "an earlier run issued {invoice.name()}, and its entries are now marked billed",
        )
        @issued.push(invoice)  // The desk may never have been told of it.
      }
      :not_billed(why) => log(contract, "{why}, and its entries are now released")
      :unmarked(_, why) | :unsettled(why) => @give_up(contract, why)
    }
  }
}

fn Report.record(edit self, contract: Str, outcome: Outcome) {
  if outcome is :billed(invoice) | :unmarked(invoice, _) {
    @issued.push(invoice)
    @books.invoices.push(invoice)
  }

  if outcome is :not_billed(why) | :unmarked(_, why) | :unsettled(why) { @give_up(contract, why) }
}

fn Report.give_up(edit self, contract: Str, why: LogLine) {
  log(contract, why)
  @is_finished = false
}

fn log(contract: Str, message: LogLine) { Log.line("timebill: contract {contract}: {message}") }
