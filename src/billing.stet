// Takes one bill across the two services: claim, draft, verify, issue, and mark as billed.
//
// The claim and the invoice share a reference. The invoice service decides whether that ends as
// issued or discarded, and the claim is only ever closed to match.
import ./api
import ./bills { Bill, respects_limits }
import ./books { Services }
import ./drafts
import ./invoice_service { InvoiceService, Issued }
import ./invoices { Cents, Invoice }
import ./time_service { TimeService }

// `unavailable` means that the time service was down, or too busy to open the claim. The last two
// may leave a claim open.
pub type Outcome =
  | billed(Invoice)
  | not_billed(why: LogLine)
  | unavailable(why: LogLine)
  | unmarked(Invoice, why: LogLine)
  | unsettled(why: LogLine)

// `reference` has to be one that was never used before.
pub fn send(services: Services, bill: Bill, reference: Str) -> Outcome {
  claim InvoiceService.issue.calls.size <= 1
  claim before TimeService.release(_, discarded) { discarded.reference == reference }
  claim before TimeService.mark_billed(_, issued) { is_issued_as(issued.invoice, reference) }
  claim before InvoiceService.issue(_, verified) {
    verified.draft.reference == reference
      and verified.draft.status is :draft
      and verified.draft.contract == bill.contract.id
      and verified.draft.client == bill.contract.client
      and verified.draft.lines == bill.lines
      and verified.draft.total_cents == bill.lines.sum(line => line.cents)
      and respects_limits(bill.contract, bill.used, verified.draft.lines)
  }

  claim before InvoiceService.create_draft(_, drafted, _) {
    TimeService.open_claim(reference: drafted) returned _ and InvoiceService.issue never called
  }

  // No draft is sent whose total couldn't be read back.
  claim before InvoiceService.create_draft(_, _, drafted) {
    Cents.of(drafted.lines.sum(line => line.cents)) is not none
  }

  claim before InvoiceService.issue(_, _) {
    any TimeService.open_claim(_, opened, claimed) returned _ {
      opened == reference and identical(claimed, bill)
    }
  }

  if bill.total_cents() is none { return too_large() }

  services.timesheets.open_claim(reference, bill) catch e {
    why: LogLine = if api.is_conflict(e) {
      "it was edited just now, or another run is billing it"
    } else {
      "can't claim its entries: {e}"
    }

    outcome: Outcome = if e.had_no_effect() {
      :not_billed(why)
    } else {
      settle(services, reference, why)
    }

    if outcome is :not_billed(_) and api.is_unavailable(e) { return :unavailable(why) }
    return outcome
  }

  issued = draft_and_issue(services.invoicing, bill, reference) catch e {
    return settle(services, reference, e.reason)
  }

  mark(services, issued)
}

// What `send` would come to if no call failed.
pub fn rehearse(bill: Bill) -> Outcome {
  total_cents = bill.total_cents() else return too_large()
  :billed(Invoice {
    reference: "(planned)",
    version: 0,
    status: :issued,
    contract: bill.contract.id,
    client: bill.contract.client,
    lines: bill.lines,
    total_cents,
  })
}

fn too_large() -> Outcome { :not_billed("its total is more than an invoice can hold") }

data Setback { reason: LogLine }

fn draft_and_issue(invoicing: InvoiceService, bill: Bill, reference: Str) -> Issued {
  invoicing.create_draft(reference, bill) catch e {
    fail Setback { reason: "can't create the draft: {e}" }
  }

  found = invoicing.find_refusing_other_lines(reference) catch e {
    fail Setback { reason: "can't read the draft back: {e}" }
  }

  draft = found else fail Setback { reason: "the draft is missing" }
  verified = drafts.verify(bill, reference, draft)
    else fail Setback { reason: "the draft isn't what was sent" }
  invoicing.issue(verified) catch e { fail Setback { reason: "can't issue the draft: {e}" } }
}

// Closes a claim whose work was cut short for this reason. Any run may do so, at any time.
pub fn settle(services: Services, reference: Str, why: LogLine) -> Outcome {
  claim before TimeService.mark_billed(_, issued) { is_issued_as(issued.invoice, reference) }
  claim before TimeService.release(_, discarded) {
    discarded.reference == reference
      and last InvoiceService.fate(reference: reference) returned :discarded(_)
  }

  claim InvoiceService.issue never called and InvoiceService.create_draft never called

  fate = services.invoicing.fate(reference) catch e {
    return :unsettled("{why}; can't tell whether invoice {reference} was issued: {e}")
  }

  match fate {
    :issued(issued) => mark(services, issued)
    :discarded(discarded) => {
      services.timesheets.release(discarded) catch e {
        return :unsettled("{why}; nothing was issued, but can't release the entries: {e}")
      }

      :not_billed(why)
    }
  }
}

fn mark(services: Services, issued: Issued) -> Outcome {
  services.timesheets.mark_billed(issued) catch e {
    return :unmarked(
      issued.invoice,
      "the invoice was issued, but can't mark its entries billed: {e}",
    )
  }

  :billed(issued.invoice)
}

spec fn is_issued_as(invoice: Invoice, reference: Str) -> Bool {
  invoice.status is :issued and invoice.reference == reference
}
