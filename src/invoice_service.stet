// The service that holds the invoices, and sends them to clients. API.md describes it.
//
// A person may add *other lines* to an invoice, which name no entry and so aren't time. They're
// refused on a draft that a run is about to issue, and ignored on any invoice that it looks up.
import error
import json { Json, RawJson }
import web
import ./api
import ./bills { Bill }
import ./drafts { Verified }
import ./invoices { Invoice, InvoiceOf, Line, Status }

pub type InvoiceService { client: web.Client }

pub fn InvoiceService.from_env() -> InvoiceService {
  InvoiceService { client: api.patient(web.from_env(url: "INVOICE_URL", bearer: "INVOICE_TOKEN")) }
}

// Drafts and void invoices count for nothing and can't be taken off the list, so one that's
// malformed mustn't keep the issued ones from being read.
pub fn InvoiceService.invoices(self) -> List<Invoice> {
  api.list_some<RawJson, Invoice>(
    @client,
    "invoices",
    decode_if_issued,
    invoice => invoice.reference,
  )
}

pub fn InvoiceService.find_ignoring_other_lines(self, reference: Str) -> Invoice? {
  source = try @find<RawJson>(reference)
  decode_ignoring_other_lines(source) catch e { fail error.other("{reference} is malformed: {e}") }
}

// A draft is read back with this, so that one which gained any line is never verified.
pub fn InvoiceService.find_refusing_other_lines(self, reference: Str) -> Invoice? {
  @find<Invoice>(reference)
}

fn InvoiceService.find<T: Json + Owned>(self, reference: Str) -> T? {
  api.get<T>(@client, "/invoices/{reference}") catch error.Error { cause: :missing, .. } { none }
}

data NewDraft is Json { reference: Text, contract: Text, client: Text, lines: List<Line> }

pub fn InvoiceService.create_draft(self, reference: Str, bill: Bill) {
  draft = NewDraft {
    reference,
    contract: bill.contract.id,
    client: bill.contract.client,
    lines: bill.lines,
  }

  _ = api.write(@client, "POST", "/invoices", json.encode(draft), :repeatable) catch e {
    // An attempt whose reply was lost may have created it. Reading it back will show.
    if api.is_conflict(e) { return }
    fail e
  }
}

// The two ways that a reference ends. Both are final, and only the service's word gives one.
pub check Issued { pub invoice: Invoice }
pub check Discarded { pub reference: Text }
pub type Fate = issued(Issued) | discarded(Discarded)

data Condition is Json { version: Int }

// The version keeps a draft from being issued if someone has changed it since it was verified. The
// call isn't repeated if its reply is lost, and it fails if the reply has a line that isn't time.
// The invoice may have been issued in either case, so ask `fate` after a failure.
pub fn InvoiceService.issue(self, verified: Verified) -> Issued {
  reference = verified.draft.reference
  body = json.encode(Condition { version: verified.draft.version })
  invoice = api.write(
    @client,
    "POST",
    "/invoices/{reference}/issue",
    body,
    :by_method,
  ).parse_json<Invoice>()
  as_issued(reference, invoice) else fail error.other("the reply isn't the issued invoice")
}

// Finds the issued invoice with this reference, or else sees to it that there never will be one.
pub fn InvoiceService.fate(self, reference: Str) -> Fate {
  claim if succeeds and result is :discarded(_) { api.write returned _ }

  // It never gives up without having asked for the draft to be discarded.
  claim if fails { api.write called }

  // A draft that can't be read still has to be discarded, which is refused if it was issued.
  found = @find_issued(reference) catch _ { none }
  if found is some(issued) { return :issued(issued) }

  _ = api.write(@client, "POST", "/invoices/{reference}/discard", `{}`, :repeatable) catch e {
    // A late call, or another run, may have issued it just now.
    if api.is_conflict(e) and @find_issued(reference) is some(issued) { return :issued(issued) }
    fail e
  }

  :discarded(Discarded { reference })
}

fn InvoiceService.find_issued(self, reference: Str) -> Issued? {
  as_issued(reference, try @find_ignoring_other_lines(reference))
}

fn as_issued(reference: Str, take invoice: Invoice) -> Issued? {
  if invoice.status is :issued and invoice.reference == reference {
    Issued { invoice }
  } else {
    none
  }
}

// ## Reading an invoice's JSON

data Heading is Json { reference: Text, status: Status }

fn decode_if_issued(listed: RawJson) -> Invoice? {
  heading = listed.decode<Heading>() catch e { fail error.other("an invoice is malformed: {e}") }
  if heading.status is not :issued { return none }
  decode_ignoring_other_lines(listed) catch e {
    fail error.other("{heading.reference} is malformed: {e}")
  }
}

// Other lines are left out, whatever they contain.
fn decode_ignoring_other_lines(source: RawJson) -> Invoice {
  raw = source.decode<InvoiceOf<RawJson>>()
  var lines = List<Line>()
  for at, raw_line in raw.lines {
    line = raw_line.decode<Line>() catch e {
      if not names_entry(raw_line) { continue }
      fail e.with_logged_path("lines[{at}].{e.logged_path()}")
    }

    lines.push(line)
  }

  InvoiceOf { reference, version, status, number, contract, client, lines: _, total_cents } = raw
  Invoice { reference, version, status, number, contract, client, lines, total_cents }
}

data Subject is Json { entry: RawJson? = none }

fn names_entry(line: RawJson) -> Bool {
  line.text().starts_with("\{")
    and line.decode<Subject>().entry is some(entry)
    and entry.text() != "null"
}
