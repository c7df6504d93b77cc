// The two services as API.md describes them, for tests that run the real main. Each `expect` is a
// rule that the program has to keep at every call.
import json { Json }
import server/scenarios { FakeResponse, PeerRequest, Peers, peer_address }
import ./api { Page }
import ./contracts { Contract }
import ./entries { Entry }
import ./invoices { Invoice, Line }
import ./samples
import ./time_service { NewClaim, OpenClaim }

// Something that goes wrong with each of a contract's drafts.
pub type Mishap =
  | refused
  | line_dropped
  | total_changed
  | client_changed
  | edited_after_reading
  | garbled  // It no longer reads as an invoice, either alone or in the list.

const garbage = "a text that's served as null"

// The calls of a run that sends one bill.
pub type ApiCall =
  | list_claims
  | list_contracts
  | list_entries
  | list_invoices
  | open_claim
  | create_draft
  | read_draft
  | issue
  | mark_billed

// How things stood when a claim was opened. Its invoice can't be judged by any later edit.
data Claimed { contract: Contract, entries: Map<Text, Entry> }

pub shared type FakeServices {
  pub contracts: Map<Text, Contract> = Map(),
  pub entries: Map<Text, Entry> = Map(),
  pub invoices: Map<Text, Invoice> = Map(),
  pub open_claims: Map<Text, NewClaim> = Map(),
  garbled_reply: Text? = none,  // sent in place of an invoice that has just been issued
  slow_call: ApiCall? = none,
  refused_call: ApiCall? = none,
  spoiled_reply: (ApiCall, Int)? = none,
  claimed: Map<Text, Claimed> = Map(),
  discarded: Set<Text> = Set(),
  unmarkable: Set<Text> = Set(),  // contracts whose claims can't be marked billed
  unreleasable: Set<Text> = Set(),
  undiscardable: Set<Text> = Set(),
  claim_refusals: Map<Text, FakeResponse> = Map(),  // by contract
  asked_to_issue: Set<Text> = Set(),
  mishaps: Map<Text, Mishap> = Map(),    // by contract
  typed_lines: List<(Line, Text)> = [],  // each stand-in, and the JSON that's served for it
}

pub fn FakeServices.new() -> FakeServices { FakeServices {} }

pub fn addresses() -> List<Text> {
  [
    "TIME_URL={peer_address("time")}",
    "TIME_TOKEN=time-token",
    "INVOICE_URL={peer_address("invoice")}",
    "INVOICE_TOKEN=invoice-token",
  ]
}

// Settings that point a run at another invoice service, which has no invoices.
pub fn wrong_address() -> Text {
  "INVOICE_URL={peer_address("staging")} INVOICE_TOKEN=staging-token"
}

pub FakeServices is Peers {
  fn respond(edit self, request: PeerRequest) -> FakeResponse {
    expect request.header("authorization") == "Bearer {request.peer}-token"
    if request.peer == "staging" { return empty_invoice_service(request) }
    if @refused_call is some(call) and is_call(request, call) {
      @refused_call = none
      return FakeResponse { status: 500 }
    }

    var response = if request.peer == "time" {
      @time_service(request)
    } else {
      @invoice_service(request)
    }

    response.body = response.body.replace(json.quote(garbage), "null")
    for (stand_in, typed) in @typed_lines {
      response.body = response.body.replace(json.encode(stand_in), typed)
    }

    if @slow_call is some(call) and is_call(request, call) {
      @slow_call = none
      response.delay_ms = 30_000
    }

    if @spoiled_reply is some((call, status)) and is_call(request, call) {
      @spoiled_reply = none
      return FakeResponse { status }
    }

    response
  }
}

fn is_call(request: PeerRequest, call: ApiCall) -> Bool {
  match call {
    :list_claims => request.route is ["GET", "claims"]
    :list_contracts => request.route is ["GET", "contracts"]
    :list_entries => request.route is ["GET", "entries"]
    :list_invoices => request.route is ["GET", "invoices"]
    :open_claim => request.route is ["PUT", "claims", _]
    :create_draft => request.route is ["POST", "invoices"]
    :read_draft => request.route is ["GET", "invoices", _]
    :issue => request.route is ["POST", "invoices", _, "issue"]
    :mark_billed => request.route is ["POST", "claims", _, "billed"]
  }
}

// The next such call is carried out at once, but its reply takes half a minute.
pub fn FakeServices.delay_reply(edit self, call: ApiCall) { @slow_call = call }
pub fn FakeServices.has_delayed_reply(self) -> Bool { @slow_call is none }

// The next such call gets an error, and isn't carried out.
pub fn FakeServices.refuse_next(edit self, call: ApiCall) { @refused_call = call }

// The next such call is carried out, but gets this status. With 0, it gets no reply at all.
pub fn FakeServices.spoil_reply(edit self, call: ApiCall, status: Int) {
  @spoiled_reply = (call, status)
}

// Adds or edits a contract, as a person would.
pub fn FakeServices.put_contract(edit self, contract: Contract) {
  revision = (@contracts.get(contract.id)?.revision else 0) + 1
  @contracts[contract.id] = Contract { ..contract, revision }
}

// Adds or edits an entry, as a person would.
pub fn FakeServices.put_entry(edit self, entry: Entry) {
  revision = (@entries.get(entry.id)?.revision else 0) + 1
  @entries[entry.id] = Entry { ..entry, revision, invoice: @entries.get(entry.id)?.invoice }
}

// Issues an invoice with just these lines, as a person would. It takes the place of any draft.
// Its total also has `other_cents`, which are on no line.
pub fn FakeServices.issue_by_hand(
  edit self,
  invoice: Invoice,
  lines: [Line],
  other_cents: Int = 0,
) {
  @invoices[invoice.reference] = Invoice {
    ..invoice,
    version: invoice.version + 1,
    status: :issued,
    number: "INV-{@issued().size + 1}",
    lines,
    total_cents: lines.sum(line => line.cents) + other_cents,
  }
}

// A line that stands in for one that a person typed, and is served as that JSON.
pub fn FakeServices.typed_line(edit self, typed: Str, cents: Int) -> Line {
  stand_in = Line { ..samples.line("typed line {@typed_lines.size}"), cents }
  @typed_lines.push((stand_in, typed))
  stand_in
}

// Adds a line to the latest draft, as a person would.
pub fn FakeServices.add_to_draft(edit self, line: Line) {
  reference = @invoices.keys().last() else panic("a run has made one")
  edit draft = @invoices[reference]
  draft.version += 1
  draft.total_cents += line.cents
  draft.lines.push(line)
}

// Sets or clears the invoice that an entry is marked billed on, as a person would.
pub fn FakeServices.set_mark(edit self, id: Str, reference: Text?) {
  edit entry = @entries.get(id) else panic("it was recorded")
  entry.revision += 1
  entry.invoice = reference
}

pub fn FakeServices.set_mishap(edit self, contract: Str, mishap: Mishap?) {
  if mishap is some(chosen) {
    @mishaps[contract] = chosen
  } else {
    _ = @mishaps.swap_remove(contract)
  }
}

// Each call to open a claim on this contract gets this response, and isn't carried out.
pub fn FakeServices.refuse_claims(edit self, contract: Str, response: FakeResponse) {
  @claim_refusals[contract] = response
}

pub fn FakeServices.let_claims_open(edit self) { @claim_refusals = Map() }
pub fn FakeServices.refuse_marks(edit self, contract: Str) { @unmarkable.add(contract) }
pub fn FakeServices.refuse_releases(edit self, contract: Str) { @unreleasable.add(contract) }
pub fn FakeServices.refuse_discards(edit self, contract: Str) { @undiscardable.add(contract) }

pub fn FakeServices.let_claims_close(edit self) {
  @unmarkable = Set()
  @unreleasable = Set()
  @undiscardable = Set()
}

pub fn FakeServices.garble_issue_reply(edit self, body: Str) { @garbled_reply = body }

pub fn FakeServices.issued(self) -> List<Invoice> {
  @invoices.values().filter(invoice => invoice.status is :issued)
}

pub fn FakeServices.issued_lines(self, contract: Str) -> List<Line> {
  @issued().filter(invoice => invoice.contract == contract).flat_map(invoice => invoice.lines)
}

pub fn FakeServices.net_cents(self, contract: Str) -> Int {
  @issued().filter(invoice => invoice.contract == contract).sum(invoice => invoice.total_cents)
}

// ## The time service

fn FakeServices.time_service(edit self, request: PeerRequest) -> FakeResponse {
  match request.route {
    ["GET", "contracts"] => page(@contracts.values(), request)
    ["GET", "entries"] => page(@entries.values(), request)
    ["GET", "claims"] => page(
      @open_claims.map((reference, open) => OpenClaim { reference, contract: open.contract }),
      request,
    )
    ["PUT", "claims", reference] => @open_claim(reference, body_of<NewClaim>(request))
    ["POST", "claims", reference, "billed"] => @mark_billed(reference)
    ["POST", "claims", reference, "release"] => {
      expect @discarded.has(reference)
      if @is_claimed_for(reference, @unreleasable) { return FakeResponse { status: 500 } }
      _ = @open_claims.swap_remove(reference)
      FakeResponse { status: if @claimed.has(reference) { 200 } else { 404 } }
    }
    else => panic("API.md has no such route")
  }
}

fn FakeServices.open_claim(edit self, reference: Str, wanted: NewClaim) -> FakeResponse {
  if @claim_refusals.get(wanted.contract) is some(refusal) { return refusal }
  if @claimed.has(reference) { return FakeResponse {} }

  contract = @contracts.get(wanted.contract) else return FakeResponse { status: 409 }
  is_current = contract.revision == wanted.contract_revision
    and wanted.entries.all(entry => @entries.get(entry.id)?.revision == entry.revision)
  is_taken = @open_claims.any(
    (_, other) => other.contract == wanted.contract
      or other.entries.any(reserved => wanted.entries.any(entry => entry.id == reserved.id))
  )
  if is_taken or not is_current { return FakeResponse { status: 409 } }

  @claimed[reference] = Claimed { contract, entries: @entries }
  @open_claims[reference] = wanted
  FakeResponse { status: 201 }
}

fn FakeServices.is_claimed_for(self, reference: Str, contracts: Set<Text>) -> Bool {
  @open_claims.get(reference) is some(open) and contracts.has(open.contract)
}

fn FakeServices.mark_billed(edit self, reference: Str) -> FakeResponse {
  expect @invoices.get(reference)?.status == :issued
  if @is_claimed_for(reference, @unmarkable) { return FakeResponse { status: 500 } }

  closed = @open_claims.swap_remove(reference) else return FakeResponse {}
  edit contract = @contracts.get(closed.contract) else panic("contracts aren't removed")
  contract.revision += 1
  for reserved in closed.entries {
    edit entry = @entries.get(reserved.id) else panic("entries aren't removed")
    entry.revision += 1
    entry.invoice = reference
  }

  FakeResponse {}
}

// ## The invoice service

fn FakeServices.invoice_service(edit self, request: PeerRequest) -> FakeResponse {
  match request.route {
    ["GET", "invoices"] => page(@invoices.values(), request)
    ["POST", "invoices"] => @create_draft(body_of<Draft>(request))
    ["GET", "invoices", reference] => {
      edit invoice = @invoices.get(reference) else return FakeResponse { status: 404 }
      body = json.encode(invoice)
      if @mishaps.get(invoice.contract) == :edited_after_reading and invoice.status is :draft {
        invoice.total_cents += 1
        invoice.version += 1
      }

      FakeResponse { body }
    }
    ["POST", "invoices", reference, "issue"] => @issue(reference, request.int_at("version"))
    ["POST", "invoices", reference, "discard"] => {
      if @is_claimed_for(reference, @undiscardable) { return FakeResponse { status: 500 } }
      if edit @invoices.get(reference) is some(invoice) {
        if invoice.status is :issued { return FakeResponse { status: 409 } }
        invoice.status = :void
        invoice.version += 1
      }

      @discarded.add(reference)
      FakeResponse {}
    }
    else => panic("API.md has no such route")
  }
}

fn empty_invoice_service(request: PeerRequest) -> FakeResponse {
  match request.route {
    ["GET", "invoices"] => page(List<Invoice>(), request)
    ["POST", "invoices", _, "discard"] => FakeResponse {}
    else => FakeResponse { status: 404 }
  }
}

data Draft is Json { reference: Text, contract: Text, client: Text, lines: List<Line> }

fn FakeServices.create_draft(edit self, draft: Draft) -> FakeResponse {
  Draft { reference, contract, client, lines } = draft
  if @invoices.has(reference) or @discarded.has(reference) { return FakeResponse { status: 409 } }

  total_cents = lines.sum(line => line.cents)
  var invoice = Invoice {
    reference,
    version: 1,
    status: :draft,
    contract,
    client,
    lines,
    total_cents,
  }

  match @mishaps.get(contract) {
    some(:refused) => return FakeResponse { status: 422 }
    some(:line_dropped) => _ = invoice.lines.pop()
    some(:total_changed) => invoice.total_cents += 1
    some(:client_changed) => invoice.client = "Someone else"
    some(:garbled) => invoice.client = garbage
    some(:edited_after_reading) | none => {}
  }

  @invoices[reference] = invoice
  FakeResponse { status: 201 }
}

fn FakeServices.issue(edit self, reference: Str, version: Int) -> FakeResponse {
  is_first_request = @asked_to_issue.add(reference)
  expect is_first_request  // An invoice is never issued again.

  number = "INV-{@issued().size + 1}"
  edit invoice = @invoices.get(reference) else return FakeResponse { status: 404 }
  if invoice.status is not :draft or invoice.version != version {
    return FakeResponse { status: 409 }
  }

  invoice = Invoice { ..invoice, status: :issued, version: version + 1, number }
  issued = copy invoice
  @check_issued(issued)
  FakeResponse { body: @garbled_reply else json.encode(issued) }
}

fn FakeServices.check_issued(self, invoice: Invoice) {
  expect @open_claims.get(invoice.reference) is some(open)
    and Set.of(open.entries.map(entry => entry.id))
      == Set.of(invoice.lines.map(line => Text(line.entry)))
  expect invoice.total_cents == invoice.lines.sum(line => line.cents)

  // No minute is charged to two contracts at once.
  elsewhere =
    @issued().filter(other => other.contract != invoice.contract).flat_map(other => other.lines)
  for line in invoice.lines {
    expect elsewhere.filter(other => other.entry == line.entry).sum(other => other.minutes()) == 0
  }

  claimed = @claimed.get(invoice.reference) else panic("its claim is open")
  @check_limits(invoice, claimed)
}

fn FakeServices.check_limits(self, invoice: Invoice, claimed: Claimed) {
  has_charge = invoice.lines.any(line => line.cents > 0)
  if claimed.contract.cap_cents is some(cap) and has_charge {
    expect @net_cents(invoice.contract) <= cap
  }

  history = @issued_lines(invoice.contract)
  prepaid_left = claimed.contract.prepaid_minutes - history.sum(line => line.prepaid_minutes)
  if has_charge { expect prepaid_left <= 0 }
  if invoice.lines.any(line => line.prepaid_minutes > 0) { expect prepaid_left >= 0 }

  // Each entry is left with all of its approved minutes, or none.
  for line in invoice.lines {
    entry = claimed.entries.get(line.entry) else panic("it was claimed")
    minutes = history.filter(other => other.entry == entry.id).sum(other => other.minutes())
    expect minutes == 0 or entry.status is :approved and minutes == entry.minutes
  }
}

// ## JSON

fn body_of<T: Json + Owned>(request: PeerRequest) -> T {
  json.try_decode<T>(request.body) else panic("the body isn't what API.md says")
}

const page_size = 3

fn page<T: Json + Copy + Owned>(all: [T], request: PeerRequest) -> FakeResponse {
  start = (request.query.get("after") else "0").to_int() else panic("a cursor comes from here")
  end = min(start + page_size, all.size)
  next: Text? = if end < all.size { "{end}" } else { none }
  FakeResponse { body: json.encode(Page { items: copy all[start..end], next }) }
}
