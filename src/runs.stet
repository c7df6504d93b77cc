// One run of the command, over all of the contracts.
import time
import uuid
import ./api
import ./billing { Outcome }
import ./bills { Bill, only_adds }
import ./books { Books, Services, Unreadable }
import ./contracts { ContractId }
import ./disputes { StrayMark }
import ./entries { EntryId }
import ./invoices { Invoice, entry_ids }
import ./reports { Report }
import ./time_service { OpenClaim }

// One contract's trouble doesn't stop the others. But after this many in a row can't reach the
// time service or are left with open claims, going on would only wait out the same timeouts for
// each of the rest.
const outage_after = 3

// What a run keeps track of while it's at work. Only `report` outlasts it.
type Run {
  services: read Services,
  holds_credits: Bool,
  report: Report,
  unfinished: Set<Text> = Set(),               // contracts whose billing didn't go as planned
  unclosed: Map<Text, Unclosed> = Map(),       // by reference
  stuck_in_a_row: Int = 0,                     // toward `outage_after`
  logged_disputes: Set<(Text, Text)> = Set(),  // by contract and entry
}

// What's reserved by a claim that this run failed to close.
data Unclosed { contract: Text, entries: Set<EntryId> }

// Contracts that were named for a true-up, but that the time service doesn't list.
pub data Unlisted { names: List<Text> }

// Bills every contract, and then trues up those that are `named`. A run that holds credits neither
// sends nor offers a true-up.
pub fn bill_all(
  services: Services,
  through: time.Date,
  named: Set<Text>,
  holds_credits: Bool,
) -> Report {
  // Nothing is changed on the word of services whose records haven't been checked.
  claim before api.write(_, _, _, _, _) { Books.read returned _ and Books.bills returned _ }

  // A run that holds credits sends none.
  claim before billing.send(_, bill, _) {
    if holds_credits { only_adds(bill.lines) }
  }

  // A run that changes anything has a report for the desk.
  claim if fails { api.write never called }

  leftovers = services.timesheets.open_claims() catch e {
    fail Unreadable { reason: "can't read the claims: {e}" }
  }

  var run = Run.start(services, through, named, holds_credits)
  var planned = run.report.books.bills(through)
  if not leftovers.is_empty() {
    run.settle_leftovers(leftovers)
    planned = run.plan_again(_ => true)
  }

  run.send_round(planned)

  // An entry that moved can be charged to its new contract now that the old one has credited it.
  receivers = run.report.books.contracts_receiving(run.report.issued)
  if not receivers.is_empty() {
    run.send_round(run.plan_again(contract => receivers.has(contract)))
  }

  if not holds_credits { run.true_up(named) }
  run.report
}

// What `bill_all` would do if nothing failed.
pub fn preview(
  services: Services,
  through: time.Date,
  named: Set<Text>,
  holds_credits: Bool,
) -> Report {
  claim api.write never called

  var run = Run.start(services, through, named, holds_credits)
  run.rehearse(run.report.books.bills(through))
  run.log_disputes()

  receivers = run.report.books.contracts_receiving(run.report.issued)
  run.rehearse(run.report.books.bills(through).filter(bill => receivers.has(bill.contract.id)))
  if not holds_credits { run.rehearse(run.plan_true_ups(named)) }
  run.report
}

fn Run.start(services: Services, through: time.Date, named: Set<Text>, holds_credits: Bool) -> Run {
  books = Books.read(services)
  unlisted = named.difference(Set.of(books.contracts.map(contract => Text(contract.id))))
  if not unlisted.is_empty() { fail Unlisted { names: unlisted.keys() } }
  Run { services, holds_credits, report: Report { through, books } }
}

// ## Claims that earlier runs left

// An open claim is from a run that was cut short, or one that's still at work. There's no need to
// tell which: the other run can't issue an invoice that this one has discarded.
fn Run.settle_leftovers(edit self, leftovers: [OpenClaim]) {
  for leftover in leftovers {
    contract = leftover.contract
    outcome = billing.settle(@services, leftover.reference, "an earlier run left a claim open")

    // The desk may never have been told of it. If marking only seemed to fail, the claim is closed,
    // and no later run will come across it.
    if outcome is :billed(invoice) | :unmarked(invoice, _) {
      // The books have it already, unless it was issued after they were read.
      @report.books.invoices.retain(listed => listed.reference != invoice.reference)
      @add_issued(invoice)
    }

    match outcome {
      :billed(invoice) => log(
        contract,
        "an earlier run issued {invoice.name()}, and its entries are now marked billed",
      )
      :not_billed(why) => log(contract, "{why}, and its entries are now released")
      :unavailable(why) | :unmarked(_, why) | :unsettled(why) => {
        entries = entries_claimed(@services, leftover.reference, outcome)
        @unclosed[leftover.reference] = Unclosed { contract, entries }
        @leave_unfinished(contract, why)
      }
    }
  }
}

// The time service doesn't list a claim's entries, so they're known only from its invoice or draft.
// One that's missed can't be billed twice, since the service refuses a second claim on it.
fn entries_claimed(services: Services, reference: Str, outcome: Outcome) -> Set<EntryId> {
  if outcome is :unmarked(invoice, _) { return entry_ids(invoice) }
  draft = services.invoicing.find_ignoring_other_lines(reference) catch _ { none }
  draft.map(entry_ids) else Set()
}

// ## Planning a round of bills

// The bills of the contracts that are in this round, or none of them if the books can't be read.
fn Run.plan_again(edit self, is_in_round: fn(Str) -> Bool) -> List<Bill> {
  @forget_closed_claims()
  if @read_again() {
    var claimed_entries = Set<EntryId>()
    for _, open in @unclosed { claimed_entries.add_all(open.entries) }
    planned = @report.books.bills(@report.through, claimed_entries)
    return planned.filter(bill => is_in_round(bill.contract.id))
  }

  for contract in @report.books.contracts {
    if is_in_round(contract.id) { @unfinished.add(contract.id) }
  }

  []
}

// A call to close a claim may only have seemed to fail. If there's no telling, it counts as open.
fn Run.forget_closed_claims(edit self) {
  if @unclosed.is_empty() { return }
  listed = @services.timesheets.open_claims() catch _ { return }
  references = Set.of(listed.map(open => open.reference))
  @unclosed.retain((reference, _) => references.has(reference))
}

// Marking entries changes their revisions, so everything has to be read again before they're next
// claimed. If that fails, this returns false, and the report keeps the books that it had.
fn Run.read_again(edit self) -> Bool {
  @report.books = Books.read(@services) catch failure {
    match failure {
      Unreadable(e) => Log.line("timebill: {e.reason}")
      StrayMark(e) => Log.line("timebill: {e}")
    }

    @report.is_finished = false
    return false
  }

  true
}

// The planned bills, or what's left of them if this run holds credits.
fn Run.to_issue(edit self, take planned: List<Bill>) -> List<Bill> {
  claim if @holds_credits {
    every bill in result { bill.lines.size > 0 and only_adds(bill.lines) }
  } else {
    identical(result, old planned)
  }

  if not @holds_credits { return planned }

  var remaining = List<Bill>()
  for usual in planned {
    bill = usual.without_credits()

    // A plain run wouldn't have issued a bill that's too large either.
    if usual.total_cents() is not none {
      for id, _ in usual.revisions {
        if not bill.revisions.has(id) { @report.held_entries.add(id) }
      }
    }

    if not bill.lines.is_empty() { remaining.push(bill) }
  }

  remaining
}

// ## Sending a round of bills

// The contracts whose bills can't be sent in this round, although they were planned.
data Blocked { by_open_claim: Set<Text>, by_dispute: Set<ContractId> = Set() }

type Skip = disputed | outage | open_claim

fn Run.send_round(edit self, take planned: List<Bill>) {
  var blocked = Blocked { by_open_claim: Set.of(@unclosed.map((_, open) => open.contract)) }
  for bill in @to_issue(planned) {
    contract = bill.contract.id
    match @reason_to_skip(contract, blocked) {
      none => @send(bill, edit blocked)
      some(:disputed) => {}  // It's logged below.
      some(:outage) => @leave_unfinished(contract, "not tried, since a service seems to be down")
      some(:open_claim) =>
        @leave_unfinished(contract, "its next invoice waits until its open claim is closed")
    }
  }

  @log_disputes()
}

fn Run.reason_to_skip(self, contract: ContractId, blocked: Blocked) -> Skip? {
  if blocked.by_dispute.has(contract) { return :disputed }
  if @stuck_in_a_row == outage_after { return :outage }
  if blocked.by_open_claim.has(contract) { return :open_claim }
  none
}

fn Run.send(edit self, bill: Bill, edit blocked: Blocked) {
  reference = "{uuid.v4(Random.bytes(16))}"
  outcome = billing.send(@services, bill, reference)
  is_unclosed = outcome is :unmarked(_, _) | :unsettled(_)
  if is_unclosed {
    @unclosed[reference] = Unclosed { contract: bill.contract.id, entries: bill.entry_ids() }
  }

  @stuck_in_a_row = if is_unclosed or outcome is :unavailable(_) { @stuck_in_a_row + 1 } else { 0 }
  @record(bill.contract.id, outcome)
  if outcome is :billed(invoice) | :unmarked(invoice, _) and invoice.lines != bill.lines {
    @record_edited_draft(bill, outcome, edit blocked)
  }
}

// The desk edited this bill's draft and issued it, so its marks and its lines may disagree. That
// can stop a contract whose bill is still to be sent.
fn Run.record_edited_draft(edit self, bill: Bill, outcome: Outcome, edit blocked: Blocked) {
  if outcome is :billed(invoice) { @report.books.add_marks(bill.entry_ids(), invoice.reference) }
  @unfinished.add(bill.contract.id)
  blocked.by_dispute = Set.of(@report.books.disputes().stopped.keys())
}

fn Run.rehearse(edit self, take planned: List<Bill>) {
  for bill in @to_issue(planned) { @record(bill.contract.id, billing.rehearse(bill)) }
}

// ## True-ups

fn Run.true_up(edit self, named: Set<Text>) {
  // Invoicing a contract raised the revisions that its true-up has to claim. That doesn't matter if
  // the contract is unfinished, since it gets none.
  needs_new_revisions = @report.issued.any(
    invoice => named.has(invoice.contract) and not @unfinished.has(invoice.contract)
  )
  if needs_new_revisions and not @read_again() {
    for bill in @plan_true_ups(named) {
      @refuse_true_up(bill.contract.id, "the records couldn't be read again")
    }

    return
  }

  // A round ends by looking for disputes, which is slow on large books. Only a new reading or a new
  // invoice could show one that isn't logged yet.
  planned = @plan_true_ups(named)
  if needs_new_revisions or not planned.is_empty() { @send_round(planned) }
}

// The true-ups of the named contracts, in their order. It logs those that are refused, and keeps
// the other contracts' totals for the summary.
fn Run.plan_true_ups(edit self, named: Set<Text>) -> List<Bill> {
  // Nothing is trued up unasked, or twice in one run.
  claim every bill in result { named.has(bill.contract.id) }
  claim result.all_distinct(bill => bill.contract.id)

  by_contract = @report.books.true_ups(@report.through, @unfinished)
  for contract, true_up in by_contract {
    if true_up is :due(bill) and not named.has(contract) {
      @report.unasked_true_ups[contract] = bill.lines.sum(line => line.cents)
    }
  }

  var planned = List<Bill>()
  for contract in named {
    invariant every bill in planned {
      named.has(bill.contract.id) and not _rest.has(bill.contract.id)
    }

    match by_contract.get(contract) {
      some(:due(bill)) => planned.push(bill)
      some(:not_needed) => {}
      some(:refused(refusal)) => @refuse_true_up(contract, refusal.reason)
      none => @refuse_true_up(contract, "the time service no longer lists it")
    }
  }

  planned
}

fn Run.refuse_true_up(edit self, contract: Str, why: LogLine) {
  @leave_unfinished(contract, "not trued up: {why}")
}

// ## The report and the log

fn Run.record(edit self, contract: Str, outcome: Outcome) {
  if outcome is :billed(invoice) | :unmarked(invoice, _) { @add_issued(invoice) }
  if outcome is :not_billed(why) | :unavailable(why) | :unmarked(_, why) | :unsettled(why) {
    @leave_unfinished(contract, why)
  }
}

fn Run.add_issued(edit self, invoice: Invoice) {
  @report.issued.push(invoice)
  @report.books.invoices.push(invoice)
}

// Says which contracts the books stop. Each reason is given once, however often they're read.
// This comes after a round's bills, since the desk may edit and issue one of their drafts.
fn Run.log_disputes(edit self) {
  found = @report.books.disputes()
  for contract, ids in found.stopped {
    for id in ids {
      if not @logged_disputes.add((contract, id)) { continue }
      @leave_unfinished(
        contract,
        "not billed: the records of entry {id} disagree: {found.entries[id]}",
      )
    }
  }
}

// Notes one contract's trouble. The run goes on with the others.
fn Run.leave_unfinished(edit self, contract: Str, why: LogLine) {
  log(contract, why)
  @unfinished.add(contract)
  @report.is_finished = false
}

fn log(contract: Str, message: LogLine) { Log.line("timebill: contract {contract}: {message}") }
