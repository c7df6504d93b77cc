// One run of the command, over all of the contracts.
import time
import uuid
import ./api
import ./billing { Outcome }
import ./bills { Bill, only_adds }
import ./books { Books, Services, Unreadable }
import ./contracts { ContractId }
import ./disputes { StrayMark }
import ./entries { EntryId }
import ./invoices { Invoice }
import ./time_service { OpenClaim }

// One contract's trouble doesn't stop the others. But after this many in a row can't reach the
// time service or are left with open claims, going on would only wait out the same timeouts for
// each of the rest.
const outage_after = 3

// `books` includes the invoices in `issued`. `is_finished` is false if something was logged that
// needs another run, and `unfinished` has the contracts whose billing was left so.
pub type Report {
  pub books: Books,
  pub issued: List<Invoice> = [],
  pub unasked_true_ups: Map<Text, Int> = Map(),  // what each contract's would total, in cents
  pub held_entries: Set<Text> = Set(),           // those whose lines `--hold-credits` kept back
  pub is_finished: Bool = true,
  holds_credits: Bool,
  unfinished: Set<Text> = Set(),
  unclosed: Map<Text, Unclosed> = Map(),  // by reference
  stuck_in_a_row: Int = 0,
  logged_disputes: Set<(Text, Text)> = Set(),  // by contract and entry
}

// What's reserved by a claim that this run failed to close.
data Unclosed { contract: Text, entries: Set<EntryId> }

// Contracts that were named for a true-up, but that the time service doesn't list.
pub data Unlisted { names: List<Text> }

// What `bill_all` would do if nothing failed.
pub fn preview(
  services: Services,
  through: time.Date,
  named: Set<Text>,
  holds_credits: Bool,
) -> Report {
  claim api.write never called

  var report = Report { books: Books.read(services), holds_credits }
  check_names(named, report.books)
  report.rehearse_all(report.books.bills(through))
  report.log_disputes()

  receivers = report.books.contracts_receiving(report.issued)
  report.rehearse_all(report.books.bills(through).filter(bill => receivers.has(bill.contract.id)))
  if not holds_credits { report.rehearse_all(report.plan_true_ups(through, named)) }
  report
}

fn check_names(named: Set<Text>, books: Books) {
  unlisted = named.difference(Set.of(books.contracts.map(contract => Text(contract.id))))
  if not unlisted.is_empty() { fail Unlisted { names: unlisted.keys() } }
}

fn Report.rehearse_all(edit self, take planned: List<Bill>) {
  for bill in @to_issue(planned) { @record(bill.contract.id, billing.rehearse(bill)) }
}

// The planned bills, or what's left of them if this run holds credits.
fn Report.to_issue(edit self, take planned: List<Bill>) -> List<Bill> {
  claim if @holds_credits {
    every bill in result { bill.lines.size > 0 and only_adds(bill.lines) }
  } else {
    identical(result, old planned)
  }

  if not @holds_credits { return planned }

  var remaining = List<Bill>()
  for usual in planned {
    bill = usual.without_credits()

    // A plain run wouldn't have issued a bill that's too large either.
    if usual.total_cents() is not none {
      for id, _ in usual.revisions {
        if not bill.revisions.has(id) { @held_entries.add(id) }
      }
    }

    if not bill.lines.is_empty() { remaining.push(bill) }
  }

  remaining
}

// Bills every contract, and then trues up those that are `named`. A run that holds credits neither
// sends nor offers a true-up.
pub fn bill_all(
  services: Services,
  through: time.Date,
  named: Set<Text>,
  holds_credits: Bool,
) -> Report {
  // Nothing is changed on the word of services whose records haven't been checked.
  claim before api.write(_, _, _, _, _) { Books.read returned _ and Books.bills returned _ }

  // A run that holds credits sends none.
  claim before billing.send(_, bill, _) {
    if holds_credits { only_adds(bill.lines) }
  }

  // A run that changes anything has a report for the desk.
  claim if fails { api.write never called }

  leftovers = services.timesheets.open_claims() catch e {
    fail Unreadable { reason: "can't read the claims: {e}" }
  }

  var report = Report { books: Books.read(services), holds_credits }
  check_names(named, report.books)
  var planned = report.books.bills(through)
  if not leftovers.is_empty() {
    report.settle_leftovers(services, leftovers)
    planned = report.plan_again(services, through, _ => true)
  }

  report.send_all(services, planned)
  report.log_disputes()

  // An entry that moved can be charged to its new contract now that the old one has credited it.
  receivers = report.books.contracts_receiving(report.issued)
  if not receivers.is_empty() {
    planned = report.plan_again(services, through, contract => receivers.has(contract))
    report.send_all(services, planned)
    report.log_disputes()
  }

  if not holds_credits { report.true_up(services, through, named) }
  report
}

// The bills of the contracts that are in this round, or none of them if the books can't be read.
fn Report.plan_again(
  edit self,
  services: Services,
  through: time.Date,
  is_in_round: fn(Str) -> Bool,
) -> List<Bill> {
  @forget_closed_claims(services)
  if @read_again(services) {
    var claimed = Set<EntryId>()
    for _, open in @unclosed { claimed.add_all(open.entries) }
    return @books.bills(through, claimed).filter(bill => is_in_round(bill.contract.id))
  }

  for contract in @books.contracts {
    if is_in_round(contract.id) { @unfinished.add(contract.id) }
  }

  []
}

// A call to close a claim may only have seemed to fail. If there's no telling, it counts as open.
fn Report.forget_closed_claims(edit self, services: Services) {
  if @unclosed.is_empty() { return }
  listed = services.timesheets.open_claims() catch _ { return }
  references = Set.of(listed.map(open => open.reference))
  @unclosed.retain((reference, _) => references.has(reference))
}

// Marking entries changes their revisions, so everything has to be read again before they're next
// claimed. If that fails, this returns false, and the report keeps the books that it had.
fn Report.read_again(edit self, services: Services) -> Bool {
  @books = Books.read(services) catch failure {
    match failure {
      Unreadable(e) => Log.line("timebill: {e.reason}")
      StrayMark(e) => Log.line("timebill: {e}")
    }

    @is_finished = false
    return false
  }

  true
}

fn Report.true_up(edit self, services: Services, through: time.Date, named: Set<Text>) {
  is_stale =
    @issued.any(invoice => named.has(invoice.contract) and not @unfinished.has(invoice.contract))
  is_current = not is_stale or @read_again(services)
  planned = @plan_true_ups(through, named)
  has_work = not planned.is_empty()
  if is_current {
    @send_all(services, planned)
  } else {
    for bill in planned {
      @refuse(bill.contract.id, "the records couldn't be read again")
    }
  }

  if is_stale or has_work { @log_disputes() }
}

// The true-ups of the named contracts, in their order. It logs those that are refused, and keeps
// the other contracts' totals for the summary.
fn Report.plan_true_ups(edit self, through: time.Date, named: Set<Text>) -> List<Bill> {
  // Nothing is trued up unasked, or twice in one run.
  claim every bill in result { named.has(bill.contract.id) }
  claim result.all_distinct(bill => bill.contract.id)

  by_contract = @books.true_ups(through, @unfinished)
  for contract, true_up in by_contract {
    if true_up is :due(bill) and not named.has(contract) {
      @unasked_true_ups[contract] = bill.lines.sum(line => line.cents)
    }
  }

  var planned = List<Bill>()
  for contract in named {
    invariant every bill in planned {
      named.has(bill.contract.id) and not _rest.has(bill.contract.id)
    }

    match by_contract.get(contract) {
      some(:due(bill)) => planned.push(bill)
      some(:not_needed) => {}
      some(:refused(refusal)) => @refuse(contract, refusal.reason)
      none => @refuse(contract, "the time service no longer lists it")
    }
  }

  planned
}

fn Report.refuse(edit self, contract: Str, why: LogLine) {
  @give_up(contract, "not trued up: {why}")
}

// Says which contracts the books stop. Each reason is given once, however often they're read.
// This comes after a round's bills, since the desk may edit and issue one of their drafts.
fn Report.log_disputes(edit self) {
  found = @books.disputes()
  for contract, ids in found.stopped {
    for id in ids {
      if not @logged_disputes.add((contract, id)) { continue }
      @give_up(contract, "not billed: the records of entry {id} disagree: {found.entries[id]}")
    }
  }
}

fn Report.send_all(edit self, services: Services, take planned: List<Bill>) {
  claimed = Set.of(@unclosed.map((_, open) => open.contract))
  var stopped = Set<ContractId>()  // since these bills were planned
  for bill in @to_issue(planned) {
    contract = bill.contract.id
    if stopped.has(contract) { continue }
    if @stuck_in_a_row == outage_after {
      @give_up(contract, "not tried, since a service seems to be down")
      continue
    }

    if claimed.has(contract) {
      @give_up(contract, "its next invoice waits until its open claim is closed")
      continue
    }

    outcome = @send(services, bill)

    // The desk edited the draft and issued it, so its marks and its lines may disagree.
    if outcome is :billed(invoice) | :unmarked(invoice, _) and invoice.lines != bill.lines {
      if outcome is :billed(_) { @books.add_marks(bill.entry_ids(), invoice.reference) }
      @unfinished.add(contract)
      stopped = Set.of(@books.disputes().stopped.keys())
    }
  }
}

fn Report.send(edit self, services: Services, bill: Bill) -> Outcome {
  reference = "{uuid.v4(Random.bytes(16))}"
  outcome = billing.send(services, bill, reference)
  is_unclosed = outcome is :unmarked(_, _) | :unsettled(_)
  if is_unclosed {
    @unclosed[reference] = Unclosed { contract: bill.contract.id, entries: bill.entry_ids() }
  }

  @stuck_in_a_row = if is_unclosed or outcome is :unavailable(_) { @stuck_in_a_row + 1 } else { 0 }
  @record(bill.contract.id, outcome)
  outcome
}

// An open claim is from a run that was cut short, or one that's still at work. There's no need to
// tell which: the other run can't issue an invoice that this one has discarded.
fn Report.settle_leftovers(edit self, services: Services, leftovers: [OpenClaim]) {
  for leftover in leftovers {
    contract = leftover.contract
    outcome = billing.settle(services, leftover.reference, "an earlier run left a claim open")

    // The desk may never have been told of it. If marking only seemed to fail, the claim is closed,
    // and no later run will come across it.
    if outcome is :billed(invoice) | :unmarked(invoice, _) {
      // The books have it already, unless it was issued after they were read.
      @books.invoices.retain(listed => listed.reference != invoice.reference)
      @add_issued(invoice)
    }

    match outcome {
      :billed(invoice) => log(
        contract,
        "an earlier run issued {invoice.name()}, and its entries are now marked billed",
      )
      :not_billed(why) => log(contract, "{why}, and its entries are now released")
      :unavailable(why) | :unmarked(_, why) | :unsettled(why) => {
        entries = entries_claimed(services, leftover.reference, outcome)
        @unclosed[leftover.reference] = Unclosed { contract, entries }
        @give_up(contract, why)
      }
    }
  }
}

// The time service doesn't list a claim's entries, so they're known only from its invoice or draft.
// One that's missed can't be billed twice, since the service refuses a second claim on it.
fn entries_claimed(services: Services, reference: Str, outcome: Outcome) -> Set<EntryId> {
  if outcome is :unmarked(invoice, _) { return invoice.entry_ids() }
  draft = services.invoicing.find(reference) catch _ { none }
  draft?.entry_ids() else Set()
}

fn Report.record(edit self, contract: Str, outcome: Outcome) {
  if outcome is :billed(invoice) | :unmarked(invoice, _) { @add_issued(invoice) }
  if outcome is :not_billed(why) | :unavailable(why) | :unmarked(_, why) | :unsettled(why) {
    @give_up(contract, why)
  }
}

fn Report.add_issued(edit self, invoice: Invoice) {
  @issued.push(invoice)
  @books.invoices.push(invoice)
}

fn Report.give_up(edit self, contract: Str, why: LogLine) {
  log(contract, why)
  @unfinished.add(contract)
  @is_finished = false
}

fn log(contract: Str, message: LogLine) { Log.line("timebill: contract {contract}: {message}") }
