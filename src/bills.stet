// What one contract's next invoice has to say.
import time
import ./contracts { Contract }
import ./entries { EntryId, Work }
import ./invoices { Cents, Invoice, Line, minutes_for }
import ./items { Item, is_due, is_line_for, is_owed_credit, is_withdrawn }
import ./ledger { Usage }
import ./splits { Allowance }
import ./true_ups { fits, true_up_lines }

// `used` is what the contract had used before this bill, and `revisions` has the revision of each
// entry that has a line.
pub type Bill {
  pub readonly contract: Contract,
  pub readonly used: Usage,
  pub readonly lines: List<Line>,
  pub readonly revisions: Map<EntryId, Int>,
}
  claim respects_limits(@contract, @used, @lines)

// Credits come first, so that the prepaid hours and the room under the cap that they free can be
// used by the charges. Those are made in the order of `items`.
pub fn Bill.plan(contract: Contract, used: Usage, items: [Item], through: time.Date) -> Bill {
  claim result.contract == contract and result.used == used

  spec over = is_over_limits(contract, used, items)

  // No minute is lost or counted twice.
  claim every id: Text {
    minutes_for(result.lines, id)
      == due_for(items, id, contract, through, over)
        - taken_back(items, id, contract, through, over)
  }

  claim every id: Text {
    line_count(result.lines, id)
      == credit_count(items, id, contract, through, over)
        + charge_count(items, id, contract, through, over)
  }

  claim are_lines_for(result.lines, items, contract, through)
  claim if items.all_distinct(item => item.entry.id) {
    every item in items { settles(result.lines, item, contract, through, over) }
  }

  claim uses_prepaid_first(contract, used, result.lines)
  claim writes_off_last(contract, used, result.lines)

  // A limit that's too low costs neither side anything.
  claim if over { only_withdraws(result.lines, items) }

  // Whatever the period, correcting work that has a price leaves all of its minutes invoiced.
  claim if items.all_distinct(item => item.entry.id) {
    every item in items {
      if is_only_corrected(item) and has_price(item.entry.work, contract) {
        minutes_for(result.lines, item.entry.id) == 0
      }
    }
  }

  is_over = stays_over_limits(contract, used, items, through)
  credits = credits_for(items, contract, through, is_over)
  charges = charges_for(items, contract, through, is_over, used_after(used, credits))
  lines = credits + charges
  prove every at, item in items {
    if items.all_distinct(one => one.entry.id) { settles(lines, item, contract, through, is_over) }
  } by {
    only_item(items, at, contract, through, is_over)
  }

  Bill { contract, used, revisions: revisions_for(lines, items), lines }
}

pub fn Bill.true_up(contract: Contract, used: Usage, items: [Item], through: time.Date) -> Bill {
  proved require used.is_within(contract)
  claim result.contract == contract and result.used == used
  claim result.lines == true_up_lines(contract, used, items, through)

  lines = true_up_lines(contract, used, items, through)
  Bill { contract, used, revisions: revisions_for(lines, items), lines }
}

// The lines that can be issued while this bill's credits are held. The others are left as they are
// for a later bill, since whatever they charged or wrote off at another price would stay that way.
pub fn Bill.without_credits(self) -> Bill {
  claim result.contract == @contract and result.used == @used
  claim only_adds(result.lines)

  // Each line is one of the usual ones, and none is for an entry whose credit is left off.
  claim every line in result.lines { @lines.has(line) and not is_credited(@lines, line.entry) }

  // Nothing is charged or given away on the strength of a credit that isn't issued.
  claim uses_prepaid_first(@contract, @used, result.lines)
  claim writes_off_last(@contract, @used, result.lines)
  claim if not @used.is_within(@contract) {
    every line in result.lines { is_free_of_limits(line) }
  }

  // Other work doesn't wait if the contract has room for it without the credits.
  claim if has_room_for_all(@contract, @used, @lines) {
    every line in @lines { is_credited(@lines, line.entry) or result.lines.has(line) }
  }

  credited = Set.of(@lines.filter(line => line.is_credit()).map(line => line.entry))
  var lines = List<Line>(), usage = @used
  for at, line in @lines {
    invariant usage.net_cents == @used.net_cents + lines.sum(kept => kept.cents)
    invariant usage.prepaid_minutes
      == @used.prepaid_minutes + lines.sum(kept => kept.prepaid_minutes)
    invariant only_adds(lines) and respects_limits(@contract, @used, lines)
    invariant uses_prepaid_first(@contract, @used, lines)
      and writes_off_last(@contract, @used, lines)
    invariant usage.net_cents <= @used.net_cents + @lines[..at].sum(one => max(one.cents, 0))
    invariant usage.prepaid_minutes
      <= @used.prepaid_minutes + @lines[..at].sum(one => max(one.prepaid_minutes, 0))
    invariant if has_room_for_all(@contract, @used, @lines) {
      every done in @lines[..at] { is_credited(@lines, done.entry) or lines.has(done) }
    }

    // Without its credit, an edited entry's new line would invoice the same minutes again.
    if credited.has(line.entry) or not can_follow(line, @contract, usage) { continue }
    usage.net_cents += line.cents
    usage.prepaid_minutes += line.prepaid_minutes
    lines.push(line)
  }

  ids = Set.of(lines.map(line => line.entry))
  var revisions = copy @revisions
  revisions.retain((id, _) => ids.has(id))
  Bill { contract: @contract, used: @used, lines, revisions }
}

// Whether a line that was priced after some credits is still right on top of this usage.
fn can_follow(line: Line, contract: Contract, usage: Usage) -> Bool {
  if not line.work.billable and line.cents == 0 and line.prepaid_minutes == 0 { return true }
  after = Usage {
    net_cents: usage.net_cents + line.cents,
    prepaid_minutes: usage.prepaid_minutes + line.prepaid_minutes,
  }

  if not after.is_within(contract) { return false }
  has_prepaid_left = after.prepaid_minutes < contract.prepaid_minutes
  if line.written_off_minutes > 0 {
    cap = contract.cap_cents else return false
    return not has_prepaid_left and (cap - after.net_cents) * 60 < line.hourly_cents
  }

  is_charged = line.cents > 0 or line.billed_minutes > 0 and line.hourly_cents > 0
  not (is_charged and has_prepaid_left)
}

// Whether the contract is past a limit even after the credits that don't wait for one.
pub fn stays_over_limits(
  contract: Contract,
  used: Usage,
  items: [Item],
  through: time.Date,
) -> Bool {
  claim result == is_over_limits(contract, used, items)

  not used_after(used, credits_for(items, contract, through, is_over: true)).is_within(contract)
}

fn revisions_for(lines: [Line], items: [Item]) -> Map<EntryId, Int> {
  ids = Set.of(lines.map(line => line.entry))
  var revisions = Map<EntryId, Int>()
  for item in items {
    if ids.has(item.entry.id) { revisions[item.entry.id] = item.entry.revision }
  }

  revisions
}

pub fn Bill.entry_ids(self) -> Set<EntryId> { Set.of(@revisions.keys()) }

// Returns none if it's more than an invoice can hold.
pub fn Bill.total_cents(self) -> Cents? { Cents.of(@lines.sum(line => line.cents)) }

// A draft that was read back from the invoice service, and says just what its bill does.
pub check Verified { pub draft: read Invoice }

pub fn Bill.verify(self, reference: Str, draft: Invoice) -> Verified? {
  is_faithful = draft.status is :draft
    and draft.reference == reference
    and draft.contract == @contract.id
    and draft.client == @contract.client
    and draft.lines == @lines
    and draft.total_cents == @total_cents()
  if is_faithful { Verified { draft } } else { none }
}

fn credits_for(items: [Item], contract: Contract, through: time.Date, is_over: Bool) -> List<Line> {
  claim every line in result {
    line.cents <= 0 and line.prepaid_minutes <= 0 and line.written_off_minutes <= 0
  }

  claim every line in result {
    any item in items {
      item.position?.contract == contract.id and item.credit() == line
    }
  }

  claim every id: Text {
    minutes_for(result, id) == -taken_back(items, id, contract, through, is_over)
      and line_count(result, id) == credit_count(items, id, contract, through, is_over)
  }

  claim if is_over { are_withdrawals(result, items, contract) }

  var lines = List<Line>()
  for at, item in items {
    invariant if is_over { are_withdrawals(lines, items[..at], contract) }
    invariant every id: Text {
      minutes_for(lines, id) == -taken_back(items[..at], id, contract, through, is_over)
        and line_count(lines, id) == credit_count(items[..at], id, contract, through, is_over)
    }

    if item.waits_for_limits(is_over) or item.is_postponed(through) { continue }
    if item.home() == contract.id and item.credit() is some(line) { lines.push(line) }
  }

  lines
}

fn charges_for(
  items: [Item],
  contract: Contract,
  through: time.Date,
  is_over: Bool,
  used: Usage,
) -> List<Line> {
  claim every id: Text {
    minutes_for(result, id) == due_for(items, id, contract, through, is_over)
      and line_count(result, id) == charge_count(items, id, contract, through, is_over)
  }

  claim are_lines_for(result, items, contract, through)
  claim respects_limits(contract, used, result) and uses_prepaid_first(contract, used, result)
  claim writes_off_last(contract, used, result)

  var lines = List<Line>(), usage = used
  for at, item in items {
    invariant every id: Text {
      minutes_for(lines, id) == due_for(items[..at], id, contract, through, is_over)
        and line_count(lines, id) == charge_count(items[..at], id, contract, through, is_over)
    }

    invariant are_lines_for(lines, items, contract, through)
    invariant respects_limits(contract, used, lines) and uses_prepaid_first(contract, used, lines)
    invariant writes_off_last(contract, used, lines)

    if item.waits_for_limits(is_over) { continue }
    if item.charge(contract, through, allowance(contract, usage)) is some(line) {
      usage.net_cents += line.cents
      usage.prepaid_minutes += line.prepaid_minutes
      lines.push(line)
    }
  }

  lines
}

fn used_after(used: Usage, lines: [Line]) -> Usage {
  Usage {
    net_cents: used.net_cents + lines.sum(line => line.cents),
    prepaid_minutes: used.prepaid_minutes + lines.sum(line => line.prepaid_minutes),
  }
}

// A limit may have been lowered below what was already used. That leaves nothing.
fn allowance(contract: Contract, usage: Usage) -> Allowance {
  Allowance {
    prepaid_minutes: max(contract.prepaid_minutes - usage.prepaid_minutes, 0),
    cents: contract.cap_cents.map(cap => max(cap - usage.net_cents, 0)),
  }
}

// Each line is an entry's credit or its charge, so it has that one's rate and price.
spec fn are_lines_for(
  lines: [Line],
  items: [Item],
  contract: Contract,
  through: time.Date,
) -> Bool {
  every line in lines {
    any item in items { is_line_for(line, item, contract, through) }
  }
}

spec fn line_count(lines: [Line], id: Str) -> Int { lines.count(line => line.entry == id) }

spec fn credit_count(
  items: [Item],
  id: Str,
  contract: Contract,
  through: time.Date,
  is_over: Bool,
) -> Int {
  items.count(
    item => item.entry.id == id
      and is_owed_credit(item, contract, through)
      and not item.waits_for_limits(is_over)
  )
}

spec fn charge_count(
  items: [Item],
  id: Str,
  contract: Contract,
  through: time.Date,
  is_over: Bool,
) -> Int {
  items.count(
    item => item.entry.id == id
      and is_due(item, contract, through)
      and not item.waits_for_limits(is_over)
  )
}

// The lines have the credit that the entry is owed, the charge that's due, and nothing else for it.
// They have neither while it waits for its contract's limits.
pub spec fn settles(
  lines: [Line],
  item: Item,
  contract: Contract,
  through: time.Date,
  is_over: Bool,
) -> Bool {
  id = item.entry.id
  is_charged = is_due(item, contract, through) and not item.waits_for_limits(is_over)
  is_credited = is_owed_credit(item, contract, through) and not item.waits_for_limits(is_over)
  added = if is_charged { item.waiting() } else { 0 }
  removed = if is_credited { item.invoiced().minutes() - item.kept().minutes() } else { 0 }
  minutes_for(lines, id) == added - removed
    and line_count(lines, id) == Int(is_charged) + Int(is_credited)
    and every line in lines {
      if line.entry == id { is_line_for(line, item, contract, through) }
    }
}

spec fn due_for(
  items: [Item],
  id: Str,
  contract: Contract,
  through: time.Date,
  is_over: Bool,
) -> Int {
  items.sum(
    item => if item.entry.id == id
        and is_due(item, contract, through)
        and not item.waits_for_limits(is_over) {
      item.waiting()
    } else {
      0
    }
  )
}

spec fn taken_back(
  items: [Item],
  id: Str,
  contract: Contract,
  through: time.Date,
  is_over: Bool,
) -> Int {
  items.sum(
    item => if item.entry.id == id
        and is_owed_credit(item, contract, through)
        and not item.waits_for_limits(is_over) {
      item.invoiced().minutes() - item.kept().minutes()
    } else {
      0
    }
  )
}

// Lines that charge for anything leave the net charges within the cap, and likewise for prepaid
// hours.
pub spec fn respects_limits(contract: Contract, used: Usage, lines: [Line]) -> Bool {
  net = used.net_cents + lines.sum(line => line.cents)
  prepaid = used.prepaid_minutes + lines.sum(line => line.prepaid_minutes)
  (if contract.cap_cents is some(cap) and lines.any(line => line.cents > 0) {
    net <= cap
  } else {
    true
  }) and (prepaid <= contract.prepaid_minutes or lines.all(line => line.prepaid_minutes <= 0))
}

// No minute and no cent is taken back.
pub spec fn only_adds(lines: [Line]) -> Bool {
  every line in lines {
    line.prepaid_minutes >= 0
      and line.billed_minutes >= 0
      and line.written_off_minutes >= 0
      and line.cents >= 0
  }
}

spec fn is_credited(lines: [Line], id: Str) -> Bool {
  any line in lines { line.entry == id and line.is_credit() }
}

spec fn is_free_of_limits(line: Line) -> Bool {
  not line.work.billable and line.cents == 0 and line.prepaid_minutes == 0
}

// With no credit counted, all that the lines add is within the limits and no billable time is
// written off. Either they bill no time, or no prepaid hours were left.
spec fn has_room_for_all(contract: Contract, used: Usage, lines: [Line]) -> Bool {
  net = used.net_cents + lines.sum(line => max(line.cents, 0))
  prepaid = used.prepaid_minutes + lines.sum(line => max(line.prepaid_minutes, 0))
  fits(net, contract.cap_cents) and prepaid <= contract.prepaid_minutes and every line in lines {
    is_free_of_limits(line)
      or line.written_off_minutes <= 0
        and (line.billed_minutes <= 0 and line.cents <= 0
          or used.prepaid_minutes == contract.prepaid_minutes)
  }
}

// The client pays for nothing while prepaid hours are left.
spec fn uses_prepaid_first(contract: Contract, used: Usage, lines: [Line]) -> Bool {
  lines.all(line => line.cents <= 0)
    or used.prepaid_minutes + lines.sum(line => line.prepaid_minutes) >= contract.prepaid_minutes
}

// Billable time is given away only if the lines leave no prepaid hours, and too little under the
// cap for a minute of that time.
spec fn writes_off_last(contract: Contract, used: Usage, lines: [Line]) -> Bool {
  net = used.net_cents + lines.sum(line => line.cents)
  prepaid = used.prepaid_minutes + lines.sum(line => line.prepaid_minutes)
  every line in lines {
    if line.work.billable and line.written_off_minutes > 0 {
      prepaid >= contract.prepaid_minutes
        and contract.cap_cents is some(cap)
        and max(cap - net, 0) * 60 < line.hourly_cents
    }
  }
}

// The contract has used more than it has, even once its withdrawn work has been credited.
pub spec fn is_over_limits(contract: Contract, used: Usage, items: [Item]) -> Bool {
  net = used.net_cents + items.sum(item => withdrawal(item, contract).net_cents)
  prepaid = used.prepaid_minutes + items.sum(item => withdrawal(item, contract).prepaid_minutes)
  contract.cap_cents is some(cap) and net > cap or prepaid > contract.prepaid_minutes
}

pub spec fn withdrawal(item: Item, contract: Contract) -> Usage {
  if item.home() == contract.id and is_withdrawn(item) and item.credit() is some(line) {
    Usage { net_cents: line.cents, prepaid_minutes: line.prepaid_minutes }
  } else {
    Usage {}
  }
}

spec fn are_withdrawals(lines: [Line], items: [Item], contract: Contract) -> Bool {
  lines.sum(line => line.cents) == items.sum(item => withdrawal(item, contract).net_cents)
    and lines.sum(line => line.prepaid_minutes)
      == items.sum(item => withdrawal(item, contract).prepaid_minutes)
}

// Nothing is charged, no billable time is given away, and only withdrawn work is refunded.
spec fn only_withdraws(lines: [Line], items: [Item]) -> Bool {
  every line in lines {
    line.cents <= 0
      and line.billed_minutes <= 0
      and line.prepaid_minutes <= 0
      and (line.written_off_minutes <= 0 or not line.work.billable)
      and (line.cents == 0 and line.prepaid_minutes == 0
        or any item in items { item.entry.id == line.entry and is_withdrawn(item) })
  }
}

// The entry is as it was invoiced, apart perhaps from its person, role or date.
spec fn is_only_corrected(item: Item) -> Bool {
  item.position is some(position)
    and item.entry.status is :approved
    and item.entry.contract == position.contract
    and item.entry.minutes == position.split.minutes()
    and item.entry.work.billable == position.work.billable
}

spec fn has_price(work: Work, contract: Contract) -> Bool {
  not work.billable or contract.rate_for(work.role, work.date) is not none
}

// If no entry comes twice, a total for one id has just one term.
proof fn only_item(items: [Item], at: Int, contract: Contract, through: time.Date, is_over: Bool) {
  require items.all_distinct(item => item.entry.id) and 0 <= at < items.size

  spec item = items[at]
  spec id = item.entry.id
  claim due_for(items, id, contract, through, is_over)
    == due_for([item], id, contract, through, is_over)
  claim taken_back(items, id, contract, through, is_over)
    == taken_back([item], id, contract, through, is_over)
  claim charge_count(items, id, contract, through, is_over)
    == Int(is_due(item, contract, through) and not item.waits_for_limits(is_over))
  claim credit_count(items, id, contract, through, is_over)
    == Int(is_owed_credit(item, contract, through) and not item.waits_for_limits(is_over))
}
