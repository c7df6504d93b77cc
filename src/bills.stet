// What one contract's next invoice has to say.
part bills_rules, held_credits

import time
import ./contracts { Contract }
import ./entries { EntryId, Work }
import ./invoices { Cents, Line, minutes_for }
import ./items { Item, is_due, is_line_for, is_owed_credit, is_withdrawn }
import ./ledger { Usage }
import ./splits { Allowance }
import ./true_ups { fits, true_up_lines }

// `used` is what the contract had used before this bill, and `revisions` has the revision of each
// entry that has a line.
pub type Bill {
  pub readonly contract: Contract,
  pub readonly used: Usage,
  pub readonly lines: List<Line>,
  pub readonly revisions: Map<EntryId, Int>,
}
  claim respects_limits(@contract, @used, @lines)

// Credits come first, so that the prepaid hours and the room under the cap that they free can be
// used by the charges. Those are made in the order of `items`.
pub fn Bill.plan(contract: Contract, used: Usage, items: [Item], through: time.Date) -> Bill {
  claim result.contract == contract and result.used == used

  spec over = is_over_limits(contract, used, items)

  // No minute is lost or counted twice.
  claim every id: Text {
    minutes_for(result.lines, id)
      == due_for(items, id, contract, through, over)
        - taken_back(items, id, contract, through, over)
  }

  claim every id: Text {
    line_count(result.lines, id)
      == credit_count(items, id, contract, through, over)
        + charge_count(items, id, contract, through, over)
  }

  claim are_lines_for(result.lines, items, contract, through)
  claim if items.all_distinct(item => item.entry.id) {
    every item in items { settles(result.lines, item, contract, through, over) }
  }

  claim uses_prepaid_first(contract, used, result.lines)
  claim writes_off_last(contract, used, result.lines)

  // A limit that's too low costs neither side anything.
  claim if over { only_withdraws(result.lines, items) }

  // Whatever the period, correcting work that has a price leaves all of its minutes invoiced.
  claim if items.all_distinct(item => item.entry.id) {
    every item in items {
      if is_only_corrected(item) and has_price(item.entry.work, contract) {
        minutes_for(result.lines, item.entry.id) == 0
      }
    }
  }

  is_over = stays_over_limits(contract, used, items, through)
  credits = credits_for(items, contract, through, is_over)
  charges = charges_for(items, contract, through, is_over, used_after(used, credits))
  lines = credits + charges
  prove every at, item in items {
    if items.all_distinct(one => one.entry.id) { settles(lines, item, contract, through, is_over) }
  } by {
    only_item(items, at, contract, through, is_over)
  }

  Bill { contract, used, revisions: revisions_for(lines, items), lines }
}

pub fn Bill.true_up(contract: Contract, used: Usage, items: [Item], through: time.Date) -> Bill {
  proved require used.is_within(contract)
  claim result.contract == contract and result.used == used
  claim result.lines == true_up_lines(contract, used, items, through)

  lines = true_up_lines(contract, used, items, through)
  Bill { contract, used, revisions: revisions_for(lines, items), lines }
}

// Whether the contract is past a limit even after the credits that don't wait for one.
pub fn stays_over_limits(
  contract: Contract,
  used: Usage,
  items: [Item],
  through: time.Date,
) -> Bool {
  claim result == is_over_limits(contract, used, items)

  not used_after(used, credits_for(items, contract, through, is_over: true)).is_within(contract)
}

fn revisions_for(lines: [Line], items: [Item]) -> Map<EntryId, Int> {
  ids = Set.of(lines.map(line => line.entry))
  var revisions = Map<EntryId, Int>()
  for item in items {
    if ids.has(item.entry.id) { revisions[item.entry.id] = item.entry.revision }
  }

  revisions
}

pub fn Bill.entry_ids(self) -> Set<EntryId> { Set.of(@revisions.keys()) }

// Returns none if it's more than an invoice can hold.
pub fn Bill.total_cents(self) -> Cents? { Cents.of(@lines.sum(line => line.cents)) }

fn credits_for(items: [Item], contract: Contract, through: time.Date, is_over: Bool) -> List<Line> {
  claim every line in result {
    line.cents <= 0 and line.prepaid_minutes <= 0 and line.written_off_minutes <= 0
  }

  claim every line in result {
    any item in items {
      item.position?.contract == contract.id and item.credit() == line
    }
  }

  claim every id: Text {
    minutes_for(result, id) == -taken_back(items, id, contract, through, is_over)
      and line_count(result, id) == credit_count(items, id, contract, through, is_over)
  }

  claim if is_over { are_withdrawals(result, items, contract) }

  var lines = List<Line>()
  for at, item in items {
    invariant if is_over { are_withdrawals(lines, items[..at], contract) }
    invariant every id: Text {
      minutes_for(lines, id) == -taken_back(items[..at], id, contract, through, is_over)
        and line_count(lines, id) == credit_count(items[..at], id, contract, through, is_over)
    }

    if item.waits_for_limits(is_over) or item.is_postponed(through) { continue }
    if item.home() == contract.id and item.credit() is some(line) { lines.push(line) }
  }

  lines
}

fn charges_for(
  items: [Item],
  contract: Contract,
  through: time.Date,
  is_over: Bool,
  used: Usage,
) -> List<Line> {
  claim every id: Text {
    minutes_for(result, id) == due_for(items, id, contract, through, is_over)
      and line_count(result, id) == charge_count(items, id, contract, through, is_over)
  }

  claim are_lines_for(result, items, contract, through)
  claim respects_limits(contract, used, result) and uses_prepaid_first(contract, used, result)
  claim writes_off_last(contract, used, result)

  var lines = List<Line>(), usage = used
  for at, item in items {
    invariant every id: Text {
      minutes_for(lines, id) == due_for(items[..at], id, contract, through, is_over)
        and line_count(lines, id) == charge_count(items[..at], id, contract, through, is_over)
    }

    invariant are_lines_for(lines, items, contract, through)
    invariant respects_limits(contract, used, lines) and uses_prepaid_first(contract, used, lines)
    invariant writes_off_last(contract, used, lines)

    if item.waits_for_limits(is_over) { continue }
    if item.charge(contract, through, allowance(contract, usage)) is some(line) {
      usage = usage.after(line)
      lines.push(line)
    }
  }

  lines
}

fn used_after(used: Usage, lines: [Line]) -> Usage {
  Usage {
    net_cents: used.net_cents + lines.sum(line => line.cents),
    prepaid_minutes: used.prepaid_minutes + lines.sum(line => line.prepaid_minutes),
  }
}

// A limit may have been lowered below what was already used. That leaves nothing.
fn allowance(contract: Contract, usage: Usage) -> Allowance {
  Allowance {
    prepaid_minutes: max(contract.prepaid_minutes - usage.prepaid_minutes, 0),
    cents: contract.cap_cents.map(cap => max(cap - usage.net_cents, 0)),
  }
}
