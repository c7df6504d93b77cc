// Prices a contract's invoiced work again, on the terms that it has now.
import time
import ./contracts { Contract }
import ./entries { EntryId }
import ./invoices { Line }
import ./items { Item, line_between }
import ./ledger { Position, Usage }
import ./money { HourlyCents, price }
import ./splits { Split }

// An entry that was invoiced as `was`, and the rate and split that the steps so far have given it.
data Repricing { entry: EntryId, was: Position, rate: HourlyCents, split: Split }

// `used` is what the contract's issued invoices have used. Each step goes in the order of `items`.
pub fn true_up_lines(
  contract: Contract,
  used: Usage,
  items: [Item],
  through: time.Date,
) -> List<Line> {
  require used.is_within(contract)

  lines_for(reprice(contract, used, items, through))
}

fn reprice(contract: Contract, used: Usage, items: [Item], through: time.Date) -> List<Repricing> {
  var covered = items.filter_map(item => at_current_rate(item, contract, through))

  prepaid = used.prepaid_minutes + covered.sum(one => one.added_prepaid())
  use_prepaid(edit covered, contract.prepaid_minutes - prepaid)

  net = used.net_cents + covered.sum(one => one.added_cents())
  use_room(edit covered, contract.cap_cents.map(cap => cap - net))
  covered
}

fn Repricing.added_prepaid(self) -> Int { @split.prepaid - @was.split.prepaid }

fn Repricing.added_cents(self) -> Int {
  price(@split.billed, @rate) - price(@was.split.billed, @was.rate)
}

// Returns none for an entry that the true-up doesn't cover.
fn at_current_rate(item: Item, contract: Contract, through: time.Date) -> Repricing? {
  entry = item.entry
  was = try item.position
  if entry.status is not :approved or not entry.work.billable or entry.work.date > through {
    return none
  }

  if entry.contract != contract.id or was.contract != contract.id { return none }
  if entry.work != was.work or entry.minutes != was.split.minutes() { return none }

  rate = contract.rate_for(entry.work.role, entry.work.date) else was.rate
  split = if rate == was.rate { was.split } else { Split { written_off: entry.minutes } }
  Repricing { entry: entry.id, was, rate, split }
}

fn use_prepaid(edit covered: List<Repricing>, minutes: Int) {
  var left = minutes
  for edit one in covered {
    if one.rate == 0 { continue }
    split = one.split.with_prepaid(left)
    left -= split.prepaid - one.split.prepaid
    one.split = split
  }
}

// `cents` is the room under the cap, or none if there's no cap.
fn use_room(edit covered: List<Repricing>, cents: Int?) {
  var spent = 0
  for edit one in covered {
    split = one.split.with_room(one.rate, cents.map(room => room - spent))
    spent += price(split.billed, one.rate) - price(one.split.billed, one.rate)
    one.split = split
  }
}

fn lines_for(covered: [Repricing]) -> List<Line> {
  var credits = List<Line>(), others = List<Line>()
  for one in covered {
    Repricing { entry, was, rate, split } = one
    if rate != was.rate {
      credits.push(line_between(entry, was.work, was.rate, was.split, Split {}))
      others.push(line_between(entry, was.work, rate, Split {}, split))
    } else if split != was.split {
      others.push(line_between(entry, was.work, rate, was.split, split))
    }
  }

  credits + others
}
