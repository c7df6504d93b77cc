// One entry set beside what has been invoiced for it, and the lines that close the gap.
import time
import ./contracts { Contract, ContractId }
import ./entries { Entry, EntryId, Work }
import ./invoices { Line }
import ./ledger { Ledger, Position }
import ./money { HourlyCents, price }
import ./splits { Allowance, Split }

pub data Item { entry: Entry, position: Position? }

// Oldest work first, which is the order in which prepaid hours and the cap are used up.
pub fn items_of(entries: [Entry], ledger: Ledger) -> List<Item> {
  claim is_permutation(result, entries.map(entry => item_for(entry, ledger)))

  var items = entries.map(entry => Item { entry, position: ledger.position(entry.id) })
  items.sort_by(item => (item.entry.work.date, item.entry.id[..]))
  items
}

pub spec fn item_for(entry: Entry, ledger: Ledger) -> Item {
  Item { entry, position: ledger.positions.get(entry.id) }
}

// The only contract whose invoice may have a line for this entry. An entry that was moved stays
// with its old contract until that has credited it, so no minute is ever charged to two clients.
pub fn Item.home(self) -> ContractId? {
  if @position is some(position) { position.contract } else { @entry.contract }
}

pub fn Item.invoiced(self) -> Split { @position?.split else Split {} }

// The part of what was invoiced that the entry still supports.
pub fn Item.kept(self) -> Split {
  // An entry that hasn't changed keeps it all, so none of it is invoiced again.
  claim if @position is some(position)
      and @entry.status is :approved
      and @entry.contract == position.contract
      and @entry.work == position.work
      and @entry.minutes == position.split.minutes() {
    result == position.split
  }

  // If only its length has changed, it loses no more than it was cut by.
  claim if is_same_work(self) {
    if @entry.minutes >= @invoiced().minutes() {
      result == @invoiced()
    } else {
      result.minutes() == @entry.minutes and is_trimmed_in_order(@invoiced(), result)
    }
  }

  claim if @entry.status is :submitted { result == @invoiced() }
  claim if @entry.status is :approved and not is_same_work(self) { result.minutes() == 0 }
  claim if @entry.status is :rejected | :deleted { result.minutes() == 0 }

  position = @position else return Split {}
  match @entry.status {
    :submitted => position.split  // An edit doesn't count until it's approved.
    :approved if @entry.contract == position.contract and @entry.work == position.work =>
      position.split.trimmed_to(@entry.minutes)
    :approved | :rejected | :deleted => Split {}
  }
}

// The entry is approved, and is as it was invoiced, apart perhaps from its length.
spec fn is_same_work(item: Item) -> Bool {
  item.position is some(position)
    and item.entry.status is :approved
    and item.entry.contract == position.contract
    and item.entry.work == position.work
}

// Written-off minutes go first, then billed ones, then prepaid ones.
spec fn is_trimmed_in_order(from: Split, to: Split) -> Bool {
  to.prepaid <= from.prepaid
    and to.billed <= from.billed
    and to.written_off <= from.written_off
    and (to.billed == from.billed or to.written_off == 0)
    and (to.prepaid == from.prepaid or to.billed + to.written_off == 0)
}

// The approved minutes that no invoice covers yet.
pub fn Item.waiting(self) -> Int {
  claim result >= 0
  claim if @entry.status is :approved {
    @kept().billed + @kept().prepaid + @kept().written_off + result == @entry.minutes
  } else {
    result == 0
  }

  if @entry.status is :approved { @entry.minutes - @kept().minutes() } else { 0 }
}

// Takes back the invoiced minutes that the entry no longer supports, at the price they had.
pub fn Item.credit(self) -> Line? {
  claim (result is none) == (@kept() == @invoiced())
  claim if result is some(line) {
    line.entry == @entry.id and leads(line, @invoiced(), @kept())
  }

  claim if result is some(line) {
    @position is some(position)
      and line.work == position.work
      and line.hourly_cents == position.rate
      and -price(position.split.billed, position.rate) <= line.cents <= 0
      and line.prepaid_minutes <= 0
      and line.billed_minutes <= 0
      and line.written_off_minutes <= 0
  }

  position = try @position
  kept = @kept()
  if kept == position.split { return none }
  line_between(@entry.id, position.work, position.rate, position.split, kept)
}

// Whether this contract's next invoice has to credit the entry.
pub spec fn is_owed_credit(item: Item, contract: Contract, through: time.Date) -> Bool {
  item.position?.contract == contract.id
    and item.kept() != item.invoiced()
    and not item.is_postponed(through)
}

// Since it was invoiced, the entry was rejected, deleted, only shortened, moved to another contract
// or made not billable.
pub spec fn is_withdrawn(item: Item) -> Bool {
  entry = item.entry
  position = item.position else return false
  entry.status is :rejected | :deleted
    or is_same_work(item) and entry.minutes < position.split.minutes()
    or entry.status is :approved and entry.contract is some(named) and named != position.contract
    or entry.status is :approved and position.work.billable and not entry.work.billable
}

// Whether the entry's lines have to wait, where `is_over` says that its home is over its limits. A
// limit that low may be mistyped, and what it refunded, charged or wrote off would stay that way.
pub fn Item.waits_for_limits(self, is_over: Bool) -> Bool {
  claim if @credit() is not none {
    result == (is_over and not is_withdrawn(self))
  } else {
    result == (is_over and @waiting() > 0 and @entry.work.billable)
  }

  if not is_over { return false }
  if @kept() != @invoiced() { @is_rebilled() } else { @waiting() > 0 and @entry.work.billable }
}

// Whether an edit's new line is after the period, so that its credit has to wait for it.
pub fn Item.is_postponed(self, through: time.Date) -> Bool {
  claim result
    == (@credit() is not none
      and not is_withdrawn(self)
      and @waiting() > 0
      and @entry.work.date > through)

  @entry.work.date > through and @entry.minutes > 0 and @is_rebilled()
}

// Whether the entry is to be credited just so that it can be billed as it now stands.
fn Item.is_rebilled(self) -> Bool {
  position = @position else return false
  if @entry.status is not :approved or @kept() == position.split { return false }
  if position.work.billable and not @entry.work.billable { return false }
  if @entry.contract != position.contract { return @entry.contract is none }
  @entry.work != position.work
}

// Why waiting minutes can't go on their contract's next invoice, whatever period that's for.
pub type Obstacle = on_other_contract | no_rate

pub type Outlook = due(HourlyCents) | blocked(Obstacle)

// `contract` is the one that the entry names.
pub fn Item.outlook(self, contract: Contract) -> Outlook {
  if @home() != contract.id { return :blocked(:on_other_contract) }

  // More of the same work has the price that the client has already seen.
  if @position is some(position) and @kept().minutes() > 0 { return :due(position.rate) }
  if not @entry.work.billable { return :due(0) }
  rate = contract.rate_for(@entry.work.role, @entry.work.date) else return :blocked(:no_rate)
  :due(rate)
}

// Whether this contract's next invoice has to cover all of the entry's waiting minutes.
pub spec fn is_due(item: Item, contract: Contract, through: time.Date) -> Bool {
  item.waiting() > 0
    and item.entry.contract == contract.id
    and (item.position is none or item.position?.contract == contract.id)
    and item.entry.work.date <= through
    and rate_due(item, contract) is not none
}

spec fn rate_due(item: Item, contract: Contract) -> HourlyCents? {
  work = item.entry.work
  if item.position is some(position) and is_same_work(item) and position.split.minutes() > 0 {
    return position.rate
  }

  if work.billable { contract.rate_for(work.role, work.date) } else { 0 }
}

// Covers all of the entry's waiting minutes, or none of them.
pub fn Item.charge(self, contract: Contract, through: time.Date, left: Allowance) -> Line? {
  claim (result is not none) == is_due(self, contract, through)
  claim if result is some(line) {
    is_charge_for(line, self, contract, through)
      and line.prepaid_minutes <= left.prepaid_minutes
      and line.cents >= 0
      and (left.cents is none or left.cents is some(cents) and line.cents <= cents)
  }

  // New work that's approved, in the period and has a rate is charged at that rate.
  claim if @position is none
      and @entry.status is :approved
      and @entry.minutes > 0
      and @entry.contract == contract.id
      and @entry.work.billable
      and @entry.work.date <= through
      and contract.rate_for(@entry.work.role, @entry.work.date) is some(rate) {
    result is some(line) and line.hourly_cents == rate and line.minutes() == @entry.minutes
  }

  claim if result is some(line) and line.cents > 0 { line.prepaid_minutes == left.prepaid_minutes }
  claim if result is some(line) and line.work.billable and line.written_off_minutes > 0 {
    line.prepaid_minutes == left.prepaid_minutes
      and left.cents is some(cents)
      and (cents - line.cents) * 60 < line.hourly_cents
  }

  if @waiting() == 0 or @entry.contract != contract.id or @entry.work.date > through { return none }
  :due(rate) = @outlook(contract) else return none
  kept = @kept()
  grown = if @entry.work.billable {
    kept.grown_to(@entry.minutes, rate, left)
  } else {
    Split { ..kept, written_off: kept.written_off + @waiting() }
  }

  line_between(@entry.id, @entry.work, rate, kept, grown)
}

// What's true of an entry's charge, however much of its contract's limits is left.
pub spec fn is_charge_for(line: Line, item: Item, contract: Contract, through: time.Date) -> Bool {
  billed_before = item.kept().billed
  is_due(item, contract, through)
    and line.entry == item.entry.id
    and line.work == item.entry.work
    and line.hourly_cents == rate_due(item, contract)
    and line.prepaid_minutes >= 0
    and line.billed_minutes >= 0
    and line.written_off_minutes >= 0
    and line.minutes() == item.waiting()
    and (line.work.billable or line.written_off_minutes == item.waiting())
    and line.cents
      == price(billed_before + line.billed_minutes, line.hourly_cents)
        - price(billed_before, line.hourly_cents)
}

// The line is one that this contract's next invoice may have for the entry.
pub spec fn is_line_for(line: Line, item: Item, contract: Contract, through: time.Date) -> Bool {
  item.position?.contract == contract.id and item.credit() == line
    or is_charge_for(line, item, contract, through)
}

// An approved edit of the length alone is invoiced as just the difference, at the rate that the
// client has seen, whatever the contract's rates and limits have become. No minute that stands is
// moved between prepaid, billed and written off.
pub proof fn new_length_keeps_what_was_invoiced(
  line: Line,
  item: Item,
  contract: Contract,
  through: time.Date,
) {
  require is_line_for(line, item, contract, through)
  require is_same_work(item) and item.invoiced().minutes() > 0
  claim line.hourly_cents == item.position?.rate
  claim line.minutes() == item.entry.minutes - item.invoiced().minutes() and line.minutes() != 0
  claim every change in [line.prepaid_minutes, line.billed_minutes, line.written_off_minutes] {
    if line.minutes() > 0 { change >= 0 } else { change <= 0 }
  }
}

// The price is rounded for the entry as a whole, so any number of corrections add up to what one
// line for the same minutes would have cost.
pub fn line_between(entry: EntryId, work: Work, rate: HourlyCents, from: Split, to: Split) -> Line {
  Line {
    entry,
    work,
    hourly_cents: rate,
    prepaid_minutes: to.prepaid - from.prepaid,
    billed_minutes: to.billed - from.billed,
    written_off_minutes: to.written_off - from.written_off,
    cents: price(to.billed, rate) - price(from.billed, rate),
  }
}

spec fn leads(line: Line, from: Split, to: Split) -> Bool {
  from.prepaid + line.prepaid_minutes == to.prepaid
    and from.billed + line.billed_minutes == to.billed
    and from.written_off + line.written_off_minutes == to.written_off
    and price(from.billed, line.hourly_cents) + line.cents == price(to.billed, line.hourly_cents)
}
