// A slow model of the billing rules, which goes a minute at a time. It calls none of the program's
// code, and has to stay that way.
import ./contracts { Contract }
import ./entries { Entry, Work }

pub type Minute = written_off | billed | prepaid  // in the order that they're taken back

pub data Invoiced { contract: Text, work: Work, hourly_cents: Int, minutes: List<Minute> }
pub data Model { invoiced: Map<Text, Invoiced> = Map() }

pub fn Invoiced.count(self, kind: Minute) -> Int { @minutes.count(minute => minute == kind) }

pub fn Invoiced.cents(self) -> Int {
  @hourly_cents.mul_div(@count(:billed), 60, :half_up) else panic("the tests' amounts are small")
}

pub fn Model.net_cents(self, contract: Str) -> Int {
  @invoiced.values().sum(past => if past.contract == contract { past.cents() } else { 0 })
}

fn Model.prepaid_minutes(self, contract: Str) -> Int {
  @invoiced.values().sum(past => if past.contract == contract { past.count(:prepaid) } else { 0 })
}

// Credits come first. Then work is charged from the oldest, and work that moved is charged last.
// A contract that the credits for withdrawn work leave over its limits gets no others, and no
// billable work. Nor is any other edit credited while it has minutes that are after the period.
pub fn Model.run(edit self, contracts: Map<Text, Contract>, entries: [Entry], through: Str) {
  in_order = entries.sorted_by(
    entry => (
      @invoiced.get(entry.id) is some(past) and entry.contract != past.contract,
      "{entry.work.date}",
      Text(entry.id),
    )
  )
  for entry in in_order {
    if @is_withdrawn(entry) { @credit(entry) }
  }

  over =
    contracts.values().filter(contract => @is_over(contract)).map(contract => Text(contract.id))
  for entry in in_order {
    if entry.minutes > 0 and "{entry.work.date}" > through { continue }
    if @invoiced.get(entry.id) is some(past) and not over.has(past.contract) { @credit(entry) }
  }

  for entry in in_order {
    contract = contracts.get(entry.contract else continue) else continue
    if over.has(contract.id) and entry.work.billable { continue }
    if @invoiced.get(entry.id) is some(past) and past.work != entry.work { continue }
    if entry.status is :approved and "{entry.work.date}" <= through { @charge(entry, contract) }
  }
}

fn Model.is_withdrawn(self, entry: Entry) -> Bool {
  past = @invoiced.get(entry.id) else return false
  entry.status is :rejected | :deleted
    or entry.contract is some(named) and named != past.contract
    or past.work.billable and not entry.work.billable
    or entry.contract == past.contract
      and entry.work == past.work
      and entry.minutes < past.minutes.size
}

fn Model.is_over(self, contract: Contract) -> Bool {
  @prepaid_minutes(contract.id) > contract.prepaid_minutes
    or contract.cap_cents is some(cap) and @net_cents(contract.id) > cap
}

fn Model.credit(edit self, entry: Entry) {
  if entry.status is :submitted { return }
  edit past = @invoiced.get(entry.id) else return
  is_same =
    entry.status is :approved and entry.contract == past.contract and entry.work == past.work
  past.minutes.sort_by(minute => -Int(minute))
  past.minutes.truncate(if is_same { entry.minutes } else { 0 })
  if past.minutes.is_empty() { _ = @invoiced.swap_remove(entry.id) }
}

fn Model.charge(edit self, entry: Entry, contract: Contract) {
  if entry.minutes == 0 { return }
  if not @invoiced.has(entry.id) {
    rates = contract.rates
      .filter(rate => rate.role == entry.work.role and rate.from <= entry.work.date)
      .sorted_by(rate => rate.from)
    hourly_cents = if entry.work.billable { rates.last()?.hourly_cents else return } else { 0 }
    @invoiced[entry.id] = Invoiced {
      contract: contract.id,
      work: entry.work,
      hourly_cents,
      minutes: [],
    }
  }

  loop {
    var past = copy @invoiced.get(entry.id) else panic("it was just added")
    if past.minutes.size == entry.minutes { return }

    cost = Invoiced { ..past, minutes: past.minutes + [Minute.billed] }.cents() - past.cents()
    passes_cap =
      contract.cap_cents is some(cap) and cost > 0 and @net_cents(contract.id) + cost > cap
    has_prepaid = past.hourly_cents > 0 and @prepaid_minutes(contract.id) < contract.prepaid_minutes
    past.minutes.push(
      if not entry.work.billable {
        :written_off
      } else if has_prepaid {
        :prepaid
      } else if passes_cap {
        :written_off
      } else {
        :billed
      }
    )
    @invoiced[entry.id] = past
  }
}

// Each entry ends up as a plain run would leave it, or else as it was. Returns those that a plain
// run would have credited.
pub fn Model.run_holding_credits(
  edit self,
  contracts: Map<Text, Contract>,
  entries: [Entry],
  through: Str,
) -> List<Text> {
  var usual = copy self, credited = List<Text>()
  usual.run(contracts, entries, through)
  for entry in entries.sorted_by(entry => ("{entry.work.date}", Text(entry.id))) {
    after = usual.invoiced.get(entry.id)
    if @invoiced.get(entry.id) is some(before) and not only_adds(before, after) {
      credited.push(entry.id)
    } else if after is some(wanted) and @can_take(entry.id, wanted, contracts[wanted.contract]) {
      @invoiced[entry.id] = wanted
    }
  }

  credited
}

fn only_adds(before: Invoiced, after: read Invoiced?) -> Bool {
  after is some(now)
    and now.contract == before.contract
    and now.work == before.work
    and now.minutes.size >= before.minutes.size
}

fn Model.can_take(self, id: Str, wanted: Invoiced, contract: Contract) -> Bool {
  if not wanted.work.billable { return true }
  var trial = copy self
  trial.invoiced[id] = wanted
  if trial.is_over(contract) { return false }

  added = wanted.minutes[(@invoiced.get(id)?.minutes.size else 0)..]
  has_prepaid =
    wanted.hourly_cents > 0 and trial.prepaid_minutes(contract.id) < contract.prepaid_minutes
  has_room = contract.cap_cents is none
    or contract.cap_cents is some(cap)
      and (cap - trial.net_cents(contract.id)) * 60 >= wanted.hourly_cents
  added.all(minute => match minute {
    :prepaid => true
    :billed => not has_prepaid
    :written_off => not has_prepaid and not has_room
  })
}

// Returns false if the contract is over its limits.
pub fn Model.true_up(edit self, contract: Contract, entries: [Entry], through: Str) -> Bool {
  if @is_over(contract) { return false }
  covered = entries
    .filter(entry => entry.contract == contract.id and @is_covered(entry, through))
    .sorted_by(entry => ("{entry.work.date}", Text(entry.id)))
  for entry in covered { @take_current_rate(entry.id, contract) }
  for entry in covered {
    for kind in [Minute.billed, :written_off] {
      if @invoiced[entry.id].hourly_cents > 0 { @convert(entry.id, kind, :prepaid, contract) }
    }
  }

  for entry in covered { @convert(entry.id, :written_off, :billed, contract) }
  true
}

fn Model.is_covered(self, entry: Entry, through: Str) -> Bool {
  past = @invoiced.get(entry.id) else return false
  entry.status is :approved
    and entry.work.billable
    and "{entry.work.date}" <= through
    and entry.contract == past.contract
    and entry.work == past.work
    and entry.minutes == past.minutes.size
}

fn Model.take_current_rate(edit self, id: Str, contract: Contract) {
  edit past = @invoiced.get(id) else panic("it's covered")
  latest = contract.rates
      .filter(rate => rate.role == past.work.role and rate.from <= past.work.date)
      .sorted_by(rate => rate.from)
      .last()?.hourly_cents
    else return
  if latest == past.hourly_cents { return }
  past.hourly_cents = latest
  for edit minute in past.minutes { minute = :written_off }
}

// Changes one minute after another, for as long as the contract stays within its limits.
fn Model.convert(edit self, id: Str, from: Minute, to: Minute, contract: Contract) {
  loop {
    at = @invoiced[id].minutes.find(from) else return
    @invoiced[id].minutes[at] = to
    if @is_over(contract) {
      @invoiced[id].minutes[at] = from
      return
    }
  }
}
