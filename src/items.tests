import ./samples { acme, day, entry, line, work }

// An entry whose 90 minutes were invoiced as 30 prepaid, 45 billed and 15 written off.
fn edited(entry_now: Entry) -> Item {
  split = Split { prepaid: 30, billed: 45, written_off: 15 }
  Item {
    entry: entry_now,
    position: Position { contract: "acme", work: work(), rate: 60_00, split },
  }
}

fn fresh(new_entry: Entry) -> Item { Item { entry: new_entry, position: none } }

fn Item.next_charge(self, contract: Contract = acme()) -> Line? {
  @charge(contract, day("2027-02-28"), Allowance { prepaid_minutes: 0, cents: none })
}

fn full_credit() -> Line { line("e1", prepaid: -30, billed: -45, written_off: -15) }

test "a new entry is charged once it's approved" {
  expect fresh(entry("e1", 90)).next_charge() == line("e1", billed: 90)
  expect fresh(entry("e1", 0)).next_charge() is none
  unapproved = Entry { ..entry("e1", 90), status: each(:submitted, :rejected, :deleted) }
  expect fresh(unapproved).next_charge() is none and fresh(unapproved).waiting() == 0
}

test "an entry waits if it has no rate, or is after the period" {
  expect fresh(entry("e1", 5, role: "designer")).outlook(acme()) == :blocked(:no_rate)
  expect fresh(entry("e1", 5, "2027-03-01")).next_charge() is none
  expect fresh(entry("e1", 5, "2027-02-28")).next_charge()?.hourly_cents == 120_00
}

test "work that isn't billable is written off, and needs no rate" {
  var free = entry("e1", 20, role: "designer")
  free.work.billable = false
  expect fresh(free).next_charge()
    == Line { entry: "e1", work: free.work, hourly_cents: 0, written_off_minutes: 20 }
}

test "an entry that hasn't changed, or whose edit isn't approved, gets no lines" {
  item = edited(each(entry("e1", 90), Entry { ..entry("e1", 10), status: :submitted }))
  expect item.credit() is none and item.next_charge() is none
}

test "a longer entry gets an extra line at its first rate, and a shorter one a credit" {
  longer = edited(entry("e1", 100))
  expect longer.credit() is none
  expect longer.next_charge(Contract { ..acme(), rates: [] }) == line("e1", billed: 10)

  shorter = edited(entry("e1", 70))
  expect shorter.credit() == line("e1", billed: -5, written_off: -15)
  expect shorter.next_charge() is none
}

test "an entry that's rejected or deleted is credited in full" {
  item = edited(Entry { ..entry("e1", 90), status: each(:rejected, :deleted) })
  expect item.credit() == full_credit() and item.next_charge() is none
}

test "an entry with a new date is credited in full, and priced again" {
  item = edited(entry("e1", 90, "2027-02-10"))
  expect item.credit() == full_credit()
  expect item.next_charge() is some(charge) and charge.cents == 180_00
}

test "an entry that moved isn't charged to its new contract before the old one has credited it" {
  item = edited(Entry { ..entry("e1", 90), contract: "bolt" })
  expect item.home() == "acme" and item.credit() == full_credit()
  expect item.next_charge() is none
  expect item.next_charge(Contract { ..acme(), id: "bolt" }) is none
}
