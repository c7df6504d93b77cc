import ./entries { Entry, Status }
import ./invoices { Invoice }
import ./items { items_of }
import ./ledger { Ledger }
import ./money { Minutes }
import ./samples { acme, day, entry, issued, line, work }

fn next_lines(contract: Contract, entries: [Entry], history: [Invoice] = []) -> List<Line> {
  books = Ledger.of(history)
  Bill.plan(contract, books.usage("acme"), items_of(entries, books), day("2027-02-28")).lines
}

test "the oldest work gets the prepaid hours, and the newest is written off" {
  contract = Contract { ..acme(), prepaid_minutes: 90, cap_cents: 50_00 }
  lines = next_lines(contract, [entry("a", 60, "2027-01-11"), entry("c", 60), entry("b", 60)])
  expect lines[..2] == [line("b", prepaid: 60), line("c", prepaid: 30, billed: 30)]
  expect lines[2..].map(last => (last.billed_minutes, last.written_off_minutes)) == [(20, 40)]
}

test "earlier invoices count toward the prepaid hours and the cap" {
  contract = Contract { ..acme(), prepaid_minutes: 40, cap_cents: 50_00 }
  history = issued([line("a", prepaid: 30, billed: 30)])
  expect next_lines(contract, [entry("a", 60), entry("b", 60)], [history])
    == [line("b", prepaid: 10, billed: 20, written_off: 30)]
}

test "what a credit frees is used on the same invoice" {
  contract = Contract { ..acme(), prepaid_minutes: 30, cap_cents: 30_00 }
  history = issued([line("b", prepaid: 30, billed: 30)])
  expect next_lines(contract, [entry("a", 60), entry("b", 20)], [history])
    == [line("b", prepaid: -10, billed: -30), line("a", prepaid: 10, billed: 30, written_off: 20)]
}

test "limits that were lowered below what was used allow nothing more, and refund nothing" {
  contract = Contract { ..acme(), prepaid_minutes: 10, cap_cents: 10_00 }
  history = issued([line("a", prepaid: 30, billed: 30)])
  expect next_lines(contract, [entry("a", 60), entry("b", 5)], [history]).is_empty()
}

test "a higher cap doesn't bring back what was written off" {
  history = issued([line("a", billed: 30, written_off: 30)])
  expect next_lines(acme(), [entry("a", 60)], [history]).is_empty()
}

test "another contract's entries are left alone" {
  other = Entry { ..entry("a", 10), contract: "bolt" }
  expect next_lines(acme(), [other], [issued([line("a", billed: 30)], "bolt")]).is_empty()
  expect next_lines(acme(), [other]).is_empty()
}

test "a new length bills just the difference at the old rate, though the terms have changed" {
  var contract = Contract { ..acme(), prepaid_minutes: 35, cap_cents: 900_00 }
  for edit rate in contract.rates { rate.hourly_cents = 999_00 }
  history = issued([line("a", prepaid: 30, billed: 45, written_off: 15)])
  expect next_lines(contract, [entry("a", 100)], [history]) == [line("a", prepaid: 5, billed: 5)]
  expect next_lines(contract, [entry("a", 90)], [history]).is_empty()
  expect next_lines(contract, [entry("a", 70)], [history])
    == [line("a", billed: -5, written_off: -15)]
}

test "room that's too small for a dear minute is still used for a cheaper one" {
  contract = Contract { ..acme(), cap_cents: 4_50 }
  lines = next_lines(contract, [entry("a", 10, role: "lead"), entry("b", 10)])
  expect lines.map(one => (one.cents, one.written_off_minutes)) == [(3_33, 8), (1_00, 9)]
}

// ## A limit that's too low

// The lines for "b", which has 10 minutes on a contract that "a" keeps above its cap.
fn lines_over_cap(before: Line, now: Entry) -> List<Line> {
  history = issued([line("a", billed: 30), before])
  next_lines(Contract { ..acme(), cap_cents: 29_99 }, [entry("a", 30), now], [history])
}

fn unbillable(minutes: Minutes, person: Str = "Ann") -> Entry {
  Entry { ..entry("b", minutes), work: Work { ..work(), person, billable: false } }
}

fn write_off(minutes: Int) -> Line {
  Line { entry: "b", work: unbillable(0).work, hourly_cents: 0, written_off_minutes: minutes }
}

test "over the cap, withdrawn work is credited, and work that isn't billable is written off" {
  billed = line("b", billed: 10)
  credit = line("b", billed: -10)
  gone = each(
    Entry { ..entry("b", 10), status: :rejected },
    Entry { ..entry("b", 10), status: :deleted },
    Entry { ..entry("b", 10, role: "lead"), contract: "bolt" },
  )
  expect lines_over_cap(billed, gone) == [credit]
  expect lines_over_cap(billed, entry("b", 7)) == [line("b", billed: -3)]
  expect lines_over_cap(billed, unbillable(10)) == [credit, write_off(10)]
  expect lines_over_cap(write_off(10), unbillable(12)) == [write_off(2)]
}

test "over the cap, extra minutes and edits that withdraw no work get no line" {
  now = each(entry("b", 12), entry("b", 7, "2027-01-11"), Entry {
    ..entry("b", 10),
    contract: none,
  })

  expect lines_over_cap(line("b", billed: 10), now).is_empty()
  expect lines_over_cap(write_off(10), each(entry("b", 10), unbillable(10, "Anne"))).is_empty()
}

type Length = Int where 0 <= it <= 20
type Home = acme | bolt | nowhere

data Version { status: Status, home: Home, minutes: Length, is_renamed: Bool, billable: Bool }

// An entry as it was when it was first billed, and as it is now.
data Edit { minutes: Length, billable: Bool, now: Version }
type Edits = List<Edit> where it.size <= 6

fn Edit.original(self, id: EntryId) -> Entry {
  Entry { ..entry(id, @minutes), work: Work { ..work(), billable: @billable } }
}

fn Version.entry(self, id: EntryId) -> Entry {
  Entry {
    ..entry(id, @minutes),
    status: @status,
    contract: if @home is :nowhere { none } else { @home.name },
    work: Work { ..work(), person: if @is_renamed { "Anne" } else { "Ann" }, billable: @billable },
  }
}

test "once a limit that was too low is put back, the lines are as if it never was" (edits: Edits) {
  contract = Contract { ..acme(), prepaid_minutes: 10, cap_cents: 40_00 }
  mistyped =
    each(Contract { ..contract, prepaid_minutes: 9 }, Contract { ..contract, cap_cents: 9_99 })

  // This one takes more than either mistyped limit allows.
  var original: List<Entry> = [entry("a", 20)], edited: List<Entry> = [entry("a", 20)]
  for n, one in edits {
    original.push(one.original("e{n}"))
    edited.push(one.now.entry("e{n}"))
  }

  history = issued(next_lines(contract, original))
  during = next_lines(mistyped, edited, [history])
  later = next_lines(contract, edited, [history, issued(during)])
  expect (during + later).group_by(one => one.entry)
    == next_lines(contract, edited, [history]).group_by(one => one.entry)
}

// ## Holding credits back

fn lines_without_credits(contract: Contract, entries: [Entry], history: Invoice) -> List<Line> {
  books = Ledger.of([history])
  usual = Bill.plan(contract, books.usage("acme"), items_of(entries, books), day("2027-02-28"))
  bill = usual.without_credits()
  expect Set.of(bill.revisions.keys()) == Set.of(bill.lines.map(one => one.entry))
  bill.lines
}

test "an entry whose credit is held gets no line, and other work gets its usual one" {
  before = each(line("b", billed: 10), line("b", written_off: 10))
  now = each(
    entry("b", 7),
    Entry { ..entry("b", 10), status: :rejected },
    entry("b", 10, "2027-01-11"),
    unbillable(10),
  )
  expect lines_without_credits(acme(), [entry("a", 5), now], issued([before]))
    == [line("a", billed: 5)]
}

test "work that needs a held credit's room waits, and work that fits is billed" {
  entries = [entry("a", 40), entry("b", 15), entry("c", 5)]
  (cap, billed) = each((80_00, "bc"), (79_99, "b"), (75_00, "b"), (74_99, "c"), (64_99, ""))
  contract = Contract { ..acme(), cap_cents: cap }
  expect lines_without_credits(contract, entries, issued([line("a", billed: 60)]))
    == [line("b", billed: 15), line("c", billed: 5)].filter(one => billed.contains(one.entry))
}

test "work that needs a held credit's prepaid hours waits, and none is charged while any are left" {
  entries = [entry("a", 50), entry("b", 15), entry("c", 5)]
  (prepaid_minutes, lines) = each<(Int, List<Line>)>(
    (80, [line("b", prepaid: 15), line("c", prepaid: 5)]),
    (74, [line("c", prepaid: 5)]),
    (61, []),
    (60, [line("c", billed: 5)]),
  )
  contract = Contract { ..acme(), prepaid_minutes }
  expect lines_without_credits(contract, entries, issued([line("a", prepaid: 60)])) == lines
}

test "time is written off as usual only if the invoices leave no room for it" {
  history = issued([line("a", billed: 60)])
  contract = Contract { ..acme(), cap_cents: 65_00 }
  expect lines_without_credits(contract, [entry("a", 60, "2027-01-09"), entry("b", 9)], history)
    == [line("b", billed: 5, written_off: 4)]

  // As a lead's, the entry that's held would take all of the room.
  expect lines_without_credits(contract, [entry("a", 60, role: "lead"), entry("b", 9)], history)
    .is_empty()
}

test "a held credit doesn't bring a contract within its limits" {
  contract = each(
    Contract { ..acme(), prepaid_minutes: 10, cap_cents: 40_00 },
    Contract { ..acme(), prepaid_minutes: 0 },
  )
  history = issued([line("a", billed: 40), line("z", prepaid: 10, billed: 20)])
  entries = [entry("a", 40), unbillable(3), entry("c", 30), entry("d", 5), entry("z", 0)]
  expect lines_without_credits(contract, entries, history) == [write_off(3)]
}

test "a bill that has no credit to hold keeps every line" (edits: Edits, prepaid_minutes: Length) {
  var entries = List<Entry>()
  for n, one in edits {
    entries.push(one.original("e{n}"))
    entries.push(entry("e{n}-lead", one.now.minutes, role: "lead"))
  }

  contract = Contract { ..acme(), prepaid_minutes, cap_cents: 20_50 }
  expect lines_without_credits(contract, entries, issued([])) == next_lines(contract, entries)
}

test "once credits are signed off, the lines are as if they were never held" (
  edits: Edits,
  lengths: [Length; 3],
  prepaid_minutes: Length,
  room: Length,
) {
  var original = List<Entry>(), edited = List<Entry>()
  for n, one in edits {
    original.push(one.original("e{n}"))
    edited.push(one.now.entry("e{n}"))
  }

  for n, minutes in lengths {
    edited.push(entry("e{n}-new", minutes, role: if n == 1 { "developer" } else { "lead" }))
  }

  contract = Contract { ..acme(), prepaid_minutes, cap_cents: room * 2_11 }
  history = issued(next_lines(contract, original))
  during = lines_without_credits(contract, edited, history)
  later = next_lines(contract, edited, [history, issued(during)])
  expect during.all(one => one.minutes() > 0)
  expect (during + later).group_by(one => one.entry)
    == next_lines(contract, edited, [history]).group_by(one => one.entry)
}
