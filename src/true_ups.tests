import ./contracts { Rate }
import ./entries { Entry, Work }
import ./items { items_of }
import ./ledger { Ledger }
import ./samples { acme, day, entry, issued, line, work }

fn lines_after(history: [Line], contract: Contract, entries: [Entry]) -> List<Line> {
  past = Ledger.of([issued(history)])
  true_up_lines(contract, past.usage(contract.id), items_of(entries, past), day("2027-01-10"))
}

fn developer_rates(hourly: [HourlyCents]) -> List<Rate> {
  hourly.map(hourly_cents => Rate { role: "developer", from: day("2027-01-01"), hourly_cents })
}

test "the oldest write-off gets the room under a higher cap" {
  history = [line("b", written_off: 30), line("a", billed: 10, written_off: 20)]
  entries = [entry("b", 30), entry("a", 30)]
  expect lines_after(history, Contract { ..acme(), cap_cents: 10_99 }, entries).is_empty()
  expect lines_after(history, Contract { ..acme(), cap_cents: 35_00 }, entries)
    == [line("a", billed: 20, written_off: -20), line("b", billed: 5, written_off: -5)]
  expect lines_after(history, acme(), entries)
    == [line("a", billed: 20, written_off: -20), line("b", billed: 30, written_off: -30)]
}

test "prepaid hours go to all of one entry before the next, and their refunds make room" {
  history = [line("a", billed: 10, written_off: 5), line("b", billed: 10, written_off: 30)]
  contract = Contract { ..acme(), prepaid_minutes: 18, cap_cents: 20_00 }
  expect lines_after(history, contract, [entry("a", 15), entry("b", 40)]) == [
    line("a", prepaid: 15, billed: -10, written_off: -5),
    line("b", prepaid: 3, billed: 10, written_off: -13),
  ]
}

test "work whose rate becomes zero gives its prepaid hours back, and the credits come first" {
  history = [line("a", prepaid: 10), line("b", written_off: 10)]
  contract = Contract { ..acme(), rates: developer_rates([0]), prepaid_minutes: 10, cap_cents: 0 }
  expect lines_after(history, contract, [entry("a", 10), entry("b", 10)]) == [
    line("a", prepaid: -10),
    line("b", written_off: -10),
    Line { ..line("a", billed: 10), hourly_cents: 0, cents: 0 },
    Line { ..line("b", billed: 10), hourly_cents: 0, cents: 0 },
  ]
}

test "an entry with two rates from one day keeps its own" {
  contract = Contract { ..acme(), rates: developer_rates([10_00, 20_00]) }
  expect lines_after([line("a", written_off: 10)], contract, [entry("a", 10)])
    == [line("a", billed: 10, written_off: -10)]
}

test "an entry's price is still rounded as a whole" {
  first = Line { ..line("a", billed: 1, written_off: 2), hourly_cents: 100_00, cents: 1_67 }
  contract = Contract { ..acme(), rates: developer_rates([100_00]), cap_cents: 3_33 }
  expect lines_after([first], contract, [entry("a", 3)])
    == [Line { ..first, written_off_minutes: -1, cents: 1_66 }]
}

test "an entry that isn't invoiced in full as it now stands keeps what it has" {
  now = each(
    entry("a", 9),
    entry("a", 11),
    entry("a", 10, role: "lead"),
    Entry { ..entry("a", 10), contract: "bolt" },
    Entry { ..entry("a", 10), contract: none },
    Entry { ..entry("a", 10), status: :submitted },
    Entry { ..entry("a", 10), status: :rejected },
    Entry { ..entry("a", 10), status: :deleted },
    entry("b", 10),
  )
  contract = Contract { ..acme(), id: each("acme", "bolt") }
  expect lines_after([line("a", written_off: 10)], contract, [now]).is_empty()
}

test "work that isn't billable, or is after the period, isn't trued up" {
  done = each(Work { ..work(), billable: false }, work("2027-01-11"))
  history = [Line { ..line("a", written_off: 10), work: done }]
  expect lines_after(history, acme(), [Entry { ..entry("a", 10), work: done }]).is_empty()
}
