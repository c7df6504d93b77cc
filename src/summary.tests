import ./books { Books }
import ./entries { Entry }
import ./samples { acme, day, entry, issued, line }

fn summary_of(entries: [Entry], invoices: [Invoice], contract: Contract = acme()) -> Text {
  books = Books([contract], entries, invoices)
  summary(Report { through: day("2027-02-28"), books, issued: invoices })
}

test hours {
  0    => "0:00"
  605  => "10:05"
  -20  => "-0:20"
  -125 => "-2:05"
}

test amount {
  -5        => "-0.05"
  12_345_60 => "12,345.60"
}

test "with no work, there's nothing to report" {
  expect summary_of([], [])
    == "Invoices: none\n\nApproved time to date: none\n\nUnbillable work: none\n\nNeeds attention: none\n"
}

test "the desk sees each invoice, where all approved time is, and what can't be billed" {
  entries = [
    entry("e1", 120),
    entry("e2", 45, role: "designer"),
    entry("e3", 30, "2027-03-05"),
    Entry { ..entry("e4", 10), contract: none },
    Entry { ..entry("e5", 20), contract: "typo" },
    Entry { ..entry("e6", 500), status: :submitted },
  ]
  invoice = Invoice {
    ..issued([line("e1", prepaid: 30, billed: 70, written_off: 20)]),
    number: "INV-1",
  }

  expect summary_of(entries, [invoice], Contract {
    ..acme(),
    prepaid_minutes: 30,
    cap_cents: 70_00,
  }) == """
    Invoices
    Invoice  Contract  Client    Billed  Prepaid  Written off  Total
    INV-1    acme      Acme Ltd    1:10     0:30         0:20  70.00

    Approved time to date
    Contract  Billed  Prepaid  Written off  Waiting  Net charges    Cap
    (none)      0:00     0:00         0:00     0:10
    acme        1:10     0:30         0:20     1:15        70.00  70.00
    typo        0:00     0:00         0:00     0:20

    Unbillable work
    Contract  Date        Entry  Person  Role       Time  Reason
    (none)    2027-01-10  e4     Ann     developer  0:10  waiting: it has no contract
    acme      2027-01-10  e1     Ann     developer  0:20  written off: over the cap
    acme      2027-01-10  e2     Ann     designer   0:45  waiting: no clear rate for this role and date
    typo      2027-01-10  e5     Ann     developer  0:20  waiting: there's no such contract

    Needs attention: none

    """
}

test "the desk is told of lowered limits, credits that are owed and entries that vanished" {
  invoice = issued([line("e1", prepaid: 30, billed: 70), line("e2", billed: 5)])
  lowered = Contract { ..acme(), prepaid_minutes: 20, cap_cents: 50_00 }
  expect summary_of([entry("e1", 90)], [invoice], lowered).ends_with("""
    Needs attention
    Contract  Problem
    acme      0:10 more prepaid time was used than the contract has
    acme      entry e1 is still owed a credit
    acme      entry e2 was invoiced, but the time service doesn't list it
    acme      net charges are 25.00 above the cap

    """)
}

test "work on a contract that's over its limits keeps any other reason that it has" {
  entries = [
    entry("e1", 30, role: "designer"),
    Entry { ..entry("e2", 5), contract: none },
    entry("e3", 12),
    entry("e4", 7),
  ]
  history = [
    issued([line("e1", billed: 30), line("e2", billed: 5), line("e3", billed: 10)]),
    issued([line("e4", billed: 7)], "bolt"),
  ]
  expect summary_of(entries, history, Contract { ..acme(), cap_cents: 44_00 }).ends_with("""
    Contract  Date        Entry  Person  Role       Time  Reason
    (none)    2027-01-10  e2     Ann     developer  0:05  waiting: it has no contract
    acme      2027-01-10  e1     Ann     designer   0:30  waiting: no clear rate for this role and date
    acme      2027-01-10  e3     Ann     developer  0:02  waiting: the contract is over its limits
    acme      2027-01-10  e4     Ann     developer  0:07  waiting: its old contract hasn't credited it yet

    Needs attention
    Contract  Problem
    acme      net charges are 1.00 above the cap
    bolt      entry e4 is still owed a credit

    """)
}

test "a contract isn't over its limits if a credit that it still owes would bring it within them" {
  entries = [entry("e1", 20), entry("e2", 5)]
  text =
    summary_of(entries, [issued([line("e1", billed: 30)])], Contract { ..acme(), cap_cents: 20_00 })
  expect text.contains("Unbillable work: none") and text.contains("e1 is still owed a credit")
}

test "each entry whose records disagree has one row, whether or not it's listed" {
  marked = Entry { ..entry("e1", 5), invoice: "empty" }
  history = [
    issued([line("e1", billed: 10), line("e2", billed: -1), line("e2", billed: -1)]),
    Invoice { ..issued([]), reference: "empty" },
  ]
  expect summary_of([marked], history).ends_with("""
    Contract  Problem
    acme      not billed: the records of entry e1 disagree
    acme      not billed: the records of entry e2 disagree

    """)
}

test "a moved entry's minutes wait under its new contract, and not under its old one too" {
  moved = Entry { ..entry("e1", 30), contract: "bolt" }
  expect summary_of([moved], [issued([line("e1", billed: 30)])]).contains("""
    Contract  Billed  Prepaid  Written off  Waiting  Net charges  Cap
    bolt        0:00     0:00         0:00     0:30

    Unbillable work
    """)
}

test "taking back a write-off isn't listed as unbillable work" {
  credit = issued([line("e1", written_off: -10)])
  books = Books([acme()], [entry("e1", 20)], [issued([line("e1", written_off: 30)]), credit])
  report = Report { through: day("2027-02-28"), books, issued: [credit] }
  expect summary(report).contains("Unbillable work: none")
}

test "a name can't send commands to the desk's terminal" {
  text = summary_of([entry("e1", 5, role: "\u{1b}[2J")], [])
  expect text.contains("[2J") and not text.contains("\u{1b}")
}
