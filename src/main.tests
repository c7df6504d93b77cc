// The command line, and a run in which nothing is unusual. end_to_end/ has main's other tests, in a
// file for each subject.
import server/scenarios { CommandResult, Peers, run_command }
import ./contracts { Contract }
import ./entries { Entry, Work }
import ./fake_services { FakeServices, Mishap }
import ./samples { entry, work }
import ./end_to_end/helpers/edits { apply, put_terms }
import ./end_to_end/helpers/results { expect_nothing_left_open, issued_totals }
import ./end_to_end/helpers/running { with_services }
import ./end_to_end/helpers/situations { with_one_day_invoiced }

with scenarios, Peers = FakeServices.new()

test "the summary shows the books as the run left them" {
  with_services(() => {
    Peers.put_entry(entry("e1", 90))
    Peers.put_entry(Entry { ..entry("e2", 15), work: Work { ..work(), billable: false } })
    expect run_command("") == CommandResult {
      stdout: """
        Invoices
        Invoice  Contract  Client    Billed  Prepaid  Written off  Total
        INV-1    acme      Acme Ltd    1:30     0:00         0:15  90.00

        Approved time to date
        Contract  Billed  Prepaid  Written off  Waiting  Net charges  Cap
        acme        1:30     0:00         0:15     0:00        90.00

        Unbillable work
        Contract  Date        Entry  Person  Role       Time  Reason
        acme      2027-01-10  e2     Ann     developer  0:15  written off: not billable

        Needs attention: none

        """,
    }
  })
}

test "an entry is invoiced once, and again only for an edit" {
  with_services(() => {
    for minutes in [60, 60, 90, 20, 20] {
      Peers.put_entry(entry("e1", minutes))
      expect run_command("").exit_code == 0
    }

    expect Peers.issued().map(invoice => invoice.total_cents) == [60_00, 30_00, -70_00]
    expect Peers.open_claims.is_empty()
  })
}

test "a credit goes to the client that the contract has now" {
  with_one_day_invoiced(() => {
    Peers.put_contract(Contract { ..Peers.contracts["acme"], client: "Newco" })
    apply(:review(:e1, :rejected))
    expect run_command("").exit_code == 0 and issued_totals() == [1000_00, -1000_00]
    expect Peers.issued().map(invoice => invoice.client) == ["Acme Ltd", "Newco"]
  })
}

test "a draft that fails is discarded and its entries are released, and other contracts go on" {
  with_services(() => {
    put_terms("bolt")
    Peers.put_entry(entry("e1", 60))
    Peers.put_entry(Entry { ..entry("e2", 30), contract: "bolt" })
    Peers.set_mishap("acme", each(Mishap.all))
    run = run_command("")
    expect run.exit_code == 1 and run.stderr.contains("contract acme: ")
    expect Peers.issued().map(invoice => invoice.contract) == ["bolt"]
    expect_nothing_left_open()

    Peers.set_mishap("acme", none)
    expect run_command("").exit_code == 0 and Peers.net_cents("acme") == 60_00
  })
}

test "a wrong option or setting exits with 2" {
  with_services(() => {
    expect run_command("--through 2027-02-30").exit_code == 2
    expect run_command("INVOICE_URL=nowhere").exit_code == 2
  })
}

// There are no settings here, so a complaint about a URL shows that the options were accepted.
test "the options are checked before the settings" {
  (options, complaint) = each(
    ("--hold", "--hold-credits"),
    ("--dry-run=no", "--dry-run"),
    ("--through=2028-02-29", "_URL"),
    ("--through 2062-12-01", "_URL"),
    ("--through 2062-02-29", "--through"),
    ("--through 62-12-01", "--through"),
    ("--hold-credits --through", "DATE"),
    ("--reprint INV-1 --dry-run", "--dry-run"),
    ("--through 2026-12-31 --reprint INV-1", "--through"),
    ("--reprint", "NUMBER"),
    ("--reprint INV-1 INV-2", "operands"),
    ("--reprint INV-1 --reprint INV-2", "_URL"),
    ("--true-up", "CONTRACT"),
    ("--true-up acme bolt", "operands"),
    ("--true-up acme --reprint INV-1", "--reprint can't be used with --true-up"),
    ("--reprint INV-1 --true-up acme", "--reprint can't be used with --true-up"),
    ("--true-up acme --through 2026-02-30", "--through"),
    ("--true-up acme --true-up bolt --dry-run --through 2026-12-31", "_URL"),
    ("--hold-credits", "_URL"),
    ("--dry-run --hold-credits --through 2026-12-31", "_URL"),
    ("--hold-credits --true-up acme", "--hold-credits can't be used with --true-up"),
    ("--true-up acme --hold-credits", "--hold-credits can't be used with --true-up"),
    ("--hold-credits --reprint INV-1", "--hold-credits can't be used with --reprint"),
    ("--reprint INV-1 --hold-credits", "--hold-credits can't be used with --reprint"),
  )
  scenarios.run(main, autostart: false, () => {
    run = run_command(options)
    expect run.exit_code == 2 and run.stdout == "" and run.stderr.contains(complaint)
  })
}
