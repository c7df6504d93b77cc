// The beginnings that the stories in several files share.
import server/scenarios { Peers, run_command, set_peer }
import /src/contracts { Limit }
import /src/entries { Entry }
import /src/fake_services { FakeServices }
import /src/samples { entry, line }
import ./edits { analyst_entry, put_terms }
import ./results { expect_nothing_left_open }
import ./running { run_paused, with_services }

with scenarios, Peers = FakeServices.new()

// INV-1 billed e1, of 10:00, to Acme.
pub fn with_one_day_invoiced(
  story: fn(),
  cap_cents: Limit? = none,
  prepaid_minutes: Limit = 0,
  date: Str = "2026-12-01",
) {
  with_services(() => {
    put_terms("acme", cap_cents, prepaid_minutes)
    put_terms("bolt")
    Peers.put_entry(analyst_entry("e1", 10, date))
    expect run_command("").exit_code == 0
    story()
  })
}

// Acme was invoiced for e1 and Bolt for e2, and each turns out to be the other's.
pub fn with_swapped_entries(story: fn()) {
  with_services(() => {
    put_terms("bolt")
    Peers.put_entry(entry("e1", 60))
    Peers.put_entry(Entry { ..entry("e2", 25), contract: "bolt" })
    expect run_command("").exit_code == 0
    Peers.put_entry(Entry { ..entry("e1", 60), contract: "bolt" })
    Peers.put_entry(entry("e2", 25))
    story()
  })
}

// ## A credit and a charge that are due on one invoice

// Acme has been invoiced for 60 minutes, which have since been cut to 40, and has 100 new ones.
pub fn with_work_to_correct(story: fn()) {
  with_services(() => {
    put_terms("acme", 90_00, prepaid_minutes: 30)
    Peers.put_entry(entry("e1", 60))
    expect run_command("").exit_code == 0
    Peers.put_entry(entry("e1", 40))
    Peers.put_entry(entry("e2", 100))
    story()
  })
}

// INV-2 has been issued, by a run that never learned of it.
pub fn with_unreported_invoice(story: fn()) {
  with_work_to_correct(() => {
    Peers.garble_issue_reply("<html>")
    run = run_paused(:issue, () => set_peer("invoice", :status(500)))
    expect run.exit_code == 1 and run.stdout.starts_with("Invoices: none")
    expect Peers.issued().size == 2
    set_peer("invoice", :ok)
    story()
  })
}

pub const summary_of_correction = """
  Invoices
  Invoice  Contract  Client    Billed  Prepaid  Written off  Total
  INV-2    acme      Acme Ltd    1:00     0:00         0:20  60.00

  Approved time to date
  Contract  Billed  Prepaid  Written off  Waiting  Net charges    Cap
  acme        1:30     0:30         0:20     0:00        90.00  90.00

  Unbillable work
  Contract  Date        Entry  Person  Role       Time  Reason
  acme      2027-01-10  e2     Ann     developer  0:20  written off: over the cap

  Needs attention: none

  """

pub fn expect_next_run_to_finish() {
  expect run_command("").exit_code == 0
  expect Peers.issued().map(invoice => invoice.lines) == [
    [line("e1", prepaid: 30, billed: 30)],
    [line("e1", billed: -20), line("e2", billed: 80, written_off: 20)],
  ]
  expect Peers.entries.all((_, marked) => marked.invoice == Peers.issued()[1].reference)
  expect_nothing_left_open()
}
