// Contracts that have used more than their cap or their prepaid hours.
import server/scenarios { CommandResult, Peers, run_command }
import /src/entries { Entry }
import /src/fake_services { FakeServices }
import ./helpers/edits { analyst_entry, put_terms }
import ./helpers/results { issued_totals, last_lines }
import ./helpers/running { with_services }

with scenarios, Peers = FakeServices.new()

test "under a mistyped cap, a corrected name and new work wait until it's put back" {
  with_services(() => {
    put_terms("acme", 2000_00)
    Peers.put_entry(analyst_entry("e1", 10))
    expect run_command("").exit_code == 0

    put_terms("acme", 20_00)
    Peers.put_entry(analyst_entry("e1", 10, person: "Anne"))
    Peers.put_entry(analyst_entry("e2", 2))
    run = run_command("")
    expect issued_totals() == [1000_00]
    expect run == CommandResult {
      stdout: """
        Invoices: none

        Approved time to date
        Contract  Billed  Prepaid  Written off  Waiting  Net charges    Cap
        acme        0:00     0:00         0:00    12:00     1,000.00  20.00

        Unbillable work
        Contract  Date        Entry  Person  Role      Time  Reason
        acme      2026-12-01  e1     Anne    analyst  10:00  waiting: the contract is over its limits
        acme      2026-12-01  e2     Ann     analyst   2:00  waiting: the contract is over its limits

        Needs attention
        Contract  Problem
        acme      net charges are 980.00 above the cap

        """,
    }

    put_terms("acme", 2000_00)
    expect run_command("").exit_code == 0 and issued_totals() == [1000_00, 200_00]
    expect last_lines() == ["e1 0 -600 0", "e1 0 600 0", "e2 0 120 0"]
  })
}

test "under mistyped prepaid hours, a corrected name isn't charged for" {
  with_services(() => {
    put_terms("acme", prepaid_minutes: 600)
    Peers.put_entry(analyst_entry("e1", 10))
    expect run_command("").exit_code == 0

    put_terms("acme", prepaid_minutes: 60)
    Peers.put_entry(analyst_entry("e1", 10, person: "Anne"))
    expect run_command("").exit_code == 0 and issued_totals() == [0]

    put_terms("acme", prepaid_minutes: 600)
    expect run_command("").exit_code == 0 and issued_totals() == [0, 0]
    expect last_lines() == ["e1 -600 0 0", "e1 600 0 0"]
  })
}

test "a rejection is credited first, and new work waits only if the cap is still passed" {
  (cap, total, lines) = each(
    (400_00, -500_00, "e2 0 -300 0"),
    (500_00, -500_00, "e2 0 -300 0, e3 0 0 120"),
    (600_00, -400_00, "e2 0 -300 0, e3 0 60 60"),
  )
  with_services(() => {
    put_terms("acme", 1000_00)
    for id in ["e1", "e2"] { Peers.put_entry(analyst_entry(id, 5)) }
    expect run_command("").exit_code == 0

    put_terms("acme", cap)
    Peers.put_entry(Entry { ..analyst_entry("e2", 5), status: :rejected })
    Peers.put_entry(analyst_entry("e3", 2))
    run = run_command("")
    expect run.exit_code == 0 and issued_totals() == [1000_00, total]
    expect last_lines().join(", ") == lines
    expect run.stdout.contains("2:00  waiting: the contract is over its limits") == (cap == 400_00)
  })
}
