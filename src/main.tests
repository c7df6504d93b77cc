// These tests run the real main against the fake services. Each begins on 2027-03-01.
import server/scenarios { CommandResult, Peers, run_command }
import ./contracts { Limit }
import ./entries { Entry, Work }
import ./fake_services { FakeServices, Mishap }
import ./samples { entry, work }
import ./end_to_end/helpers/edits { Step, analyst_entry, apply, put_terms }
import ./end_to_end/helpers/results {
  attention_after, below_invoices, expect_nothing_left_open, has_row, issued_totals, last_amounts,
  last_lines, waiting_in,
}
import ./end_to_end/helpers/running { with_services }
import ./end_to_end/helpers/situations { with_one_day_invoiced }

with scenarios, Peers = FakeServices.new()

test "every page of entries is read, and work after the period is left" {
  with_services(() => {
    for n in 1..=7 { Peers.put_entry(entry("e{n}", 10, "2027-01-0{n}")) }
    Peers.put_entry(entry("tomorrow", 10, "2027-03-02"))
    expect run_command("--through 2027-01-02").exit_code == 0 and Peers.net_cents("acme") == 20_00
    expect run_command("").exit_code == 0 and Peers.net_cents("acme") == 70_00
    expect Peers.entries.all((id, marked) => (marked.invoice is none) == (id == "tomorrow"))
  })
}

test "work that has no rate is listed, even if it's after the period" {
  with_services(() => {
    Peers.put_entry(entry("e1", 10, "2027-02-10", "designer"))
    run = run_command("--through 2027-01-31")
    expect run.exit_code == 0 and run.stdout.contains("waiting: no clear rate")
  })
}

test "the summary shows the books as the run left them" {
  with_services(() => {
    Peers.put_entry(entry("e1", 90))
    Peers.put_entry(Entry { ..entry("e2", 15), work: Work { ..work(), billable: false } })
    expect run_command("") == CommandResult {
      stdout: """
        Invoices
        Invoice  Contract  Client    Billed  Prepaid  Written off  Total
        INV-1    acme      Acme Ltd    1:30     0:00         0:15  90.00

        Approved time to date
        Contract  Billed  Prepaid  Written off  Waiting  Net charges  Cap
        acme        1:30     0:00         0:15     0:00        90.00

        Unbillable work
        Contract  Date        Entry  Person  Role       Time  Reason
        acme      2027-01-10  e2     Ann     developer  0:15  written off: not billable

        Needs attention: none

        """,
    }
  })
}

test "an entry is invoiced once, and again only for an edit" {
  with_services(() => {
    for minutes in [60, 60, 90, 20, 20] {
      Peers.put_entry(entry("e1", minutes))
      expect run_command("").exit_code == 0
    }

    expect Peers.issued().map(invoice => invoice.total_cents) == [60_00, 30_00, -70_00]
    expect Peers.open_claims.is_empty()
  })
}

test "a draft that fails is discarded and its entries are released, and other contracts go on" {
  with_services(() => {
    put_terms("bolt")
    Peers.put_entry(entry("e1", 60))
    Peers.put_entry(Entry { ..entry("e2", 30), contract: "bolt" })
    Peers.set_mishap("acme", each(Mishap.all))
    run = run_command("")
    expect run.exit_code == 1 and run.stderr.contains("contract acme: ")
    expect Peers.issued().map(invoice => invoice.contract) == ["bolt"]
    expect_nothing_left_open()

    Peers.set_mishap("acme", none)
    expect run_command("").exit_code == 0 and Peers.net_cents("acme") == 60_00
  })
}

test "a wrong option or setting exits with 2" {
  with_services(() => {
    expect run_command("--through 2027-02-30").exit_code == 2
    expect run_command("INVOICE_URL=nowhere").exit_code == 2
  })
}

// There are no settings here, so a complaint about a URL shows that the options were accepted.
test "the options are checked before the settings" {
  (options, complaint) = each(
    ("--through 2062-12-01", "_URL"),
    ("--through 2062-02-29", "--through"),
    ("--through 62-12-01", "--through"),
    ("--hold-credits --through", "DATE"),
    ("--reprint INV-1 --dry-run", "--dry-run"),
    ("--through 2026-12-31 --reprint INV-1", "--through"),
    ("--reprint", "NUMBER"),
    ("--reprint INV-1 --reprint INV-2", "_URL"),
    ("--true-up", "CONTRACT"),
    ("--true-up acme --reprint INV-1", "--reprint can't be used with --true-up"),
    ("--reprint INV-1 --true-up acme", "--reprint can't be used with --true-up"),
    ("--true-up acme --through 2026-02-30", "--through"),
    ("--true-up acme --true-up bolt --dry-run --through 2026-12-31", "_URL"),
    ("--hold-credits", "_URL"),
    ("--dry-run --hold-credits --through 2026-12-31", "_URL"),
    ("--hold-credits --true-up acme", "--hold-credits can't be used with --true-up"),
    ("--true-up acme --hold-credits", "--hold-credits can't be used with --true-up"),
    ("--hold-credits --reprint INV-1", "--hold-credits can't be used with --reprint"),
    ("--reprint INV-1 --hold-credits", "--hold-credits can't be used with --reprint"),
  )
  scenarios.run(main, autostart: false, () => {
    run = run_command(options)
    expect run.exit_code == 2 and run.stdout == "" and run.stderr.contains(complaint)
  })
}

// ## A contract that's over its limits

test "under a mistyped cap, a corrected name and new work wait until it's put back" {
  with_services(() => {
    put_terms("acme", 2000_00)
    Peers.put_entry(analyst_entry("e1", 10))
    expect run_command("").exit_code == 0

    put_terms("acme", 20_00)
    Peers.put_entry(analyst_entry("e1", 10, person: "Anne"))
    Peers.put_entry(analyst_entry("e2", 2))
    run = run_command("")
    expect issued_totals() == [1000_00]
    expect run == CommandResult {
      stdout: """
        Invoices: none

        Approved time to date
        Contract  Billed  Prepaid  Written off  Waiting  Net charges    Cap
        acme        0:00     0:00         0:00    12:00     1,000.00  20.00

        Unbillable work
        Contract  Date        Entry  Person  Role      Time  Reason
        acme      2026-12-01  e1     Anne    analyst  10:00  waiting: the contract is over its limits
        acme      2026-12-01  e2     Ann     analyst   2:00  waiting: the contract is over its limits

        Needs attention
        Contract  Problem
        acme      net charges are 980.00 above the cap

        """,
    }

    put_terms("acme", 2000_00)
    expect run_command("").exit_code == 0 and issued_totals() == [1000_00, 200_00]
    expect last_lines() == ["e1 0 -600 0", "e1 0 600 0", "e2 0 120 0"]
  })
}

test "under mistyped prepaid hours, a corrected name isn't charged for" {
  with_services(() => {
    put_terms("acme", prepaid_minutes: 600)
    Peers.put_entry(analyst_entry("e1", 10))
    expect run_command("").exit_code == 0

    put_terms("acme", prepaid_minutes: 60)
    Peers.put_entry(analyst_entry("e1", 10, person: "Anne"))
    expect run_command("").exit_code == 0 and issued_totals() == [0]

    put_terms("acme", prepaid_minutes: 600)
    expect run_command("").exit_code == 0 and issued_totals() == [0, 0]
    expect last_lines() == ["e1 -600 0 0", "e1 600 0 0"]
  })
}

test "a rejection is credited first, and new work waits only if the cap is still passed" {
  (cap, total, lines) = each(
    (400_00, -500_00, "e2 0 -300 0"),
    (500_00, -500_00, "e2 0 -300 0, e3 0 0 120"),
    (600_00, -400_00, "e2 0 -300 0, e3 0 60 60"),
  )
  with_services(() => {
    put_terms("acme", 1000_00)
    for id in ["e1", "e2"] { Peers.put_entry(analyst_entry(id, 5)) }
    expect run_command("").exit_code == 0

    put_terms("acme", cap)
    Peers.put_entry(Entry { ..analyst_entry("e2", 5), status: :rejected })
    Peers.put_entry(analyst_entry("e3", 2))
    run = run_command("")
    expect run.exit_code == 0 and issued_totals() == [1000_00, total]
    expect last_lines().join(", ") == lines
    expect run.stdout.contains("2:00  waiting: the contract is over its limits") == (cap == 400_00)
  })
}

// ## Edits that are dated after the period

const after_the_period = "edited, and dated after the period"

test "a corrected name gets neither line until a run reaches its date" {
  with_one_day_invoiced(date: "2027-01-04", story: () => {
    apply(:rename(:e1))
    Peers.put_entry(analyst_entry("e2", 3))
    options = "--through 2026-12-31 {each("", "--hold-credits")}"
    dry = run_command("{options} --dry-run")
    run = run_command(options)
    expect run.exit_code == 0 and last_lines() == ["e2 0 180 0"]
    expect has_row(run.stdout, "acme 3:00 0:00 0:00 10:00 1,300.00")
    expect has_row(run.stdout, "acme 2027-01-04 e1 Anne analyst 10:00 waiting: {after_the_period}")
    expect run.stdout.ends_with("Needs attention: none\n")
    expect below_invoices(dry.stdout) == below_invoices(run.stdout)

    expect attention_after("--through 2027-01-04").is_empty()
    expect last_lines() == ["e1 0 -600 0", "e1 0 600 0"] and issued_totals() == [1000_00, 300_00, 0]
  })
}

test "a mistyped year refunds nothing, and is listed until it's put back" {
  with_one_day_invoiced(() => {
    Peers.put_entry(analyst_entry("e1", 10, "2062-12-01"))
    run = run_command("")
    expect run.exit_code == 0 and Peers.invoices.size == 1
    expect waiting_in(run.stdout) == ["e1 {after_the_period}"]

    Peers.put_entry(analyst_entry("e1", 10))
    expect run_command("").stdout.ends_with("Unbillable work: none\n\nNeeds attention: none\n")
    expect Peers.invoices.size == 1
  })
}

test "an edit that's dated after the period frees no room and no prepaid hours" {
  (cap, prepaid, wanted) =
    each<(Limit?, Limit, Str)>((1100_00, 0, "e2 0 60 120"), (none, 660, "e2 60 120 0"))
  with_one_day_invoiced(cap_cents: cap, prepaid_minutes: prepaid, date: "2027-01-04", story: () => {
    apply(:rename(:e1))
    Peers.put_entry(analyst_entry("e2", 3))
    expect attention_after("--through 2026-12-31").is_empty() and last_lines() == [wanted]
  })
}

test "an edit that's dated after the period keeps any other reason that it has to wait" {
  redated = analyst_entry("e1", 10, "2027-01-05")
  (edited, cap, reason) = each<(Entry, Limit?, Str)>(
    (entry("e1", 600, "2027-01-04", "designer"), none, "no clear rate for this role and date"),
    (Entry { ..redated, contract: none }, none, "it has no contract"),
    (redated, 20_00, "the contract is over its limits"),
  )
  with_one_day_invoiced(date: "2027-01-04", story: () => {
    put_terms("acme", cap)
    Peers.put_entry(edited)
    run = run_command("--through 2026-12-31")
    expect run.exit_code == 0 and Peers.invoices.size == 1 and not run.stdout.contains("credit")
    expect waiting_in(run.stdout) == ["e1 {reason}"]
  })
}

test "work that's withdrawn is credited whatever its date" {
  (steps, total) = each<(List<Step>, Int)>(
    ([:review(:e1, :rejected)], -1000_00),
    ([:review(:e1, :deleted)], -1000_00),
    ([:record(:e1, :bolt, :january, :lead, 10)], -1000_00),
    ([:rename(:e1), :mark_billable(:e1, false)], -1000_00),
    ([:rename(:e1), :resize(:e1, 0)], -1000_00),
  )
  with_one_day_invoiced(date: "2027-01-04", story: () => {
    for step in steps { apply(step) }
    expect attention_after("--through 2026-12-31").is_empty()
      and issued_totals() == [1000_00, total]
  })
}

test "an entry that's only shortened is credited whatever its date" {
  with_one_day_invoiced(date: "2027-01-04", story: () => {
    Peers.put_entry(analyst_entry("e1", 8, "2027-01-04"))
    expect attention_after("--through 2026-12-31").is_empty() and last_amounts() == [-200_00]
  })
}
