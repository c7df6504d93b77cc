// Work and edits that are dated after the period that a run bills.
import server/scenarios { Peers, run_command }
import /src/contracts { Limit }
import /src/entries { Entry }
import /src/fake_services { FakeServices }
import /src/samples { entry }
import ./helpers/edits { Step, analyst_entry, apply, put_terms }
import ./helpers/results {
  attention_after, below_invoices, has_row, issued_totals, last_amounts, last_lines, waiting_in,
}
import ./helpers/running { with_services }
import ./helpers/situations { with_one_day_invoiced }

with scenarios, Peers = FakeServices.new()

test "every page of entries is read, and work after the period is left" {
  with_services(() => {
    for n in 1..=7 { Peers.put_entry(entry("e{n}", 10, "2027-01-0{n}")) }
    Peers.put_entry(entry("tomorrow", 10, "2027-03-02"))
    expect run_command("--through 2027-01-02").exit_code == 0 and Peers.net_cents("acme") == 20_00
    expect run_command("").exit_code == 0 and Peers.net_cents("acme") == 70_00
    expect Peers.entries.all((id, marked) => (marked.invoice is none) == (id == "tomorrow"))
  })
}

test "work that has no rate is listed, even if it's after the period" {
  with_services(() => {
    Peers.put_entry(entry("e1", 10, "2027-02-10", "designer"))
    run = run_command("--through 2027-01-31")
    expect run.exit_code == 0 and run.stdout.contains("waiting: no clear rate")
  })
}

// ## Edits that are dated after the period

const after_the_period = "edited, and dated after the period"

test "a corrected name gets neither line until a run reaches its date" {
  with_one_day_invoiced(date: "2027-01-04", story: () => {
    apply(:rename(:e1))
    Peers.put_entry(analyst_entry("e2", 3))
    options = "--through 2026-12-31 {each("", "--hold-credits")}"
    dry = run_command("{options} --dry-run")
    run = run_command(options)
    expect run.exit_code == 0 and last_lines() == ["e2 0 180 0"]
    expect has_row(run.stdout, "acme 3:00 0:00 0:00 10:00 1,300.00")
    expect has_row(run.stdout, "acme 2027-01-04 e1 Anne analyst 10:00 waiting: {after_the_period}")
    expect run.stdout.ends_with("Needs attention: none\n")
    expect below_invoices(dry.stdout) == below_invoices(run.stdout)

    expect attention_after("--through 2027-01-04").is_empty()
    expect last_lines() == ["e1 0 -600 0", "e1 0 600 0"] and issued_totals() == [1000_00, 300_00, 0]
  })
}

test "a mistyped year refunds nothing, and is listed until it's put back" {
  with_one_day_invoiced(() => {
    Peers.put_entry(analyst_entry("e1", 10, "2062-12-01"))
    run = run_command("")
    expect run.exit_code == 0 and Peers.invoices.size == 1
    expect waiting_in(run.stdout) == ["e1 {after_the_period}"]

    Peers.put_entry(analyst_entry("e1", 10))
    expect run_command("").stdout.ends_with("Unbillable work: none\n\nNeeds attention: none\n")
    expect Peers.invoices.size == 1
  })
}

test "an edit that's dated after the period frees no room and no prepaid hours" {
  (cap, prepaid, wanted) =
    each<(Limit?, Limit, Str)>((1100_00, 0, "e2 0 60 120"), (none, 660, "e2 60 120 0"))
  with_one_day_invoiced(cap_cents: cap, prepaid_minutes: prepaid, date: "2027-01-04", story: () => {
    apply(:rename(:e1))
    Peers.put_entry(analyst_entry("e2", 3))
    expect attention_after("--through 2026-12-31").is_empty() and last_lines() == [wanted]
  })
}

test "an edit that's dated after the period keeps any other reason that it has to wait" {
  redated = analyst_entry("e1", 10, "2027-01-05")
  (edited, cap, reason) = each<(Entry, Limit?, Str)>(
    (entry("e1", 600, "2027-01-04", "designer"), none, "no clear rate for this role and date"),
    (Entry { ..redated, contract: none }, none, "it has no contract"),
    (redated, 20_00, "the contract is over its limits"),
  )
  with_one_day_invoiced(date: "2027-01-04", story: () => {
    put_terms("acme", cap)
    Peers.put_entry(edited)
    run = run_command("--through 2026-12-31")
    expect run.exit_code == 0 and Peers.invoices.size == 1 and not run.stdout.contains("credit")
    expect waiting_in(run.stdout) == ["e1 {reason}"]
  })
}

test "work that's withdrawn is credited whatever its date" {
  (steps, total) = each<(List<Step>, Int)>(
    ([:review(:e1, :rejected)], -1000_00),
    ([:review(:e1, :deleted)], -1000_00),
    ([:record(:e1, :bolt, :january, :lead, 10)], -1000_00),
    ([:rename(:e1), :mark_billable(:e1, false)], -1000_00),
    ([:rename(:e1), :resize(:e1, 0)], -1000_00),
  )
  with_one_day_invoiced(date: "2027-01-04", story: () => {
    for step in steps { apply(step) }
    expect attention_after("--through 2026-12-31").is_empty()
      and issued_totals() == [1000_00, total]
  })
}

test "an entry that's only shortened is credited whatever its date" {
  with_one_day_invoiced(date: "2027-01-04", story: () => {
    Peers.put_entry(analyst_entry("e1", 8, "2027-01-04"))
    expect attention_after("--through 2026-12-31").is_empty() and last_amounts() == [-200_00]
  })
}
