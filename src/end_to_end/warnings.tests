// What README.md warns the desk of. If one of these changes, so must its warning.
import server/scenarios { Peers, run_command }
import /src/fake_services { FakeServices }
import /src/invoices { Invoice, Line }
import /src/samples
import ./helpers/edits { analyst_entry, apply, correct_first_days_rate, put_terms }
import ./helpers/results {
  attention_after, attention_in, has_row, issued_totals, last_amounts, last_lines,
}
import ./helpers/running { run_paused, run_without_writes, with_services }
import ./helpers/situations { with_one_day_invoiced }

with scenarios, Peers = FakeServices.new()

// INV-1 is from before this program. It charged 1,000.00 for e1, but has no lines.
fn with_older_invoice(story: fn()) {
  with_services(() => {
    Peers.put_entry(analyst_entry("e1", 10))
    Peers.issue_by_hand(
      Invoice { ..samples.issued([]), reference: "older" },
      [],
      other_cents: 1000_00,
    )
    Peers.set_mark("e1", "older")
    run = run_command("")
    expect run.exit_code == 1 and run.stderr.contains("the records of entry e1 disagree")
    story()
  })
}

test "clearing a mark bills work from before this program a second time" {
  with_older_invoice(() => {
    Peers.set_mark("e1", none)
    expect run_command("").exit_code == 0 and issued_totals() == [1000_00, 1000_00]
  })
}

test "work from before this program isn't billed again if its lines are first issued by hand" {
  with_older_invoice(() => {
    charge = Line {
      entry: "e1",
      work: Peers.entries["e1"].work,
      hourly_cents: 100_00,
      billed_minutes: 600,
      cents: 1000_00,
    }

    offset = Peers.typed_line(`{"description": "Billed on INV-1", "cents": -100000}`, -1000_00)
    Peers.issue_by_hand(samples.issued([]), [charge, offset])
    Peers.set_mark("e1", none)
    run = run_without_writes("")
    expect run.exit_code == 0 and issued_totals() == [1000_00, 0]
    expect has_row(run.stdout, "acme 10:00 0:00 0:00 0:00 1,000.00")
  })
}

test "a corrected name prices the entry again, at the rate that its date has now" {
  with_one_day_invoiced(() => {
    correct_first_days_rate(120_00)
    apply(:rename(:e1))
    expect run_command("").exit_code == 0 and issued_totals() == [1000_00, 200_00]
    expect last_lines() == ["e1 0 -600 0", "e1 0 600 0"] and last_amounts() == [-1000_00, 1200_00]
  })
}

test "a refund by hand that names no entry is made again if the entry is then rejected" {
  with_one_day_invoiced(() => {
    Peers.issue_by_hand(samples.issued([]), [], other_cents: -1000_00)
    apply(:review(:e1, :rejected))
    expect run_command("").exit_code == 0 and issued_totals() == [1000_00, -1000_00, -1000_00]
  })
}

test "signing off also issues credits that arose since the desk looked" {
  with_one_day_invoiced(() => {
    Peers.put_entry(analyst_entry("e1", 8))
    Peers.put_entry(analyst_entry("e2", 3))
    expect attention_after("--hold-credits") == ["acme a credit of 200.00 for entry e1 is held"]

    apply(:review(:e2, :deleted))
    expect run_command("").exit_code == 0 and last_amounts() == [-200_00, -300_00]
  })
}

test "undoing an edit takes back a write-off, and leaves the edit's charge" {
  with_one_day_invoiced(cap_cents: 500_00, story: () => {
    expect last_lines() == ["e1 0 300 300"]
    put_terms("acme", 5000_00)
    Peers.put_entry(analyst_entry("e1", 12))
    expect run_command("").exit_code == 0 and last_lines() == ["e1 0 120 0"]

    Peers.put_entry(analyst_entry("e1", 10))
    expect attention_after("") == ["acme a true-up would total 300.00"]
    expect last_lines() == ["e1 0 0 -120"] and issued_totals() == [500_00, 200_00, 0]
  })
}

test "a run that's overtaken can exit 0 with a false row, though it issues nothing wrong" {
  with_one_day_invoiced(() => {
    run = run_paused(:list_entries, () => {
      Peers.put_entry(analyst_entry("e2", 3))
      expect run_command("").exit_code == 0
    }, each("", "--dry-run"))

    expect attention_in(run) == ["acme entry e2 was invoiced, but the time service doesn't list it"]
    expect attention_after("").is_empty() and issued_totals() == [1000_00, 300_00]
  })
}
