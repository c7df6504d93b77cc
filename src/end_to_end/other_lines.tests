// Invoice lines that aren't time, such as one for travel.
import json
import server/scenarios { Peers, run_command }
import /src/entries { Entry }
import /src/fake_services { ApiCall, FakeServices }
import /src/invoices { Line }
import /src/samples { entry, line }
import ./helpers/edits { Few, analyst_entry, latest_draft, put_terms, travel }
import ./helpers/results { has_row, invoice_rows, issued_totals, last_lines }
import ./helpers/running { leave_draft_behind, run_paused, with_services }

with scenarios, Peers = FakeServices.new()

test "a line for travel stops nobody's billing, and its invoice counts toward the cap" {
  with_services(() => {
    put_terms("acme", 1000_00)
    put_terms("bolt")
    Peers.issue_by_hand(samples.issued([]), [travel(50_00)])
    Peers.put_entry(analyst_entry("e1", 10))
    Peers.put_entry(Entry { ..analyst_entry("e2", 1), contract: "bolt" })

    run = run_command("")
    expect run.exit_code == 0 and issued_totals() == [50_00, 950_00, 100_00]
    expect has_row(run.stdout, "acme 9:30 0:00 0:30 0:00 1,000.00 1,000.00")
    expect invoice_rows(run_command("--reprint INV-1").stdout)
      == ["INV-1 acme Acme Ltd 0:00 0:00 0:00 50.00"]
  })
}

test "a draft that gains a line for travel is discarded, even if its total is the same" {
  with_services(() => {
    Peers.put_entry(analyst_entry("e1", 1))
    expect run_paused(:create_draft, () => Peers.add_to_draft(travel(0))).exit_code == 1
    expect Peers.invoices.values().map(invoice => invoice.status) == [:void]
    expect Peers.open_claims.is_empty() and Peers.entries["e1"].invoice is none
  })
}

type LineField = description | work | hourly_cents | prepaid_minutes | billed_minutes | cents
type LineFields = List<(LineField, json.Sample)> where it.size <= 4
type Unnamed = left_out(LineFields) | null(LineFields) | bare(Text?)

fn Unnamed.typed(self) -> Text {
  match self {
    :left_out(fields) | :null(fields) => {
      var members = fields.map(((field, value)) => "\"{field.name}\":{value.tree().json()}")
      if self is :null(_) { members.push(`"entry":null`) }
      "\{{members.join(",")}}"
    }
    :bare(text) => json.encode(text)
  }
}

// The invoice is one that the desk made, or a run's draft that it issued at one of these times.
type Occasion = by_hand | before_reading | after_reading | after_the_run

test "whatever a line that names no entry holds, only its invoice's total counts" (
  unnamed: Unnamed,
  is_first: Bool,
  occasion: Occasion,
  cost: Few,
) {
  with_services(() => {
    put_terms("acme", 40_00, prepaid_minutes: 5)
    Peers.put_entry(entry("e1", 10))
    var lines: List<Line> = [line("e1", prepaid: 5, billed: 5)]
    lines.insert(Int(not is_first), Peers.typed_line(unnamed.typed(), cost * 1_00))
    match occasion {
      :by_hand => Peers.issue_by_hand(samples.issued([]), lines)
      :before_reading | :after_reading => {
        call: ApiCall = if occasion is :before_reading { :create_draft } else { :read_draft }
        expect run_paused(call, () => Peers.issue_by_hand(latest_draft(), lines)).exit_code == 0
      }
      :after_the_run => {
        leave_draft_behind()
        Peers.issue_by_hand(latest_draft(), lines)
      }
    }

    Peers.put_entry(entry("e2", 60))
    expect run_command("").exit_code == 0 and Peers.open_claims.is_empty()
    expect last_lines() == ["e2 0 {35 - cost} {25 + cost}"] and Peers.net_cents("acme") == 40_00
    expect invoice_rows(run_command("--reprint INV-1").stdout)
      == ["INV-1 acme Acme Ltd 0:05 0:05 0:00 {5 + cost}.00"]
  })
}

test "beside a line for travel, one that names an entry still has to be sound" {
  sound = json.encode(line("e1", billed: 10))
  (typed, field) = each<(Text, Str)>(
    (sound.replace(`"e1"`, `""`), "entry"),
    (sound.replace(`"e1"`, "false"), "entry"),
    (sound.replace(`"work"`, `"ignored"`), "work"),
    (sound.replace("6000", "-1"), "hourly_cents"),
  )
  with_services(() => {
    Peers.issue_by_hand(samples.issued([]), [travel(50_00), Peers.typed_line(typed, 10_00)])
    run = run_command("")
    expect run.exit_code == 3 and run.stderr.contains("lines[1].{field}")
  })
}
