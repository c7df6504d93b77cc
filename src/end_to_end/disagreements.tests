// Entries whose marks and issued lines disagree, and how the desk repairs them.
import json
import server/scenarios { Behavior, Peers, run_command, set_peer_behavior, wait }
import /src/entries { Entry }
import /src/fake_services { ApiCall, FakeServices }
import /src/invoices { Line }
import /src/samples { entry, line }
import ./helpers/edits {
  Id, Slip, analyst_entry, apply, issue_draft_without, latest_draft, make_slip, put_terms,
}
import ./helpers/results {
  attention_in, below_invoices, has_row, invoice_rows, issued_totals, last_lines,
}
import ./helpers/running { leave_draft_behind, run_paused, with_services }
import ./helpers/situations { with_swapped_entries }

with scenarios, Peers = FakeServices.new()

test "nothing is billed on top of invoices that don't add up" {
  with_services(() => {
    Peers.put_entry(entry("e1", 10))
    body = `{"items":[` + json.encode(samples.issued([line("e1", billed: -10)])) + "]}"
    set_peer_behavior("invoice", Behavior { body })
    run = run_command("")
    expect run.exit_code == 1 and Peers.invoices.is_empty()
    expect run.stderr
      == "timebill: contract acme: not billed: the records of entry e1 disagree: its issued lines don't add up\n"
  })
}

// The same, once the draft's run has ended and left its claim open.
fn issue_leftover_without(line_index: Int) {
  leave_draft_behind()
  issue_draft_without(line_index)
}

test "a charge that was removed from a draft stops just its contract, until the mark is cleared" {
  with_services(() => {
    put_terms("bolt")
    for id in ["e1", "e2"] { Peers.put_entry(analyst_entry(id, 1)) }
    issue_leftover_without(1)
    Peers.put_entry(Entry { ..analyst_entry("e3", 1), contract: "bolt" })

    complaint = "timebill: contract acme: not billed: the records of entry e2 disagree: it's marked billed on INV-1, which has no line for it\n"
    run = run_command("")
    expect run.exit_code == 1 and run.stderr.ends_with(complaint) and Peers.open_claims.is_empty()
    expect run.stdout == """
      Invoices
      Invoice  Contract  Client    Billed  Prepaid  Written off   Total
      INV-1    acme      Acme Ltd    1:00     0:00         0:00  100.00
      INV-2    bolt      Acme Ltd    1:00     0:00         0:00  100.00

      Approved time to date
      Contract  Billed  Prepaid  Written off  Waiting  Net charges  Cap
      bolt        1:00     0:00         0:00     0:00       100.00

      Unbillable work: none

      Needs attention
      Contract  Problem
      acme      not billed: the records of entry e2 disagree

      """

    for options in ["", "--dry-run"] {
      again = run_command(options)
      expect again.exit_code == 1 and again.stderr == complaint and Peers.issued().size == 2
      expect below_invoices(again.stdout) == below_invoices(run.stdout)
    }

    Peers.set_mark("e2", none)
    expect run_command("").exit_code == 0 and last_lines() == ["e2 0 60 0"]
    expect Peers.net_cents("acme") == 200_00
  })
}

test "a credit that was removed from a draft stops just its contract, until it's issued by hand" {
  with_services(() => {
    put_terms("bolt")
    Peers.put_entry(analyst_entry("e1", 1))
    expect run_command("").exit_code == 0
    Peers.put_entry(analyst_entry("e1", 1, person: "Anne"))
    issue_leftover_without(0)
    Peers.put_entry(Entry { ..analyst_entry("e3", 1), contract: "bolt" })

    run = run_command("")
    expect run.exit_code == 1
    expect Peers.issued()[2..].map(invoice => "{invoice.contract} {invoice.total_cents}")
      == ["bolt 10000"]
    expect run.stdout.ends_with("Problem\nacme      not billed: the records of entry e1 disagree\n")
    expect run.stderr.ends_with(
      "acme: not billed: the records of entry e1 disagree: its issued lines don't add up\n"
    )

    credit = Line { ..Peers.issued_lines("acme")[0], billed_minutes: -60, cents: -100_00 }
    Peers.issue_by_hand(samples.issued([]), [credit])
    expect run_command("").exit_code == 0 and Peers.issued().size == 4
    expect Peers.net_cents("acme") == 100_00
  })
}

test "a run reports a credit that was removed from its own draft" {
  with_services(() => {
    Peers.put_entry(analyst_entry("e1", 1))
    expect run_command("").exit_code == 0
    Peers.put_entry(analyst_entry("e1", 1, person: "Anne"))
    run = run_paused(:read_draft, () => issue_draft_without(0))
    expect run.exit_code == 1 and run.stderr.contains("the records of entry e1 disagree")
  })
}

test "a run reports a charge that was removed from its own draft, and still lists the invoice" {
  with_services(() => {
    Peers.put_entry(analyst_entry("e1", 1))
    Peers.put_entry(analyst_entry("e2", 2))
    run = run_paused(:create_draft, () => issue_draft_without(1))
    expect run.exit_code == 1
    expect invoice_rows(run.stdout) == ["INV-1 acme Acme Ltd 1:00 0:00 0:00 100.00"]
    expect run.stdout.ends_with("Problem\nacme      not billed: the records of entry e2 disagree\n")
    expect run.stderr
      == "timebill: contract acme: not billed: the records of entry e2 disagree: it's marked billed on INV-1, which has no line for it\n"

    Peers.set_mark("e2", none)
    expect run_command("").exit_code == 0 and issued_totals() == [100_00, 200_00]
  })
}

test "a line that the desk shortens on a run's own draft stops nothing, and the rest waits" {
  with_services(() => {
    Peers.put_entry(analyst_entry("e1", 10))
    run = run_paused(:create_draft, () => {
      draft = latest_draft()
      Peers.issue_by_hand(draft, [Line { ..draft.lines[0], billed_minutes: 480, cents: 800_00 }])
    })

    expect invoice_rows(run.stdout) == ["INV-1 acme Acme Ltd 8:00 0:00 0:00 800.00"]
    expect has_row(run.stdout, "acme 8:00 0:00 0:00 2:00 800.00") and attention_in(run).is_empty()

    expect run_command("").exit_code == 0
    expect last_lines() == ["e1 0 120 0"] and issued_totals() == [800_00, 200_00]
  })
}

type Purpose = new_work | while_holding | extra_minutes | moving_out | moving_in | true_up

// Sees to it that a run will draft one line for each entry, and returns that run's options.
fn prepare_draft(purpose: Purpose) -> Str {
  put_terms("bolt")
  for id in Id.all { Peers.put_entry(entry(id.name, 10)) }
  if purpose is :new_work { return "" }
  if purpose is :while_holding { return "--hold-credits" }

  expect run_command("").exit_code == 0
  if purpose is :true_up {
    put_terms("acme", prepaid_minutes: 30)
    return "--true-up acme"
  }

  for id in Id.all {
    apply(
      if purpose is :extra_minutes {
        :resize(id, 15)
      } else {
        :record(id, :bolt, :january, :developer, 10)
      }
    )
  }

  if purpose is :moving_out {
    Peers.put_entry(Entry { ..entry("e4", 5), contract: "bolt" })
  }

  ""
}

test "whichever lines the desk takes off a draft, its run reports what a fresh reading would" {
  purpose = each(Purpose.all)
  call = each(ApiCall.create_draft, :read_draft)
  removed = Id.all.filter(_ => each(false, true)).map(id => Text(id.name))
  with_services(() => {
    options = prepare_draft(purpose)
    run = run_paused(
      if purpose is :moving_in { :mark_billed } else { call },
      () => {
        // That draft comes in the second round.
        if purpose is :moving_in {
          Peers.delay_reply(call)
          wait(30s)
        }

        draft = latest_draft()
        expect draft.status is :draft and draft.lines.size == 3
        Peers.issue_by_hand(draft, draft.lines.filter(one => not removed.has(one.entry)))
      },
      options,
    )

    expect run.exit_code == Int(not removed.is_empty())
    for id in Id.all {
      expect run.stdout.contains("the records of entry {id.name} disagree") == removed.has(id.name)
    }

    // Nothing more is sent to a contract that shares one of those entries.
    for id in removed { expect Peers.entries[id].invoice == latest_draft().reference }

    fresh = run_command("--dry-run")
    expect run.stderr == fresh.stderr
    expect below_invoices(run.stdout) == below_invoices(fresh.stdout)
  })
}

test "a slip that's made or repaired between a run's two readings is still reported" {
  with_swapped_entries(() => {
    Peers.put_entry(Entry { ..entry("e3", 5), contract: none })
    Peers.issue_by_hand(samples.issued([], "cord"), [])
    is_repaired = each(true, false)
    if is_repaired { Peers.set_mark("e3", "ref") }
    run = run_paused(
      :open_claim,
      () => Peers.set_mark("e3", if is_repaired { none } else { "ref" }),
    )
    expect run.exit_code == 1 and run.stderr.count("cord: not billed: the records of entry e3") == 1
    expect Peers.net_cents("acme") == 25_00 and Peers.net_cents("bolt") == 60_00
  })
}

type Firm = a | b | c | d | e

// e1 is billed to one contract and then to another, and now names a third. The records of e2, which
// moves too, are sound.
test "a slip stops the contracts that share its entry, and no others" (
  homes: [Firm; 3],
  slip: Slip,
  slipped: Firm,
  from: Firm,
  to: Firm,
) {
  with_services(() => {
    for firm in Firm.all { put_terms(firm.name) }
    Peers.put_entry(Entry { ..entry("e2", 7), contract: from.name })
    for n, home in homes {
      Peers.put_entry(Entry { ..entry("e1", 10), contract: home.name })
      if n < 2 { expect run_command("").exit_code == 0 }
    }

    make_slip(slip, slipped.name)
    Peers.put_entry(Entry { ..entry("e2", 7), contract: to.name })
    for firm in Firm.all {
      Peers.put_entry(Entry { ..entry(firm.name, 20), contract: firm.name })
    }

    earlier = Peers.invoices.size
    dry = run_command("--dry-run")
    run = run_command("")
    expect run.exit_code == 1 and dry.exit_code == 1 and dry.stderr == run.stderr
    expect below_invoices(dry.stdout) == below_invoices(run.stdout)

    stopped = Firm.all.filter(firm => homes.has(firm) or firm == slipped)
    is_credited = from != to and not stopped.has(from)
    expect run.stdout.contains("its old contract hasn't credited it yet")
      == (from != to and stopped.has(from))
    expect run.stderr.lines().size == stopped.size
    time_rows = run.stdout.split_text("\n\n").get(1) else panic("there are four sections")
    for firm in Firm.all {
      sent = Peers.invoices.values()[earlier..].filter(invoice => invoice.contract == firm.name)
      complaint = "not billed: the records of entry e1 disagree"
      expect run.stderr.contains("contract {firm.name}: {complaint}") == stopped.has(firm)
      expect run.stdout.contains("\n{firm.name}         {complaint}\n") == stopped.has(firm)
      expect time_rows.contains("\n{firm.name} ") != stopped.has(firm)
      if stopped.has(firm) {
        expect sent.is_empty()
      } else {
        moved = if is_credited { Int(firm == to) - Int(firm == from) } else { 0 }
        expect sent.sum(invoice => invoice.total_cents) == 20_00 + moved * 7_00
      }
    }
  })
}
