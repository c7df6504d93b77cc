// Runs that overlap with each other, or with a person's edits.
import tasks
import server/scenarios { CommandResult, Peers, run_command, set_peer, wait }
import /src/entries { Entry }
import /src/fake_services { ApiCall, FakeServices }
import /src/samples { entry, line }
import ./helpers/edits { put_terms }
import ./helpers/running { race_three, run_paused, with_services }
import ./helpers/situations { expect_next_run_to_finish, with_work_to_correct }

with scenarios, Peers = FakeServices.new()

// ## Runs that plan the same bill

test "three runs at once invoice each minute once" {
  with_work_to_correct(() => {
    race_three(20, () => run_command(""))
    expect_next_run_to_finish()
  })
}

test "a run that's overtaken by another bills nothing twice, and finds no fault in the records" {
  with_work_to_correct(() => {
    call = each(ApiCall.all)
    run = run_paused(call, () => { expect run_command("").exit_code == 0 })
    has_lost_its_bill = call is :list_invoices | :open_claim | :create_draft | :read_draft
    expect run.exit_code == if has_lost_its_bill { 1 } else { 0 }
    expect_next_run_to_finish()
  })
}

test "a draft that's issued just before another run would discard it is marked billed" {
  with_work_to_correct(() => {
    first = run_paused(:read_draft, () => {
      second = run_paused(:read_draft, () => {})
      expect second.exit_code == 0 and second.stderr.contains("an earlier run issued INV-2")
    })

    expect first.exit_code == 0
    expect_next_run_to_finish()
  })
}

// ## Different entries that compete for one contract's limits

// Acme has room for one of these entries, but not for two. Each is dated before the last, so the
// run for it leaves the others alone, and only the contract keeps their claims apart.
fn record_and_bill() -> CommandResult {
  n = Peers.entries.size + 1
  date = "2027-01-{20 - n}"
  Peers.put_entry(entry("e{n}", 60, date))
  run_command("--through {date}")
}

fn expect_limits_to_be_used_once() {
  expect run_command("").exit_code == 0
  lines = Peers.issued_lines("acme")
  expect lines.sum(one => one.prepaid_minutes) == 30 and Peers.net_cents("acme") == 50_00
  expect lines.map(one => (Text(one.entry), one.minutes())).sorted()
    == Peers.entries.map((id, _) => (id, 60))
}

test "a run doesn't use room that another has given to a different entry" {
  with_services(() => {
    put_terms("acme", 50_00, prepaid_minutes: 30)
    Peers.put_entry(entry("e1", 60, "2027-01-19"))
    call = each(ApiCall.all)
    run = run_paused(call, () => { expect record_and_bill().exit_code == 0 })
    expect run.exit_code == if call is :list_claims | :issue | :mark_billed { 0 } else { 1 }
    expect_limits_to_be_used_once()
  })
}

test "a run doesn't use room that another has invoiced but couldn't mark" {
  with_services(() => {
    put_terms("acme", 50_00, prepaid_minutes: 30)
    Peers.put_entry(entry("e1", 60, "2027-01-19"))
    run = run_paused(:list_invoices, () => {
      Peers.refuse_next(:mark_billed)
      expect record_and_bill().stderr.contains("was issued, but can't mark")
    })

    expect run.exit_code == 1 and run.stderr.contains("another run is billing it")
    expect_limits_to_be_used_once()
  })
}

test "three runs at once, each for its own entry, share one cap and one set of prepaid hours" {
  with_services(() => {
    put_terms("acme", 50_00, prepaid_minutes: 30)
    race_three(30, () => record_and_bill())
    expect_limits_to_be_used_once()
  })
}

// ## Edits during a run

test "an edit made during a run is billed by that run or the next" {
  with_work_to_correct(() => {
    for service in ["time", "invoice"] { set_peer(service, :slow(1s)) }
    delay = 500ms + 1s * each(0..9)
    _ = tasks.all(
      () => run_command(""),
      () => {
        wait(delay)
        Peers.put_entry(entry("e2", 50))
      },
    )

    expect run_command("").exit_code == 0 and Peers.net_cents("acme") == 60_00
  })
}

test "an invoice follows the cap and the prepaid hours as they were when its claim was opened" {
  with_services(() => {
    put_terms("acme", 50_00, prepaid_minutes: 30)
    Peers.put_entry(entry("e1", 100))
    on_old_terms = line("e1", prepaid: 30, billed: 50, written_off: 20)
    (prepaid, cap, on_new_terms) = each(
      (30, 20_00, line("e1", prepaid: 30, billed: 20, written_off: 50)),
      (30, 90_00, line("e1", prepaid: 30, billed: 70)),
      (10, 50_00, line("e1", prepaid: 10, billed: 50, written_off: 40)),
      (60, 50_00, line("e1", prepaid: 60, billed: 40)),
    )

    call = each(ApiCall.all)
    run = run_paused(call, () => put_terms("acme", cap, prepaid))
    is_stale = call is :list_contracts | :list_entries | :list_invoices
    if is_stale {
      expect run.exit_code == 1 and run.stderr.contains("it was edited just now")
      expect Peers.invoices.is_empty() and Peers.open_claims.is_empty()
    } else {
      expect run.exit_code == 0
    }

    expect run_command("").exit_code == 0
    expect Peers.issued_lines("acme")
      == [if is_stale or call is :list_claims { on_new_terms } else { on_old_terms }]
  })
}

test "an entry that's rejected after it was read, and before its claim, is never invoiced" {
  with_services(() => {
    Peers.put_entry(entry("e1", 60))
    rejected = Entry { ..entry("e1", 60), status: :rejected }
    run = run_paused(each(:list_entries, :list_invoices), () => Peers.put_entry(rejected))
    expect run.exit_code == 1
    expect run_command("").exit_code == 0 and Peers.invoices.is_empty()
  })
}
