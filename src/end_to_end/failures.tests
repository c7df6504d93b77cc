// Crashes and failed calls, and how the next run makes up for them.
import json
import tasks
import server/scenarios { Behavior, Peers, run_command, set_peer, set_peer_behavior, wait }
import /src/entries { Entry }
import /src/fake_services { ApiCall, FakeServices, wrong_address }
import /src/samples { entry }
import ./helpers/edits { put_terms }
import ./helpers/running { run_paused, with_services }
import ./helpers/situations {
  expect_next_run_to_finish, summary_of_correction, with_unreported_invoice, with_work_to_correct,
}

with scenarios, Peers = FakeServices.new()

test "whatever fails, the next run leaves each minute invoiced once" {
  with_work_to_correct(() => {
    run = simulate(() => run_command(""))
    if run.exit_code == 0 { expect Peers.issued().size == 2 }
    if run.exit_code == 3 { expect Peers.issued().size == 1 }
    expect_next_run_to_finish()
  })
}

test "whatever fails in a run that clears up after another, each minute is invoiced once" {
  with_work_to_correct(() => {
    set_peer_behavior("invoice", Behavior { path: "/invoices/", response: :status(500) })
    expect run_command("").exit_code == 1 and Peers.open_claims.size == 1
    set_peer("invoice", :ok)

    _ = simulate(() => run_command(""))
    expect_next_run_to_finish()
  })
}

test "an invoice whose entries couldn't be marked is marked by the next run, and not issued again" {
  with_work_to_correct(() => {
    set_peer_behavior("time", Behavior { path: "/claims/", delay: 1s })
    (run, _) = tasks.all(
      () => run_command(""),
      () => {
        wait(500ms)
        set_peer("time", :status(500))
      },
    )
    expect run.exit_code == 1 and run.stderr.contains("was issued, but can't mark")

    set_peer("time", :ok)
    expect run_command("").stderr
      == "timebill: contract acme: an earlier run issued INV-2, and its entries are now marked billed\n"
    expect_next_run_to_finish()
  })
}

test "if the reply to issuing makes no sense, the invoice is looked up and not issued again" {
  with_work_to_correct(() => {
    Peers.garble_issue_reply(
      if each(true, false) { "<html>" } else { json.encode(Peers.issued()[0]) }
    )
    run = run_command("")
    expect run.exit_code == 0 and run.stdout.contains("INV-2")
    expect_next_run_to_finish()
  })
}

test "a run gives up on a service that stops answering, and the next one catches up" {
  with_services(() => {
    for n in 1..=5 {
      put_terms("c{n}")
      Peers.put_entry(Entry { ..entry("e{n}", 10), contract: "c{n}" })
    }

    set_peer_behavior("invoice", Behavior { path: "/invoices/", response: :stall })
    run = run_command("")
    expect run.exit_code == 1 and run.stderr.count("not tried") == 2
    expect Peers.open_claims.size == 3

    set_peer("invoice", :ok)
    expect run_command("").exit_code == 0
    expect Peers.issued().size == 5 and Peers.open_claims.is_empty()
  })
}

// ## One call that goes wrong

test "a run gets past any one lost reply" {
  with_work_to_correct(() => {
    Peers.spoil_reply(each(ApiCall.all), 0)
    run = run_command("")
    expect run.exit_code == 0 and run.stdout == summary_of_correction
    expect_next_run_to_finish()
  })
}

test "a claim that gets an error is released by the same run, in case it was opened" {
  with_work_to_correct(() => {
    if each(true, false) {
      Peers.spoil_reply(:open_claim, 500)
    } else {
      Peers.refuse_next(:open_claim)
    }

    run = run_command("")
    expect run.exit_code == 1 and run.stderr.contains("can't claim its entries")
    expect Peers.open_claims.is_empty() and not run.stderr.contains("can't release")
    expect_next_run_to_finish()
  })
}

test "an invoice is in its own run's summary even if its entries couldn't be marked" {
  with_work_to_correct(() => {
    Peers.refuse_next(:mark_billed)
    run = run_command("")
    expect run.exit_code == 1 and run.stdout == summary_of_correction
  })
}

test "a claim that can't be released leaves a run unfinished, even with nothing to bill" {
  with_services(() => {
    Peers.put_entry(entry("e1", 10))
    expect run_paused(:open_claim, () => set_peer("invoice", :down)).exit_code == 1
    set_peer("invoice", :ok)
    Peers.put_entry(Entry { ..entry("e1", 10), status: :deleted })

    set_peer_behavior("time", Behavior { path: "/claims/", response: :status(500) })
    run = run_command("")
    expect run.exit_code == 1 and run.stderr.contains("can't release the entries")
  })
}

// ## An invoice that its run didn't report

test "the next summary has an invoice that was never reported, and what it wrote off" {
  with_unreported_invoice(() => {
    run = run_command("")
    expect run.exit_code == 0 and run.stdout == summary_of_correction
    expect run_command("").stdout.starts_with("Invoices: none")
  })
}

test "an unreported invoice is listed even if marking only seems to fail, which closes its claim" {
  with_unreported_invoice(() => {
    set_peer_behavior("time", Behavior { path: "/claims/", response: :late(1s) })
    run = run_command("")
    expect run.exit_code == 1 and run.stdout == summary_of_correction
    wait(2s)
    expect Peers.open_claims.is_empty()
  })
}

test "a run that marks an unreported invoice lists it, even if it can't read the books again" {
  with_unreported_invoice(() => {
    run = run_paused(:mark_billed, () => Peers.refuse_next(:list_entries))
    expect run.exit_code == 1 and run.stdout == summary_of_correction
    expect run.stderr.contains("an earlier run issued INV-2")
      and run.stderr.contains("can't read the entries")
  })
}

test "another run's invoice is listed even if it was a draft at the only reading that worked" {
  with_work_to_correct(() => {
    _ = run_paused(:read_draft, () => {
      run = run_paused(:list_invoices, () => Peers.refuse_next(:list_entries))
      expect run.exit_code == 1 and run.stdout == summary_of_correction
    })

    expect_next_run_to_finish()
  })
}

test "a run that has the wrong invoice service doesn't release an unreported invoice's entries" {
  with_unreported_invoice(() => {
    run = run_command(wrong_address())
    expect run.exit_code == 3 and run.stderr.contains("no such issued invoice")
    expect run_command("").stdout == summary_of_correction
    expect_next_run_to_finish()
  })
}

test "a run that can't read the books leaves an unreported invoice for the next summary" {
  with_unreported_invoice(() => {
    Peers.refuse_next(each(:list_contracts, :list_entries, :list_invoices))
    expect run_command("").exit_code == 3
    expect run_command("").stdout == summary_of_correction
  })
}
