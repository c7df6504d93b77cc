// Runs with `--hold-credits`, and the plain runs that sign their credits off.
import server/scenarios { Behavior, CommandResult, Peers, run_command, set_peer, set_peer_behavior }
import /src/contracts { Limit }
import /src/entries { Entry }
import /src/fake_services { ApiCall, FakeServices }
import /src/samples { line }
import ./helpers/edits { analyst_entry, apply, correct_first_days_rate, put_terms }
import ./helpers/results { attention_after, attention_in, issued_totals, last_lines, waiting_in }
import ./helpers/running { leave_draft_behind, run_paused, run_without_writes, with_services }
import ./helpers/situations { with_one_day_invoiced, with_swapped_entries }

with scenarios, Peers = FakeServices.new()

// e1 has since been cut to 8:00, and e2, of 3:00, is new.
fn with_credit_and_new_work(story: fn(), cap_cents: Limit? = none, prepaid_minutes: Limit = 0) {
  with_one_day_invoiced(cap_cents: cap_cents, prepaid_minutes: prepaid_minutes, story: () => {
    Peers.put_entry(analyst_entry("e1", 8))
    Peers.put_entry(analyst_entry("e2", 3, "2026-12-02"))
    story()
  })
}

const held_row = "acme a credit of 200.00 for entry e1 is held"

test "a credit is held until a plain run issues it, and new work is billed meanwhile" {
  with_credit_and_new_work(() => {
    expect run_command("--hold-credits") == CommandResult {
      stdout: """
        Invoices
        Invoice  Contract  Client    Billed  Prepaid  Written off   Total
        INV-2    acme      Acme Ltd    3:00     0:00         0:00  300.00

        Approved time to date
        Contract  Billed  Prepaid  Written off  Waiting  Net charges  Cap
        acme       11:00     0:00         0:00     0:00     1,300.00

        Unbillable work: none

        Needs attention
        Contract  Problem
        acme      a credit of 200.00 for entry e1 is held

        """,
    }

    expect last_lines() == ["e2 0 180 0"] and issued_totals() == [1000_00, 300_00]
    expect attention_after("--hold-credits") == [held_row] and Peers.invoices.size == 2

    expect attention_after("").is_empty()
    expect last_lines() == ["e1 0 -120 0"] and issued_totals() == [1000_00, 300_00, -200_00]
  })
}

test "a credit is held in a dry run too, and whatever the period" {
  with_credit_and_new_work(() => {
    expect run_without_writes("--hold-credits --dry-run").stdout
      .contains("(planned)  acme      Acme Ltd    3:00     0:00         0:00  300.00\n\n")
    expect attention_in(run_without_writes("--hold-credits --dry-run")) == [held_row]
    expect attention_in(run_without_writes("--hold-credits --through 2026-12-01")) == [held_row]
  })
}

test "a held credit that's no longer owed is never issued" {
  with_one_day_invoiced(() => {
    apply(:review(:e1, :rejected))
    Peers.put_entry(Entry { ..analyst_entry("e2", 1, "2026-12-02"), contract: "bolt" })
    expect attention_after("--hold-credits") == ["acme a credit of 1,000.00 for entry e1 is held"]
    expect issued_totals() == [1000_00, 100_00] and Peers.net_cents("bolt") == 100_00

    apply(:review(:e1, :approved))
    expect attention_after("").is_empty() and Peers.invoices.size == 2
  })
}

test "taking back a write-off is held like any other credit" {
  with_services(() => {
    Peers.put_entry(analyst_entry("e1", 10))
    apply(:mark_billable(:e1, false))
    expect run_command("").exit_code == 0
    apply(:review(:e1, :deleted))
    expect attention_after("--hold-credits") == ["acme a credit of 0.00 for entry e1 is held"]
    expect Peers.invoices.size == 1
  })
}

type Hindrance = unlisted | stopped | over_limits

test "a credit that a plain run wouldn't issue either isn't said to be held" {
  hindrance = each(Hindrance.all)
  with_one_day_invoiced(() => {
    apply(if hindrance is :over_limits { :rename(:e1) } else { :review(:e1, :rejected) })
    match hindrance {
      :unlisted => set_peer_behavior("time", Behavior { path: "/contracts", body: `{"items":[]}` })
      :stopped => Peers.issue_by_hand(samples.issued([]), [line("e9", billed: -1)])
      :over_limits => put_terms("acme", 20_00)
    }

    invoices = Peers.invoices.size
    run = run_command("--hold-credits")
    expect run == run_command("") and Peers.invoices.size == invoices
    expect run.exit_code == Int(hindrance is :stopped) and not run.stdout.contains("held")
    expect run.stdout.contains("entry e1 is still owed a credit") == (hindrance is not :over_limits)
  })
}

test "extra minutes are billed while credits are held, and no true-up is offered" {
  with_one_day_invoiced(() => {
    Peers.put_entry(analyst_entry("e1", 11))
    correct_first_days_rate(80_00)
    for mode in ["--dry-run", ""] { expect attention_after("--hold-credits {mode}").is_empty() }
    expect last_lines() == ["e1 0 60 0"] and issued_totals() == [1000_00, 100_00]
    expect attention_after("") == ["acme a true-up would total -220.00"]
    expect Peers.invoices.size == 2
  })
}

// ## Work that waits for a held credit

test "a corrected name isn't invoiced twice while its credit is held" {
  with_one_day_invoiced(() => {
    apply(:rename(:e1))
    Peers.put_entry(analyst_entry("e2", 3))
    run = run_command("--hold-credits")
    expect run.exit_code == 0 and last_lines() == ["e2 0 180 0"]
    expect waiting_in(run.stdout) == ["e1 a credit is held"]
    expect run.stdout.ends_with("Problem\nacme      a credit of 1,000.00 for entry e1 is held\n")

    expect attention_after("").is_empty() and last_lines() == ["e1 0 -600 0", "e1 0 600 0"]
  })
}

test "an entry that moved isn't invoiced twice while its credit is held" {
  with_swapped_entries(() => {
    run = run_command("--hold-credits")
    expect run.exit_code == 0 and Peers.invoices.size == 2
    expect waiting_in(run.stdout)
      == ["e2", "e1"].map(id => "{id} its old contract hasn't credited it yet")
    expect attention_after("--hold-credits --dry-run") == [
      "acme a credit of 60.00 for entry e1 is held",
      "bolt a credit of 25.00 for entry e2 is held",
    ]
  })
}

test "work that needs what a held credit frees waits, and then gets its usual line" {
  (cap, prepaid, later) = each<(Limit?, Limit, Str)>(
    (1000_00, 0, "e2 0 120 60"),
    (1299_99, 0, "e2 0 180 0"),
    (none, 600, "e2 120 60 0"),
    (none, 779, "e2 180 0 0"),
  )
  with_credit_and_new_work(cap_cents: cap, prepaid_minutes: prepaid, story: () => {
    run = run_command("--hold-credits")
    expect run.exit_code == 0 and Peers.invoices.size == 1
    expect waiting_in(run.stdout) == ["e2 a credit is held"]
    expect run_command("").exit_code == 0 and last_lines()[1..] == [later]
  })
}

test "a contract stays over its limits while the credit that would end that is held" {
  with_credit_and_new_work(() => {
    put_terms("acme", 800_00)
    run = run_command("--hold-credits")
    expect run.exit_code == 0 and Peers.invoices.size == 1
    expect waiting_in(run.stdout) == ["e2 the contract is over its limits"]
    expect attention_after("--hold-credits")
      == [held_row, "acme net charges are 200.00 above the cap"]
    expect attention_after("").is_empty() and last_lines() == ["e1 0 -120 0", "e2 0 0 180"]
  })
}

// ## Held credits that meet trouble

fn expect_one_credit_after_sign_off() {
  expect run_command("").exit_code == 0 and Peers.open_claims.is_empty()
  expect Peers.issued_lines("acme").map(one => one.cents).sorted() == [-200_00, 300_00, 1000_00]
}

test "whatever fails, a run that holds credits issues none and loses none" {
  with_credit_and_new_work(() => {
    run = simulate(() => run_command("--hold-credits"))
    if run.exit_code == 0 { expect issued_totals() == [1000_00, 300_00] }
    expect Peers.issued_lines("acme").all(one => one.cents > 0)
    expect_one_credit_after_sign_off()
  })
}

test "a credit is still said to be held if the rest of its bill fails" {
  with_credit_and_new_work(() => {
    Peers.set_mishap("acme", :refused)
    run = run_command("--hold-credits")
    expect run.exit_code == 1
      and run.stdout.ends_with("Problem\nacme      a credit of 200.00 for entry e1 is held\n")
  })
}

test "a credit that another run left in a draft is discarded, and held" {
  with_credit_and_new_work(() => {
    leave_draft_behind()
    run = run_command("--hold-credits")
    expect run.exit_code == 0 and run.stdout.ends_with("for entry e1 is held\n")
    expect issued_totals() == [1000_00, 300_00]
    expect_one_credit_after_sign_off()
  })
}

test "an entry whose credit an earlier run issued is charged to its new contract" {
  with_one_day_invoiced(() => {
    Peers.put_entry(Entry { ..analyst_entry("e1", 10), contract: "bolt" })
    expect run_paused(:issue, () => set_peer("time", :down)).exit_code == 1
    set_peer("time", :ok)
    run = run_command("--hold-credits")
    expect run.exit_code == 0 and run.stdout.ends_with("Needs attention: none\n")
    expect issued_totals() == [1000_00, -1000_00, 1000_00]
  })
}

test "a credit is issued once if a plain run overtakes one that holds it, or the other way round" {
  (first, second) = each(("--hold-credits", ""), ("", "--hold-credits"))
  with_credit_and_new_work(() => {
    call = each(ApiCall.all)
    run = run_paused(call, () => { expect run_command(second).exit_code == 0 }, first)

    // An overtaken plain run still has the credit to claim, at a revision that's no longer current.
    is_stale = first == "" and call is :list_contracts | :list_entries
    has_lost_its_bill = call is :list_invoices | :open_claim | :create_draft | :read_draft
    expect run.exit_code == Int(is_stale or has_lost_its_bill)
    expect_one_credit_after_sign_off()
  })
}
