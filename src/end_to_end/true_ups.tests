// Runs with `--true-up`, and the totals that other runs offer the desk.
import server/scenarios { Behavior, CommandResult, Peers, run_command, set_peer_behavior }
import /src/contracts { Contract, Limit }
import /src/entries { Entry, Status }
import /src/fake_services { ApiCall, FakeServices }
import /src/invoices { Invoice }
import /src/samples { acme, entry, line }
import ./helpers/edits {
  Client, analyst_entry, apply, correct_first_days_rate, issue_draft_without, make_slip, put_terms,
}
import ./helpers/results {
  below_invoices, expect_nothing_left_open, invoice_rows, issued_totals, last_amounts, last_lines,
}
import ./helpers/running { race_three, run_paused, run_without_writes, with_services }
import ./helpers/situations { with_swapped_entries, with_unreported_invoice }

with scenarios, Peers = FakeServices.new()

// INV-1 has e1 and e2, of 10:00 each. Under the usual limits, it billed e1 and wrote off e2.
fn with_two_days_invoiced(story: fn(), cap_cents: Limit? = 1000_00, prepaid_minutes: Limit = 0) {
  with_services(() => {
    put_terms("acme", cap_cents, prepaid_minutes)
    Peers.put_entry(analyst_entry("e1", 10))
    Peers.put_entry(analyst_entry("e2", 10, "2026-12-02"))
    expect run_command("").exit_code == 0
    story()
  })
}

const summary_of_true_up = """
  Invoices
  Invoice  Contract  Client    Billed  Prepaid  Written off   Total
  INV-2    acme      Acme Ltd    5:00     0:00        -5:00  500.00

  Approved time to date
  Contract  Billed  Prepaid  Written off  Waiting  Net charges       Cap
  acme       15:00     0:00         5:00     0:00     1,500.00  1,500.00

  Unbillable work: none

  Needs attention: none

  """

test "a true-up bills what a higher cap has room for, once, and a rejection credits that" {
  with_two_days_invoiced(() => {
    put_terms("acme", 1500_00)
    expect run_command("").exit_code == 0 and issued_totals() == [1000_00]

    expect run_command("--true-up acme") == CommandResult { stdout: summary_of_true_up }
    expect last_lines() == ["e2 0 300 -300"] and last_amounts() == [500_00]
    expect run_command("--true-up acme").exit_code == 0 and Peers.invoices.size == 2

    apply(:review(:e2, :rejected))
    expect run_command("").exit_code == 0 and issued_totals() == [1000_00, 500_00, -500_00]
  })
}

// The usual invoice will credit e1 and bill e3, which leaves room for 8:00 of e2.
fn with_room_to_be_freed(story: fn()) {
  with_two_days_invoiced(() => {
    apply(:review(:e1, :rejected))
    Peers.put_entry(analyst_entry("e3", 2, "2026-12-03"))
    story()
  })
}

test "a true-up gets the room that the usual invoice leaves, as a dry run shows" {
  with_room_to_be_freed(() => {
    dry = run_without_writes("--true-up acme --dry-run")
    expect dry.exit_code == 0 and dry.stdout.count("(planned)") == 2

    run = run_command("--true-up acme")
    expect run.exit_code == 0 and issued_totals() == [1000_00, -800_00, 800_00]
    expect last_lines() == ["e2 0 480 -480"]
    expect below_invoices(dry.stdout) == below_invoices(run.stdout)
  })
}

test "a true-up refunds billed time with prepaid hours that were bought later, which makes room" {
  with_two_days_invoiced(() => {
    put_terms("acme", 1000_00, prepaid_minutes: 720)
    expect run_command("--true-up acme").exit_code == 0 and issued_totals() == [1000_00, -200_00]
    expect last_lines() == ["e1 600 -600 0", "e2 120 480 -600"]
    expect last_amounts() == [-1000_00, 800_00]
  })
}

test "a true-up refunds billed time with the prepaid hours that a credit frees" {
  with_two_days_invoiced(cap_cents: none, prepaid_minutes: 600, story: () => {
    Peers.put_entry(analyst_entry("e1", 6))
    expect run_command("--true-up acme").exit_code == 0
    expect issued_totals() == [1000_00, 0, -400_00] and last_lines() == ["e2 240 -240 0"]
  })
}

test "a true-up to a lower rate credits and bills again, and a write-off gets the room" {
  with_two_days_invoiced(() => {
    correct_first_days_rate(80_00)
    expect run_command("--true-up acme").exit_code == 0
    expect last_lines() == ["e1 0 -600 0", "e1 0 600 0", "e2 0 120 -120"]
    expect last_amounts() == [-1000_00, 800_00, 200_00]
  })
}

test "a true-up to a higher rate writes off what no longer fits" {
  with_two_days_invoiced(() => {
    correct_first_days_rate(120_00)
    run = run_command("--true-up acme")
    expect run.exit_code == 0 and last_lines() == ["e1 0 -600 0", "e1 0 500 100"]
    expect last_amounts() == [-1000_00, 1000_00]
    expect invoice_rows(run.stdout)[1..]
      == ["acme 2026-12-01 e1 Ann analyst 1:40 written off: over the cap"]
  })
}

test "an entry whose rate was removed is trued up at its own" {
  with_two_days_invoiced(() => {
    Peers.put_contract(Contract { ..acme(), rates: [], cap_cents: 1500_00 })
    expect run_command("--true-up acme") == CommandResult { stdout: summary_of_true_up }
  })
}

test "an entry that's back to submitted, or after the period, isn't trued up" {
  (status, period) = each((Status.submitted, ""), (Status.approved, "--through 2026-12-01"))
  with_two_days_invoiced(() => {
    put_terms("acme", 1500_00)
    apply(:review(:e2, status))
    expect run_command("--true-up acme {period}").exit_code == 0 and Peers.invoices.size == 1
    expect not run_command(period).stdout.contains("true-up")
  })
}

test "true-ups come after the round for entries that moved, each once and in the order asked" {
  with_swapped_entries(() => {
    for client in Client.all {
      Peers.put_entry(Entry { ..entry(client.name, 5), contract: client.name })
      Peers.issue_by_hand(Invoice { ..samples.issued([], client.name), reference: client.name }, [
        line(client.name, written_off: 5),
      ])
    }

    expect run_command("--true-up bolt --true-up acme --true-up bolt").exit_code == 0
    expect Peers.issued()[4..].map(invoice => "{invoice.contract} {invoice.total_cents}")
      == ["acme -6000", "bolt -2500", "acme 2500", "bolt 6000", "bolt 500", "acme 500"]
  })
}

test "a contract that's over its limits isn't trued up, and an unknown one stops the run" {
  with_two_days_invoiced(() => {
    put_terms("acme", 20_00, prepaid_minutes: 720)
    put_terms("bolt")
    Peers.put_entry(Entry { ..analyst_entry("e3", 1), contract: "bolt" })
    for mode in ["--dry-run", ""] {
      expect run_command("--true-up nope {mode}") == CommandResult {
        exit_code: 2,
        stderr: "timebill: the time service lists no contract nope\n",
      }

      expect Peers.invoices.size == 1
      run = run_command("--true-up acme {mode}")
      expect run.exit_code == 1
      expect run.stderr
        == "timebill: contract acme: not trued up: the contract is over its limits\n"
    }

    expect issued_totals() == [1000_00, 100_00] and Peers.net_cents("bolt") == 100_00
  })
}

test "the desk is told what a true-up would total, even if that's zero or negative" {
  (cap, prepaid, rate, total) = each(
    (1500_00, 0, 100_00, "500.00"),
    (1000_00, 720, 100_00, "-200.00"),
    (1000_00, 0, 80_00, "0.00"),
  )
  with_two_days_invoiced(() => {
    put_terms("acme", cap, prepaid)
    correct_first_days_rate(rate)
    put_terms("bolt")
    for options in ["", "--dry-run", "--true-up bolt"] {
      run = run_command(options)
      expect run.exit_code == 0 and run.stderr == "" and Peers.invoices.size == 1
      expect run.stdout.ends_with("Problem\nacme      a true-up would total {total}\n")
    }

    expect run_command("--true-up acme --dry-run").stdout.ends_with("Needs attention: none\n")
  })
}

test "the true-up that's offered counts the run's own invoice, and none is if the desk cut that" {
  with_room_to_be_freed(() => {
    expect run_command("--dry-run").stdout.ends_with("a true-up would total 800.00\n")
    expect not run_paused(:read_draft, () => issue_draft_without(1)).stdout.contains("true-up")
  })
}

// ## True-ups that meet trouble

// Bolt has nothing to bill, but a true-up would charge it 5.00.
fn add_write_off_on_bolt() {
  put_terms("bolt")
  Peers.put_entry(Entry { ..entry("e9", 5), contract: "bolt" })
  invoice = Invoice { ..samples.issued([], "bolt"), reference: "for-bolt" }
  Peers.issue_by_hand(invoice, [line("e9", written_off: 5)])
}

test "a true-up of an unknown contract leaves even an open claim alone" {
  with_unreported_invoice(() => {
    run = run_without_writes("--true-up nope --true-up acme --true-up typo")
    expect run.exit_code == 2 and run.stdout == ""
    expect run.stderr.contains("nope") and run.stderr.contains("typo")
  })
}

table Trouble   | reason: Str {
  low_cap       | "the contract is over its limits"
  slip          | "its records disagree"
  refused_draft | "its usual billing was left unfinished"
  refused_mark  | "its usual billing was left unfinished"
}

test "a true-up that's refused isn't suggested either, and other contracts get theirs" {
  trouble = each(Trouble.all)
  is_named = each(true, false)
  with_room_to_be_freed(() => {
    add_write_off_on_bolt()
    put_terms("acme", 1500_00)
    match trouble {
      :low_cap => {
        apply(:review(:e1, :approved))
        put_terms("acme", 999_99, prepaid_minutes: 600)
      }
      :slip => make_slip(:wrong_price, "a")
      :refused_draft => Peers.set_mishap("acme", :refused)
      :refused_mark => Peers.refuse_marks("acme")
    }

    run = run_command(if is_named { "--true-up acme --true-up bolt" } else { "--true-up bolt" })
    expect run.exit_code == Int(is_named or trouble is not :low_cap)
    expect run.stderr.contains("contract acme: not trued up: {trouble.reason}\n") == is_named
    expect not run.stdout.contains("true-up")
    expect Peers.issued_lines("acme").count(one => one.entry == "e2") == 1
    expect Peers.net_cents("bolt") == 5_00
  })
}

test "a contract that missed the round for entries that moved isn't trued up" {
  with_swapped_entries(() => {
    put_terms("cord")
    run = run_paused(
      :open_claim,
      () => Peers.refuse_next(:list_entries),
      "--true-up acme --true-up cord",
    )
    expect run.exit_code == 1 and run.stderr.count("not trued up") == 1
    expect run.stderr.contains("acme: not trued up: its usual billing was left unfinished")
  })
}

test "a contract whose billing stopped after an earlier run's claim was closed isn't trued up" {
  with_unreported_invoice(() => {
    put_terms("acme", prepaid_minutes: 30)
    run = run_paused(:mark_billed, () => Peers.refuse_next(:list_entries), "--true-up acme")
    expect run.exit_code == 1 and Peers.invoices.size == 2
    expect run.stderr.ends_with("acme: not trued up: its usual billing was left unfinished\n")

    expect run_command("--true-up acme").exit_code == 0 and last_lines() == ["e2 0 20 -20"]
  })
}

test "a contract that stops being listed during the run isn't trued up" {
  with_room_to_be_freed(() => {
    emptied = Behavior { path: "/contracts", body: `{"items":[]}` }
    run = run_paused(:mark_billed, () => set_peer_behavior("time", emptied), "--true-up acme")
    expect run.exit_code == 1 and Peers.invoices.size == 2
    expect run.stderr.ends_with("acme: not trued up: the time service no longer lists it\n")
  })
}

test "no true-up is sent if the books can't be read again for it" {
  with_room_to_be_freed(() => {
    run = run_paused(:mark_billed, () => Peers.refuse_next(:list_entries), "--true-up acme")
    expect run.exit_code == 1 and run.stdout.contains("INV-2") and Peers.invoices.size == 2
    expect run.stderr.ends_with("acme: not trued up: the records couldn't be read again\n")
  })
}

test "a credit that came due during the run doesn't allow a true-up over the limits" {
  with_room_to_be_freed(() => {
    run = run_paused(:mark_billed, () => {
      put_terms("acme", 100_00, prepaid_minutes: 60)
      apply(:review(:e3, :rejected))
    }, "--true-up acme")

    expect run.exit_code == 1 and Peers.invoices.size == 2
    expect run.stderr.ends_with("not trued up: the contract is over its limits\n")
  })
}

test "a run reports a credit that was removed from its true-up's draft" {
  with_two_days_invoiced(() => {
    correct_first_days_rate(80_00)
    run = run_paused(:read_draft, () => issue_draft_without(0), "--true-up acme")
    expect run.exit_code == 1 and run.stderr.contains("the records of entry e1 disagree")
  })
}

fn expect_one_true_up() {
  expect run_command("--true-up acme").exit_code == 0
  expect issued_totals() == [1000_00, -800_00, 800_00] and last_lines() == ["e2 0 480 -480"]
  expect Peers.entries["e2"].invoice == Peers.issued()[2].reference
  expect_nothing_left_open()
}

test "whatever fails, a true-up is issued once" {
  with_room_to_be_freed(() => {
    run = simulate(() => run_command("--true-up acme"))
    if run.exit_code == 0 { expect Peers.issued().size == 3 }
    expect_one_true_up()
  })
}

fn race_for_true_up() {
  race_three(40, () => run_command("--true-up acme"))
  expect_one_true_up()
}

test "three runs at once issue one usual invoice and one true-up" {
  with_room_to_be_freed(() => race_for_true_up())
}

test "three runs at once issue one true-up when there's nothing else to bill" {
  with_room_to_be_freed(() => {
    expect run_command("").exit_code == 0
    race_for_true_up()
  })
}

test "a true-up that's overtaken by another isn't issued twice" {
  with_room_to_be_freed(() => {
    expect run_command("").exit_code == 0
    call = each(ApiCall.all)
    run = run_paused(call, () => {
      expect run_command("--true-up acme").exit_code == 0
    }, "--true-up acme")

    has_lost_its_bill = call is :list_invoices | :open_claim | :create_draft | :read_draft
    expect run.exit_code == if has_lost_its_bill { 1 } else { 0 }
    expect_one_true_up()
  })
}
