// Runs with `--reprint`.
import server/scenarios { CommandResult, Peers, run_command, set_peer, start_command, wait }
import /src/entries { Entry }
import /src/fake_services { FakeServices }
import ./helpers/edits { Slip, analyst_entry, make_slip, put_terms }
import ./helpers/results { invoice_rows }
import ./helpers/running { run_without_writes, with_services }
import ./helpers/situations { summary_of_correction, with_swapped_entries, with_unreported_invoice }

with scenarios, Peers = FakeServices.new()

test "an invoice whose run was killed before its summary can be reprinted" {
  with_services(() => {
    put_terms("acme", 500_00)
    put_terms("bolt")
    Peers.put_entry(analyst_entry("e1", 10))
    Peers.delay_reply(:mark_billed)
    killed = start_command("")
    wait(5s)
    killed.signal(:kill)
    expect Peers.entries["e1"].invoice is not none and killed.stdout() == ""
    Peers.put_entry(Entry { ..analyst_entry("e2", 1), contract: "bolt" })

    expect run_command("--reprint INV-1") == CommandResult {
      stdout: """
        Invoices
        Invoice  Contract  Client    Billed  Prepaid  Written off   Total
        INV-1    acme      Acme Ltd    5:00     0:00         5:00  500.00

        Unbillable work
        Contract  Date        Entry  Person  Role     Time  Reason
        acme      2026-12-01  e1     Ann     analyst  5:00  written off: over the cap

        """,
    }

    for options in ["--reprint INV-9", "--reprint INV-1 --reprint INV-9"] {
      expect run_command(options) == CommandResult {
        exit_code: 2,
        stderr: "timebill: no issued invoice has the number INV-9\n",
      }
    }

    expect Peers.invoices.size == 1
  })
}

test "reprinted invoices come in the order asked, each once" {
  with_swapped_entries(() => {
    expect run_command("--reprint INV-2 --reprint INV-1 --reprint INV-2") == CommandResult {
      stdout: """
        Invoices
        Invoice  Contract  Client    Billed  Prepaid  Written off  Total
        INV-2    bolt      Acme Ltd    0:25     0:00         0:00  25.00
        INV-1    acme      Acme Ltd    1:00     0:00         0:00  60.00

        Unbillable work: none

        """,
    }
  })
}

test "a reprint leaves a claim open, and works while records disagree" {
  with_unreported_invoice(() => {
    make_slip(each(Slip.all), "a")
    Peers.set_mark("e2", "lost")
    run = run_without_writes("--reprint INV-2")
    expect run.exit_code == 0 and run.stderr == ""
    expect invoice_rows(run.stdout) == invoice_rows(summary_of_correction)
    expect Peers.open_claims.size == 1
  })
}

test "a reprint needs only the invoice service" {
  with_swapped_entries(() => {
    set_peer("time", :down, optional: true)
    expect run_command("--reprint INV-1").exit_code == 0
    set_peer("invoice", :down)
    run = run_command("--reprint INV-1")
    expect run.exit_code == 3
      and run.stdout == ""
      and run.stderr.contains("can't read the invoices")
  })
}
