// Entries that move to another contract after they were invoiced.
import server/scenarios { Peers, run_command }
import /src/fake_services { FakeServices }
import /src/samples { entry }
import ./helpers/results { below_invoices }
import ./helpers/running { run_paused, run_without_writes }
import ./helpers/situations { with_swapped_entries }

with scenarios, Peers = FakeServices.new()

test "one run credits a moved entry's old contract, and then charges its new one" {
  with_swapped_entries(() => {
    expect run_command("").exit_code == 0
    expect Peers.issued()[2..].map(invoice => "{invoice.contract} {invoice.total_cents}")
      == ["acme -6000", "bolt -2500", "acme 2500", "bolt 6000"]
  })
}

test "a dry run changes nothing, and prints what the real run goes on to do" {
  with_swapped_entries(() => {
    dry = run_without_writes("--dry-run")
    expect dry.exit_code == 0 and dry.stdout.starts_with("This is a dry run")

    real = run_command("")
    expect dry.stdout.count("(planned)") == 4
    expect below_invoices(dry.stdout) == below_invoices(real.stdout)
  })
}

test "a moved entry waits for as long as its credit fails" {
  with_swapped_entries(() => {
    Peers.set_mishap("acme", :refused)
    run = run_command("")
    expect run.exit_code == 1 and run.stdout.contains("its old contract hasn't credited it yet")
    expect Peers.net_cents("acme") == 60_00 and Peers.net_cents("bolt") == 0
  })
}

test "whatever fails, a moved entry ends up charged to its new contract alone" {
  with_swapped_entries(() => {
    run = simulate(() => run_command(""))
    if run.exit_code == 0 { expect Peers.issued().size == 6 }
    expect run_command("").exit_code == 0
    expect Peers.net_cents("acme") == 25_00 and Peers.net_cents("bolt") == 60_00
  })
}

// ## The second round, which charges their new contracts

test "if the books can't be read for entries that moved, the first round's invoices are listed" {
  with_swapped_entries(() => {
    run = run_paused(:open_claim, () => Peers.refuse_next(:list_entries))
    expect run.exit_code == 1 and run.stderr.contains("can't read the entries")
    expect Peers.issued().size == 4 and run.stdout.count("INV-") == 2
  })
}

test "the summary has any work that only the round for entries that moved read" {
  with_swapped_entries(() => {
    run = run_paused(:open_claim, () => Peers.put_entry(entry("e3", 5)))
    expect run.exit_code == 0 and Peers.net_cents("acme") == 30_00
    expect below_invoices(run.stdout) == below_invoices(run_command("").stdout)
  })
}
