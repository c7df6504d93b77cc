// Claims that can't be closed, and the work that's billed around them.
import server/scenarios { Peers, run_command }
import /src/entries { Entry }
import /src/fake_services { FakeServices }
import /src/samples { entry, line }
import ./helpers/edits { Id, analyst_entry, put_terms, travel }
import ./helpers/results { has_row, issued_totals, last_lines }
import ./helpers/running { leave_draft_behind, with_services }
import ./helpers/situations { with_swapped_entries }

with scenarios, Peers = FakeServices.new()

test "an entry in another contract's open claim waits, and the rest of its bill doesn't" {
  with_services(() => {
    put_terms("bolt")
    Peers.put_entry(analyst_entry("e1", 1))
    expect run_command("").exit_code == 0

    Peers.put_entry(Entry { ..analyst_entry("e1", 1), contract: "bolt" })
    Peers.refuse_marks("acme")
    first = run_command("")
    expect first.exit_code == 1 and issued_totals() == [100_00, -100_00]

    Peers.put_entry(Entry { ..analyst_entry("e2", 10), contract: "bolt" })
    dry = run_command("--dry-run")
    expect dry.exit_code == 0
      and has_row(dry.stdout, "(planned) bolt Acme Ltd 11:00 0:00 0:00 1,100.00")

    second = run_command("")
    expect second.exit_code == 1 and issued_totals() == [100_00, -100_00, 1000_00]
    expect has_row(second.stdout, "bolt 10:00 0:00 0:00 1:00 1,000.00")
    expect not first.stderr.contains("bolt") and not second.stderr.contains("bolt")

    Peers.let_claims_close()
    expect run_command("").exit_code == 0 and last_lines() == ["e1 0 60 0"]
    expect Peers.net_cents("bolt") == 1100_00
  })
}

type Jam = unmarked | unreleased | undiscarded | unreleased_with_travel

// These entries move to Bolt, and are left in a claim of Acme's that can't be closed.
fn move_out_of_open_claim(ids: [Id], jam: Jam) {
  for id in ids { Peers.put_entry(entry(id.name, 10)) }
  if jam is :unmarked { expect run_command("").exit_code == 0 } else { leave_draft_behind() }
  for id in ids {
    Peers.put_entry(Entry { ..entry(id.name, 10), contract: "bolt" })
  }

  if jam is :unreleased_with_travel { Peers.add_to_draft(travel(5_00)) }
  match jam {
    :unmarked => {
      Peers.refuse_marks("acme")
      expect_only_acme_to_fail("")
    }
    :unreleased | :unreleased_with_travel => Peers.refuse_releases("acme")
    :undiscarded => Peers.refuse_discards("acme")
  }
}

fn expect_only_acme_to_fail(options: Str) {
  run = run_command(options)
  expect run.exit_code == 1 and not run.stderr.contains("it was edited just now")
  expect run.stderr.lines().all(message => message.starts_with("timebill: contract acme: "))
}

test "however a claim stays open, only its entries wait, and they take no room meanwhile" {
  jam = each(Jam.all)
  claimed = each<List<Id>>([:e1], [:e2], [:e1, :e3], [:e1, :e2, :e3])
  options = each("", "--hold-credits", "--true-up bolt")
  with_services(() => {
    put_terms("bolt", 12_00, prepaid_minutes: 5)
    move_out_of_open_claim(claimed, jam)
    others = Id.all.filter(id => not claimed.has(id))
    for id in others {
      Peers.put_entry(Entry { ..entry(id.name, 10), contract: "bolt" })
    }

    Peers.put_entry(entry("e4", 7))

    in_order = others + claimed
    lines = [
      line(in_order[0].name, prepaid: 5, billed: 5),
      line(in_order[1].name, billed: 7, written_off: 3),
      line(in_order[2].name, written_off: 10),
    ]
    for _ in 0..2 {
      expect_only_acme_to_fail(options)
      expect Peers.issued_lines("bolt") == lines[..others.size]
    }

    Peers.let_claims_close()
    expect run_command("").exit_code == 0
    expect Peers.issued_lines("bolt") == lines and Peers.net_cents("acme") == 7_00
  })
}

test "nothing waits for a claim that only seemed to stay open" {
  with_swapped_entries(() => {
    Peers.spoil_reply(:mark_billed, 500)
    expect_only_acme_to_fail("")
    expect Peers.net_cents("acme") == 25_00 and Peers.net_cents("bolt") == 60_00
  })
}
