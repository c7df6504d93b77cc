// Generated months of edits and runs, which are compared with the slow model and with reprints.
import server/scenarios { Peers, run_command }
import /src/fake_services { FakeServices }
import /src/model { Minute, Model }
import ./helpers/edits { Client, Day, Few, Id, Step, apply }
import ./helpers/results { attention_after, invoice_rows }
import ./helpers/running { with_services }

with scenarios, Peers = FakeServices.new()

// Each month is some edits, and then a run through one of the days.
type Month { steps: List<Step>, through: Day } where steps.size <= 6
type Months = List<Month> where it.size <= 6

fn expect_invoices_to_match(expected: Model) {
  for client in Client.all {
    expect Peers.net_cents(client.name) == expected.net_cents(client.name)
    all_lines = Peers.issued_lines(client.name)
    for id in Id.all {
      lines = all_lines.filter(one => one.entry == id.name)
      counts = [Minute.prepaid, :billed, :written_off].map(
        kind => if expected.invoiced.get(id.name) is some(past) and past.contract == client.name {
          past.count(kind)
        } else {
          0
        }
      )
      expect lines.sum(one => one.prepaid_minutes) == counts[0]
      expect lines.sum(one => one.billed_minutes) == counts[1]
      expect lines.sum(one => one.written_off_minutes) == counts[2]
    }
  }
}

fn with_three_entries(story: fn()) {
  with_services(() => {
    apply(:set_terms(:acme, 5, 18, 9))
    apply(:set_terms(:bolt, 0, none, 9))
    apply(:record(:e1, :acme, :january, :lead, 10))
    apply(:record(:e2, :acme, :february, :developer, 10))
    apply(:record(:e3, :bolt, :february, :lead, 10))
    story()
  })
}

test "the invoices agree with a model that goes a minute at a time" (months: Months) {
  with_three_entries(() => {
    var expected = Model {}
    for month in months {
      for step in month.steps { apply(step) }
      expected.run(Peers.contracts, Peers.entries.values(), month.through.text)
      expect run_command("--through {month.through.text}").exit_code == 0
      expect_invoices_to_match(expected)
    }
  })
}

fn expect_reprint_of(lost: Str) {
  rows = invoice_rows(lost)
  if rows.is_empty() { return }
  options = rows.filter(row => row.starts_with("INV-")).map(row => "--reprint {row.cut(' ').0}")
  run = run_command(options.join(" "))
  expect run.exit_code == 0 and invoice_rows(run.stdout) == rows
  expect not run.stdout.contains("waiting")
}

test "whatever has changed since, a reprint has the rows that a run's summary had" (
  months: Months,
) {
  with_three_entries(() => {
    var summaries: List<Text> = [run_command("").stdout]
    for month in months {
      for step in month.steps { apply(step) }
      summaries.push(run_command("--through {month.through.text}").stdout)
    }

    for lost in summaries { expect_reprint_of(lost) }
  })
}

data Terms { prepaid: Few, cap: Few?, lead_rate: Few }

// Acme gets new terms at the end of each month.
type MonthsWithTerms = List<(Month, Terms)> where it.size <= 4

test "a true-up agrees with the model and with what the desk was told, and is issued once" (
  months: MonthsWithTerms,
) {
  with_three_entries(() => {
    apply(:record(:e3, :acme, :february, :lead, 10))
    var expected = Model {}
    for (month, terms) in months {
      through = month.through.text
      for step in month.steps { apply(step) }
      expected.run(Peers.contracts, Peers.entries.values(), "2027-03-01")
      expect run_command("").exit_code == 0

      apply(:set_terms(:acme, terms.prepaid, terms.cap, terms.lead_rate))
      expected.run(Peers.contracts, Peers.entries.values(), through)
      usual = copy expected
      is_allowed = expected.true_up(Peers.contracts["acme"], Peers.entries.values(), through)

      preview = run_command("--through {through} --dry-run").stdout
      told = preview.cut_text("acme      a true-up would total ").1
      expect (told is none) == (expected == usual)
      if told is some(rest) {
        expect rest.cut('\n').0.replace(".", "").to_int()
          == expected.net_cents("acme") - usual.net_cents("acme")
      }

      run = run_command("--through {through} --true-up acme")
      expect run.exit_code == Int(not is_allowed)
      expect_invoices_to_match(expected)
      expect_reprint_of(run.stdout)
      expect run_command("--through {through} --true-up acme").stdout.starts_with("Invoices: none")
    }
  })
}

// Each month's run holds credits, and the desk may then sign them off.
type MonthsWithSignOff = List<(Month, Bool)> where it.size <= 5

test "holding credits agrees with the model, and signing them off ends as if they weren't held" (
  months: MonthsWithSignOff,
) {
  with_three_entries(() => {
    var expected = Model {}
    expected.run(Peers.contracts, Peers.entries.values(), "2027-01-31")
    expect run_command("--through 2027-01-31").exit_code == 0
    for (month, is_signed_off) in months {
      through = month.through.text
      for step in month.steps { apply(step) }
      var never_held = copy expected
      never_held.run(Peers.contracts, Peers.entries.values(), through)
      credited = expected.run_holding_credits(Peers.contracts, Peers.entries.values(), through)

      earlier = Peers.issued().size
      rows = attention_after("--hold-credits --through {through}")
      expect rows
          .filter_map(row => row.strip_suffix(" is held")?.cut_last(' ').1)
          .map(id => Text(id))
          .sorted()
        == credited.sorted()
      expect Peers.issued()[earlier..].all(invoice => invoice.lines.all(one => one.minutes() > 0))
      expect_invoices_to_match(expected)

      if is_signed_off {
        expect run_command("--through {through}").exit_code == 0
        expected = never_held
        expect_invoices_to_match(expected)
      }
    }
  })
}
