// What people do on the two services, before a run or during one.
import server/scenarios { Peers }
import /src/contracts { Contract, ContractId, Limit, Rate }
import /src/entries { Entry, EntryId, Status, Work }
import /src/fake_services { FakeServices }
import /src/invoices { Invoice, Line }
import /src/samples { acme, day, entry, line, work }

with scenarios, Peers = FakeServices.new()

// ## Contracts and entries

// Adds or replaces a contract. It always has the sample's rates, and 100.00 an hour for an analyst.
pub fn put_terms(id: ContractId, cap_cents: Limit? = none, prepaid_minutes: Limit = 0) {
  var contract = Contract { ..acme(), id, prepaid_minutes, cap_cents }
  contract.rates.push(Rate { role: "analyst", from: day("2026-01-01"), hourly_cents: 100_00 })
  Peers.put_contract(contract)
}

pub fn correct_first_days_rate(hourly_cents: Int) {
  rates: List<Rate> = [
    Rate { role: "analyst", from: day("2026-01-01"), hourly_cents },
    Rate { role: "analyst", from: day("2026-12-02"), hourly_cents: 100_00 },
  ]
  Peers.put_contract(Contract { ..Peers.contracts["acme"], rates })
}

pub fn analyst_entry(
  id: EntryId,
  hours: Int,
  date: Str = "2026-12-01",
  person: Str = "Ann",
) -> Entry {
  Entry { ..entry(id, hours * 60), work: Work { ..work(date, "analyst"), person } }
}

// ## Edits that a test can generate

pub type Id = e1 | e2 | e3

pub type Client = acme | bolt

// A trainee is free, and a designer has no rate.
pub type Role = developer | lead | trainee | designer

pub type Few = Int where 0 <= it <= 20

pub table Day | text: Str {
  january     | "2027-01-10"
  february    | "2027-02-10"
  march       | "2027-03-10"
}

pub type Step =
  | record(Id, Client, Day, Role, minutes: Few)
  | resize(Id, minutes: Few)
  | rename(Id)
  | review(Id, Status)
  | mark_billable(Id, Bool)
  | set_terms(Client, prepaid: Few, cap: Few?, lead_rate: Few)

pub fn apply(step: Step) {
  match step {
    :record(id, client, date, role, minutes) => Peers.put_entry(Entry {
      ..entry(id.name, minutes, date.text, role.name),
      contract: client.name,
    })
    :resize(id, minutes) => Peers.put_entry(Entry { ..recorded(id), minutes })
    :rename(id) => {
      var renamed = recorded(id)
      renamed.work.person += "e"
      Peers.put_entry(renamed)
    }
    :review(id, status) => Peers.put_entry(Entry { ..recorded(id), status })
    :mark_billable(id, billable) =>
      Peers.put_entry(Entry { ..recorded(id), work: Work { ..recorded(id).work, billable } })
    :set_terms(client, prepaid_minutes, cap, lead_rate) => {
      var contract = Contract {
        ..acme(),
        id: client.name,
        prepaid_minutes,
        cap_cents: cap.map(n => n * 1_11),
      }

      contract.rates.push(Rate { role: "trainee", from: day("2027-01-01"), hourly_cents: 0 })
      contract.rates.push(Rate {
        role: "lead",
        from: day("2027-02-01"),
        hourly_cents: lead_rate * 7_01,
      })

      Peers.put_contract(contract)
    }
  }
}

fn recorded(id: Id) -> Entry {
  Peers.entries.get(id.name) else panic("a story records an entry before it edits it")
}

// ## Drafts and invoices

pub fn latest_draft() -> Invoice {
  Peers.invoices.values().last() else panic("a run has made one")
}

// The desk removes a line from the latest draft, and issues the rest.
pub fn issue_draft_without(line_index: Int) {
  draft = latest_draft()
  var lines = copy draft.lines
  _ = lines.remove(line_index)
  Peers.issue_by_hand(draft, lines)
}

pub fn travel(cents: Int) -> Line {
  Peers.typed_line(`{"description": "Travel", "cents": ` + "{cents}}", cents)
}

pub type Slip = mark_without_line | excess_credit | second_charge | wrong_price

// Spoils e1's records, with an invoice on this contract.
pub fn make_slip(slip: Slip, contract: Str) {
  lines: List<Line> = match slip {
    :mark_without_line => []
    :excess_credit => [line("e1", billed: -11)]
    :second_charge => [Line { ..line("e1", billed: 10), work: work("2027-01-11") }]
    :wrong_price => [Line { ..line("e1"), cents: 1 }]
  }

  Peers.issue_by_hand(samples.issued([], contract), lines)
  if slip is :mark_without_line { Peers.set_mark("e1", "ref") }
}
