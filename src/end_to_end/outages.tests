// When a run gives up on its remaining contracts, and when it goes on.
import server/scenarios { Behavior, FakeResponse, Peers, run_command, set_peer, set_peer_behavior }
import /src/entries { Entry }
import /src/fake_services { ApiCall, FakeServices }
import /src/samples { entry }
import ./helpers/edits { put_terms }
import ./helpers/results { issued_totals }
import ./helpers/running { run_paused, with_services }
import ./helpers/situations { with_swapped_entries }

with scenarios, Peers = FakeServices.new()

// Adds a contract with work for each letter. Its draft is refused if that's `d`, and its entries
// can't be marked if it's `m`.
fn add_contracts(troubles: Str) {
  for n, trouble in troubles.bytes {
    put_terms("c{n}")
    Peers.put_entry(Entry { ..entry("for-c{n}", 10), contract: "c{n}" })
    if trouble == 'd' { Peers.set_mishap("c{n}", :refused) }
    if trouble == 'm' { Peers.refuse_marks("c{n}") }
  }
}

test "open claims make a run give up only if there are three in a row" {
  (troubles, not_tried) = each(("mmm..", 2), ("mm.mm.", 0), ("mmdm.", 0), ("dddd.", 0))
  with_services(() => {
    add_contracts(troubles)
    run = run_command("")
    expect run.exit_code == 1 and run.stderr.count("not tried") == not_tried
    expect Peers.issued().size == troubles.size - troubles.count("d") - not_tried
  })
}

test "a run gives up on a time service that goes down once it has been read" {
  with_services(() => {
    add_contracts(".....")
    run = run_paused(:list_invoices, () => set_peer("time", :down))
    expect run.exit_code == 1 and run.stderr.count("not tried") == 2
  })
}

test "however and whenever a service goes down, a run waits on it for only three contracts" {
  service = each("time", "invoice")
  call = each(:list_invoices, :open_claim, :create_draft, :read_draft, :issue, ApiCall.mark_billed)
  outage = each(
    Behavior { response: :down },
    Behavior { response: :stall },
    Behavior { response: :drop },
    Behavior { response: :status(429) },
    Behavior { response: :status(500) },
    Behavior { response: :status(503) },
    Behavior { response: :status(503), headers: [("retry-after", "3600")] },
  )
  with_services(() => {
    add_contracts(".....")
    run = run_paused(call, () => set_peer_behavior(service, outage))

    // The first contract gets through if the run has had the last reply that it needs for that from
    // this service. `:down` cuts off a reply that's on its way.
    cuts_reply = outage.response is :down
    last_call: ApiCall = if service == "time" { :mark_billed } else { :issue }
    is_first_done = Int(call) > Int(last_call) or call == last_call and not cuts_reply
    if service == "invoice" and call is :list_invoices and cuts_reply {
      expect run.exit_code == 3
    } else {
      expect run.exit_code == 1 and run.stderr.count("not tried") == 2 - Int(is_first_done)
    }

    set_peer(service, :ok)
    expect run_command("").exit_code == 0 and Peers.issued().size == 5
  })
}

test "claims that are refused don't make a run give up" {
  with_services(() => {
    add_contracts(".....")
    refusal = Behavior { path: "/claims/", response: :status(each(403, 409, 413)) }
    run = run_paused(:list_invoices, () => set_peer_behavior("time", refusal))
    expect run.exit_code == 1
      and run.stderr.lines().size == 5
      and not run.stderr.contains("not tried")
  })
}

test "a run gives up if it's only the call to open a claim that finds the service busy" {
  (status, not_tried) = each((503, 5), (409, 0))
  with_services(() => {
    add_contracts("........")
    for n in 0..8 { Peers.refuse_claims("c{n}", FakeResponse { status }) }
    run = run_command("")
    expect run.exit_code == 1 and run.stderr.lines().size == 8
    expect run.stderr.count("not tried, since a service seems to be down") == not_tried

    Peers.let_claims_open()
    expect run_command("").exit_code == 0 and issued_totals() == List.filled(8, 10_00)
  })
}

// What a contract's calls to open a claim get. A status of 0 drops the connection.
table ClaimReply  | status: Int | is_busy: Bool {
  opened          | 201         | false
  forbidden       | 403         | false
  conflict        | 409         | false
  broken          | 500         | false
  too_many        | 429         | true
  bad_gateway     | 502         | true
  unavailable     | 503         | true
  retry_later     | 503         | true
  gateway_timeout | 504         | true
  dropped         | 0           | true
  unanswered      | 0           | true
}

fn expect_three_in_a_row_to_end_run(replies: [ClaimReply]) {
  with_services(() => {
    add_contracts(".".repeat(replies.size))
    for n, reply in replies {
      var response = FakeResponse { status: reply.status }
      if reply is :retry_later { response.headers = [("retry-after", "1")] }
      if reply is :unanswered { response.delay_ms = 90_000 }
      if reply is not :opened { Peers.refuse_claims("c{n}", response) }
    }

    pattern = replies.map(reply => if reply.is_busy { "b" } else { "." }).join("")
    tried = pattern.find_bytes("bbb").map(at => at + 3) else replies.size
    run = run_command("")
    expect run.exit_code == Int(replies.any(reply => reply is not :opened))
    for n, reply in replies {
      expect run.stderr.contains("contract c{n}: not tried") == (n >= tried)
      expect Peers.issued_lines("c{n}").size == Int(n < tried and reply is :opened)
    }
  })
}

test "each way of being busy counts toward giving up, and no other refusal does" {
  expect_three_in_a_row_to_end_run(List.filled(4, each(ClaimReply.all)))
}

test "in any mix, a run gives up just after three busy contracts in a row" (
  replies: [ClaimReply; 7],
) {
  expect_three_in_a_row_to_end_run(replies)
}

test "a run that has given up doesn't start again for entries that moved" {
  with_swapped_entries(() => {
    add_contracts("mmm")
    run = run_command("")
    expect run.exit_code == 1 and run.stderr.count("not tried") == 2
    expect Peers.net_cents("acme") == 0 and Peers.net_cents("bolt") == 0
  })
}

test "the round for entries that moved doesn't try a failed contract again" {
  with_swapped_entries(() => {
    add_contracts("d")
    expect run_command("").stderr.count("contract c0: ") == 1
    expect Peers.net_cents("acme") == 25_00 and Peers.net_cents("bolt") == 60_00
  })
}
