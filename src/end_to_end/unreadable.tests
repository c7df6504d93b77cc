// Services and records that stop a run before it changes anything.
import json
import server/scenarios { Behavior, CommandResult, Peers, run_command, set_peer, set_peer_behavior }
import /src/entries { Entry }
import /src/fake_services { FakeServices }
import /src/samples { acme, entry }
import ./helpers/running { with_services }

with scenarios, Peers = FakeServices.new()

test "nothing is billed if a service can't be read" {
  with_services(() => {
    Peers.put_entry(entry("e1", 10))
    set_peer(each("time", "invoice"), each(:down, :stall, :status(401), :status(503)))
    run = run_command("")
    expect run.exit_code == 3 and run.stdout == "" and run.stderr.contains("can't read the")
  })
}

test "nothing is billed from a list that's malformed, repeats an entry or never ends" {
  one = json.encode(entry("e1", 10))
  (body, complaint) = each(
    (`{"items":[` + one.replace(`"minutes":10`, `"minutes":-10`) + "]}", "items[0].minutes"),
    (`{"items":[` + one + "," + one + "]}", "has e1 twice"),
    (`{"items":[],"next":"0"}` + "", "circle"),
  )
  with_services(() => {
    set_peer_behavior("time", Behavior { path: "/entries", body })
    run = run_command("")
    expect run.exit_code == 3 and run.stderr.contains(complaint)
  })
}

test "nothing is billed if a contract or an invoice is listed twice" {
  (service, path, one) = each(
    ("time", "/contracts", json.encode(acme())),
    ("invoice", "/invoices", json.encode(samples.issued([]))),
  )
  with_services(() => {
    Peers.put_entry(entry("e1", 10))
    set_peer_behavior(service, Behavior { path, body: `{"items":[` + one + "," + one + "]}" })
    run = run_command("")
    expect run.exit_code == 3 and run.stderr.contains("twice") and Peers.invoices.is_empty()
  })
}

test "an invoice that's malformed stops a run only if it was issued" {
  status = each("draft", "void", "issued")
  field = each("version", "number", "contract", "client", "lines", "total_cents")
  value = each("true", "1e30", `[{"entry":""}]`)
  sound = json.encode(samples.issued([])).replace("issued", status)
  damaged = sound.replace("\"{field}\"", `"ignored"`).trim_suffix("}") + ",\"{field}\":{value}}"
  with_services(() => {
    Peers.put_entry(entry("e1", 10))
    set_peer_behavior("invoice", Behavior { body: `{"items":[` + damaged + "]}" })
    run = run_command("--dry-run")
    if status == "issued" {
      expect run.exit_code == 3 and run.stderr.contains(field)
    } else {
      expect run.exit_code == 0 and run.stdout.contains("(planned)")
    }
  })
}

test "nothing is billed if the invoice service has forgotten an invoice" {
  with_services(() => {
    set_peer_behavior("time", Behavior {
      path: "/entries",
      body: `{"items":[` + json.encode(Entry { ..entry("e1", 10), invoice: "lost" }) + "]}",
    })

    expect run_command("") == CommandResult {
      exit_code: 3,
      stderr: "timebill: entry e1 is marked billed on lost, but no such issued invoice has a line for it\n",
    }
  })
}
