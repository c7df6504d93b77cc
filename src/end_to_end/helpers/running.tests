// Ways to run the real main against the fake services.
import sim
import tasks
import server/scenarios {
  CommandResult, PeerResponse, Peers, checkpoint, run_command, set_peer, wait,
}
import /src/fake_services { ApiCall, FakeServices, addresses }
import /src/main
import ./edits { put_terms }

with scenarios, Peers = FakeServices.new()

// The story begins on 2027-03-01, with Acme's contract, which has no limits, and nothing else.
pub fn with_services(story: fn()) {
  put_terms("acme")
  variables = addresses()
  scenarios.run(
    main.main,
    autostart: false,
    settings: variables.map(variable => variable[..]),
    story,
  )
}

// A run that has to send no change to either service.
pub fn run_without_writes(options: Str) -> CommandResult {
  since = checkpoint()
  run = run_command(options)
  expect since.outgoing_calls("POST").is_empty() and since.outgoing_calls("PUT").is_empty()
  run
}

// Does something else while a run is waiting for the reply to this call.
pub fn run_paused(call: ApiCall, meanwhile: fn(), options: Str = "") -> CommandResult {
  Peers.delay_reply(call)
  (run, _) = tasks.all(
    () => run_command(options),
    () => {
      wait(5s)
      expect Peers.has_delayed_reply()
      meanwhile()
    },
  )
  run
}

// A run makes a draft, and ends with its claim still open.
pub fn leave_draft_behind() {
  expect run_paused(:read_draft, () => set_peer("invoice", :down)).exit_code == 1
  set_peer("invoice", :ok)
}

// Makes three runs at once, against services that are slow or flaky. Each begins at one of
// `start_times` moments, which are 5 ms apart.
pub fn race_three(start_times: Int, run: fn() -> CommandResult) {
  response: PeerResponse = each(:slow(10ms), :flaky(20))
  for service in ["time", "invoice"] { set_peer(service, response) }
  _ = simulate(only: [], () => tasks.map_index(3, _ => {
    wait(5ms * Sim.below(start_times))
    run()
  }))

  for service in ["time", "invoice"] { set_peer(service, :ok) }
}
