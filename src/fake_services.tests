// The two services as API.md describes them, for tests that run the real main.
import json { Json }
import server/scenarios { FakeResponse, PeerRequest, Peers, peer_address }
import ./api { Page }
import ./contracts { Contract }
import ./entries { Entry }
import ./invoices { Invoice }

pub shared type FakeServices {
  pub contracts: Map<Text, Contract> = Map(),
  pub entries: Map<Text, Entry> = Map(),
  pub invoices: Map<Text, Invoice> = Map(),
}

pub fn addresses() -> List<Text> {
  [
    "TIME_URL={peer_address("time")}",
    "TIME_TOKEN=time-token",
    "INVOICE_URL={peer_address("invoice")}",
    "INVOICE_TOKEN=invoice-token",
  ]
}

pub FakeServices is Peers {
  fn respond(edit self, request: PeerRequest) -> FakeResponse {
    expect request.header("authorization") == "Bearer {request.peer}-token"
    if request.peer == "time" { @time_service(request) } else { @invoice_service(request) }
  }
}

// Adds or edits a contract, as a person would.
pub fn FakeServices.put_contract(edit self, contract: Contract) {
  revision = (@contracts.get(contract.id)?.revision else 0) + 1
  @contracts[contract.id] = Contract { ..contract, revision }
}

// Adds or edits an entry, as a person would.
pub fn FakeServices.put_entry(edit self, entry: Entry) {
  revision = (@entries.get(entry.id)?.revision else 0) + 1
  @entries[entry.id] = Entry { ..entry, revision, invoice: @entries.get(entry.id)?.invoice }
}

fn FakeServices.time_service(edit self, request: PeerRequest) -> FakeResponse {
  match request.route {
    ["GET", "contracts"] => page(@contracts.values(), request)
    ["GET", "entries"] => page(@entries.values(), request)
    else => panic("API.md has no such route")
  }
}

fn FakeServices.invoice_service(edit self, request: PeerRequest) -> FakeResponse {
  match request.route {
    ["GET", "invoices"] => page(@invoices.values(), request)
    else => panic("API.md has no such route")
  }
}

const page_size = 3

fn page<T: Json + Copy + Owned>(all: [T], request: PeerRequest) -> FakeResponse {
  start = (request.query.get("after") else "0").to_int() else panic("a cursor comes from here")
  end = min(start + page_size, all.size)
  next: Text? = if end < all.size { "{end}" } else { none }
  FakeResponse { body: json.encode(Page { items: copy all[start..end], next }) }
}
