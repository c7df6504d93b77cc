// What calls to the two services have in common.
import error
import json { Json }
import web

// This has room for an invoice of two million lines. With no limit, a damaged length header could
// take all of the memory.
const max_body = 512 << 20

// A call that isn't safe to repeat is only sent again if it's known not to have been carried out.
pub fn patient(client: web.Client) -> web.Client {
  web.Client { ..client, timeout: 1m, retry: web.Retry { max_attempts: 3, first_delay: 1s } }
}

pub fn get<T: Json + Owned>(client: web.Client, path: Url) -> T {
  client.request(path, web.Request { max_body }).parse_json<T>()
}

// Every call that changes anything goes through here.
pub fn write(
  client: web.Client,
  method: Str,
  path: Url,
  body: Str,
  effect: web.Effect,
) -> web.Response {
  client.request(path, web.Request { method, body: :json(body), effect, max_body })
}

// Whether the service refused the call's last attempt with 409.
pub fn is_conflict(failure: error.Error) -> Bool {
  failure.source is :peer and failure.code == "409"
}

// Whether the call's last attempt got no answer, or found the service too busy. If a write may have
// been carried out, only its status shows that the service was busy.
pub fn is_unavailable(failure: error.Error) -> Bool {
  failure.cause is :down | :busy | :timed_out | :gone
    or failure.source is :peer and failure.code is "429" | "502" | "503" | "504"
}

pub data Page<T> { items: List<T>, next: Text? = none }
pub Page<T: Json> is Json

// Reads every page of a list. It fails if an item comes twice, which would be counted twice.
pub fn list<T: Json + Owned>(client: web.Client, name: Str, id_of: fn(T) -> Text) -> List<T> {
  list_some<T, T>(client, name, item => item, id_of)
}

// The same, for just the items that `pick` makes of what's listed.
pub fn list_some<Listed: Json + Owned, T: Owned>(
  client: web.Client,
  name: Str,
  pick: fn(take Listed) -> T? fails error.Error,
  id_of: fn(T) -> Text,
) -> List<T> {
  claim if succeeds { result.all_distinct(id_of) }

  var items = List<T>(), ids = Set<Text>(), cursors = Set<Text>()
  var page = get<Page<Listed>>(client, "/{name}")
  loop {
    invariant items.all_distinct(id_of) and every seen in items { ids.has(id_of(seen)) }

    for listed in take page.items {
      item = pick(listed) else continue
      if not ids.add(id_of(item)) { fail error.other("the list has {id_of(item)} twice") }
      items.push(item)
    }

    cursor = page.next else return items
    if not cursors.add(cursor) { fail error.other("the list's pages go round in a circle") }
    page = get<Page<Listed>>(client, "/{name}?after={cursor}")
  }
}
