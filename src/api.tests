import client
import fake_net
import test_peers { with_peers }

with fake_net, Http = client.new_pool()

test "a response that claims to be huge is refused before it's read" {
  service = web.Client { site: web.site("http://time:80") }
  outcome = with_peers(
    60s,
    [test_peers.Server { port: 80 }],
    [],
    (_, received) => {
      if test_peers.read_http_message(edit received) is none { return [] }
      [
        test_peers.Step {
          action: :send("HTTP/1.1 200\r\ncontent-length:9999999999\r\n\r\n1".bytes),
        },
      ]
    },
    () => "{get<Int>(service, "/entries")}" catch e { "{e}" },
  )
  expect outcome.result is some(message) and message.starts_with("the response was too large")
}
