import ./samples { acme, day, entry, issued, line }

test "each contract with work gets one bill, whatever order its entries come in" {
  contracts = [
    Contract { ..acme(), id: "idle" },
    Contract { ..acme(), id: "settled" },
    Contract { ..acme(), cap_cents: 50_00 },
    Contract { ..acme(), id: "bolt" },
  ]
  entries = [
    entry("d", 40),
    Entry { ..entry("c", 10), contract: "bolt" },
    Entry { ..entry("b", 10), contract: "settled" },
    entry("a", 40),
  ]
  history = issued([line("b", billed: 10)], "settled")
  planned = Books(contracts, entries, [history]).bills(day("9999-12-31"))
  expect planned.map(bill => bill.contract.id) == ["acme", "bolt"]
  expect planned[0].lines == [line("a", billed: 40), line("d", billed: 10, written_off: 30)]
  expect planned[1].lines == [line("c", billed: 10)]
}

test "a true-up is due only if it has a line, and nothing stands in its way" {
  ids: List<Text> = ["acme", "full", "over", "stopped", "unfinished"]
  caps = Map.of_pairs([("full", 10_00), ("over", 9_99)])
  contracts = ids.map(id => Contract { ..acme(), id, cap_cents: caps.get(id) else 99_00 })
  entries = ids.map(id => Entry { ..entry(id, 15), contract: id })
  var history = ids.map(id => issued([line(id, billed: 10, written_off: 5)], id))
  history.push(issued([line("other", billed: -1)], "stopped"))

  planned = Books(contracts, entries, history).true_ups(day("9999-12-31"), Set.of(ids[3..]))
  expect planned["acme"] is :due(bill) and bill.lines == [line("acme", billed: 5, written_off: -5)]
  expect planned["full"] is :not_needed
  expect planned["over"] is :refused(:over_limits)
  expect planned["stopped"] is :refused(:disputed)
  expect planned["unfinished"] is :refused(:unfinished)
}
