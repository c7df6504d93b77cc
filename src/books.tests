import ./samples { acme, day, entry, issued, line }

test "each contract with work gets one bill, whatever order its entries come in" {
  contracts = [
    Contract { ..acme(), id: "idle" },
    Contract { ..acme(), id: "settled" },
    Contract { ..acme(), cap_cents: 50_00 },
    Contract { ..acme(), id: "bolt" },
  ]
  entries = [
    entry("d", 40),
    Entry { ..entry("c", 10), contract: "bolt" },
    Entry { ..entry("b", 10), contract: "settled" },
    entry("a", 40),
  ]
  history = issued([line("b", billed: 10)], "settled")
  planned = Books(contracts, entries, [history]).bills(day("9999-12-31"))
  expect planned.map(bill => bill.contract.id) == ["acme", "bolt"]
  expect planned[0].lines == [line("a", billed: 40), line("d", billed: 10, written_off: 30)]
  expect planned[1].lines == [line("c", billed: 10)]
}
