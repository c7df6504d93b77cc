import ./samples { entry, issued, line }

fn marked() -> Entry { Entry { ..entry("e1", 60), invoice: "ref" } }

fn disagreement(invoices: [Invoice]) -> Disagreement? {
  Disputes.of([marked()], invoices, Ledger.of(invoices)).entries.get("e1")
}

test "an entry that's marked billed has to be on that invoice" {
  invoice = issued([line("e1", billed: 60)])
  expect disagreement([invoice]) is none
  expect disagreement([issued([line("e2", billed: 5)])]) == :no_line("ref")
  expect disagreement([issued([]), Invoice { ..invoice, reference: "other" }]) == :no_line("ref")
}

test "a mark has to name an invoice that was issued" {
  invoice = issued([line("e1", billed: 60)])
  expect check_marks([marked(), entry("e2", 5)], [invoice]) succeeds
  expect check_marks([marked()], []) fails StrayMark { entry: "e1", invoice: "ref" }

  unissued = Invoice { ..invoice, status: each(:draft, :void) }
  other = Invoice { ..invoice, reference: "other" }
  expect check_marks([marked()], [unissued, other]) fails StrayMark { entry: "e1", invoice: "ref" }
}
