import ./samples { entry, issued, line, work }

test "charges and credits add up in any order" {
  charge = issued([line("e1", prepaid: 30, billed: 60), line("e2", billed: 10)])
  credit = issued([line("e1", billed: -15), line("e2", billed: -10)])
  ledger = if each(true, false) { Ledger.of([charge, credit]) } else { Ledger.of([credit, charge]) }
  expect ledger.position("e1") is some(position)
    and position == Position {
      contract: "acme",
      work: work(),
      rate: 60_00,
      split: Split { prepaid: 30, billed: 45 },
    }

  expect ledger.position("e2") is none
  expect ledger.usage("acme") == Usage { net_cents: 45_00, prepaid_minutes: 30 }
  expect ledger.usage("bolt") == Usage {}
}

test "drafts and void invoices don't count" {
  ledger = Ledger.of([Invoice { ..issued([line("e1", billed: 60)]), status: each(:draft, :void) }])
  expect ledger.position("e1") is none and ledger.usage("acme") == Usage {}
}

test "an invoice that was made by hand counts toward the cap" {
  expect Ledger.of([Invoice { ..issued([]), total_cents: 500_00 }]).usage("acme").net_cents
    == 500_00
}

test "lines that this program can't have written are refused" {
  charge = line("e1", billed: 60)
  expect Ledger.of([issued([charge, line("e1", billed: -61)])]) fails :unbalanced("e1")
  expect Ledger.of([issued([Line { ..charge, cents: 1 }])]) fails :unbalanced("e1")
  expect Ledger.of([issued([charge]), issued([charge], "bolt")]) fails :unbalanced("e1")
}

test "an entry that's marked billed has to be on that invoice" {
  marked = Entry { ..entry("e1", 60), invoice: "ref" }
  expect check_marks([marked, entry("e2", 5)], [issued([line("e1", billed: 60)])]) succeeds
  expect check_marks([marked], []) fails :not_invoiced("e1", "ref")
  expect check_marks([marked], [issued([line("e2", billed: 5)])]) fails :not_invoiced("e1", "ref")
}

test "a line on a draft, a void invoice or another invoice doesn't bear out a mark" {
  marked = Entry { ..entry("e1", 60), invoice: "ref" }
  invoice = issued([line("e1", billed: 60)])
  unissued = Invoice { ..invoice, status: each(:draft, :void) }
  other = Invoice { ..invoice, reference: "other" }
  expect check_marks([marked], [unissued, other]) fails :not_invoiced("e1", "ref")
}
