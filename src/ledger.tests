import ./samples { issued, line, work }

test "charges and credits add up in any order" {
  charge = issued([line("e1", prepaid: 30, billed: 60), line("e2", billed: 10)])
  credit = issued([line("e1", billed: -15), line("e2", billed: -10)])
  ledger = if each(true, false) { Ledger.of([charge, credit]) } else { Ledger.of([credit, charge]) }
  expect ledger.position("e1") is some(position)
    and position == Position {
      contract: "acme",
      work: work(),
      rate: 60_00,
      split: Split { prepaid: 30, billed: 45 },
    }

  expect ledger.position("e2") is none
  expect ledger.usage("acme") == Usage { net_cents: 45_00, prepaid_minutes: 30 }
  expect ledger.usage("bolt") == Usage {}
}

test "drafts and void invoices don't count" {
  ledger = Ledger.of([Invoice { ..issued([line("e1", billed: 60)]), status: each(:draft, :void) }])
  expect ledger.position("e1") is none and ledger.usage("acme") == Usage {}
}

test "an invoice that was made by hand counts toward the cap" {
  expect Ledger.of([Invoice { ..issued([]), total_cents: 500_00 }]).usage("acme").net_cents
    == 500_00
}

test "an entry with lines that this program can't have written is set aside" {
  charge = line("e1", billed: 60)
  slip = each(
    issued([line("e1", billed: -61)]),
    issued([Line { ..charge, cents: 1 }]),
    issued([charge], "bolt"),
  )
  ledger = Ledger.of([issued([charge, line("e2", billed: 5)]), slip])
  expect ledger.unbalanced.keys() == ["e1"] and ledger.positions.keys() == ["e2"]
}
