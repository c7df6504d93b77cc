#!/usr/bin/env python3
# Runs the built program, $PROGRAM, over real sockets: on the README's sample, on 200,000 entries
# with half of them on one invoice, on a bill that's too large for an invoice, on a true-up of
# 100,000 entries, and on 100,000 held credits.
import os
import sys

sys.dont_write_bytecode = True
from program import run, totals
from services import Services, contract, entry, sample, serve


def test_sample(port):
    services = sample()
    serve(services, port)
    assert "written off: over the cap" in run(port)
    assert totals(services) == [("acme", 1000_00), ("bolt", 316_67)]
    assert run(port).startswith("Invoices: none")

    services.edit_entry("e2", minutes=300)
    services.edit_entry("e3", minutes=201)
    run(port)
    assert totals(services)[2:] == [("acme", -100_00), ("bolt", 1_58)]


def test_large(port):
    # The first contract has the highest rate and the longest entries that the API allows.
    contracts = [contract("large", "Large", 100_000_000, cap_cents=10**15)]
    contracts += [contract(f"c{n}", "Small", 60_00, prepaid_minutes=600) for n in range(1000)]
    entries = [entry(f"l{n}", "large", "2026-06-01", "Ann", "developer", 100_000) for n in range(100_000)]
    entries += [entry(f"s{n}", f"c{n % 1000}", "2026-06-01", "Bo", "developer", 30) for n in range(100_000)]
    services = Services(contracts, entries)
    serve(services, port)

    summary = run(port)
    (_, large), *small = totals(services)
    assert 10**15 - 1_666_667 < large <= 10**15
    assert small == [(f"c{n}", 2400_00) for n in range(1000)]
    assert all("invoice" in billed for billed in entries)

    invoices, _, unbillable, _ = summary.split("\n\n")
    numbers = [word for n in range(1001) for word in ["--reprint", f"INV-{n + 1}"]]
    assert run(port, *numbers) == f"{invoices}\n\n{unbillable}\n"

    for n in range(100_000):
        services.edit_entry(f"l{n}", status="deleted")
    run(port)
    assert totals(services)[1001:] == [("large", -large)]


def test_large_true_up(port):
    # Free work gets the highest rate. With no cap, that's too much for one invoice.
    terms = contract("large", "Large", 0)
    entries = [entry(f"l{n}", "large", "2026-06-01", "Ann", "developer", 100_000) for n in range(100_000)]
    services = Services([terms], entries)
    serve(services, port)
    run(port)

    terms["rates"][0]["hourly_cents"] = 100_000_000
    run(port, "--true-up", "large", exit_code=1)
    assert totals(services) == [("large", 0)] and not services.open_claims

    terms["cap_cents"] = 10**15
    told = run(port)
    run(port, "--true-up", "large")
    _, (_, total) = totals(services)
    assert 10**15 - 1_666_667 < total <= 10**15
    assert told.endswith(f"a true-up would total {total // 100:,}.{total % 100:02}\n")
    assert run(port, "--true-up", "large").startswith("Invoices: none")


def test_large_hold(port):
    # Every entry is halved. The cap has room for half of the new ones until that's credited.
    entries = [entry(f"l{n}", "large", "2026-06-01", "Ann", "developer", 60) for n in range(100_000)]
    services = Services([contract("large", "Large", 60_00, cap_cents=7_500_000_00)], entries)
    serve(services, port)
    run(port)

    for n in range(100_000):
        services.edit_entry(f"l{n}", minutes=30)
        services.entries[f"n{n}"] = entry(f"n{n}", "large", "2026-06-02", "Bo", "developer", 30)
    summary = run(port, "--hold-credits")
    assert totals(services)[1:] == [("large", 1_500_000_00)]
    assert summary.count("a credit of 30.00 for entry") == 100_000
    assert summary.count("waiting: a credit is held") == 50_000

    assert run(port).endswith("Unbillable work: none\n\nNeeds attention: none\n")
    assert totals(services)[2:] == [("large", -1_500_000_00)]


def test_too_large(port):
    # An invoice has room for 5,999 of these, but not for 6,000, whose price is rounded up.
    contracts = [contract("large", "Large", 100_000_000), contract("small", "Small", 60_00)]
    entries = [entry(f"l{n}", "large", "2026-06-01", "Ann", "developer", 100_000) for n in range(6000)]
    services = Services(contracts, entries + [entry("s", "small", "2026-06-01", "Bo", "developer", 30)])
    serve(services, port)

    assert run(port, "--dry-run", exit_code=1).count("(planned)") == 1
    run(port, exit_code=1)
    assert totals(services) == [("small", 30_00)] and not services.open_claims

    # Half of it is billed, and then the rest. Crediting it all at once is too much again.
    for date in ["2027-06-01", "2026-06-01"]:
        for n in range(3000):
            services.edit_entry(f"l{n}", work={"date": date, "person": "Ann", "role": "developer"})
        run(port)
    for n in range(6000):
        services.edit_entry(f"l{n}", status="deleted")
    run(port, "--dry-run", exit_code=1)
    run(port, exit_code=1)
    summary = run(port, "--hold-credits")
    assert summary.count("is still owed a credit") == 6000 and "held" not in summary
    assert totals(services)[1:] == [("large", 3000 * 166_666_666_667)] * 2


test_sample(int(os.environ["PORT"]))
test_large(int(os.environ["PORT"]) + 1)
test_too_large(int(os.environ["PORT"]) + 2)
test_large_true_up(int(os.environ["PORT"]) + 3)
test_large_hold(int(os.environ["PORT"]) + 4)
