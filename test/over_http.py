#!/usr/bin/env python3
# Runs the built program, $PROGRAM, over real sockets: on the README's sample, and then on 200,000
# entries, half of them on one invoice.
import os
import subprocess
import sys
import time

sys.dont_write_bytecode = True
from services import Services, contract, entry, sample, serve


def run(port):
    url = f"http://127.0.0.1:{port}"
    settings = {"TIME_URL": url, "TIME_TOKEN": "demo", "INVOICE_URL": url, "INVOICE_TOKEN": "demo"}
    command = [os.environ["PROGRAM"], "--through", "2026-12-31"]
    start = time.monotonic()
    done = subprocess.run(command, env={**os.environ, **settings}, stdout=subprocess.PIPE, text=True, check=True)
    print(f"a run took {time.monotonic() - start:.1f} s")
    return done.stdout


def totals(services):
    return [(invoice["contract"], invoice["total_cents"]) for invoice in services.invoices.values()]


def test_sample(port):
    services = sample()
    serve(services, port)
    assert "written off: over the cap" in run(port)
    assert totals(services) == [("acme", 1000_00), ("bolt", 316_67)]
    assert run(port).startswith("Invoices: none")

    services.edit_entry("e2", minutes=300)
    services.edit_entry("e3", minutes=201)
    run(port)
    assert totals(services)[2:] == [("acme", -100_00), ("bolt", 1_58)]


def test_large(port):
    # The first contract has the highest rate and the longest entries that the API allows.
    contracts = [contract("large", "Large", 100_000_000, cap_cents=10**15)]
    contracts += [contract(f"c{n}", "Small", 60_00, prepaid_minutes=600) for n in range(1000)]
    entries = [entry(f"l{n}", "large", "2026-06-01", "Ann", "developer", 100_000) for n in range(100_000)]
    entries += [entry(f"s{n}", f"c{n % 1000}", "2026-06-01", "Bo", "developer", 30) for n in range(100_000)]
    services = Services(contracts, entries)
    serve(services, port)

    run(port)
    (_, large), *small = totals(services)
    assert 10**15 - 1_666_667 < large <= 10**15
    assert small == [(f"c{n}", 2400_00) for n in range(1000)]
    assert all("invoice" in billed for billed in entries)

    for n in range(100_000):
        services.edit_entry(f"l{n}", status="deleted")
    run(port)
    assert totals(services)[1001:] == [("large", -large)]


test_sample(int(os.environ["PORT"]))
test_large(int(os.environ["PORT"]) + 1)
