#!/usr/bin/env python3
# Runs the built program on 100,000 lines for travel, and on 100,000 entries that are dated after the
# period, then wait in another contract's claim, and then lose half of their lines to the desk.
import os
import subprocess
import sys

sys.dont_write_bytecode = True
from program import run, totals
from services import Services, contract, entry, serve


class Troubled(Services):
    """Can't mark the claims of `unmarkable`. The desk issues `halved`'s drafts with half of their lines."""

    unmarkable = halved = None

    def respond(self, route, after, body):
        match route:
            case ["POST", "claims", reference, "billed"] if self.invoices[reference]["contract"] == self.unmarkable:
                return 500, {}
            case ["POST", "invoices"] if body["contract"] == self.halved:
                super().respond(route, after, dict(body, lines=body["lines"][::2]))
                return super().respond([*route, body["reference"], "issue"], after, {"version": 1})
        return super().respond(route, after, body)


def test_large_troubles(port):
    entries = [entry(f"l{n}", "acme", "2026-06-01", "Ann", "developer", 1) for n in range(100_000)]
    services = Troubled([contract("acme", "Acme", 60_00), contract("bolt", "Bolt", 60_00)], entries)
    travel = [{"description": "Travel", "cents": 1}] * 100_000
    services.respond(["POST", "invoices"], 0, dict(reference="r", contract="acme", client="Acme", lines=travel))
    services.respond(["POST", "invoices", "r", "issue"], 0, {"version": 1})
    serve(services, port)
    run(port)

    for n in range(100_000):
        services.edit_entry(f"l{n}", work={"date": "2062-06-01", "person": "Ann", "role": "developer"})
    assert run(port).count("waiting: edited, and dated after the period") == 100_000
    assert totals(services) == [("acme", 1000_00), ("acme", 100_000_00)]

    for n in range(100_000):
        services.edit_entry(f"l{n}", contract="bolt", work={"date": "2026-06-01", "person": "Ann", "role": "developer"})
    services.unmarkable = "acme"
    run(port, exit_code=1)
    services.entries["new"] = entry("new", "bolt", "2026-06-02", "Bo", "developer", 30)
    run(port, exit_code=1)
    assert totals(services)[2:] == [("acme", -100_000_00), ("bolt", 30_00)]

    services.unmarkable, services.halved = None, "bolt"
    assert run(port, exit_code=1, stderr=subprocess.DEVNULL).count("bolt      not billed: the records") == 50_000
    assert totals(services)[4:] == [("bolt", 50_000_00)]


test_large_troubles(int(os.environ["PORT"]))
