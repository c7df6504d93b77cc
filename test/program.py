"""Runs the built program, $PROGRAM, against the server of services.py."""
import os
import subprocess
import time


def run(port, *options, exit_code=0, stderr=None):
    url = f"http://127.0.0.1:{port}"
    settings = {"TIME_URL": url, "TIME_TOKEN": "demo", "INVOICE_URL": url, "INVOICE_TOKEN": "demo"}
    period = [] if "--reprint" in options else ["--through", "2026-12-31"]
    command = [os.environ["PROGRAM"], *period, *options]
    start = time.monotonic()
    done = subprocess.run(command, env={**os.environ, **settings}, stdout=subprocess.PIPE, stderr=stderr, text=True)
    assert done.returncode == exit_code, done.returncode
    print(f"a run took {time.monotonic() - start:.1f} s")
    return done.stdout


def totals(services):
    return [(invoice["contract"], invoice["total_cents"]) for invoice in services.invoices.values()]
