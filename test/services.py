"""The two services of API.md in one small server, written apart from the program.

    python3 test/services.py PORT    # serves a sample for ten minutes
"""
import http.server
import json
import sys
import threading
import time
import urllib.parse

PAGE_SIZE = 1000


class Services:
    def __init__(self, contracts, entries):
        self.contracts = {contract["id"]: contract for contract in contracts}
        self.entries = {entry["id"]: entry for entry in entries}
        self.invoices = {}
        self.open_claims = {}
        self.claimed = set()
        self.discarded = set()
        self.last_number = 0

    def edit_entry(self, id, **changes):
        self.entries[id].update(changes, revision=self.entries[id]["revision"] + 1)

    def respond(self, route, after, body):
        match route:
            case ["GET", "contracts" | "entries" | "invoices" as name]:
                return page(getattr(self, name), after)
            case ["GET", "claims"]:
                return page(self.open_claims, after)
            case ["PUT", "claims", reference]:
                return self.open_claim(reference, body), {}
            case ["POST", "claims", reference, "billed"]:
                assert self.invoices[reference]["status"] == "issued"
                if claim := self.open_claims.pop(reference, None):
                    self.contracts[claim["contract"]]["revision"] += 1
                    for entry in claim["entries"]:
                        self.edit_entry(entry["id"], invoice=reference)
                return 200, {}
            case ["POST", "claims", reference, "release"]:
                assert reference in self.discarded
                self.open_claims.pop(reference, None)
                return 200 if reference in self.claimed else 404, {}
            case ["POST", "invoices"]:
                if body["reference"] in self.invoices or body["reference"] in self.discarded:
                    return 409, {}
                total = sum(line["cents"] for line in body["lines"])
                self.invoices[body["reference"]] = dict(body, status="draft", version=1, total_cents=total)
                return 201, {}
            case ["GET", "invoices", reference] if reference in self.invoices:
                return 200, self.invoices[reference]
            case ["POST", "invoices", reference, "issue"]:
                invoice = self.invoices[reference]
                if (invoice["status"], invoice["version"]) != ("draft", body["version"]):
                    return 409, {}
                self.last_number += 1
                invoice.update(status="issued", version=invoice["version"] + 1, number=f"INV-{self.last_number}")
                return 200, invoice
            case ["POST", "invoices", reference, "discard"]:
                if invoice := self.invoices.get(reference):
                    if invoice["status"] == "issued":
                        return 409, {}
                    invoice.update(status="void", version=invoice["version"] + 1)
                self.discarded.add(reference)
                return 200, {}
            case ["PATCH", "contracts" | "entries" as name, id]:  # for edit.py, and not in API.md
                record = getattr(self, name)[id]
                record.update(body, revision=record["revision"] + 1)
                return 200, {}
        return 404, {}

    def open_claim(self, reference, wanted):
        if reference in self.claimed:
            return 200
        reserved = {entry["id"] for claim in self.open_claims.values() for entry in claim["entries"]}
        if (
            self.contracts[wanted["contract"]]["revision"] != wanted["contract_revision"]
            or any(claim["contract"] == wanted["contract"] for claim in self.open_claims.values())
            or any(e["id"] in reserved or self.entries[e["id"]]["revision"] != e["revision"] for e in wanted["entries"])
        ):
            return 409
        self.claimed.add(reference)
        self.open_claims[reference] = dict(wanted, reference=reference)
        return 201


def page(rows, after):
    end = after + PAGE_SIZE
    return 200, {"items": list(rows.values())[after:end], "next": str(end) if end < len(rows) else None}


def serve(services, port):
    """Serves on the loopback address until this process ends."""
    lock = threading.Lock()

    class Handler(http.server.BaseHTTPRequestHandler):
        protocol_version = "HTTP/1.1"
        disable_nagle_algorithm = True

        def answer(self):
            url = urllib.parse.urlsplit(self.path)
            after = int(urllib.parse.parse_qs(url.query).get("after", [0])[0])
            body = json.loads(self.rfile.read(int(self.headers.get("Content-Length", 0))) or "{}")
            with lock:
                status, value = services.respond([self.command, *url.path.split("/")[1:]], after, body)
                reply = json.dumps(value).encode()
            self.send_response(status)
            self.send_header("Content-Length", str(len(reply)))
            self.end_headers()
            self.wfile.write(reply)

        do_GET = do_PUT = do_POST = do_PATCH = answer

        def log_message(self, *_):
            pass

    server = http.server.ThreadingHTTPServer(("127.0.0.1", port), Handler)
    threading.Thread(target=server.serve_forever, daemon=True).start()


def contract(id, client, hourly_cents, **limits):
    rates = [{"role": "developer", "from": "2026-01-01", "hourly_cents": hourly_cents}]
    return {"id": id, "revision": 1, "client": client, "rates": rates, **limits}


def entry(id, contract, date, person, role, minutes):
    work = {"date": date, "person": person, "role": role}
    return {"id": id, "revision": 1, "contract": contract, "status": "approved", "minutes": minutes, "work": work}


def sample():
    contracts = [
        contract("acme", "Acme Ltd", 120_00, prepaid_minutes=300, cap_cents=1000_00),
        contract("bolt", "Bolt & Co", 95_00),
    ]
    entries = [
        entry("e1", "acme", "2026-12-01", "Ann", "developer", 450),
        entry("e2", "acme", "2026-12-02", "Ann", "developer", 420),
        entry("e3", "bolt", "2026-12-02", "Bo", "developer", 200),
        entry("e4", "bolt", "2026-12-03", "Cy", "designer", 90),
    ]
    return Services(contracts, entries)


if __name__ == "__main__":
    serve(sample(), int(sys.argv[1]))
    time.sleep(600)
