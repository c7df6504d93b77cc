// The service that holds the contracts and the timesheets. API.md describes it.
import error
import json { Json }
import web
import ./api
import ./bills { Bill }
import ./contracts { Contract }
import ./entries { Entry }
import ./invoice_service { Discarded, Issued }

pub type TimeService { client: web.Client }

pub fn TimeService.from_env() -> TimeService {
  TimeService { client: api.patient(web.from_env(url: "TIME_URL", bearer: "TIME_TOKEN")) }
}

pub fn TimeService.contracts(self) -> List<Contract> {
  api.list<Contract>(@client, "contracts", contract => contract.id)
}

pub fn TimeService.entries(self) -> List<Entry> {
  api.list<Entry>(@client, "entries", entry => entry.id)
}

pub data OpenClaim is Json { reference: Text, contract: Text }

pub fn TimeService.open_claims(self) -> List<OpenClaim> {
  api.list<OpenClaim>(@client, "claims", open => open.reference)
}

pub data ClaimedEntry { id: Text, revision: Int }
pub data NewClaim { contract: Text, contract_revision: Int, entries: List<ClaimedEntry> }
pub NewClaim is Json

// The service refuses if anything that the bill was worked out from has changed since.
pub fn TimeService.open_claim(self, reference: Str, bill: Bill) {
  body = json.encode(NewClaim {
    contract: bill.contract.id,
    contract_revision: bill.contract.revision,
    entries: bill.revisions.map((id, revision) => ClaimedEntry { id, revision }),
  })

  _ = api.write(@client, "PUT", "/claims/{reference}", body, :repeatable)
}

pub fn TimeService.mark_billed(self, issued: Issued) {
  _ = api.write(@client, "POST", "/claims/{issued.invoice.reference}/billed", `{}`, :repeatable)
}

pub fn TimeService.release(self, discarded: Discarded) {
  _ = api.write(
    @client,
    "POST",
    "/claims/{discarded.reference}/release",
    `{}`,
    :repeatable,
  ) catch error.Error { cause: :missing, .. } {
    return
  }  // The claim never arrived.
}
