// The service that holds the contracts and the timesheets. API.md describes it.
import web
import ./api
import ./contracts { Contract }
import ./entries { Entry }

pub type TimeService { client: web.Client }

pub fn TimeService.from_env() -> TimeService {
  TimeService { client: api.patient(web.from_env(url: "TIME_URL", bearer: "TIME_TOKEN")) }
}

pub fn TimeService.contracts(self) -> List<Contract> {
  api.list<Contract>(@client, "contracts", contract => contract.id)
}

pub fn TimeService.entries(self) -> List<Entry> {
  api.list<Entry>(@client, "entries", entry => entry.id)
}
