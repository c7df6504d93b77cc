// The service that holds the invoices, and sends them to clients. API.md describes it.
import web
import ./api
import ./invoices { Invoice }

pub type InvoiceService { client: web.Client }

pub fn InvoiceService.from_env() -> InvoiceService {
  InvoiceService { client: api.patient(web.from_env(url: "INVOICE_URL", bearer: "INVOICE_TOKEN")) }
}

pub fn InvoiceService.invoices(self) -> List<Invoice> {
  api.list<Invoice>(@client, "invoices", invoice => invoice.reference)
}
