// The check that a draft has to pass before it's issued.
import ./bills { Bill }
import ./invoices { Invoice }

// A draft that was read back from the invoice service, and says just what its bill does.
pub check Verified { pub draft: read Invoice }

pub fn verify(bill: Bill, reference: Str, draft: Invoice) -> Verified? {
  is_faithful = draft.status is :draft
    and draft.reference == reference
    and draft.contract == bill.contract.id
    and draft.client == bill.contract.client
    and draft.lines == bill.lines
    and draft.total_cents == bill.total_cents()
  if is_faithful { Verified { draft } } else { none }
}
