// Time as the time service records it.
import json { Json }
import time
import ./contracts { ContractId }
import ./money { Minutes }

pub type EntryId = Text where not it.is_empty()
pub type Status = submitted | approved | rejected | deleted

// All that an invoice says about an entry, apart from how long it took.
pub data Work { date: time.Date, person: Text, role: Text, billable: Bool = true }

// `invoice` is the reference of the latest invoice that the entry was marked billed on.
pub data Entry {
  id: EntryId,
  revision: Int,
  contract: ContractId?,
  status: Status,
  work: Work,
  minutes: Minutes,
  invoice: Text? = none,
}

pub Entry is Json
pub Work is Json
